FTUK31 EGGY 071700
TAF EGLC 071700Z NIL=
TAF EGLL 071700Z 0718/0721 24010KT 9999 TEMPO 0719/0721 4000 RA=
TAF EGKK 071700Z 0719/0721 20005KT XYZ BKN010=
