TAF AMD EGLL 071930Z 0718/0721 18015KT BKN008 TX07/0720Z=
TAF AMD EGKK 071930Z 0719/0721 CNL=
