TAF EGLL 312000Z 3121/0103 24010KT 9999 SCT030
  TEMPO 3121/3123 4000 SHRA
  BECMG 3123/0101 VRB02KT
  FM010200 00000KT 0400 FG VV001 WS020/27040KT TNM01/0102Z=
