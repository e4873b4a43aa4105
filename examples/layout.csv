item,heading,start,end,decimals
8,structure,4,18,
5A,record_type,19,19,
43B,type,203,204,
49,length_m,223,228,1
58,deck,259,259,
59,superstructure,260,260,
60,substructure,261,261,
62,culvert,263,263,
