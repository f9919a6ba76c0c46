duty,from,to,km,classes,days
MRS1,Paris,Marseille,2250,duplex,
MRS2,Marseille,Paris,750,duplex,
MRS3,Paris,Paris,1500,,
LYO1,Paris,Lyon,1290,,
LYO2,Lyon,Paris,1290,,
LYO3,Paris,Paris,1720,duplex,Mon Tue Wed Thu Fri
STR1,Paris,Paris,1760,,
STR2,Paris,Paris,880,,
LIL1,Paris,Paris,900,,Mon Tue Wed Thu Fri
LIL2,Paris,Paris,450,single,
