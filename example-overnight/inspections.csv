inspection,limit_km,limit_days,workshop_days,includes
check,6000,5,0,
light,12000,14,1,check
bogie,60000,90,2,light
