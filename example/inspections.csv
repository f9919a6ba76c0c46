inspection,limit_km,limit_days,workshop_days
light,12000,14,1
bogie,60000,90,2
