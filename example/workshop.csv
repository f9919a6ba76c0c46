station,from,bays
Paris,2027-01-01,2
Paris,2027-02-15,1
Paris,2027-02-18,2
