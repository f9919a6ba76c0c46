station,from,bays
Paris,2027-01-01,3
