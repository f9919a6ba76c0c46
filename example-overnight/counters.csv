train,inspection,km,done
D1,check,0,2027-01-31
D1,light,4800,2027-01-26
D1,bogie,24000,2027-01-13
D2,check,1200,2027-01-30
D2,light,5350,2027-01-27
D2,bogie,33100,2027-01-06
D3,check,2400,2027-01-29
D3,light,5900,2027-01-28
D3,bogie,26600,2027-01-11
D4,check,0,2027-01-31
D4,light,5130,2027-01-26
D4,bogie,35700,2027-01-04
D5,check,1200,2027-01-30
D5,light,5680,2027-01-27
D5,bogie,29200,2027-01-09
D6,check,2400,2027-01-29
D6,light,4910,2027-01-28
D6,bogie,38300,2027-01-02
D7,check,0,2027-01-31
D7,light,5460,2027-01-26
D7,bogie,31800,2027-01-07
S1,check,1200,2027-01-30
S1,light,6010,2027-01-27
S1,bogie,25300,2027-01-12
S2,check,2400,2027-01-29
S2,light,5240,2027-01-28
S2,bogie,34400,2027-01-05
S3,check,0,2027-01-31
S3,light,5790,2027-01-26
S3,bogie,27900,2027-01-10
S4,check,1200,2027-01-30
S4,light,5020,2027-01-27
S4,bogie,37000,2027-01-03
S5,check,2400,2027-01-29
S5,light,5570,2027-01-28
S5,bogie,30500,2027-01-08
