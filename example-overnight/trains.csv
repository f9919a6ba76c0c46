train,class,station
D1,duplex,Paris
D2,duplex,Marseille
D3,duplex,Paris
D4,duplex,Paris
D5,duplex,Paris
D6,duplex,Paris
D7,duplex,Paris
S1,single,Lyon
S2,single,Paris
S3,single,Paris
S4,single,Paris
S5,single,Paris
