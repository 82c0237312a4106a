symbol,id,side,shares,limit,time
ACME,B1,buy,700,10.05,09:01:12
ACME,S1,sell,300,9.98,09:02:40
ACME,B2,buy,400,10.02,09:05:03
BOLT,B1,buy,2000,0.4215,09:06:30
ACME,S2,sell,400,10.00,09:10:27
ACME,B3,buy,300,10.02,09:12:55.250
BOLT,S1,sell,1500,0.4190,09:14:02
ACME,S3,sell,300,10.02,09:20:08
ACME,B4,buy,600,10.00,09:24:31
ACME,S4,sell,500,10.04,09:27:46
ACME,B5,buy,100,10.02,09:29:59
