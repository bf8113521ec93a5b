hole,from,to,cao,mgo,sio2
DH1,0,4,54.20,0.60,1.10
DH1,4,5,,,
DH1,5,10,53.80,0.70,1.40
DH1,10,11,54.00,0.50,1.20
DH1,11,12,53.50,0.80,1.60
DH1,12,13,54.40,0.60,0.90
DH1,13,21,31.00,2.90,34.50
DH1,21,30,50.10,1.90,5.20
DH2,1.5,7,49.50,2.10,6.40
DH2,7,13,50.30,1.80,5.90
DH2,13,14,47.00,2.40,11.00
DH2,14,24,54.30,0.70,1.00
DH2,24,28,54.90,0.40,0.60
