hole,from,to,cao,mgo,sio2
A,0,30,54,1,1
B,0,10,50,2,5
