hole,collar,dip,depth,area
A,100,90,30,64
B,100,90,10,20
C,100,90,10,16
