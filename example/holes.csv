hole,collar,dip,depth
DH1,120,90,30
DH2,121.5,60,28
