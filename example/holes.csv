hole,collar,dip,depth,area
DH1,120,90,30,400
DH2,121.5,60,28,250
