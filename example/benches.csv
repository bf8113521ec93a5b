bench,crest,floor
Top,120,110
Middle,110,100
Bottom,100,90
