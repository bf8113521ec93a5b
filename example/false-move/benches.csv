bench,crest,floor
Top,100,90
