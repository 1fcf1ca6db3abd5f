model,current,from_percent,max_kw
Leaf,ac,0,3.7
Leaf,dc,0,46
Leaf,dc,80,20
ID.4,ac,0,11
ID.4,dc,0,135
ID.4,dc,60,70
