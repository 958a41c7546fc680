3,5,99.9
24,0,35
12,,79.5
,1,
