start w = a0 a1 a2 a3
start x = b0 b1 b2 b3
start y = c0 c1 c2 c3
start z = d0 d1 d2 d3
start t = . . . .
goal w = a0 b0 c0 d0
goal x = a1 b1 c1 d1
goal y = a2 b2 c2 d2
goal z = a3 b3 c3 d3
allow copy * *
allow ziplo * *
allow ziphi * *
