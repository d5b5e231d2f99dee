title Transpose a large square
note Use what you learned from the small square.
note This one is too deep for the search, so its target is the teacher's answer.

start s = a0 a1 a2 a3 a4 a5 a6 a7
start t = b0 b1 b2 b3 b4 b5 b6 b7
start u = c0 c1 c2 c3 c4 c5 c6 c7
start v = d0 d1 d2 d3 d4 d5 d6 d7
start w = e0 e1 e2 e3 e4 e5 e6 e7
start x = f0 f1 f2 f3 f4 f5 f6 f7
start y = g0 g1 g2 g3 g4 g5 g6 g7
start z = h0 h1 h2 h3 h4 h5 h6 h7
goal s = a0 b0 c0 d0 e0 f0 g0 h0
goal t = a1 b1 c1 d1 e1 f1 g1 h1
goal u = a2 b2 c2 d2 e2 f2 g2 h2
goal v = a3 b3 c3 d3 e3 f3 g3 h3
goal w = a4 b4 c4 d4 e4 f4 g4 h4
goal x = a5 b5 c5 d5 e5 f5 g5 h5
goal y = a6 b6 c6 d6 e6 f6 g6 h6
goal z = a7 b7 c7 d7 e7 f7 g7 h7

allow zip * *

solution zip s w; zip t x; zip u y; zip v z
solution zip s u; zip t v; zip w y; zip x z
solution zip s t; zip u v; zip w x; zip y z
