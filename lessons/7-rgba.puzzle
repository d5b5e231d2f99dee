title Separate four color channels
note Eight pixels have red, green, blue and alpha side by side.
note Each unzip halves the number of channels in a row.

start w = r0 g0 b0 a0 r1 g1 b1 a1
start x = r2 g2 b2 a2 r3 g3 b3 a3
start y = r4 g4 b4 a4 r5 g5 b5 a5
start z = r6 g6 b6 a6 r7 g7 b7 a7
goal w = r0 r1 r2 r3 r4 r5 r6 r7
goal x = g0 g1 g2 g3 g4 g5 g6 g7
goal y = b0 b1 b2 b3 b4 b5 b6 b7
goal z = a0 a1 a2 a3 a4 a5 a6 a7

allow unzip * *
