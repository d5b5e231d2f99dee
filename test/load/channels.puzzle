start x = r0 g0 b0 r1 g1 b1 r2 g2 b2 r3 g3 b3 r4 g4 b4 r5
start y = g5 b5 r6 g6 b6 r7 g7 b7 r8 g8 b8 r9 g9 b9 ra ga
start z = ba rb gb bb rc gc bc rd gd bd re ge be rf gf bf
start t = . . . . . . . . . . . . . . . .
goal x = r0 r1 r2 r3 r4 r5 r6 r7 r8 r9 ra rb rc rd re rf
goal y = g0 g1 g2 g3 g4 g5 g6 g7 g8 g9 ga gb gc gd ge gf
goal z = b0 b1 b2 b3 b4 b5 b6 b7 b8 b9 ba bb bc bd be bf
allow copy * *
allow ziplo * *
allow ziphi * *
allow align * * 8
