title Build a rotation
note This processor can't rotate a row, and a shift loses what it pushes out.
note Row t is spare.

start x = a b c d e f g h
start t = . . . . . . . .
goal x = d e f g h a b c

allow copy * *
allow left * *
allow right * *
allow blend * * *
