title Mix two rows
note A blend chooses between two rows, but never moves a byte to another lane.
note Line the bytes up first.

start x = a0 a1 a2 a3
start y = b0 b1 b2 b3
goal x = b1 a0 b3 a2

allow left * 1
allow right * 1
allow blend * * *
