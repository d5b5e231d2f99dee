start x = a b c d e f g h
start t = . . . . . . . .
goal x = h g f e d c b a
allow copy * *
allow left * *
allow right * *
allow rotate * *
allow blend * * *
