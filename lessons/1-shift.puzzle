title Clear the ends
note A shift pushes bytes off one end of a row, and brings in zeros at the other.
note Use that to clear both ends without a mask.

start x = a b c d e f g h
goal x = . . c d e f g .

allow left x *
allow right x *
