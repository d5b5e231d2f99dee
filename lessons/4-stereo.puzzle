title Make a stereo track
note A sound file alternates its left and right samples.
note Each interleave here only makes half of the result, and overwrites a row.

start x = l0 l1 l2 l3
start y = r0 r1 r2 r3
start t = . . . .
goal x = l0 r0 l1 r1
goal y = l2 r2 l3 r3

allow copy * *
allow ziplo * *
allow ziphi * *
