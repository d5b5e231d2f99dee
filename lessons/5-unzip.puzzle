title Split a stereo track
note There's no move here that undoes an interleave. Or is there?
note Number the bytes in binary, and watch what a zip does to the numbers.

start x = l0 r0 l1 r1 l2 r2 l3 r3
start y = l4 r4 l5 r5 l6 r6 l7 r7
goal x = l0 l1 l2 l3 l4 l5 l6 l7
goal y = r0 r1 r2 r3 r4 r5 r6 r7

allow zip * *
