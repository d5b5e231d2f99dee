#!/bin/sh
# Runs the built program, $PROGRAM, on large inputs. This is also where the real vector instructions
# are tried on deep searches, since the other tests run them a lane at a time.
set -eu
. "$(dirname "$0")/helpers.sh"

# A 16 by 16 square has more labels than a byte can number.
awk 'BEGIN {
  for (r = 0; r < 16; r++) {
    start = "start v" r " ="; goal = "goal v" r " ="
    for (c = 0; c < 16; c++) { start = start " " (16 * r + c); goal = goal " " (16 * c + r) }
    print start; print goal
  }
  print "allow zip * *"
  for (gap = 8; gap >= 1; gap /= 2)
    for (r = 0; r < 16; r++) if (int(r / gap) % 2 == 0) print "solution zip v" r " v" (r + gap)
}' > square
"$PROGRAM" show square > out
expect_text out 'Target: 32 moves, the best known.'
sed -n 's/^solution //p' square > answer
"$PROGRAM" check square -a answer > out
expect_text out 'Solved in 32 moves, which matches the best known!'
"$PROGRAM" generate square --steps 3 --seed 1 > fresh
grep -v '^solution' fresh > unsolved
"$PROGRAM" solve unsolved > out
expect_text out 'Target: 3 moves, the shortest possible.'

# Every mask on three rows of 16 makes 393,204 moves.
cat > masks <<'END'
start x = r0 g0 b0 r1 g1 b1 r2 g2 b2 r3 g3 b3 r4 g4 b4 r5
start y = g5 b5 r6 g6 b6 r7 g7 b7 r8 g8 b8 r9 g9 b9 ra ga
start z = ba rb gb bb rc gc bc rd gd bd re ge be rf gf bf
goal x = r0 rb r6 r1 rc r7 r2 rd r8 r3 re r9 r4 rf ra r5
allow blend * * *
solution blend x y 0010010010010010; blend x z 0100100100100100
END
"$PROGRAM" show masks > out
expect_text out 'Target: 2 moves, the shortest possible.'

# They fit within the limit on a puzzle's size, and allowing them again adds none.
echo 'allow blend * * *' >> masks
"$PROGRAM" show masks > out
expect_text out 'Target: 2 moves, the shortest possible.'

# There are 10! orders of ten bytes. With a neighbor swap for each pair, the reverse order is the
# last of them to be reached, after 10 * 9 / 2 moves.
awk 'BEGIN {
  print "start x = 0 1 2 3 4 5 6 7 8 9"; print "goal x = 9 8 7 6 5 4 3 2 1 0"
  for (i = 0; i < 9; i++) {
    line = "define swap" i " x: x ="
    for (c = 0; c < 10; c++) line = line " x" (c == i ? i + 1 : c == i + 1 ? i : c)
    print line; print "allow swap" i " x"
  }
}' > reverse
"$PROGRAM" solve reverse > out
expect_text out 'Target: 45 moves, the shortest possible.'

# An answer of 100,003 moves. Four zips put the rows back as they were.
awk 'BEGIN { for (i = 0; i < 100003; i++) print "zip x y" }' > long
"$PROGRAM" check unzip -a long > out
expect_text out 'Solved in 100,003 moves. The target is 3.'
"$PROGRAM" hint unzip -a long 'zip x y' > out
expect_text out 'the goal is 3 moves from here'
