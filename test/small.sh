#!/bin/sh
# The built program, $PROGRAM, has to set homework on a small puzzle in seconds, even with --steps
# near or above the most that any goal needs. Each run has a minute of one core, and needs about 6 s.
set -eu
export STET_CORES=1
ulimit -t 60

expect_seeds() { [ "$(sed 's/.*: seed //' out | tr '\n' ' ')" = "$* " ]; }

# Only the lesson's first column is required, so there are 43,680 possible goals.
grep -v '^goal [xyz]' "$(dirname "$0")/../lessons/6-transpose.puzzle" > column
seq 30 | sed 's/^/s/' > class.txt
"$PROGRAM" assign column class.txt eight --seed 1 --steps 8 > out
expect_seeds 2 4 5 6 9 10 12 13 16 20 21 22 23 26 27 29 31 32 33 34 37 38 40 41 46 48 49 50 51 60
[ "$(for name in $(cat class.txt); do cat "eight/key/$name.puzzle"; done | cksum)" = '1489050579 6861' ]

code=0
"$PROGRAM" assign column class.txt ten --seed 1 --steps 10 2> errors || code=$?
[ "$code" = 1 ]
grep -F 'found puzzles for only 0 of 30 students' errors

# A run is slowest when no goal needs its steps, since each seed then makes every walk that it may.
# These vary the rows, which places are required, and whether the moves can lose or copy bytes.
gives_up() {
  printf '%s\n' "$@" > template
  code=0
  "$PROGRAM" assign template class.txt none --seed 1 --steps 12 2> errors || code=$?
  [ "$code" = 1 ] || { echo "exit code $code for: $*"; exit 1; }
  grep -F 'found puzzles for only 0 of 30 students' errors
}

square=$(grep '^start' column)
pair=$(grep '^start [wx]' column)
gives_up "$square" 'goal z = a3 b3 c3 d3' 'allow unzip * *'
gives_up "$square" 'goal w = a0 ? ? ?' 'goal x = ? b0 ? ?' 'goal y = ? ? c0 ?' 'allow zip * *'
gives_up "$square" 'goal w = a0 b0 c0 d0' 'allow ziplo * *' 'allow ziphi * *'
gives_up "$pair" 'goal w = a0 a2 b0 b2' 'goal x = a1 a3 ? ?' 'allow zip * *' 'allow rotate * 1'
gives_up "$pair" 'goal w = a0 a2 b0 b2' 'allow blend * * *' 'allow rotate * 1'
