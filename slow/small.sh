#!/bin/sh
# This is test/small.sh for other small puzzles, each with a minute of one core. Run it by its whole
# path in an empty folder, with a release in $PROGRAM.
set -eu
export STET_CORES=1
ulimit -t 60

# A run is slowest when no goal needs its steps, since each seed then makes every walk that it may.
# These vary the rows, which places are required, and whether the moves can lose or copy bytes.
gives_up() {
  printf '%s\n' "$@" > template
  code=0
  "$PROGRAM" assign template class.txt none --seed 1 --steps 12 2> errors || code=$?
  [ "$code" = 1 ] || { echo "exit code $code for: $*"; exit 1; }
  grep -F 'found puzzles for only 0 of 30 students' errors
}

seq 30 | sed 's/^/s/' > class.txt
square=$(grep '^start' "$(dirname "$0")/../lessons/6-transpose.puzzle")
pair=$(echo "$square" | head -n 2)
gives_up "$square" 'goal z = a3 b3 c3 d3' 'allow unzip * *'
gives_up "$square" 'goal w = a0 ? ? ?' 'goal x = ? b0 ? ?' 'goal y = ? ? c0 ?' 'allow zip * *'
gives_up "$square" 'goal w = a0 b0 c0 d0' 'allow ziplo * *' 'allow ziphi * *'
gives_up "$pair" 'goal w = a0 a2 b0 b2' 'goal x = a1 a3 ? ?' 'allow zip * *' 'allow rotate * 1'
gives_up "$pair" 'goal w = a0 a2 b0 b2' 'allow blend * * *' 'allow rotate * 1'
