#!/bin/sh
# This is test/small.sh for other small puzzles, each with a minute of one core. Run it by its whole
# path in an empty folder, with a release in $PROGRAM.
set -eu
. "$(dirname "$0")/../test/helpers.sh"
export STET_CORES=1
ulimit -t 60

# A run is slowest when no goal needs its steps, since each seed then makes every walk that it may.
# These vary the rows, which places are required, and whether the moves can lose or copy bytes.
gives_up() {
  printf '%s\n' "$@" | tee template
  expect_exit 1 assign template class.txt none --seed 1 --steps 12
  expect_text errors 'found puzzles for only 0 of 30 students'
}

roster 30
square=$(grep '^start' "$(dirname "$0")/../lessons/6-transpose.puzzle")
pair=$(echo "$square" | head -n 2)
gives_up "$square" 'goal z = a3 b3 c3 d3' 'allow unzip * *'
gives_up "$square" 'goal w = a0 ? ? ?' 'goal x = ? b0 ? ?' 'goal y = ? ? c0 ?' 'allow zip * *'
gives_up "$square" 'goal w = a0 b0 c0 d0' 'allow ziplo * *' 'allow ziphi * *'
gives_up "$pair" 'goal w = a0 a2 b0 b2' 'goal x = a1 a3 ? ?' 'allow zip * *' 'allow rotate * 1'
gives_up "$pair" 'goal w = a0 a2 b0 b2' 'allow blend * * *' 'allow rotate * 1'
