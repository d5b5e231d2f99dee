#!/bin/sh
# The built program, $PROGRAM, has to set homework on a small puzzle in seconds, even with --steps
# near or above the most that any goal needs. Each run has two minutes of one core. It needs about
# 20 s in the tests' build, and 7 s in a release. slow/small.sh tries other puzzles.
set -eu
. "$(dirname "$0")/helpers.sh"
export STET_CORES=1
ulimit -t 120

column_puzzle > column
roster 30
"$PROGRAM" assign column class.txt eight --seed 1 --steps 8 > out
expect_seeds 2 4 5 6 9 10 12 13 16 20 21 22 23 26 27 29 31 32 33 34 37 38 40 41 46 48 49 50 51 60
[ "$(for name in $(cat class.txt); do cat "eight/key/$name.puzzle"; done | cksum)" = '1489050579 6861' ]

expect_exit 1 assign column class.txt ten --seed 1 --steps 10
expect_text errors 'found puzzles for only 0 of 30 students'
