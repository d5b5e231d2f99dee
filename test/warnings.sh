#!/bin/sh
# Tests what the built program, $PROGRAM, warns a teacher of at the default limit, which is too large
# to search in the other tests.
set -eu
. "$(dirname "$0")/helpers.sh"

shorter='shuffle: this puzzle may have a shorter answer. The search only ruled out fewer than'
no_target='shuffle: without its solution line, this puzzle has no target and no first hint.'

generate() { "$PROGRAM" generate "$@" > fresh 2> warnings; }
expect_warnings() { expect_lines warnings "$@"; }

generate rotate --steps 6 --seed 1
expect_warnings "$shorter 5 moves." "$no_target"
diff - fresh <<'END'
title Exercise 1

start x = a b c d e f g h
start t = . . . . . . . .
goal x = f b e d e f . .

allow copy * *
allow left * *
allow right * *
allow blend * * *

solution copy t x; left x 5; blend t x 10000001; copy x t; left x 2; blend x t 11011101
END

generate stereo --steps 20 --seed 2
expect_warnings "$shorter 10 moves." "$no_target"
generate rgb --steps 8 --seed 1
expect_warnings "$no_target"
generate rgb --steps 7 --seed 1
expect_warnings
generate rgb --steps 100 --seed 1
expect_warnings "$shorter 8 moves." "$no_target"

# The default limit is halved if a goal has 256 different labels, so a new puzzle's needn't be its
# template's. What one move reaches in these templates only fits within the larger limit.
wide_template() {
  awk -v labels="$1" 'BEGIN {
    printf "start x ="; for (i = 0; i < 2000; i++) printf " a%d", (i < 256 ? i : i % 199)
    printf "\ngoal x ="
    for (i = 0; i < 2000; i++) printf " %s", (labels == 1 ? "a0" : i < labels ? "a" i : "?")
    printf "\ndefine swap x: x ="; for (i = 0; i < 2000; i += 2) printf " x%d x%d", i + 1, i
    print "\nallow swap x\nallow rotate x *"
  }' > template
}

expect_unaided() { grep -v '^solution' fresh > bare; "$PROGRAM" show bare | grep -F -- "$1"; }

# Here the students' search sees less far than the one that made the puzzle.
wide_template 1
generate template --steps 2 --seed 1
expect_unaided 'No target'
expect_warnings "$no_target"

# Here it sees further, and may even find a shorter answer.
wide_template 256
generate template --steps 2 --seed 1
expect_unaided 'Target: 2 moves, the shortest possible.'
expect_warnings
generate template --steps 3 --seed 1
expect_unaided 'Target: 2 moves, the shortest possible.'
expect_warnings "$shorter 2 moves."
