#!/bin/sh
# Tests what the built program, $PROGRAM, warns a teacher of at the default limit, which is too large
# to search in the other tests.
set -eu

shorter='shuffle: this puzzle may have a shorter answer. The search only ruled out fewer than'
no_target='shuffle: without its solution line, this puzzle has no target and no first hint.'

generate() { "$PROGRAM" generate "$@" > fresh 2> warnings; }
expect_warnings() { for line; do echo "$line"; done | diff - warnings; }

generate rotate --steps 6 --seed 1
expect_warnings "$shorter 5 moves." "$no_target"
diff - fresh <<'END'
title Exercise 1

start x = a b c d e f g h
start t = . . . . . . . .
goal x = f b e d e f . .

allow copy * *
allow left * *
allow right * *
allow blend * * *

solution copy t x; left x 5; blend t x 10000001; copy x t; left x 2; blend x t 11011101
END

generate stereo --steps 20 --seed 2
expect_warnings "$shorter 10 moves." "$no_target"
generate rgb --steps 8 --seed 1
expect_warnings "$no_target"
generate rgb --steps 7 --seed 1
expect_warnings
generate rgb --steps 100 --seed 1
expect_warnings "$shorter 8 moves." "$no_target"
