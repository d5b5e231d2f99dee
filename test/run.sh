#!/bin/sh
# Tests the output and exit codes of the built program, $PROGRAM. It runs in an empty folder.
set -eu
. "$(dirname "$0")/helpers.sh"

printf 'start x = a b\ngoal x = b .\nallow left x 1\n' > tiny.puzzle
expect_exit 0 show tiny.puzzle
expect_text out 'left x 1 makes x = x1 .'
expect_exit 0 check tiny.puzzle 'left x 1'
expect_text out 'Solved in 1 move, the shortest possible!'
expect_exit 1 check tiny.puzzle
expect_text out 'Not solved'
expect_exit 2 show missing
expect_text errors 'no such file or folder'
expect_exit 0 --help
expect_text out usage

# These two lessons are too large to search in the other tests.
expect_exit 0 show rgb
expect_text out 'Target: 6 moves, the shortest possible.'
expect_exit 0 show transpose8
expect_text out 'Target: 12 moves, the best known.'
