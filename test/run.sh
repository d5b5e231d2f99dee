#!/bin/sh
# Tests the output and exit codes of the built program, $PROGRAM. It runs in an empty folder.
set -eu

# Runs the program, saves what it prints in the file out, and checks its exit code and its output.
expect() {
  expected_code=$1
  expected_text=$2
  shift 2
  code=0
  "$PROGRAM" "$@" > out 2>&1 || code=$?
  if [ "$code" != "$expected_code" ] || ! grep -qF -- "$expected_text" out; then
    echo "$*: expected exit code $expected_code and '$expected_text', but got $code: $(cat out)"
    exit 1
  fi
}

printf 'start x = a b\ngoal x = b .\nallow left x 1\n' > tiny.puzzle
expect 0 'left x 1 makes x = x1 .' show tiny.puzzle
expect 0 'Solved in 1 move, the shortest possible!' check tiny.puzzle 'left x 1'
expect 1 'Not solved' check tiny.puzzle
expect 2 'no such file or folder' show missing
expect 0 usage --help

# These two lessons are too large to search in the other tests.
expect 0 'Target: 6 moves, the shortest possible.' show rgb
expect 0 'Target: 12 moves, the best known.' show transpose8
