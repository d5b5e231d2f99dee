#!/bin/sh
# The time that the built program, $PROGRAM, takes to set up a search has to be in proportion to a
# puzzle's moves times its bytes. Each run here takes about a second.
set -eu

# Prints a puzzle with two rows of this many bytes, whose goal is to bring a5 to the front of x
# and leave y as it is.
wide_puzzle() {
  awk -v width="$1" -v pattern="$2" 'BEGIN {
    printf "start x ="; for (i = 0; i < width; i++) printf " a%d", i
    printf "\nstart y ="; for (i = 0; i < width; i++) printf " b%d", i
    printf "\ngoal x = a5"; for (i = 1; i < width; i++) printf " ?"
    printf "\ngoal y ="; for (i = 0; i < width; i++) printf " b%d", i
    print "\nallow " pattern
  }'
}

expect_soon() {
  expected=$1
  shift
  timeout 30 "$PROGRAM" "$@" > out || { echo "$*: exit code $? for $(tail -n 1 wide)"; exit 1; }
  grep -qF -- "$expected" out || { echo "$*: expected '$expected' for $(tail -n 1 wide)"; exit 1; }
}

wide_puzzle 3000 'rotate x *' > wide
expect_soon 'Target: 1 move, the shortest possible.' show wide

# Generating an exercise of one step sets up a search, and then hardly searches.
try_pattern() {
  wide_puzzle "$1" "$2" > wide
  expect_soon "solution ${2%% *} " generate wide --steps 1 --seed 1
}

# The moves with a count come in thousands, and the others get rows that are wider still.
for pattern in 'rotate x *' 'left x *' 'right x *' 'align x y *'; do
  try_pattern 3000 "$pattern"
done

mask=$(awk 'BEGIN { for (i = 0; i < 50000; i++) printf "10" }')
for pattern in 'copy * *' 'ziplo * *' 'ziphi * *' 'zip * *' 'unzip * *' "blend * * $mask"; do
  try_pattern 100000 "$pattern"
done
