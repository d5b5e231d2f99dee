#!/bin/sh
# With the built program, $PROGRAM, a student's puzzle has to be the same whatever else the roster has.
# The seeds of a run share an atlas, so this isn't proved.
set -eu
. "$(dirname "$0")/helpers.sh"

# A seed takes hundreds or thousands of searches here, so most of each run uses the charts. In another
# roster, they take over at another point, and are filled in another order.
column_puzzle > column
roster 10
"$PROGRAM" assign column class.txt whole --steps 8 --seed 1 > out
sort -r out > reordered.txt
tail -n 3 out > shortened.txt
for other in reordered shortened; do
  "$PROGRAM" assign column $other.txt $other --steps 8 > out
  diff $other.txt out
  for name in $(cut -d : -f 1 $other.txt); do
    for kind in key handouts; do diff "whole/$kind/$name.puzzle" "$other/$kind/$name.puzzle"; done
  done
done
