#!/bin/sh
# Runs a class's heavy use of the built program, $PROGRAM. The last line of each reply has to be what
# the plain breadth-first search gave, which is in load/expected.
#
# To time two builds: stet profile OLD NEW --in-turns --command 'sh test/load.sh'
set -eu
folder=$(dirname "$0")/load
replies=$(mktemp)
trap 'rm -f "$replies"' EXIT

run() { "$PROGRAM" "$@" | tail -n 1 >> "$replies"; }

hints() {
  lesson=$1
  shift
  for moves; do run hint "$lesson" "$moves"; done
}

hints transpose \
  'zip z w; zip w y; zip x y; zip w y' \
  'zip y x; zip y x; zip z x; zip y w; zip x w; zip w y' \
  'zip w x; zip y w; zip y w; zip z w; zip w x; zip z y' \
  'zip x y; zip z y; zip x w; zip z w; zip w y; zip x z' \
  'zip w x; zip w x; zip z x' \
  'zip y w; zip z x; zip x w' \
  'zip z y; zip w x; zip y z; zip x w; zip y x; zip y x' \
  'zip x z; zip x w; zip z x; zip x w' \
  'zip x y; zip w x; zip y w; zip y z; zip z x; zip w y' \
  'zip z x; zip z y; zip x y; zip w y'

hints rgb \
  'rotate z 2; rotate x 3; rotate x 2; trade_middle z x; rotate z 3' \
  'trade_middle z x; rotate y 3; rotate z 3; rotate x 1; trade_high x y; trade_high y z' \
  'reverse x; rotate z 2; trade_middle y z; rotate z 1; trade_middle z x' \
  'reverse x; rotate z 1; trade_odd x z; trade_middle y z; trade_high x z; rotate x 3' \
  'trade_middle x z; rotate x 1; trade_odd z y; trade_high z y; trade_middle z y; rotate z 2' \
  'trade_odd y x; trade_middle y x; rotate x 1; trade_middle z x; trade_odd y z' \
  'trade_middle z x; rotate y 3; trade_middle x y; trade_high z y' \
  'rotate x 3; trade_odd x y; trade_middle y z; trade_odd x z; trade_high y z; rotate x 2' \
  'reverse z; trade_odd z y; trade_odd z y; trade_middle z x; trade_high x z; trade_odd x y' \
  'trade_middle z y; rotate z 3; rotate z 1; trade_middle z y'

hints transpose8 \
  'zip v x; zip w x; zip v t; zip z x' \
  'zip w t; zip u w; zip y s; zip x s; zip x v' \
  'zip v w; zip z t; zip z x' \
  'zip w y; zip z s; zip x s; zip t z' \
  'zip s w; zip w u; zip z y; zip v u; zip x t; zip x s' \
  'zip w x; zip v y; zip w v; zip z v' \
  'zip v y; zip v t; zip s t; zip w z; zip w z' \
  'zip w t; zip x v; zip s u; zip z u; zip u s' \
  'zip x s; zip x u; zip t x; zip z y' \
  'zip z u; zip x s; zip z u'

for lesson in rgb rgba rotate; do
  for seed in 1 2 3 4 5 6 7 8 9 10; do run generate $lesson --steps 8 --seed $seed; done
done

for puzzle in transpose channels reverse; do
  run show "$folder/$puzzle.puzzle"
  run show "$folder/$puzzle.puzzle" --limit 20000000
done

diff "$folder/expected" "$replies"
