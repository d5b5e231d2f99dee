#!/bin/sh
# No result of the built program, $PROGRAM, may depend on the number of cores. The other tests run
# parallel loops in order, so this is the one that would see threads change an answer.
set -eu
folder=$(dirname "$0")/load

# These are large enough to share out growing the levels, matching, finding the pairs and counting.
# Most have several shortest answers, and every step of the one that's picked is compared.
replies() {
  for lesson in rotate stereo transpose rgba rgb transpose8; do "$PROGRAM" solve $lesson; done
  for lesson in rotate rgba rgb; do
    for seed in 11 12 13; do "$PROGRAM" generate $lesson --steps 7 --seed $seed 2>&1; done
  done

  "$PROGRAM" hint rgb 'reverse x; rotate z 2; trade_middle y z; rotate z 1'
  "$PROGRAM" hint transpose 'zip y x; zip y x; zip z x; zip y w; zip x w'
  for puzzle in transpose channels reverse; do "$PROGRAM" show "$folder/$puzzle.puzzle"; done

  # The levels of this lesson up to the fifth have 176,083 arrangements.
  for limit in 130000 176082 176083 240000; do
    "$PROGRAM" generate transpose --steps 6 --seed 1 --limit $limit 2>&1
  done
}

export STET_CORES=1
replies > one
for STET_CORES in 2 3 4 16; do
  replies > several
  diff one several || { echo "the replies differ on $STET_CORES cores"; exit 1; }
done
