#!/bin/sh
# Sets and marks homework with the built program, $PROGRAM: large classes, and odd files on a real disk.
set -eu
. "$(dirname "$0")/helpers.sh"

# In the first run, 200 seeds in a row are skipped, and in the second, 199.
roster 40
expect_exit 1 assign blend class.txt hw --steps 2 --seed 37694
[ ! -s out ]
expect_text errors 'found puzzles for only 36 of 40 students'
roster 29
"$PROGRAM" assign blend class.txt hw --steps 2 --seed 28004 > out
expect_seeds 28004 28005 28006 28008 28012 28034 28035 28039 28041 28044 28046 28052 28058 28067 \
  28084 28092 28099 28101 28142 28158 28192 28219 28269 28289 28304 28313 28348 28388 28588

# The same goes for a late student, whose skips start again at each of the roster's seeds.
{ sed '$d' out; echo s29; } > class.txt
"$PROGRAM" assign blend class.txt hw-late --steps 2 --seed 28004 > /dev/null
diff hw/seeds.txt hw-late/seeds.txt
roster 36
"$PROGRAM" assign blend class.txt most --steps 2 --seed 37694 > out
{ cat out; echo late; } > class.txt
expect_exit 1 assign blend class.txt most-late --steps 2 --seed 37694
grep "only 36 of 37 students. .* Try a --seed above the roster's seeds" errors

printf 'ann\nbob\ncy\ndee' > class.txt
"$PROGRAM" assign rotate class.txt odd --steps 4 --seed 18446744073709551614 --limit 100000 > out
expect_seeds 18446744073709551614 18446744073709551615 1 4

# A link is invalid, even to a right answer. A pipe, or a file that's too large for memory stops nothing.
mkfifo odd/answers/ann.txt
ln -s /dev/zero odd/answers/bob.txt
dd if=/dev/null of=odd/answers/cy.txt bs=1048576 seek=2000 2> /dev/null
sed -n 's/^solution //p' odd/key/dee.puzzle > elsewhere
ln -s ../../elsewhere odd/answers/dee.txt
STET_MEMORY=500M "$PROGRAM" mark odd --limit 100000 > out 2> errors
rm odd/answers/cy.txt
expect_lines out student,result,moves,target,placed,required \
  ann,invalid,,4,,8 bob,invalid,,4,,8 cy,invalid,,4,,8 dee,invalid,,4,,8
[ "$(grep -c -e 'bob.txt: .* link' -e 'dee.txt: .* link' errors)" = 2 ]

# An answer that nearly fills the memory, or is far too large for it, takes one short line. So does
# the largest that's read, and the longest right one still passes.
"$PROGRAM" assign unzip class.txt huge --seed 1 > /dev/null
dd if=/dev/null of=huge/answers/ann.txt bs=1000000 seek=80 2> /dev/null
dd if=/dev/null of=huge/answers/bob.txt bs=1000000 seek=40000 2> /dev/null
dd if=/dev/null of=huge/answers/cy.txt bs=1000000 seek=1 2> /dev/null
{ yes 'zip x y' | head -n 124996; sed -n 's/^solution //p' huge/key/dee.puzzle; } > huge/answers/dee.txt
STET_MEMORY=500M "$PROGRAM" mark huge > out 2> errors
rm huge/answers/*
expect_lines out student,result,moves,target,placed,required \
  ann,invalid,,3,,16 bob,invalid,,3,,16 cy,invalid,,3,,16 dee,solved,124999,3,16,16
[ "$(grep -c 'too large' errors)" = 2 ]
[ "$(wc -l < errors)" = 3 ]
[ "$(wc -c < errors)" -lt 1000 ]

# The largest class hands in its keys' solutions.
roster 500
"$PROGRAM" assign transpose class.txt large --steps 4 --seed 1 > printed
for name in $(cat class.txt); do
  sed -n 's/^solution //p' "large/key/$name.puzzle" > "large/answers/$name.txt"
done
"$PROGRAM" mark large > out
[ "$(grep -c ',shortest,4,4,16,16$' out)" = 500 ]

# Then they all copy one student's.
for name in $(sed 1d class.txt); do cp large/answers/s1.txt "large/answers/$name.txt"; done
"$PROGRAM" mark large > out
[ "$(grep -c ',unsolved,4,4,' out)" = 499 ]

# What was printed is saved, and makes the same homework again.
sed 1d large/seeds.txt | diff printed -
"$PROGRAM" assign transpose large/seeds.txt again $(sed -n '1s/^#//p' large/seeds.txt) > out
diff printed out
diff -r -x answers large again

# One student leaves, and one joins. From the first run's seed, over 200 goals in a row are taken.
{ echo late; sed '$d' printed; } > edited
"$PROGRAM" assign transpose edited joined --steps 4 --seed 1 > out
[ "$(sed 1d out)" = "$(sed 1d edited)" ]
diff -r -x late.puzzle -x s500.puzzle large/key joined/key
