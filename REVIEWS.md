# Reviews

## 2027-01-07, of 8d09225
There are two bugs, both in `mark`. I saw no wrong pass, target, "shortest" or hint.

### What I tried
- 7,174 random puzzles against an independent model and search, with every built-in move, defined
  moves, odd and repeated labels, rows of 2 to 70 bytes and limits of 1 to 300,000. I followed
  18,984 runs of hints to the goal. I set 1,282 homeworks, made each again from its shuffled list of
  seeds, and marked it.
- Every lesson as homework for 30, at 3 to 10 steps, and 33 templates like a teacher's, with rows of
  up to 100 bytes. The largest limit, seed, roster and number of steps.
- Odd names for students and folders, links, piping the program into itself and a full output.
  Three `assign`s to one folder at once, 150 runs killed at random, and 3,000 `mark`s while an answer
  kept turning into a link. Answers of up to 2 GB.

### Bugs
Each starts from this homework.

    printf 'ann\nbob\ncy\n' > class.txt
    shuffle assign unzip class.txt hw --seed 1
    echo 'zip y x; zip x y; zip y x' > hw/answers/ann.txt

**1. If answers/ is a broken link, the whole class is `missing`, with no warning.** A teacher would
meet this when the folder of hand-ins has been renamed, or its disk isn't mounted.

    mv hw/answers inbox; ln -s ../inbox hw/answers
    shuffle mark hw     # ann,shortest,3,3,16,16
    mv inbox moved
    shuffle mark hw

- Right: standard error says that hw/answers can't be listed. README.md lets it be a link, and
  NOTES.md says, "If `answers` is there but can't be listed, `mark` says so on standard error".
  It does say so for a link that leads to itself, and for a plain file.
- Seen: all three are `missing`, standard error is empty, and the exit code is 0.

**2. One large invalid answer can crash `mark`, or change another student's mark.** It takes a file
that's large for the memory at hand, but small enough to be read. A still larger one does no harm.

    truncate -s 80M hw/answers/bob.txt; echo oops > hw/answers/cy.txt
    (ulimit -d 1000000; shuffle mark hw)

- Right: exit code 0, with a line each for Bob and Cy on standard error, by README.md and rule 9.
- Seen: the marks, and then "The program ran out of memory", exit code 102 and neither line.
  With no cap on memory, a file of 1 GB took 50 s and 13 GB, and put 4 GB on standard error. Even one
  of 1 MB puts a line of 4 MB there.

Changing another's mark took a very long answer from that student too.

    truncate -s 120M hw/answers/bob.txt
    (yes 'zip x y' | head -5000002; echo 'zip y x') > hw/answers/cy.txt
    STET_MEMORY=500M shuffle mark hw 2> /dev/null

- Right: `cy,solved,5000003,3,16,16`, as the same command gives without bob.txt. By rule 9, nothing
  in one student's answer changes another's line.
- Seen: `cy,invalid,,3,,16`.

### For the owner to decide
These break no rule, and most look deliberate, but each could hurt a user.
- **A list of seeds doesn't record its `--steps`.** I gave the list from `assign transpose --steps 4`
  back without `--steps`. It printed the very same list and exited with 0, but every puzzle was
  different, and the right answers that were already handed in were all `unsolved`.
- **A late student can get the puzzle of one who left.** `assign transpose --seed 1` gives Ann seed 1
  and Bob seed 2. Put `dee` in Bob's place, and start above the roster's seeds, with `--seed 2`. Dee
  gets Bob's puzzle, so his answer passes hers.
- **`shuffle solve` answers a handout,** with a shortest answer. That follows from rule 8, so a mark
  doesn't show that the student did the work.
- **A hard link in answers/ is read.** With one to a file of the teacher's, `mark` quoted that file's
  first line on standard error.
- **NOTES.md's two open questions stand.** `ann: seed 1` is refused for `rgb --steps 8`, though
  `generate` prints a puzzle for it, with a warning. With 499 seeds of `transpose --steps 4`, a late
  student is refused at the first run's `--seed`. Both messages say what to do.
- **Generated puzzles lose the template's notes,** such as the one in `rotate` that row t is spare.
- **Two things are slow.** With every blend of two 16-byte rows, where no goal for x was found that
  needs 3 moves, `assign` is silent for 47 s before it gives up. `play transpose8` takes 64 s over
  10,000 piped moves, which `check` draws in 0.1 s.

The owner has already accepted two other gaps, and they're as README.md says. With every mask of
three 16-byte rows, a student two moves from the goal can be told to undo. And
`generate rotate --steps 10 --seed 1` prints, with both warnings, a puzzle that 6 moves solve.

## 2027-01-07, a second look, of 60b3a90
There's one more bug, a slow `assign`. I saw no panic, and no wrong pass, drawing or hint. The code
hasn't changed since the review above, so its two bugs are still open.

### What I tried
- 6,463 random puzzles at the smallest `--limit` that solves each, and at limits on both sides of it.
  They included rows of one byte, and totals on both sides of 64 and 256 bytes. At that smallest
  limit I followed 25,852 runs of hints to the goal, as judged by an independent model.
- 2,206 runs of `solve` and `generate` at the default limit, each on one, three and four cores.
- The time that `show` and `generate` take on 2,145 more random puzzles, and `generate` on nine
  templates like a teacher's. A target of 2,042,039 moves, a start that's solved already, and a move
  that does nothing.
- 1,081 random games of `play`, with undo, restart, hints and wrong moves, comparing each drawing's
  labels, brackets, arrows and count with the model. On a terminal: Ctrl-C, Ctrl-D, a hang-up, an
  arrow key and NO_COLOR.
- Answers with a byte-order mark, CR LF, CR alone, UTF-16, Latin-1 and escape codes. Stray files whose
  names have escape codes or aren't UTF-8. Wide and combining labels.
- `assign` with options among its operands, a piped roster, a closed output, other umasks, and a link
  in the place of FOLDER or of its hidden copy.

### Bugs
**1. `assign` takes minutes on a small puzzle whose goal leaves some rows free.** This is the lesson
`transpose`, asking for just its first column, with `--steps` near or above the most that any goal
needs.

    grep -v '^goal [xyz]' lessons/6-transpose.puzzle > column.puzzle
    printf 'ann\nbob\ncy\n' > three.txt; seq -f 's%g' 30 > thirty.txt
    shuffle assign column.puzzle thirty.txt hw8 --steps 8 --seed 1
    shuffle assign column.puzzle three.txt hw9 --steps 9 --seed 1
    shuffle assign column.puzzle three.txt hw10 --steps 10 --seed 1

- Right: each ends in seconds. The puzzle has 16 bytes, 12 moves and only 43,680 possible goals. A
  plain search in Python found the length of them all in 0.4 s: 82 need 8 moves, 3 need 9, and none
  needs more. `show` finds one of the targets of 9 in 0.01 s.
- Seen: the first succeeds after 156 s, though at `--steps 7` it takes 0.5 s. The second gives up
  after 158 s, and the third after 110 s. They print nothing until then. Both failures suggest a
  larger `--limit` as one cure, though no limit would give a puzzle of 10 steps.

This may be the same trouble as the 47 s in the review above, but it needs no large set of moves.

### For the owner to decide
- **README.md's steps for a late student don't save that student's seed.** I followed them with
  `transpose`, and Dee got seed 8. Then I added `eve` to the same list, with `--seed 9`. Dee got
  seed 9, and her right answer became `unsolved`. No file in the homework's folder has the seeds, so
  a list that wasn't saved can't be read back from there.
- **A comment at the end of a row is read as bytes.** With `start x = a b c d  # input`,
  `goal x = b c d a  # input` and `allow rotate x *`, `show` draws six lanes and says that the moves
  can't reach the goal. Without the comments, the target is 1 move. README.md only shows comments on
  lines of their own, but doesn't say that they have to be.
- **A right answer can fail for how it was saved.** It's `invalid` in UTF-16, with a Latin-1 letter in
  a comment, with a comment after a move, or as the whole `Answer: …` line that `play` prints. With
  no-break spaces, the message refuses what looks just like an allowed move. With CR alone for line
  endings and a comment first, it's `unsolved` in 0 moves, and nothing says why.
- **A larger `--limit` is slow where README.md suggests one.** With every mask of three 16-byte rows,
  `left * 1`, `zip * *` and a goal of five bytes, `show` takes 0.8 s by default and 56 s at
  `--limit 1000000`. `--help` calls the default "up to a few million", and nothing shows how much
  smaller it is for such a puzzle.
