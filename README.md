# Shuffle Practice Puzzles
`shuffle` teaches vector programming with puzzles. Each has rows of labeled bytes, a goal, and a few
shifts, blends and interleaves to get there with. It draws every step of your answer, sets a target
score and gives hints. Teachers can define moves, generate fresh exercises, and set and mark a
class's homework.

Build it with `stet release -o out/shuffle`, and put the folder out/ on your PATH.

## For students
    shuffle list                        # the nine lessons, from shifts to transposing a square
    shuffle play transpose              # type moves, or hint, undo, restart, moves or quit
    shuffle show rgb                    # the start, the goal, the moves and the target
    shuffle hint transpose 'zip w y'    # what to do after these moves
    shuffle check transpose 'zip w y; zip x z; zip w x; zip y z'
    shuffle solve stereo                # the best answer that's known

A step looks like this. An arrow marks a row that changed, and brackets a byte that's in its place.

    Step 3: zip w x
         ┌────────────────┐  ┌ goal ──────────┐
     → w │[a0][b0][c0][d0]│  │ a0  b0  c0  d0 │
     → x │[a1][b1][c1][d1]│  │ a1  b1  c1  d1 │
       y │[a2] c2  a3  c3 │  │ a2  b2  c2  d2 │
       z │ b2  d2  b3 [d3]│  │ a3  b3  c3  d3 │
         └────────────────┘  └────────────────┘
          10 of 16 in place

In `play`, type what a hint says to do, such as `zip w x` or `undo 2 moves`.

A hint doesn't look beyond the search's limit. So in a puzzle with very many moves, such as every
mask of three 16-byte rows, it may send you back when you're near the goal. A larger `--limit` sees
further.

In place of a lesson's name, give a puzzle's file. `check` and `hint` also read moves from
`--answer FILE`, or `--answer -` for standard input, one to a line or with semicolons between them.
Labels are in color on a terminal, unless NO_COLOR is set.

In an answer, a puzzle or a line that you type in `play`, a `#` that begins a word begins a comment.
That runs to the end of its line, past any semicolons. So no label can begin with `#`, but `c#` is
one. A puzzle's `title` and `note` lines keep all their text.

The exit code is 0 for success, 1 if the puzzle wasn't solved or nothing was found, and 2 for bad
input, such as a move that the puzzle doesn't allow. A message quotes only the first 80 characters
of a wrong move.

## For teachers
Save this as reverse.puzzle. There are more in lessons/.

    title Reverse a row
    note Row t is spare.

    # A period is a zero. In a goal, ? may be anything, and so may a row that has no goal line.
    start x = a b c d
    start t = . . . .  # the spare row
    goal x = d c b a

    # x0 is the leftmost lane of x. Every lane is read before any is written.
    define swap x: x = x1 x0 x3 x2
    define trade x y: x = x0 x1 y0 y1; y = x2 x3 y2 y3

    # A * stands for any other row, any count, or any mask with both a 0 and a 1.
    allow swap *
    allow trade x t
    allow copy * *
    allow align * * 2

    # This is optional. It sets the target and guides hints if the search can't see that far.
    solution swap x; copy t x; align x t 2

| Built-in move | What it does |
|-|-|
| `copy x y` | x becomes a copy of y |
| `left x N`, `right x N` | shift x by N lanes, as it's drawn, bringing in zeros |
| `rotate x N` | shift x left, wrapping around |
| `align x y N` | shift x left, bringing in the start of y |
| `blend x y 0110` | x takes y's bytes wherever the mask has a 1 |
| `ziplo x y`, `ziphi x y` | interleave the first or the second halves of x and y into x |
| `zip x y` | interleave x and y, filling x and then y |
| `unzip x y` | x gets the even lanes of both, and y the odd ones |

`generate` prints a puzzle with the same start and moves, and a new goal that requires the same
places. Its solution is on the last line, and has `--steps` moves, from 1 to 100.

    shuffle generate reverse.puzzle --steps 4 --seed 7 > homework.puzzle
    shuffle show homework.puzzle

If the puzzle is too deep for the search, `generate` still prints it and exits with 0, but writes one
or both of these warnings to standard error.

    shuffle: this puzzle may have a shorter answer. The search only ruled out fewer than 10 moves.

The puzzle may be much easier than you asked for: here, as few as 10 moves might solve it.

    shuffle: without its solution line, this puzzle has no target and no first hint.

The search can't find an answer by itself, even if `show` calls the target "the shortest possible".
Leave the solution in if your students should have a target, and hints from the start.

With no warning, no answer is shorter than `--steps`, and it's safe to remove the solution. To get
such a puzzle, ask for fewer steps or give a larger `--limit`. The warnings go by that limit, so
your students then have to give it too.

## Homework
List the class in a roster, one name to a line. It may have up to 500 names, blank lines, and
lines that begin with `#`. A name is 1 to 40 ASCII letters, digits, `.`, `-` or `_`, and begins
with a letter or digit. No two may be the same, ignoring case.

    $ printf 'ann\nbob\ncy\n' > class.txt
    $ shuffle assign unzip class.txt week1 --seed 1
    ann: seed 1
    bob: seed 3
    cy: seed 7

`assign` takes `--steps`, `--seed` and `--limit` as `generate` does. It counts up from the seed, and
skips any that gives no puzzle, a warning or another student's goal, so a copied answer never
passes. If it skips 200 in a row, or 30 in a row for the first two reasons, it says what to try and
exits with 1. The folder has to be new, and a run that fails leaves nothing.

Give each student their week1/handouts/NAME.puzzle, and your `--limit` if you chose one. Keep
week1/key/, which has the solutions. Save what they hand in as week1/answers/NAME.txt, and mark it.

    $ echo 'zip y x; zip x y; zip y x' > week1/answers/ann.txt
    $ echo 'zip x y; zip y x' > week1/answers/bob.txt
    $ shuffle mark week1
    student,result,moves,target,placed,required
    ann,shortest,3,3,16,16
    bob,unsolved,2,3,2,16
    cy,missing,,3,,16

| Result | The answer |
|-|-|
| `shortest` | passes, and `check` would call it "the shortest possible!" at the same `--limit` |
| `solved` | passes, but isn't known to be the shortest |
| `unsolved` | leaves only `placed` of the `required` bytes in place |
| `invalid` | is a symbolic link, has more than 1,000,000 bytes or can't be read, or `check` would refuse it. Standard error says why |
| `missing` | isn't there |

The class is whoever has a key/NAME.puzzle, and you may write those by hand. Standard error also
names each file in answers/ that belongs to no student. `mark` never reads what an answer's link leads
to. The keys, the homework's folder and answers/ itself are yours, and may be links. If answers/
can't be listed, even as a broken link or because it isn't there, `mark` says so and still marks.

A link, or an answer of more than 1,000,000 bytes, is `invalid` even if `check` would pass it.

`mark` exits with 0 whatever the marks. Both commands exit with 2 for bad input or a failed write.

### Students who join or leave
A roster's line may also be `NAME: seed N`, just as `assign` prints it, and that student then gets
that seed's puzzle. Each folder's seeds.txt has what `assign` printed, below a comment with that
run's `--steps`, and its `--limit` if it had one.

    $ cat week1/seeds.txt
    # --steps 3
    ann: seed 1
    bob: seed 3
    cy: seed 7

Copy the latest folder's seeds.txt, add or remove students anywhere in the copy, and use it as the
roster for a new folder. Give the same puzzle as before, and the options on that first line, since
`assign` doesn't read them from there.

    $ cp week1/seeds.txt late.txt
    $ echo dee >> late.txt
    $ shuffle assign unzip late.txt week1-b --steps 3 --seed 8
    ann: seed 1
    bob: seed 3
    cy: seed 7
    dee: seed 9

Ann, Bob and Cy have the same keys and handouts as before. Move any answers that you already have
to week1-b/answers/. Dee's seed is counted up from `--seed`, skipping everyone else's goal.
A seed that's in the roster isn't one of the 200 skipped in a row, which start again from none there.

Now week1-b is the latest folder, and the only one with Dee's seed. So start from it for the next
student.

    $ cp week1-b/seeds.txt late.txt
    $ echo eve >> late.txt
    $ shuffle assign unzip late.txt week1-c --steps 3 --seed 10
    ann: seed 1
    bob: seed 3
    cy: seed 7
    dee: seed 9
    eve: seed 11

`mark` doesn't need seeds.txt. If an older folder has none, use what `assign` printed for it.

If a seed in the roster gives no puzzle, one with a warning, or the same goal as another seed there,
`assign` names the student, makes nothing and exits with 1.

## The search
It tries the answers of each length in turn, for as long as the arrangements that shorter ones reach
fit within its limit. By default that's up to a few million, and `--limit N` sets it. A search that
reaches its limit says which lengths it ruled out, and the target is then only "the best known".

Its results are those of a plain breadth-first search (src/plain.tests), down to which of several
shortest answers it gives. But it seldom keeps more than a small part of those arrangements:
- It applies each move to batches of 128 with vector byte shuffles (batch.stet, sieve.stet), on all
  cores (levels.stet, schedule.stet, task.stet, store.stet).
- It searches from the goal too, and meets in the middle (patterns.stet, matching.stet, ties.stet).
- It learns whether the rest would fit by counting them (census.stet, descent.stet), and only counts one
  of those that differ in the order of alike rows (symmetry.stet).

On four cores, a hint on a lesson takes about 10 to 30 ms, and a generated exercise of 8 steps about
10 to 200 ms. The largest search in test/load.sh, at `--limit 20000000`, takes 0.4 s and 75 MB. If
the limit is too close to the true count to tell, the arrangements are all kept, which can take about
a second and 400 MB at the default limit. Finding a new puzzle's warnings costs as much as one
`show` of it without its solution.

With `--steps` near or above the most that any goal needs, one seed can take thousands of searches.
If the bytes that goals ask for have up to about 130,000 arrangements, and the moves are few,
`generate` and `assign` then chart them and look the answers up (atlas.stet). So a class of 30 takes
seconds. In a larger puzzle, each seed can take several, and `assign` may try 30 before it gives up.

## What's proved, and what isn't
The proofs are about what the program works out, for every puzzle and at every limit. Reading your
options and files, and printing or saving the results, are only tested, except as listed below.
The proofs don't show that a run ends, or that it never stops with an error or runs out of memory.
They assume that sharing work among the cores doesn't change its result.

### Proved
- **Passing.** An answer passes exactly when it leaves every required byte in its place, and `play`
  is only won by one that does.
- **Shortest and impossible.** The search never rules out an answer that exists. So when a target or
  your answer is called "the shortest possible", no answer is shorter, and when a puzzle is called
  impossible, it has none. How far the search gets is only tested.
- **Hints.** There's always a hint if the puzzle has a `solution` line. A hint to undo always gives a
  reason. If it says that a byte is gone, or that the goal can't be reached, it's right.
- **Following the hints,** once there's a first one, reaches the goal. This assumes that once the
  search has found an answer, it still finds one after each move along it, which is only tested.
- **Moves.** Each built-in move does what the table above says. A puzzle has no move that its
  `allow` lines don't stand for. An answer is accepted exactly when each of its moves is one of the
  puzzle's, and in `play`, a line with a wrong move makes none.
- **Drawings.** Each step has its move's name, and is drawn from the arrangement that the moves up
  to there really leave. When there's no color, each cell has its byte's label, with brackets just
  if it's in its place. Putting the cells into boxes is only tested.
- **Generating.** A new puzzle has the template's start and moves, a different goal, and a solution
  of exactly `--steps` moves. That `generate` finds a puzzle at all is only tested, and it may give
  up when there is one.
- **No warning.** If `generate` prints a puzzle with no warning, no answer is shorter than `--steps`,
  and at the same limit it has that target even without its solution. A puzzle that has a target has
  a first hint. No warning comes before the puzzle has been printed.
- **Setting homework.** `assign` chooses one puzzle for each student, and no answer passes two
  puzzles from the same run. Each has a solution that works, needs all of `--steps`, and at the same
  limit has that target without its solution. This relies on the check below that it reads back.
  That each student's key and handout hold the puzzle that was chosen is only tested.
- **Seeds.** If `assign` succeeds, a student with a seed gets a puzzle that was generated from that
  seed, with this run's template, `--steps` and `--limit`. Nothing checks that those are the ones
  that you used before. A run's seeds share their charts, so it's only tested that the puzzle is the
  same whatever else the roster has.
- **Your files.** `mark` changes no file. `assign` never asks to replace a folder, or to remove one
  that was there when it looked. Saving the new folder is only tested. That step also removes the
  hidden, unfinished copy of it that a killed run may have left.
- **Marking.** Once an answer has been read, it's judged `shortest` or `solved` exactly when it passes,
  and `shortest` exactly when `check` would say so at the same limit. `mark` stops reading an
  answer once it's past 1,000,000 bytes, and only keeps a short part of a wrong move.

The claims are beside the code. reach.stet has the terms that the search's are stated in, and
src/proofs/ has the lemmas.

### Checked on every run, with a proof that the check can't be skipped
- A puzzle file's solution passes, and so does the answer behind each target. It's only this check
  that shows that the search's answers work.
- Each hint comes from a whole route that reaches the goal.
- A generated puzzle's text reads back with a solution that passes. In `assign`, it also has to have
  the template's start, moves and required places, and a solution of `--steps` moves.
- Before `mark` reads an answer, it has seen that the name isn't a symbolic link, and that the file
  that it opened is the one that it saw there.
- The search's proofs lean on a few quick checks, such as that an answer has the length that was
  tried. If one failed, the program would stop and say so.

### Only tested
- **Where the search stops for its limit,** and so that it finds each answer within it. This is all
  of census.stet, descent.stet, hash_bits.stet and symmetry.stet. It's compared with plain searches on
  random puzzles, one of which prunes nothing (src/unpruned.tests), and on the built program at
  limits of up to a few million (test/deep.stet).
- **Which of several shortest answers it gives** (ties.stet).
- **That the charts give just what the search would** (atlas.stet), so that they change no seed's
  puzzle. Nothing above about solutions, targets or warnings relies on them.
- That no result depends on the number of cores (test/cores.sh).
- That `generate` finds a puzzle for the lessons, that the search can't solve it in fewer steps, and
  that its goal requires the same places as the template's.
- Which warnings `generate` gives when it gives any, and that they agree with `show`.
- Reading a roster, which seeds `assign` finds and when it gives up, and that a handout has no
  solution in it. That seeds.txt, given back as the roster with its options, makes the same
  homework. That it leaves nothing after a failed write, and that two runs can't mix their folders.
- Which files `mark` reads, that it reads them as `check` does, and the numbers and the text of its
  lines.
- That one student's answer can't change another's line or stop the marking.
- That `play` takes what a hint says to do, word for word.
- Reading a puzzle's text, including what a `define` line means and that every move of an `allow`
  line is there, and splitting an answer's text into moves and comments.
- The pictures of the start and the goal, and the layout of all the drawings, with their arrows and
  colors.
- The wording of hints and warnings, and the rest of the wording of targets and scores.
