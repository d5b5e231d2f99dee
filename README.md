# Shuffle Practice Puzzles
`shuffle` is a command that teaches vector programming with puzzles. Each puzzle has rows of labeled
bytes, a goal, and a few shifts, blends and interleaves to get there with. The program draws every
step of your answer, sets a target score and gives hints. Teachers can define moves, generate fresh
exercises, and set and mark a class's homework.

Build it with `stet release -o out/shuffle`, and put the folder out/ on your PATH.

## For students
Begin with `shuffle show shift`, which draws the first lesson and explains its moves. The task is to
clear both ends of a row by shifting it. Here is an answer.

    $ shuffle check shift 'left x 2; right x 3; left x 1'
    Start
         ┌────────────────────────┐  ┌ goal ──────────────────┐
       x │ a  b [c][d][e][f][g] h │  │ .  .  c  d  e  f  g  . │
         └────────────────────────┘  └────────────────────────┘
          5 of 8 in place

    Step 1: left x 2
         ┌────────────────────────┐  ┌ goal ──────────────────┐
     → x │ c  d  e  f  g  h  . [.]│  │ .  .  c  d  e  f  g  . │
         └────────────────────────┘  └────────────────────────┘
          1 of 8 in place

    Step 2: right x 3
         ┌────────────────────────┐  ┌ goal ──────────────────┐
     → x │[.][.] .  c  d  e  f  g │  │ .  .  c  d  e  f  g  . │
         └────────────────────────┘  └────────────────────────┘
          2 of 8 in place

    Step 3: left x 1
         ┌────────────────────────┐  ┌ goal ──────────────────┐
     → x │[.][.][c][d][e][f][g][.]│  │ .  .  c  d  e  f  g  . │
         └────────────────────────┘  └────────────────────────┘
          8 of 8 in place

    Solved in 3 moves, the shortest possible!

A period is a zero. An arrow marks a row that changed, and brackets mark a byte that's in its place.
If you're stuck, give the moves that you've made so far and ask for a hint.

    $ shuffle hint shift 'left x 2'
    Hint: right x 3. That way, the goal is 2 moves from here.

| Command | What it does |
|-|-|
| `shuffle list` | It lists the nine lessons, from shifts to transposing a square. |
| `shuffle show PUZZLE` | It shows the start, the goal, the moves and the target. |
| `shuffle play PUZZLE` | It takes a move at a time, or `hint`, `undo`, `restart`, `moves` or `quit`. |
| `shuffle check PUZZLE MOVES` | It draws and scores your answer. |
| `shuffle hint PUZZLE MOVES` | It says what to do after these moves. |
| `shuffle solve PUZZLE` | It draws the best answer that's known. |

In `play`, you can type just what a hint says to do, such as `right x 3` or `undo 2 moves`.

Targets and hints come from a search, which can only see so far. If it can't rule out every shorter
answer, it calls the target "the best known". A larger `--limit` lets it see further.

A PUZZLE is a lesson's name or a puzzle's file. `check` and `hint` also read moves from
`--answer FILE`, or `--answer -` for standard input, one to a line or with semicolons between them.
Labels are in color on a terminal, unless NO_COLOR is set.

In an answer, a puzzle or a line that you type in `play`, a `#` that begins a word begins a comment.
That runs to the end of its line, past any semicolons. So no label can begin with `#`, but `c#` is
one. A puzzle's `title` and `note` lines keep all their text.

The exit code is 0 for success, 1 if the puzzle wasn't solved or nothing was found, and 2 for bad
input, such as a move that the puzzle doesn't allow. A message quotes only the first 80 characters
of a wrong move.

## For teachers
Save this as reverse.puzzle. There are more in lessons/.

    title Reverse a row
    note Row t is spare.

    # A period is a zero. In a goal, ? may be anything, and so may a row that has no goal line.
    start x = a b c d
    start t = . . . .  # the spare row
    goal x = d c b a

    # x0 is the leftmost lane of x. Every lane is read before any is written.
    define swap x: x = x1 x0 x3 x2
    define trade x y: x = x0 x1 y0 y1; y = x2 x3 y2 y3

    # A * stands for any other row, any count, or any mask with both a 0 and a 1.
    allow swap *
    allow trade x t
    allow copy * *
    allow align * * 2

    # This is optional. It sets the target and guides hints if the search can't see that far.
    solution swap x; copy t x; align x t 2

| Built-in move | What it does |
|-|-|
| `copy x y` | x becomes a copy of y |
| `left x N`, `right x N` | shift x by N lanes, as it's drawn, bringing in zeros |
| `rotate x N` | shift x left, wrapping around |
| `align x y N` | shift x left, bringing in the start of y |
| `blend x y 0110` | x takes y's bytes wherever the mask has a 1 |
| `ziplo x y`, `ziphi x y` | interleave the first or the second halves of x and y into x |
| `zip x y` | interleave x and y, filling x and then y |
| `unzip x y` | x gets the even lanes of both, and y the odd ones |

`generate` prints a puzzle with the same start and moves, and a new goal that requires the same
places. Its solution is on the last line, and has `--steps` moves, from 1 to 100.

    shuffle generate reverse.puzzle --steps 4 --seed 7 > homework.puzzle
    shuffle show homework.puzzle

If the puzzle is too deep for the search, `generate` still prints it and exits with 0, but writes one
or both of these warnings to standard error.

    shuffle: this puzzle may have a shorter answer. The search only ruled out fewer than 10 moves.

The puzzle may be much easier than you asked for: here, as few as 10 moves might solve it.

    shuffle: without its solution line, this puzzle has no target and no first hint.

The search can't find an answer by itself, even if `show` calls the target "the shortest possible".
Leave the solution in if your students should have a target, and hints from the start.

With no warning, no answer is shorter than `--steps`, and it's safe to remove the solution. To get
such a puzzle, ask for fewer steps or give a larger `--limit`. The warnings go by that limit, so
your students then have to give it too.

## Homework
List the class in a roster, one name to a line. It may have up to 500 names, blank lines, and
lines that begin with `#`. A name is 1 to 40 ASCII letters, digits, `.`, `-` or `_`, and begins
with a letter or digit. No two may be the same, ignoring case.

    $ printf 'ann\nbob\ncy\n' > class.txt
    $ shuffle assign unzip class.txt week1 --seed 1
    ann: seed 1
    bob: seed 3
    cy: seed 7

`assign` takes `--steps`, `--seed` and `--limit` as `generate` does. It counts up from the seed, and
skips any that gives no puzzle, a warning or another student's goal, so a copied answer never
passes. If it skips 200 in a row, or 30 in a row for the first two reasons, it says what to try and
exits with 1. The folder has to be new, and a run that fails leaves nothing.

Give each student their week1/handouts/NAME.puzzle, and your `--limit` if you chose one. Keep
week1/key/, which has the solutions. Save what they hand in as week1/answers/NAME.txt, and mark it.

    $ echo 'zip y x; zip x y; zip y x' > week1/answers/ann.txt
    $ echo 'zip x y; zip y x' > week1/answers/bob.txt
    $ shuffle mark week1
    student,result,moves,target,placed,required
    ann,shortest,3,3,16,16
    bob,unsolved,2,3,2,16
    cy,missing,,3,,16

| Result | The answer |
|-|-|
| `shortest` | passes, and `check` would call it "the shortest possible!" at the same `--limit` |
| `solved` | passes, but isn't known to be the shortest |
| `unsolved` | leaves only `placed` of the `required` bytes in place |
| `invalid` | is a symbolic link, has more than 1,000,000 bytes or can't be read, or `check` would refuse it. Standard error says why |
| `missing` | isn't there |

The class is whoever has a key/NAME.puzzle, and you may write those by hand. Standard error also
names each file in answers/ that belongs to no student. `mark` never follows an answer that's a
symbolic link. The keys, the homework's folder and answers/ itself are yours, and may be links. If
answers/ can't be listed, even as a broken link or because it isn't there, `mark` says so and still
marks.

A symbolic link, or an answer of more than 1,000,000 bytes, is `invalid` even if `check` would pass it.

`mark` exits with 0 whatever the marks. Both commands exit with 2 for bad input or a failed write.

### Students who join or leave
A roster's line may also be `NAME: seed N`, just as `assign` prints it, and that student then gets
that seed's puzzle. Each folder's seeds.txt has what `assign` printed, below a comment with that
run's `--steps`, and its `--limit` if it had one.

    $ cat week1/seeds.txt
    # --steps 3
    ann: seed 1
    bob: seed 3
    cy: seed 7

Copy the latest folder's seeds.txt, add or remove students anywhere in the copy, and use it as the
roster for a new folder. Give the same puzzle as before, and the options on that first line, since
`assign` doesn't read them from there.

    $ cp week1/seeds.txt late.txt
    $ echo dee >> late.txt
    $ shuffle assign unzip late.txt week1-b --steps 3 --seed 8
    ann: seed 1
    bob: seed 3
    cy: seed 7
    dee: seed 9

Ann, Bob and Cy have the same keys and handouts as before. Move any answers that you already have
to week1-b/answers/. Dee's seed is counted up from `--seed`, skipping everyone else's goal.
A seed that's in the roster isn't one of the 200 skipped in a row, which start again from none there.

Now week1-b is the latest folder, and the only one with Dee's seed. So start from it for the next
student.

    $ cp week1-b/seeds.txt late.txt
    $ echo eve >> late.txt
    $ shuffle assign unzip late.txt week1-c --steps 3 --seed 10
    ann: seed 1
    bob: seed 3
    cy: seed 7
    dee: seed 9
    eve: seed 11

`mark` doesn't need seeds.txt. If an older folder has none, use what `assign` printed for it.

If a seed in the roster gives no puzzle, one with a warning, or the same goal as another seed there,
`assign` names the student, makes nothing and exits with 1.

## Limits
- The search tries the answers of each length in turn, for as long as the arrangements that shorter
  ones reach fit within its limit. By default that's up to a few million, and `--limit N` sets it.
  A search that stops there says which lengths it ruled out.
- A hint doesn't look beyond that limit. So in a puzzle with very many moves, such as every mask of
  three 16-byte rows, it may send you back when you're near the goal.
- A hint on a lesson usually takes well under a second, but a search at the default limit can take
  about a second and 400 MB. A very large `--limit` can take minutes, or run out of memory.
- A very long answer to a puzzle with very many moves is slow to mark.
- `assign` is slowest when `--steps` is near or above the most that any goal needs. A class of 30
  then takes seconds if the goal only requires a few bytes. In a larger puzzle, each seed can take
  several seconds, and `assign` may try 30 before it gives up.
- An answer has to be UTF-8, with LF or CR LF line endings, and without the word `Answer:` that
  `play` prints.
- `solve` answers a handout, so a mark doesn't show that the student did the work.
- A late student can get the puzzle of one whose line was removed from the roster.
- A hard link in answers/ is read like any other file.

## What's proved, and what isn't
The proofs are about what the program works out, for every puzzle and at every limit. Reading your
options and files, and printing or saving the results, are only tested, except as listed below.
The proofs don't show that a run ends, or that it never stops with an error or runs out of memory.
They assume that sharing work among the cores doesn't change its result.

### Proved
- **Passing.** An answer passes exactly when it leaves every required byte in its place, and `play`
  is only won by one that does.
- **Shortest and impossible.** The search never rules out an answer that exists. So when a target or
  your answer is called "the shortest possible", no answer is shorter, and when a puzzle is called
  impossible, it has none. How far the search gets is only tested.
- **Hints.** There's always a hint if the puzzle has a `solution` line. A hint to undo always gives a
  reason. If it says that a byte is gone, or that the goal can't be reached, it's right.
- **Following the hints,** once there's a first one, reaches the goal. This assumes that once the
  search has found an answer, it still finds one after each move along it, which is only tested.
- **Moves.** Each built-in move does what the table above says. A puzzle has no move that its
  `allow` lines don't stand for. An answer is accepted exactly when each of its moves is one of the
  puzzle's, and in `play`, a line with a wrong move makes none.
- **Drawings.** Each step has its move's name, and is drawn from the arrangement that the moves up
  to there really leave. When there's no color, each cell has its byte's label, with brackets just
  if it's in its place. Putting the cells into boxes is only tested.
- **Generating.** A new puzzle has the template's start and moves, a different goal, and a solution
  of exactly `--steps` moves. That `generate` finds a puzzle at all is only tested, and it may give
  up when there is one.
- **No warning.** If `generate` prints a puzzle with no warning, no answer is shorter than `--steps`,
  and at the same limit it has that target even without its solution. A puzzle that has a target has
  a first hint. No warning comes before the puzzle has been printed.
- **Setting homework.** `assign` chooses one puzzle for each student, and no answer passes two
  puzzles from the same run. Each has a solution that works, needs all of `--steps`, and at the same
  limit has that target without its solution. This relies on the check below that it reads back.
  That each student's key and handout hold the puzzle that was chosen is only tested.
- **Seeds.** If `assign` succeeds, a student with a seed gets a puzzle that was generated from that
  seed, with this run's template, `--steps` and `--limit`. Nothing checks that those are the ones
  that you used before. A long run saves time by reusing what it worked out for earlier seeds, so
  it's only tested that the puzzle is the same whatever else the roster has.
- **Your files.** `mark` changes no file. `assign` never asks to replace a folder, or to remove one
  that was there when it looked. Saving the new folder is only tested. That step also removes the
  hidden, unfinished copy of it that a killed run may have left.
- **Marking.** Once an answer has been read, it's judged `shortest` or `solved` exactly when it passes,
  and `shortest` exactly when `check` would say so at the same limit. `mark` stops reading an
  answer once it's past 1,000,000 bytes, and only keeps a short part of a wrong move.

### Checked on every run, with a proof that the check can't be skipped
- A puzzle file's solution passes, and so does the answer behind each target. It's only this check
  that shows that the search's answers work.
- Each hint comes from a whole route that reaches the goal.
- A generated puzzle's text reads back with a solution that passes. In `assign`, it also has to have
  the template's start, moves and required places, and a solution of `--steps` moves.
- Before `mark` reads an answer, it has seen that the name isn't a symbolic link, and that the file
  that it opened is the one that it saw there.
- The search's proofs lean on a few quick checks, such as that an answer has the length that was
  tried. If one failed, the program would stop and say so.

### Only tested
- **The search** finds each answer that's within its limit, and stops just where a plain search
  would. It picks the same one of several shortest answers too. No result depends on the number of
  cores.
- **Generating.** `generate` finds a puzzle for the lessons, the search can't solve it in fewer steps,
  and its goal requires the same places as the template's. When it warns, it gives the right
  warnings, and they agree with `show`.
- **Seeds.** Reusing work in a long run changes no seed's puzzle, so a student keeps theirs in a
  reordered or a shortened roster. Nothing above about solutions, targets or warnings relies on that.
  A seeds.txt, given back as the roster with its options, makes the same homework.
- **Setting homework.** `assign` reads a roster, finds its seeds and gives up as described above. A
  handout has no solution in it. A failed write leaves nothing, and two runs can't mix their folders.
- **Marking.** `mark` reads the right files, reads them as `check` does, and prints the right numbers
  and text. One student's answer can't change another's line or stop the marking.
- **Playing.** `play` takes what a hint says to do, word for word.
- **Reading.** A puzzle's text is read as described above, including what a `define` line means, and
  every move of an `allow` line is there. An answer's text is split into its moves and comments.
- **Pictures and words.** The pictures of the start and the goal are right, and so is the layout of
  all the drawings, with their arrows and colors. So is the wording of hints and warnings, and the
  rest of the wording of targets and scores.

## For programmers
Check a change with `stet prove --thorough` and then `stet test --thorough --scripts`. NOTES.md has
the rules that it has to keep. The claims are beside the code, and their lemmas are in src/proofs/.

- src/main.stet runs the commands, and src/puzzle.stet has the rules of the game.
- src/input.stet reads files, and src/exercise.stet, src/answers.stet and src/roster.stet parse them.
- src/search.stet begins with a map of the search's modules. src/generate.stet makes new puzzles, and
  src/atlas.stet holds the work that a long run reuses.
- src/commands/ tests each command on a simulated machine. The scripts in test/ run the built program,
  and slow/small.sh is run by hand.
- src/plain.tests, src/unpruned.tests and test/deep.stet are slow, plain searches that the real one is
  compared with. Keep them apart from the code that they check.
