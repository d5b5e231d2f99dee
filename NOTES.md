# Notes

## Open questions
None.

## Rules that must always hold
1. My answer passes when every required byte is in its place, and only then.
2. I can use just the moves that the puzzle allows, and each step is drawn as it really is.
3. Nothing is called shortest unless the search ruled out every shorter answer, and no puzzle is
   called impossible unless it ruled out every answer.
4. If I keep following the hints, I reach the goal.
5. Every generated puzzle comes with a solution that works. A handout's is in its key.
6. A puzzle that `generate` prints with no warning, or that `assign` hands out, needs exactly
   `--steps` moves. At the same limit, it has that target and a first hint even without its solution.
7. The same template, steps, limit and seed always give the same standard output and exit code.
   Rosters keep seeds, so a later version has to give each seed the same puzzle too, or none again.
8. Adding, removing or reordering other lines never gives a student with a seed a different puzzle.
   A folder's seeds.txt, or what `assign` printed, given back as the roster with the same puzzle
   and the options on that file's first line, gives the same output and files at any `--seed`.
9. No answer passes two students' puzzles from one `assign`.
10. `assign` never changes or removes anything that was already there.
11. `mark` agrees with `check` about every answer but a symbolic link, a pipe, a device or one of
    more than 1,000,000 bytes. It never reads what such a link leads to.
12. Nothing in one student's answer, whatever its size, changes another's line or stops the marking.

## Other rules
### Puzzles and answers
- A lesson's name wins over a file with that name, which can be given as ./NAME.
- All rows of a puzzle have the same width. A count is from 1 to one less than that.
- A move may read one row twice if an `allow` line names it twice, but may never write a row twice.
- A defined move can't take the name of a built-in one, or be called undo.
- A puzzle is refused if its goal requires nothing or a label that isn't in the start, if its
  solution fails, or if its different moves times its bytes come to more than 2^25, as with every
  mask of a 32-byte blend.
- Apart from tabs, a puzzle may only have control characters in a comment that begins its line or
  follows a space.
- In a list of moves, a `#` right after a semicolon begins a word, and so a comment. In a row, `a;#`
  is one label, and `=#a` is refused.
- A wrong move's 80 characters are Unicode code points, counted with one space between its words.
  That limit doesn't apply to what's quoted from an `allow` or a `define` line.
- A score is a number of moves, and every move costs the same.
- Only the arrangement after an answer's last move counts. `play` ends at the first line that leaves
  the puzzle solved.

### The search and hints
- The limit is on the arrangements that a plain breadth-first search would keep, whether or not they
  are kept. An answer that lies beyond it isn't given, even if the search came across one.
- A hint searches from the student's three latest arrangements that haven't lost a byte, and then
  from the last that was on the teacher's solution, or else the start. It says how many moves to undo
  if its way begins further back. If no answer is known even from the start, it says so.

### Generating
- `--steps` outside 1 to 100 is refused as bad input, before the template is read.
- A generated goal differs from its template's, and has at least half as many different labels. The
  search found no answer shorter than `--steps`. If it finds no such goal, `generate` fails, and
  never prints an easier puzzle in its place.
- A generated puzzle's title has its seed.
- With no `--limit`, the warnings go by the new puzzle's default limit, as `show` and `hint` will.
  That can differ from the template's if one of their goals has 256 different labels or more. If it
  lets `show` find a shorter answer, rule 6 calls for the first warning, with that answer's length,
  though the target isn't "the best known".

### Homework
- A tab around a roster's line counts as a space. Its comments needn't be UTF-8.
- The roster's seeds are tried first, in order, so no other student takes one of their goals. Only
  the first that's refused is reported. If `assign` gives up later, their students count among those
  that it found puzzles for.
- The count of 30 skipped seeds starts again at one that repeats a goal or is in the roster.
- FOLDER appears whole or not at all, and is removed if `assign` can't print its list of seeds. A run
  that's killed while it saves may leave a hidden .partial-tree-of-FOLDER beside it, which the next
  `assign` to that FOLDER takes over and removes. One that's killed while it removes FOLDER after a
  failed write may leave part of it.
- A key or an answer that's a pipe or a device can't be read, and nor can a key that's a broken link
  or an answer that doesn't fit in memory.
- Keys whose names differ only in case are different students'. `.puzzle` and `.txt` are lower case.
