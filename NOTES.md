# Notes

## Open questions
None.

## Rules that must always hold
1. My answer passes when every required byte is in its place, and only then.
2. Every generated puzzle comes with a solution that works.
3. Nothing is called shortest unless the search ruled out every shorter answer, and no puzzle is
   called impossible unless it ruled out every answer.
4. If I keep following the hints, I reach the goal.
5. I can use just the moves that the puzzle allows, and each step is drawn as it really is.
6. If `generate` prints a puzzle with no warning, no answer is shorter than `--steps`, and at the
   same limit it has that target and a first hint even without its solution.
7. The same template, steps, limit and seed always give the same standard output and exit code.
   Rosters keep seeds, so a later version has to give each seed the same puzzle too, or none again.
8. No answer passes two students' puzzles from one `assign`. Each handout needs exactly `--steps`
   moves, has that target and a first hint at the same limit, and is solved by its key's solution.
9. `mark` agrees with `check` about every answer but a link, a pipe, a device or one of more than
   1,000,000 bytes. Nothing in one student's answer, whatever its size, changes another's line or
   stops the marking.
10. `assign` never changes or removes anything that was already there.
11. A folder's seeds.txt, or what `assign` printed, given back as the roster with the same puzzle
    and the options on that file's first line, gives the same output and files at any `--seed`.
12. Adding, removing or reordering other lines never gives a student with a seed a different puzzle.
13. `mark` never reads what an answer's link leads to.

## Other rules
- A score is a number of moves, and every move costs the same.
- Only the arrangement after an answer's last move counts. `play` ends at the first line that leaves
  the puzzle solved.
- In a list of moves, a `#` right after a semicolon begins a word, and so a comment. In a row, `a;#`
  is one label.
- A wrong move's 80 characters are Unicode code points, counted with one space between its words.
  A mistake in an `allow` or a `define` line is quoted whole.
- A lesson's name wins over a file with that name, which can be given as ./NAME.
- All rows of a puzzle have the same width. A count is from 1 to one less than that.
- A move may read one row twice if an `allow` line names it twice, but may never write a row twice.
- A puzzle is refused if its goal requires nothing or a label that isn't in the start, if its
  solution fails, or if it has control characters outside comments.
- A puzzle is refused if its different moves times its bytes come to more than 2^25, as with every
  mask of a 32-byte blend.
- A defined move can't take the name of a built-in one, or be called undo.
- The limit is on the arrangements that a plain breadth-first search would keep, whether or not they
  are kept. An answer that lies beyond it isn't given, even if the search came across one. No result
  depends on the number of cores.
- A hint searches from the student's three latest arrangements that haven't lost a byte. If it finds
  no way from those, it goes back to the teacher's solution, or else to the start.
- If no move can reach the goal any more, or the search can't see that far, a hint says how many
  moves to undo. If no answer is known even from the start, there's no hint, and it says so.
- A hint doesn't look beyond the search's limit, so that hints can't go in circles.
- `--steps` outside 1 to 100 is refused as bad input, before the template is read.
- A generated goal differs from its template's, and has at least half as many different labels. The
  search found no answer shorter than `--steps`, though one may exist beyond its limit. If it finds
  no such goal, `generate` fails, and never prints an easier puzzle in its place.
- A generated puzzle's solution is its file's last line, which a teacher can remove.
- A generated puzzle's title has its seed.
- A run of `generate` that prints no puzzle gives neither warning.
- With no `--limit`, the warnings go by the new puzzle's default limit, as `show` and `hint` will.
  That can differ from the template's if one of their goals has 256 different labels or more. If it
  lets `show` find a shorter answer, rule 6 calls for the first warning, with that answer's length,
  though the target isn't "the best known".
- A student with no seed never gets the goal of one who has a seed, even further down the roster.
- A seed that repeats another student's goal counts toward the 200 skipped in a row, and starts
  the count of 30 again. One that's in the roster starts both counts again.
- The roster's seeds are tried first, in order, and only the first that's refused is reported. If
  `assign` gives up later, their students count among those that it found puzzles for.
- A tab around a roster's line counts as a space. Its comments needn't be UTF-8.
- If `assign` can't print its list of seeds, the run has failed, so it removes the new FOLDER.
- FOLDER appears whole or not at all. A run that's killed while it saves may leave a hidden
  .partial-tree-of-FOLDER beside it, which the next `assign` to that FOLDER takes over and removes.
  One that's killed while it removes FOLDER after a failed write may leave part of it.
- A key or an answer that's a pipe or a device can't be read, and nor can a key that's a broken link
  or an answer that doesn't fit in memory. An answer that's a hard link is read like any other file.
- Keys whose names differ only in case are different students'. `.puzzle` and `.txt` are lower case.
