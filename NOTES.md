# Notes

## Open questions
- SPEC.md doesn't say what a hint is when no move can reach the goal any more, or when the bounded
  search can't see that far. Here it then says how many moves to undo. If no way is known even from
  the start, it gives no hint and says so.
- SPEC.md doesn't say whether students may see a generated puzzle's solution. It's the file's last
  line, which a teacher can remove.

## Rules that must always hold
1. My answer passes when every required byte is in its place, and only then.
2. Every generated puzzle comes with a solution that works.
3. Nothing is called shortest unless the search ruled out every shorter answer, and no puzzle is
   called impossible unless it ruled out every answer.
4. If I keep following the hints, I reach the goal.
5. I can use just the moves that the puzzle allows, and each step is drawn as it really is.
