part of search

// Whatever is ruled out for the packed problem is ruled out for the puzzle.
proof fn packed_answers(problem: Packed, moves: Moves, puzzle: Puzzle) {
  require packed.is_packing(problem, moves, puzzle)
  claim every length: Size {
    is_within(moves.table, problem.goal, problem.start, length - 1)
      or takes_at_least(puzzle, [], length)
  }

  claim (any length: Size { is_within(moves.table, problem.goal, problem.start, length) })
    or is_dead_end(puzzle, [])

  prove every answer: List<Size> {
    if solves(puzzle, [] + answer) {
      is_within(moves.table, problem.goal, problem.start, answer.size)
    }
  } by {
    packed.hides_no_answer(problem, moves, puzzle, answer)
  }

  prove every length: Size {
    every answer: List<Size> {
      if answer.size < length and solves(puzzle, [] + answer) {
        is_within(moves.table, problem.goal, problem.start, length - 1)
      }
    }
  } by {
    search_spec.within_more(moves.table, problem.goal, problem.start, answer.size, length - 1)
  }
}

// If no answer is shorter, one of this length goes through this level of the arrangements and that
// level of the patterns, and no earlier arrangement matches those patterns.
proof fn ends_meet(searcher: Search, patterns: Patterns, level: Size, left: Size) {
  spec rows = searcher.levels.store.rows
  spec ends = searcher.levels.ends

  require searcher.is_goal_of(patterns),
    level < ends.size,
    left < patterns.ends.size,
    not searcher.is_near(level + left - 1)

  claim matching.fit_together(rows, patterns, searcher.moves.places)
  claim not matching.meet(rows, 0, first_of(ends, level), patterns.level(left))
  claim if searcher.is_near(level + left) {
    matching.meet(rows, first_of(ends, level), ends[level], patterns.level(left))
  }

  (table, goal, items) = (searcher.moves.table, searcher.problem.goal, patterns.seen.items)
  halfway(searcher.levels, goal, level, left)
  if level > 0 { halfway(searcher.levels, goal, level - 1, left) }
  if left > 0 { halfway(searcher.levels, goal, level, left - 1) }

  prove every row in rows {
    row.size == goal.size
      and is_within(table, goal, row, left) == matches_any(row, items, patterns.ends[left])
  }

  // A match with a nearer pattern would be a shorter answer, so only one level has to be tried.
  prove every index in 0..ends[level] {
    not matches_any(rows[index], items, patterns.first_of(left))
  } by {
    if left > 0 { prove not is_within(table, goal, rows[index], left - 1) }
  }
}

// There's no answer at all if there's none up to a level that's empty.
proof fn never_near(searcher: Search, level: Size, length: Size) {
  spec ends = searcher.levels.ends

  require level <= length,
    level < ends.size,
    ends[level] == first_of(ends, level),
    not searcher.is_near(length)

  claim every longer: Size { not searcher.is_near(longer) } by {
    (table, goal, start) = (searcher.moves.table, searcher.problem.goal, searcher.problem.start)
    search_spec.within_more(table, goal, start, level, length)
    search_spec.within_more(table, goal, start, longer, level + longer)
    nothing_beyond(searcher.levels, goal, level, longer)
  }
}
