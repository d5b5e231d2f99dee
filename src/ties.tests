import random
import ./helpers { lesson, random_answer }
import ./matching
import ./packed { Packed }
import ./patterns { Patterns }

// Returns what the shortcut says for a goal that's up to five moves away, if it's that far, and
// what growing the level says.
fn both_answers(name: Str, seed: u64) -> (List<Size>?, List<Size>)? {
  var rng = random.new(seed)
  puzzle = lesson(name).puzzle
  length = rng.between(3, 5)
  goal: List<Text?> = puzzle.after(random_answer(edit rng, puzzle, length)).map(label => label)
  problem = Packed.new(puzzle.start, goal)

  var moves = Moves.new(puzzle.moves, puzzle.start.size, 1), patterns = Patterns.new(problem.goal)
  var grown = Levels.new(problem, moves, 1_000_000)
  _ = grown.grow_to(length - 2, edit moves)
  for left in 0..2 {
    if grown.store.first_of(rows_of(patterns, left), 0, grown.store.size()) is not none {
      return none
    }

    patterns.grow(moves)
  }

  start = grown.start_of(length - 2)
  nearest = matching.first_match(grown.store, start, grown.store.size(), patterns, 2, moves.places)
  wanted = Goal.new(problem.goal)
  ending = first_ending(grown, nearest else panic("it's that near"), wanted, moves)
  guess: List<Size>? = if ending is some(own) {
    grown.answer(own.parent, [own.first, own.second], moves)
  } else {
    none
  }

  hit = grown.first_hit(length - 1, grown.store.size(), wanted, moves)
  (guess, grown.answer(hit.parent, [hit.move], moves))
}

fn rows_of(patterns: Patterns, level: Size) -> List<[u8]> {
  List.filled_by(patterns.size_of(level), position => patterns.get(level, position).0)
}

type Lesson = rgb | transpose

test "if it can tell, it gives the answer that growing the level does" (name: Lesson, seed: u64) {
  (guess, answer) = both_answers(name.name, seed) else return
  expect guess is none or guess == answer
}

test "it can usually tell, but not always" {
  guesses =
    List.filled_by(24, seed => both_answers("transpose", u64(seed))).filter_map(both => both)
  expect guesses.size / 2 < guesses.count(both => both.0 is not none) < guesses.size
}
