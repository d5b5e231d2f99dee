import random
import ./exercise { Exercise }

const sample = "start a = A B C\nstart b = D E .\ngoal a = C ? .\nallow left * *\nallow copy a b"

test "an answer may have any spacing, and only the puzzle's moves" {
  puzzle = Exercise.parse(sample).puzzle
  answer = parse(puzzle, "# mine\n left  b\t2 ;; copy a b\r\n\nleft a 1;")
  expect format(puzzle, answer) == "left b 2; copy a b; left a 1"
  expect parse(puzzle, each("copy b a", "right a 1", "left a", "left a 3")) fails Mistake { .. }
}

test "a wrong move is quoted whole up to 80 characters, however many bytes they take" (seed: u64) {
  var rng = random.new(seed)
  letters = List.filled_by(rng.between(78, 83), _ => ["a", "\u{0}", "é", "→", "𝄞"][rng.below(5)])
  quoted = letters.first_items(80).join("") + if letters.size > 80 { "..." } else { "" }
  _ = parse(Exercise.parse(sample).puzzle, "left a 1;  {letters.join("")} ") catch mistake {
    expect mistake.message == "'{quoted}' isn't one of this puzzle's moves"
    return
  }

  panic("it was accepted")
}
