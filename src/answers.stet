// An answer as it's written, by a student or on a puzzle's `solution` line.
import ./mistakes { Mistake }
import ./puzzle { Puzzle }
import ./syntax

const max_quoted_chars = 80

// Reads moves that are separated by semicolons or line breaks.
pub fn parse(puzzle: Puzzle, text: Str) -> List<Size> {
  // It's refused just if it names a move that the puzzle doesn't have.
  claim succeeds == every name in move_names(text) {
    any move in puzzle.moves { move.name == name }
  }

  claim if succeeds { is_answer_in(puzzle, text, result) }

  // However long the text is, a refusal is short: 80 characters of up to 4 bytes, and a sentence.
  claim if fails Mistake(mistake) { mistake.message.size <= 360 }

  var answer = List<Size>()
  for name in move_names(text) {
    answer.push(puzzle.moves.find_where(move => move.name == name)
      else fail Mistake { message: "'{shortened(name)}' isn't one of this puzzle's moves" })
  }

  answer
}

fn shortened(name: Str) -> Text {
  start = name.first_chars(max_quoted_chars)
  if start.size < name.size { "{start}..." } else { name }
}

// The answer has the puzzle's move for each name in the text, in order.
pub spec fn is_answer_in(puzzle: Puzzle, text: Str, answer: [Size]) -> Bool {
  names = move_names(text)
  answer.size == names.size and every at, step in answer {
    puzzle.moves.get(step) is some(move) and move.name == names[at]
  }
}

fn move_names(text: Str) -> List<Text> {
  var names = List<Text>()
  for line in syntax.lines(text) {
    bare = syntax.moves_without_comment(line)
    if bare.is_blank() { continue }
    for written in bare.split(';') {
      name = written.words().list().join(" ")
      if not name.is_empty() { names.push(name) }
    }
  }

  names
}

pub fn format(puzzle: Puzzle, answer: [Size]) -> Text {
  answer.map(step => puzzle.moves[step].name).join("; ")
}
