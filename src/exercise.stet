// A puzzle as a teacher writes it, in the format that README.md describes.
import ./allowed { Allowed, Grid, allows }
import ./answers
import ./mistakes { Mistake }
import ./operations { Definition }
import ./puzzle { Puzzle, solves, zero }
import ./syntax

// In a goal, this marks a place that may hold anything.
pub const anything = "?"

pub data Exercise {
  title: Text,
  notes: List<Text>,
  grid: Grid,
  definitions: List<Definition>,
  patterns: List<Text>,
  puzzle: Puzzle,
  solution: List<Size>?,
}

type Keyword = title | note | start | goal | define | allow | solution

data Line { number: Int, keyword: Keyword, rest: Str }

pub fn Exercise.parse(text: Str) -> Exercise {
  // A file whose solution doesn't work is refused.
  claim if succeeds and result.solution is some(answer) { solves(result.puzzle, answer) }

  // The puzzle has no move that its `allow` lines don't stand for.
  claim if succeeds {
    every move in result.puzzle.moves {
      any pattern in result.patterns { allows(pattern, result.grid, result.definitions, move) }
    }
  }

  lines = split_lines(text)
  (grid, start) = read_start(lines)
  goal = read_goal(lines, grid, start)

  var definitions = List<Definition>()
  each_line(lines, :define, line => {
    invariant every definition in definitions { definition.fits(grid.width) }

    definitions.push(Definition.parse(line, grid.width, definitions))
  })

  var moves = Allowed.new(grid)
  var patterns = List<Text>()
  each_line(lines, :allow, pattern => {
    invariant moves.grid == grid and every move in moves.moves {
      any earlier in patterns { allows(earlier, grid, definitions, move) }
    }

    moves.add(pattern, definitions)
    patterns.push(pattern)
  })

  if moves.moves.is_empty() { fail Mistake { message: "a puzzle needs an 'allow' line" } }

  puzzle = Puzzle { start, goal, moves: moves.moves }
  solution = read_solution(lines, puzzle)
  if solution is some(answer) and not puzzle.passes(answer) {
    fail Mistake { message: "the solution doesn't reach the goal" }
  }

  Exercise {
    title: texts_of(lines, :title).join(" "),
    notes: texts_of(lines, :note),
    grid,
    definitions,
    patterns,
    puzzle,
    solution,
  }
}

// Returns a file that reads back as this exercise. The solution is its last line.
pub fn Exercise.file_text(self) -> Text {
  var text = if @title.is_empty() { "" } else { "title {@title}\n" }
  for note in @notes { text.add("note {note}\n") }

  text.add("\n")
  add_rows(edit text, :start, @grid, @puzzle.start)
  add_rows(edit text, :goal, @grid, @puzzle.goal.map(wanted => wanted else anything))

  text.add("\n")
  for definition in @definitions {
    text.add("define {definition.usage()}: {definition.body()}\n")
  }

  for pattern in @patterns { text.add("allow {pattern}\n") }
  if @solution is some(answer) { text.add("\nsolution {answers.format(@puzzle, answer)}\n") }
  text
}

fn add_rows(edit text: Text, keyword: Keyword, grid: Grid, labels: [Text]) {
  for row, name in grid.rows {
    own = labels[row * grid.width..(row + 1) * grid.width]
    if own.any(label => label != anything) { text.add("{keyword.name} {name} = {own.join(" ")}\n") }
  }
}

fn split_lines(text: Str) -> List<Line> {
  var lines = List<Line>()
  for index, whole in syntax.lines(text) {
    is_prose = Keyword.from_name(whole.words().first() else "") is :title | :note
    line = if is_prose { whole } else { syntax.without_comment(whole) }
    if line.is_blank() { continue }
    number = index + 1

    // A puzzle's text is printed on the terminals of the students who are given it.
    if line.chars.any(char => char != '\t' and char.is_unsafe_to_print()) {
      fail Mistake { message: "it has a control character" }.on_line(number)
    }

    word = line.words().first() else panic("a line that isn't blank has a word")
    keyword = Keyword.from_name(word)
      else fail Mistake { message: "a line can't begin with '{word}'" }.on_line(number)

    lines.push(Line { number, keyword, rest: line.trim_start()[word.size..].trim() })
  }

  lines
}

// Passes on the rest of each line that has this keyword, and adds the line's number to a mistake.
fn each_line(lines: [Line], keyword: Keyword, handle: fn(Str) fails Mistake) {
  for line in lines {
    if line.keyword != keyword { continue }
    handle(line.rest) catch mistake { fail mistake.on_line(line.number) }
  }
}

fn texts_of(lines: [Line], keyword: Keyword) -> List<Text> {
  lines.filter(line => line.keyword == keyword).map(line => "{line.rest}")
}

fn read_start(lines: [Line]) -> (Grid, List<Text>) {
  var rows = List<Text>(), start = List<Text>(), width: Size = 0
  each_line(lines, :start, text => {
    (name, labels) = operations.read_row(text)
    if rows.has(name) { fail Mistake { message: "row {name} has a start already" } }
    if labels.has(anything) {
      fail Mistake { message: "only a goal can have a {anything}" }
    }

    // Only one that's right after the = can, since any other would have begun a comment.
    if labels.any(label => label.starts_with("#")) {
      fail Mistake { message: "a label can't begin with #" }
    }

    if rows.is_empty() { width = labels.size }
    operations.check_width(labels, width)
    rows.push(name)
    start.append(labels)
  })

  if rows.is_empty() { fail Mistake { message: "a puzzle needs a 'start' line" } }
  (Grid { rows, width }, start)
}

fn read_goal(lines: [Line], grid: Grid, start: [Text]) -> List<Text?> {
  var goal = List<Text?>.filled(start.size, none), done = Set<Size>()
  available = Set.of(start)
  each_line(lines, :goal, text => {
    (name, labels) = operations.read_row(text)
    row = grid.rows.find(name) else fail Mistake { message: "no row is called '{name}'" }
    if not done.add(row) { fail Mistake { message: "row {name} has a goal already" } }
    operations.check_width(labels, grid.width)
    for lane, label in labels {
      if label == anything { continue }
      if label != zero and not available.has(label) {
        fail Mistake { message: "'{label}' isn't in the start" }
      }

      goal[row * grid.width + lane] = label
    }
  })

  if goal.all(wanted => wanted is none) {
    fail Mistake { message: "a puzzle needs a 'goal' line that requires a byte" }
  }

  goal
}

// A long solution may take several lines. Each has lost its comment as any line of a puzzle does,
// before the check for control characters. What's left is read just as a student's answer is, so
// `;#` begins a comment here too, though it doesn't on the other lines.
fn read_solution(lines: [Line], puzzle: Puzzle) -> List<Size>? {
  if not lines.any(line => line.keyword is :solution) { return none }
  var answer = List<Size>()
  each_line(lines, :solution, text => answer.append(answers.parse(puzzle, text)))
  answer
}
