// Draws arrangements for a terminal. A byte that's in its place has brackets around it, so that
// color is never needed.
import unicode
import ./exercise { Exercise, anything }
import ./operations { Definition, Operation }
import ./puzzle { leaves, zero }

// The goal is drawn beside each step if the two fit in this many columns.
const screen_width = 80

// These are a terminal's color codes. Labels that begin with r, g or b get the color of that
// channel.
const channel_colors: Map<Char, Int> = Map.of_pairs([('r', 31), ('g', 32), ('b', 34)])
const other_colors = [33, 36, 35, 32, 31, 34]
const dim = 2

pub type Painter {
  pub readonly exercise: read Exercise,
  label_width: Int,
  name_width: Int,
  colors: Map<Text, Int>,
}

pub fn Painter.new(exercise: Exercise, has_color: Bool) -> Painter {
  start = exercise.puzzle.start
  Painter {
    exercise,
    label_width: max(1, start.map(label => unicode.display_width(label)).max() else 1),
    name_width: exercise.grid.rows.map(name => name.size).max() else 1,
    colors: if has_color { choose_colors(start) } else { Map() },
  }
}

// Labels that begin with the same character share a color.
fn choose_colors(labels: [Text]) -> Map<Text, Int> {
  var colors = Map<Text, Int>(), by_initial = Map<Char, Int>()
  for label in labels {
    initial = label.char_list()[0]
    next = other_colors[by_initial.size % other_colors.size]
    colors[label] = channel_colors.get(initial) else by_initial.get_or_insert(initial, next)
  }

  colors[zero] = dim
  colors[anything] = dim
  colors
}

// Returns the title, the notes, the start, the goal and the moves.
pub fn Painter.introduction(self) -> Text {
  heading = ([@exercise.title] + @exercise.notes).filter(line => not line.is_empty())
  sections: List<Text> = [heading.join("\n"), @start(), move_guide(@exercise)]
  sections.filter(section => not section.is_empty()).join("\n\n")
}

pub fn Painter.start(self) -> Text {
  start = @exercise.puzzle.start
  picture = "Start\n{@picture(start, start)}"
  if @fits_goal() { return picture }

  lines = @named(@goal_box(), _ => false)
  "{picture}\n\nGoal\n{lines.join("\n")}"
}

// Draws the answer's last step.
pub fn Painter.last_step(self, answer: [Size]) -> Text {
  require answer.size > 0
  claim @is_step(result, answer, answer.size - 1)

  puzzle = @exercise.puzzle
  before = puzzle.after(answer[..answer.size - 1])
  @step(answer, answer.size - 1, before).0
}

// Draws the start, and then every step of the answer.
pub fn Painter.steps(self, answer: [Size]) -> Text {
  claim any pictures: List<Text> {
    result == pictures.join("\n\n") and @are_steps(pictures, answer, answer.size)
  }

  var pictures: List<Text> = [@start()], arrangement = copy @exercise.puzzle.start
  for index in 0..answer.size {
    invariant @are_steps(pictures, answer, index)

    (picture, after) = @step(answer, index, arrangement)
    pictures.push(picture)
    arrangement = after
  }

  pictures.join("\n\n")
}

// Returns the picture of the answer's move with this index, and the arrangement that it leaves.
fn Painter.step(self, answer: [Size], index: Size, before: [Text]) -> (Text, List<Text>) {
  proved require index < answer.size and leaves(@exercise.puzzle, answer[..index], before)
  claim @is_step(result.0, answer, index)
    and leaves(@exercise.puzzle, answer[..index + 1], result.1)

  puzzle = @exercise.puzzle
  after = puzzle.after_next(answer, index, before)
  ("Step {index + 1}: {puzzle.moves[answer[index]].name}\n{@picture(before, after)}", after)
}

// The text has the number and the name of the answer's move with this index, and a picture of what
// the moves up to there really leave.
spec fn Painter.is_step(self, text: [u8], answer: [Size], index: Size) -> Bool {
  puzzle = @exercise.puzzle
  index < answer.size and puzzle.moves.get(answer[index]) is some(move) and any before: List<Text> {
    any after: List<Text> {
      leaves(puzzle, answer[..index], before)
        and leaves(puzzle, answer[..index + 1], after)
        and text == "Step {index + 1}: {move.name}\n{@picture(before, after)}"
    }
  }
}

// The pictures are of the start and of this many steps.
spec fn Painter.are_steps(self, pictures: [Text], answer: [Size], count: Size) -> Bool {
  pictures.size == count + 1
    and pictures[0] == @start()
    and every index in 0..count { @is_step(pictures[index + 1], answer, index) }
}

// Draws `after`, with an arrow at each row that differs from `before`.
fn Painter.picture(self, before: [Text], after: [Text]) -> Text {
  // Each byte has its own label, and brackets just if the goal wants it there.
  claim Painter.boxed(caption: "") called
  claim before Painter.boxed(_, cells, caption) {
    if caption == "" {
      cells.size == after.size and every at, label in after {
        cells[at] == @cell(label, @exercise.puzzle.goal.get(at) == some(some(label)))
      }
    }
  }

  puzzle = @exercise.puzzle
  width = @exercise.grid.width
  cells = List.filled_by(after.size, at => @cell(after[at], puzzle.goal[at] == after[at]))
  var lines = @named(@boxed(cells, ""), row => {
    before[row * width..(row + 1) * width] != after[row * width..(row + 1) * width]
  })

  if @fits_goal() {
    for index, line in @goal_box() { lines[index].add("  {line}") }
  }

  margin = " ".repeat(@margin_width() + 1)
  lines.push("{margin}{puzzle.placed_count(after)} of {puzzle.required_count()} in place")
  lines.join("\n")
}

fn Painter.goal_box(self) -> List<Text> {
  @boxed(@exercise.puzzle.goal.map(wanted => @cell(wanted else anything, false)), " goal ")
}

fn Painter.cell(self, label: Str, is_placed: Bool) -> Text {
  claim if @colors.is_empty() {
    result.starts_with(if is_placed { "[{label}]" } else { " {label} " })
  }

  colored = if @colors.get(label) is some(code) { "\u{1b}[{code}m{label}\u{1b}[0m" } else { label }
  padding = " ".repeat(@label_width - unicode.display_width(label))
  if is_placed { "[{colored}]{padding}" } else { " {colored} {padding}" }
}

// The caption is left out of a box that's too narrow for it.
fn Painter.boxed(self, cells: [Text], caption: Str) -> List<Text> {
  inner = @inner_width()
  top = if caption.size <= inner { caption } else { "" }
  var lines: List<Text> = ["┌{top}{"─".repeat(inner - top.size)}┐"]
  for row in cells.chunks(@exercise.grid.width) { lines.push("│{row.join("")}│") }
  lines.push("└{"─".repeat(inner)}┘")
  lines
}

// Puts the rows' names to the left of a box.
fn Painter.named(self, box: [Text], has_changed: fn(Size) -> Bool) -> List<Text> {
  var margins: List<Text> = [""]
  for row, name in @exercise.grid.rows {
    margins.push("{if has_changed(row) { "→" } else { " " }} {name.pad_start(@name_width)} ")
  }

  margins.push("")
  List.filled_by(box.size, i => unicode.pad_start(margins[i], @margin_width()) + box[i])
}

fn Painter.margin_width(self) -> Int { @name_width + 4 }
fn Painter.inner_width(self) -> Int { @exercise.grid.width * (@label_width + 2) }

fn Painter.fits_goal(self) -> Bool {
  @margin_width() + 2 * (@inner_width() + 2) + 2 <= screen_width
}

// Lists the allowed moves, and shows what each kind does to the lanes.
pub fn move_guide(exercise: Exercise) -> Text {
  has_choice = exercise.patterns.any(pattern => pattern.contains("*"))
  var text = if has_choice { "Moves, where each * is your choice" } else { "Moves" }
  for pattern in exercise.patterns { text.add("\n  {pattern}") }

  text.add("\n\nWhat they do, counting lanes from 0 at the left")
  var explained = Set<Text>()
  for move in exercise.puzzle.moves {
    word = move.kind()
    if explained.add(word) { text.add("\n  {explanation(exercise, word, move.name)}") }
  }

  text
}

// `example` is a move of this kind, whose count or mask is the one that's shown.
fn explanation(exercise: Exercise, word: Str, example: Str) -> Text {
  operation = Operation.find(word, exercise.definitions) else panic("a move has an operation")
  match operation {
    :defined(definition) => "{operation.usage()} makes {definition.body()}"
    :built_in(kind) => {
      extra = if kind.extra is :nothing { "" } else { example.cut_last(' ').1 else "" }
      writes = operation.writes(exercise.grid.width, extra) catch _ { panic("the move is allowed") }
      body = Definition { name: word, operands: ["x", "y"], writes }.body()
      usage = kind.usage.replace("MASK", extra).replace("N", extra)
      "{kind.usage}: {kind.summary}\n    {usage} makes {body}"
    }
  }
}
