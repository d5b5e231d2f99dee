import random
import ./answers
import ./helpers { lesson, lesson_in_part, plain_distance }
import ./plain

// Returns what a seed gives by the search alone.
fn searched_file(template: Exercise, steps: Steps, seed: u64, limit: Limit) -> Text? {
  var generator = Generator { template, steps, limit, charting: :off }
  generator.puzzle_file(seed)
}

pub fn is_charting(generator: Generator) -> Bool { generator.charting is :on(_) }

type Template = shift | blend | stereo | transpose

type FewSteps = Int where 1 <= it <= 3

test "a generated puzzle is new, and needs just the steps that were asked for" (
  name: Template,
  steps: FewSteps,
  seed: u64,
) {
  template = lesson(name.name)
  made = Exercise.parse(searched_file(template, steps, seed, 100_000) else panic("none was found"))
  solution = made.solution else panic("it has no solution")
  expect solution.size == steps and made.puzzle.passes(solution)
  expect plain_distance(made.puzzle, made.puzzle.start) == steps

  expect made.puzzle.start == template.puzzle.start and made.puzzle.moves == template.puzzle.moves
  expect made.puzzle.goal != template.puzzle.goal
  expect made.puzzle.goal.map(byte => byte is none)
    == template.puzzle.goal.map(byte => byte is none)
}

test "a puzzle that's too deep for the search still has a solution, with the teacher's moves" {
  made = Exercise.parse(searched_file(lesson("rgb"), 30, 1, 10) else panic("none was found"))
  expect made.solution is some(answer) and answer.size == 30 and made.puzzle.passes(answer)
}

test "a seed gives the same puzzle whenever the atlas takes over, and whatever came before" (
  seed: u64,
) {
  set_time_limit(120s)
  var rng = random.new(seed)
  template =
    lesson_in_part(["blend", "rotate", "stereo", "transpose"][rng.below(4)], rng.between(3, 4))
  steps = rng.between(2, 4)
  limit = [10, 100, 1000][rng.below(3)]
  var shared = Generator { template, steps, limit, charting: :after(rng.below(4)) }
  for each in 0..4 {
    own = seed +% u64(each)
    expect shared.puzzle_file(own) == searched_file(template, steps, own, limit)
  }
}

test "the atlas takes over after its wait, and is turned off if the puzzle is too large" {
  set_time_limit(120s)
  (required, is_too_large) = each((4, false), (8, true))
  template = lesson_in_part("transpose", required)

  var generator = Generator { template, steps: 8, limit: 1_000_000, charting: :after(1) }
  var searcher = Search.new(template.puzzle, 1_000_000)
  first = generator.find(edit searcher, template.puzzle.goal, must_count: false)
  expect not first.is_counted and generator.charting is :after(0)

  second = generator.find(edit searcher, template.puzzle.goal, must_count: false)
  expect second.answer == first.answer and second.is_counted != is_too_large
  expect (generator.charting is :off) == is_too_large
}

test "a move that no required byte passes through is idle" {
  blend = lesson("blend").puzzle
  walk = answers.parse(blend, "left y 1; blend x y 1000; right y 1; blend x y 0010; left y 1")
  expect without_idle_moves(blend, walk) == walk[..4]
}

test "moves that only come back to an earlier arrangement are left out" {
  stereo = lesson("stereo").puzzle
  walk = answers.parse(stereo, "copy t x; copy x t; copy t y; copy t x; ziplo x y")
  expect without_loops(stereo, walk) == [walk[0], walk[4]]
}

test "the last check refuses a file with no solution, or with a wrong one" {
  text = "start x = a b\ngoal x = b .\nallow left x 1\n"
  expect has_working_solution(text + "solution left x 1")
  expect not has_working_solution(text + each("", "solution", "solution left x 1; left x 1"))
}

test "it has work left for just as long as if it had paid for each search at once" {
  template = lesson("transpose")
  puzzle = template.puzzle
  walk = answers.parse(puzzle, "zip w y; zip x z; zip w x; zip y z")
  each_search = plain.shortest(puzzle, puzzle.start, 1000, below: 4).kept + setup_work

  var draft = Draft.new(puzzle, 1, 1000), searches = 0
  var generator = Generator { template, steps: 4, limit: 1000, charting: :after(each(0, 3, 1000)) }
  draft.work_left = 10 * each_search + each(0, 1)
  expected = draft.work_left.ceil_div(each_search)
  while generator.has_work_left(edit draft) {
    expect generator.shortcut(edit draft, walk) is none
    searches += 1
  }

  expect searches == expected
}
