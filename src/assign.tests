import random
import ./helpers { lesson, lesson_in_part, random_mixed_exercise, ring }

fn seeds_for(template: Exercise, count: Size, steps: Steps, seed: u64, limit: Limit?) -> List<u64> {
  students = List.filled_by(count, number => Student { name: "s{number}" })
  choose(template, students, steps, seed, limit).map(each => each.seed)
}

test "a seed that repeats a goal is skipped" {
  expect seeds_for(lesson("unzip"), 5, 3, 1, none) == [1, 3, 7, 9, 11]
}

test "0 comes after the largest seed" {
  largest = u64.max_value()
  expect seeds_for(lesson("transpose"), 3, 2, largest - 1, none) == [largest - 1, largest, 0]
}

test "it gives up if the seeds give a repeated goal, a warning or no puzzle" {
  template = Exercise.parse(ring())
  expect seeds_for(template, 1, 5, 1, 5) == [1]
  expect seeds_for(template, 2, 5, 1, 5) fails Shortage {
    found: 1,
    students: 2,
    cause: :repeated,
    ..,
  }

  expect seeds_for(template, 2, 5, 1, 4) fails Shortage { found: 0, students: 2, cause: :unfit, .. }

  still = Exercise.parse("start x = a a\ngoal x = a a\nallow rotate x 1")
  expect seeds_for(still, 1, 100, 1, 5) fails Shortage { found: 0, students: 1, cause: :unfit, .. }
}

// Returns the seed of a student who joins a class that has these seeds.
fn late_seed(template: Str, seeds: [u64]) -> u64 {
  class = seeds.map(seed => Student { name: "s{seed}", seed }) + [Student { name: "late" }]
  choose(lesson(template), class, 3, 1, none)[seeds.size].seed
}

test "a late student is only refused if the goals run out, however far the class's seeds span" {
  blend: List<u64> = [
    1, 2, 4, 6, 7, 8, 9, 10, 16, 18, 19, 27, 28, 29, 36, 43, 53, 58, 66, 68, 72, 84, 85, 87, 107,
    124, 125, 127, 137, 151, 158, 161, 168, 172, 187, 189, 190, 199, 213, 227, 257, 266, 308, 314,
    335, 358, 370, 372, 389, 402, 403, 421, 426, 431, 443, 471, 486, 492, 500, 519,
  ]

  expect late_seed("blend", blend) == 521
  expect late_seed("unzip", [1, 3, 7, 9, 11, 12, 24]) fails Shortage { found: 7, students: 8, .. }
}

// Returns how many of these runs of skips it takes to give up, and why it does.
fn giving_up(runs: [(Size, Skip)]) -> (Int, Skip)? {
  var streak = Streak {}
  for index, skip in runs.flat_map(((count, each)) => List.filled(count, each)) {
    if streak.add(skip) is some(cause) { return (index + 1, cause) }
  }

  none
}

test "it gives up after just 200 skips in a row, or 30 unfit seeds in a row" {
  expect giving_up([(300, :repeated)]) == (200, :repeated)
  expect giving_up([(300, :unfit)]) == (30, :unfit)
  expect giving_up([(29, :unfit), (1, :repeated), (300, :unfit)]) == (60, :unfit)
  expect giving_up([(29, :unfit), (160, :repeated), (300, :unfit)]) == (200, :repeated)
}

test "on any template, a key and a handout are the generated text, retitled" (seed: u64) {
  set_time_limit(120s)
  var rng = random.new(seed)
  template = random_mixed_exercise(edit rng)
  var generator = Generator.new(template, 2, 200)
  :usable(made) = attempt(edit generator, seed, []) else return

  text = generator.puzzle_file(seed) else panic("the seed was usable")
  assignment = Assignment.new("ann", seed, made)
  expect assignment.key == text.replace("Exercise {seed}", "Homework for ann")
  expect assignment.handout == assignment.key.cut_text("\nsolution ").0
}

test "a student's puzzle is the same whether the atlas takes over before their turn or after it" {
  set_time_limit(120s)
  column = lesson_in_part("transpose", 3)
  whole = choose(column, List.filled_by(30, number => Student { name: "s{number}" }), 6, 1, none)
  seeded = whole.map(each => Student { name: each.student, seed: each.seed })

  // In either order, the first three students only use the search, and the last three the charts.
  for roster in [seeded, seeded.reversed()] {
    var generator = Generator.new(column, 6, none)
    _ = keep_seeds(edit generator, roster[..3])
    expect not generate.is_charting(generator)
    _ = keep_seeds(edit generator, roster[3..27])
    expect generate.is_charting(generator)
  }

  expect choose(column, seeded.reversed(), 6, 1, none) == whole.reversed()
  expect choose(column, seeded[27..], 6, 1, none) == whole[27..]
}
