// Gives each student a puzzle of their own, from those that `generate` prints with no warning.
import ./exercise { Exercise }
import ./generate { Steps }
import ./levels { Limit }
import ./puzzle { Puzzle, is_shortest_answer, solves }
import ./search { limit_for }
import ./warning

// It gives up after skipping this many seeds in a row, or this many in a row that were unfit.
const max_skipped = 200
const max_unfit = 30

// `key` and `handout` are the puzzle's file, with and without its solution.
pub data Assignment { student: Text, seed: u64, goal: List<Text?>, key: Text, handout: Text }

// Why a seed is skipped.
pub type Skip =
  // It gives no puzzle, or one with a warning.
  | unfit
  // It gives an earlier student's goal.
  | repeated

pub data Shortage { found: Size, students: Size, cause: Skip }

type Attempt = usable(Exercise) | skipped(Skip)

// The seeds that have just been skipped in a row, and how many of the latest were all unfit.
data Streak { skipped: Int = 0, unfit: Int = 0 }

// Returns the cause, if it's now time to give up.
fn Streak.add(edit self, skip: Skip) -> Skip? {
  @skipped += 1
  @unfit = if skip is :unfit { @unfit + 1 } else { 0 }
  if @unfit == max_unfit { :unfit } else if @skipped == max_skipped { :repeated } else { none }
}

pub fn choose(
  template: Exercise,
  students: [Text],
  steps: Steps,
  first_seed: u64,
  limit: Limit?,
) -> List<Assignment> {
  claim if succeeds {
    result.size == students.size and every at, each in result { each.student == students[at] }
  }

  // No answer passes two students' puzzles.
  claim if succeeds {
    every later in 0..result.size {
      every earlier in 0..later {
        share_no_answer(template.puzzle, result[earlier].goal, result[later].goal)
      }
    }
  }

  // A puzzle that's set needs all of its steps, and doesn't need its solution.
  claim before Assignment.new(_, _, made) {
    is_variant(made.puzzle, template.puzzle) and is_fit(made, steps, limit)
  }

  var chosen = List<Assignment>(), seed = first_seed, streak = Streak {}
  while students.get(chosen.size) is some(student) {
    invariant chosen.size <= students.size and every at, each in chosen {
      each.student == students[at] and has_same_places(each.goal, template.puzzle.goal)
    }

    invariant every later in 0..chosen.size {
      every earlier in 0..later { chosen[earlier].goal != chosen[later].goal }
    }

    match attempt(template, chosen, steps, seed, limit) {
      :usable(made) => {
        chosen.push(Assignment.new(student, seed, made))
        streak = Streak {}
      }
      :skipped(skip) => if streak.add(skip) is some(cause) {
        fail Shortage { found: chosen.size, students: students.size, cause }
      }
    }

    seed = seed +% 1
  }

  chosen
}

fn attempt(
  template: Exercise,
  earlier: [Assignment],
  steps: Steps,
  seed: u64,
  limit: Limit?,
) -> Attempt {
  claim if succeeds and result is :usable(made) {
    is_variant(made.puzzle, template.puzzle)
      and is_fit(made, steps, limit)
      and every other in earlier { other.goal != made.puzzle.goal }
  }

  text = generate.puzzle_file(template, steps, seed, limit_for(template.puzzle, limit))
    else return :skipped(:unfit)
  made = Exercise.parse(text)
  if not is_variant(made.puzzle, template.puzzle) or made.solution?.size != steps {
    panic("a generated puzzle doesn't read back as it was made")
  }

  // An earlier student's goal had no warning, so it needn't be searched again.
  if earlier.any(other => other.goal == made.puzzle.goal) { return :skipped(:repeated) }

  warnings = warning.find(made, steps, limit_for(made.puzzle, limit))
  if warnings.is_empty() { :usable(made) } else { :skipped(:unfit) }
}

fn Assignment.new(student: Str, seed: u64, take made: Exercise) -> Assignment {
  made.title = "Homework for {student}"
  key = made.file_text()
  made.solution = none
  Assignment { student, seed, goal: made.puzzle.goal, key, handout: made.file_text() }
}

// It only differs from the template in which labels its goal's places require.
fn is_variant(made: Puzzle, template: Puzzle) -> Bool {
  made.start == template.start
    and made.moves == template.moves
    and has_same_places(made.goal, template.goal)
}

fn has_same_places(goal: [Text?], other: [Text?]) -> Bool {
  goal.size == other.size
    and every place, wanted in goal { (wanted is none) == (other[place] is none) }
}

spec fn is_fit(made: Exercise, steps: Int, limit: Limit?) -> Bool {
  made.solution is some(answer)
    and answer.size == steps
    and is_shortest_answer(made.puzzle, answer)
    and warning.has_target_unaided(made, steps, limit_for(made.puzzle, limit))
}

// No answer reaches both goals, from the template's start and with its moves.
spec fn share_no_answer(template: Puzzle, first: List<Text?>, second: List<Text?>) -> Bool {
  every answer: List<Size> {
    not (solves(Puzzle { ..template, goal: first }, answer)
      and solves(Puzzle { ..template, goal: second }, answer))
  }
}
