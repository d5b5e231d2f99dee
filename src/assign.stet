// Gives each student a puzzle of their own, from those that `generate` prints with no warning.
import ./exercise { Exercise }
import ./generate { Generator, Steps }
import ./levels { Limit }
import ./puzzle { Puzzle, is_shortest_answer, solves }
import ./roster { Student }
import ./search { limit_for }
import ./warning

// It gives up after skipping this many seeds in a row, or this many in a row that were unfit.
const max_skipped = 200
const max_unfit = 30

// `key` and `handout` are the puzzle's file, with and without its solution.
pub data Assignment { student: Text, seed: u64, goal: List<Text?>, key: Text, handout: Text }

// Why a seed is skipped.
pub type Skip =
  // It gives no puzzle, or one with a warning.
  | unfit
  // It gives another student's goal.
  | repeated

pub data Shortage { found: Size, students: Size, cause: Skip, has_seeds: Bool }

// Why a seed's puzzle can't be set.
pub type Flaw = no_puzzle | has_warning | same_goal(student: Text)

// A seed that the roster gives a student is never skipped, so a flaw in it ends the run.
pub data BadSeed { student: Text, seed: u64, flaw: Flaw }

type Attempt = usable(Exercise) | flawed(Flaw)

// The seeds that have just been skipped in a row, and how many of the latest were all unfit.
data Streak { skipped: Int = 0, unfit: Int = 0 }

// Returns the cause, if it's now time to give up.
fn Streak.add(edit self, skip: Skip) -> Skip? {
  @skipped += 1
  @unfit = if skip is :unfit { @unfit + 1 } else { 0 }
  if @unfit == max_unfit { :unfit } else if @skipped == max_skipped { :repeated } else { none }
}

pub fn choose(
  template: Exercise,
  students: [Student],
  steps: Steps,
  first_seed: u64,
  limit: Limit?,
) -> List<Assignment> {
  claim if succeeds {
    result.size == students.size and every at, each in result { is_for(each, students[at]) }
  }

  // No answer passes two students' puzzles.
  claim if succeeds {
    every later in 0..result.size {
      every earlier in 0..later {
        share_no_answer(template.puzzle, result[earlier].goal, result[later].goal)
      }
    }
  }

  // A puzzle that's set needs all of its steps, and doesn't need its solution.
  claim before Assignment.new(_, _, made) {
    is_variant(made.puzzle, template.puzzle) and is_fit(made, steps, limit)
  }

  // It's generated from its own seed. That the shared atlas doesn't change it is only tested.
  claim before Assignment.new(_, own_seed, made) {
    is_generated(made, template, steps, own_seed, limit)
  }

  // Those with a seed go first, so that nobody above them in the roster takes their goal.
  var generator = Generator.new(template, steps, limit)
  var chosen = keep_seeds(edit generator, students)
  count_up(edit generator, students, first_seed, edit chosen)
  chosen.map(each => each else panic("every student has a puzzle"))
}

// Returns the puzzle of each student who has a seed, and none for each of the others.
fn keep_seeds(edit generator: Generator, students: [Student]) -> List<Assignment?> {
  claim if succeeds {
    is_partly_set(result, students, generator.template.puzzle) and has_kept_seeds(result, students)
  }

  var chosen = List<Assignment?>.filled(students.size, none)
  for at, student in students {
    seed = student.seed else continue
    match attempt(edit generator, seed, chosen) {
      :usable(made) => chosen[at] = Assignment.new(student.name, seed, made)
      :flawed(flaw) => fail BadSeed { student: student.name, seed, flaw }
    }
  }

  chosen
}

// Gives each student who has no puzzle yet that of the next usable seed.
fn count_up(
  edit generator: Generator,
  students: [Student],
  first_seed: u64,
  edit chosen: List<Assignment?>,
) {
  proved require is_partly_set(chosen, students, generator.template.puzzle)
  proved require has_kept_seeds(chosen, students)
  claim if succeeds {
    is_partly_set(chosen, students, old generator.template.puzzle)
  }

  var seed = first_seed, streak = Streak {}
  while chosen.find_where(each => each is none) is some(at) {
    invariant has_kept_seeds(chosen, students)

    // The goals didn't run out before a seed that the roster has, so the skips start again there.
    if students.any(student => student.seed == seed) {
      (seed, streak) = (seed +% 1, Streak {})
      continue
    }

    match attempt(edit generator, seed, chosen) {
      :usable(made) => {
        chosen[at] = Assignment.new(students[at].name, seed, made)
        streak = Streak {}
      }
      :flawed(flaw) => if streak.add(flaw.skip()) is some(cause) {
        found = chosen.count(each => each is not none)
        has_seeds = students.any(student => student.seed is not none)
        fail Shortage { found, students: students.size, cause, has_seeds }
      }
    }

    seed = seed +% 1
  }
}

fn Flaw.skip(self) -> Skip {
  if self is :same_goal(_) { :repeated } else { :unfit }
}

fn attempt(edit generator: Generator, seed: u64, chosen: [Assignment?]) -> Attempt {
  claim if succeeds and result is :usable(made) {
    is_variant(made.puzzle, generator.template.puzzle)
      and is_fit(made, generator.steps, generator.limit)
      and is_generated(made, generator.template, generator.steps, seed, generator.limit)
      and every other in chosen { other?.goal != made.puzzle.goal }
  }

  text = generator.puzzle_file(seed) else return :flawed(:no_puzzle)
  made = Exercise.parse(text)
  if not is_variant(made.puzzle, generator.template.puzzle)
      or made.solution?.size != generator.steps {
    panic("a generated puzzle doesn't read back as it was made")
  }

  // Another student's goal had no warning, so it needn't be searched again.
  for each in chosen {
    if each is some(other) and other.goal == made.puzzle.goal {
      return :flawed(:same_goal(other.student))
    }
  }

  warnings = warning.find(made, generator.steps, limit_for(made.puzzle, generator.limit))
  if warnings.is_empty() { :usable(made) } else { :flawed(:has_warning) }
}

fn Assignment.new(student: Str, seed: u64, take made: Exercise) -> Assignment {
  made.title = "Homework for {student}"
  key = made.file_text()
  made.solution = none
  Assignment { student, seed, goal: made.puzzle.goal, key, handout: made.file_text() }
}

// It only differs from the template in which labels its goal's places require.
fn is_variant(made: Puzzle, template: Puzzle) -> Bool {
  made.start == template.start
    and made.moves == template.moves
    and has_same_places(made.goal, template.goal)
}

fn has_same_places(goal: [Text?], other: [Text?]) -> Bool {
  goal.size == other.size
    and every place, wanted in goal { (wanted is none) == (other[place] is none) }
}

// It has the student's name, and their seed if they have one.
spec fn is_for(assignment: Assignment, student: Student) -> Bool {
  assignment.student == student.name and (student.seed is none or student.seed == assignment.seed)
}

// Those who have a puzzle so far have their own, and no two of them have the same goal.
spec fn is_partly_set(chosen: [Assignment?], students: [Student], template: Puzzle) -> Bool {
  chosen.size == students.size and every at, each in chosen {
    if each is some(own) {
      is_for(own, students[at])
        and has_same_places(own.goal, template.goal)
        and every earlier in 0..at { chosen[earlier]?.goal != own.goal }
    }
  }
}

// Every student who has a seed has a puzzle.
spec fn has_kept_seeds(chosen: [Assignment?], students: [Student]) -> Bool {
  every at, student in students { student.seed is none or chosen.get(at) is some(some(_)) }
}

// It was read from the text that was generated for these arguments, with any atlas.
spec fn is_generated(
  made: Exercise,
  template: Exercise,
  steps: Steps,
  seed: u64,
  limit: Limit?,
) -> Bool {
  any Generator.puzzle_file(generator, own_seed) returned text {
    generator.is_for(template, steps, limit)
      and own_seed == seed
      and any Exercise.parse(source) returned parsed { text == source and identical(parsed, made) }
  }
}

spec fn is_fit(made: Exercise, steps: Int, limit: Limit?) -> Bool {
  made.solution is some(answer)
    and answer.size == steps
    and is_shortest_answer(made.puzzle, answer)
    and warning.has_target_unaided(made, steps, limit_for(made.puzzle, limit))
}

// No answer reaches both goals, from the template's start and with its moves.
spec fn share_no_answer(template: Puzzle, first: List<Text?>, second: List<Text?>) -> Bool {
  every answer: List<Size> {
    not (solves(Puzzle { ..template, goal: first }, answer)
      and solves(Puzzle { ..template, goal: second }, answer))
  }
}
