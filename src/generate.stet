// Makes a fresh puzzle from a teacher's, by making random moves from its start and taking what they
// leave as the goal. So the moves are a solution, and the search only has to look for a shorter
// one.
import random { Rng }
import ./atlas { Atlas }
import ./exercise { Exercise }
import ./puzzle { Move, Puzzle, solves, zero }
import ./levels { Limit }
import ./search { Finding, Search }

pub const max_steps = 100
pub type Steps = Int where 1 <= it <= max_steps

// Each step is the best of this many random moves, so that a walk doesn't wipe out most of the
// bytes.
const moves_to_choose_from = 3

// A walk that turns out to have a shortcut is extended from that, this many times over.
const extensions = 10

// It gives up once its walks add up to this many steps, or it has done the work of this many full
// searches.
const max_steps_walked = 10_000
const max_full_searches = 20

// Setting up a search takes about as long as trying every move on this many arrangements.
const setup_work = 200

// Returns the file of a puzzle whose solution has this many steps, and that the search can't solve
// in fewer. Its goal requires the same places as the template's. Returns none if it didn't find
// one. The atlas only saves time, and may be shared with other seeds.
pub fn puzzle_file(
  template: Exercise,
  steps: Steps,
  seed: u64,
  limit: Limit,
  edit atlas: Atlas,
) -> Text? {
  proved require atlas.is_for(template.puzzle, steps, limit)
  claim atlas.is_for(template.puzzle, steps, limit)
  claim if result is some(text) { has_working_solution(text) }
  claim (result is none) == not Generator.shortcut returned none
  claim if result is none { has_tried_enough(steps) }
  claim before Exercise.file_text(made) {
    made.solution is some(answer)
      and answer.size == steps
      and made.puzzle.start == template.puzzle.start
      and made.puzzle.moves == template.puzzle.moves
      and made.puzzle.goal != template.puzzle.goal
  }

  // A file has no list of moves, and they're read back from these.
  claim before Exercise.file_text(made) {
    made.grid == template.grid
      and made.definitions == template.definitions
      and made.patterns == template.patterns
  }

  claim if result is some(text) {
    any Exercise.file_text(_) returned written { written == text }
  }

  var generator = Generator.new(template.puzzle, seed, limit)
  solution = try generator.find_solution(steps, edit atlas)
  text = Exercise {
    ..template,
    title: "Exercise {seed}",
    notes: [],
    puzzle: generator.puzzle,
    solution,
  }.file_text()

  if not has_working_solution(text) { panic("a generated puzzle's solution doesn't work") }
  text
}

// It has made a walk, and then used up its work or made all the walks that it may.
spec fn has_tried_enough(steps: Steps) -> Bool {
  walks = Generator.extend.calls.size
  walks > 0 and (Generator.has_work_left returned false or walks * steps >= max_steps_walked)
}

// This reads the file as a student's run will, so it covers how the puzzle was written out too.
fn has_working_solution(text: Str) -> Bool {
  written = Exercise.parse(text) catch _ { return false }
  written.solution is some(answer) and written.puzzle.passes(answer)
}

// A search for a shortcut to a goal, and the most work that it can count as.
data Query { goal: List<Text?>, most_work: Int }

// `puzzle` has the goal of the latest walk. `work_left` has the most taken off for each `uncounted`
// search.
type Generator {
  puzzle: Puzzle,
  old_goal: List<Text?>,

  // Most walks are thrown away, so they're made on positions in `labels`, where zero comes first.
  labels: List<Text>,
  start: List<Size>,
  moves_by_kind: List<List<Size>>,
  rng: Rng,
  searcher: Search,
  work_left: Int,
  uncounted: List<Query>,
}
  claim every method {
    @puzzle.start == old @puzzle.start
      and @puzzle.moves == old @puzzle.moves
      and @old_goal == old @old_goal
  }

fn Generator.new(puzzle: Puzzle, seed: u64, limit: Limit) -> Generator {
  claim result.puzzle == puzzle and result.old_goal == puzzle.goal and result.work_left > 0

  // A kind is drawn first, or a blend's hundreds of masks would crowd out the other moves.
  var kinds = Map<Text, List<Size>>()
  for index, move in puzzle.moves { kinds.get_or_insert(move.kind(), []).push(index) }

  var numbers = Map<Text, Size>.of_pairs([(zero, 0)])
  start = puzzle.start.map(label => numbers.get_or_insert(label, numbers.size))
  Generator {
    puzzle,
    labels: numbers.keys(),
    start,
    old_goal: puzzle.goal,
    moves_by_kind: kinds.values(),
    rng: random.new(seed),
    searcher: Search.new(puzzle, limit),
    work_left: max_full_searches * max(limit, search.default_limit(puzzle)),
    uncounted: [],
  }
}

fn Generator.find_solution(edit self, steps: Steps, edit atlas: Atlas) -> List<Size>? {
  from constants
  proved require @work_left > 0 and atlas.below == steps
  claim (result is none) == not Generator.shortcut returned none
  claim if result is none { has_tried_enough(steps) }
  claim if result is some(walk) { walk.size == steps and is_fresh(@puzzle.goal, @old_goal) }

  for walks in 0..max_steps_walked.ceil_div(steps) {
    invariant Generator.extend.calls.size >= walks and (walks > 0 or @work_left > 0)

    var walk = List<Size>()
    for tries in 0..extensions {
      invariant Generator.extend.calls.size >= walks + tries
      invariant walks + tries > 0 or @work_left > 0

      // A shortcut is shorter, so extending it always ends at just the steps that were asked for.
      invariant walk.size < steps

      if not @has_work_left(edit atlas) { return none }
      @extend(edit walk, steps)
      if not is_fresh(@puzzle.goal, @old_goal) { break }
      walk = @shortcut(walk, edit atlas) else return walk
    }
  }

  none
}

// A search's work is the number of arrangements that a plain one would keep. That takes far longer
// to count than the search did, so it's put off for as long as it can't matter.
fn Generator.has_work_left(edit self, edit atlas: Atlas) -> Bool {
  from constants
  claim if old @work_left > 0 { result }
  claim if not result { @work_left <= 0 and @uncounted.is_empty() }

  while @work_left <= 0 {
    query = @uncounted.pop() else return false
    finding = @find(query.goal, edit atlas, must_count: true)
    @work_left += query.most_work - (finding.kept + setup_work)
  }

  true
}

// Adds moves until the walk has this many, and makes what it leaves the goal.
fn Generator.extend(edit self, edit walk: List<Size>, steps: Steps) {
  var arrangement = copy @start
  for step in walk { arrangement = moved(arrangement, @puzzle.moves[step]) }

  while walk.size < steps {
    choices = List.filled_by(moves_to_choose_from, _ => @random_move())
    best = choices.max_by(index => @label_count(moved(arrangement, @puzzle.moves[index]))) else {
      panic("there are moves to choose from")
    }

    walk.push(best)
    arrangement = moved(arrangement, @puzzle.moves[best])
  }

  for place, edit wanted in @puzzle.goal {
    if wanted is not none { wanted = @labels[arrangement[place]] }
  }
}

fn moved(arrangement: [Size], move: Move) -> List<Size> {
  move.sources.map(source => if source is some(from) { arrangement[from] } else { 0 })
}

// Returns how many different labels an arrangement has.
fn Generator.label_count(self, arrangement: [Size]) -> Int {
  var is_present = List.filled(@labels.size, false)
  for label in arrangement { is_present[label] = true }
  is_present.count(each => each)
}

fn Generator.random_move(edit self) -> Size {
  kind = @rng.below(@moves_by_kind.size)
  @moves_by_kind[kind][@rng.below(@moves_by_kind[kind].size)]
}

// A goal is dull if it's the template's own, or if it has fewer than half as many different bytes.
fn is_fresh(goal: [Text?], old_goal: [Text?]) -> Bool {
  goal != old_goal and 2 * variety(goal) >= variety(old_goal)
}

fn variety(goal: [Text?]) -> Int {
  Set.of(goal.filter_map(wanted => wanted)).count(label => label != zero)
}

// Returns a shorter way to the walk's goal, if it finds one. The first two ways of looking for one
// are quick, and work on a walk that's too long for the search.
fn Generator.shortcut(edit self, walk: [Size], edit atlas: Atlas) -> List<Size>? {
  from constants
  proved require atlas.below == walk.size
  claim if result is some(shorter) { shorter.size < walk.size }
  claim @puzzle == old @puzzle

  useful = without_idle_moves(@puzzle, without_loops(@puzzle, walk))
  if useful.size < walk.size { return useful }

  finding = @find(@puzzle.goal, edit atlas, must_count: false)
  work = finding.kept + setup_work
  if not finding.is_counted {
    @uncounted.push(Query { goal: @puzzle.goal, most_work: work })
  }

  @work_left -= work
  finding.answer
}

// Looks for a shortcut to a goal, in the atlas or else by a search.
fn Generator.find(edit self, goal: [Text?], edit atlas: Atlas, must_count: Bool) -> Finding {
  from constants
  claim if result.answer is some(answer) { answer.size < atlas.below }

  if atlas.find(goal) is some(finding) { return finding }
  if must_count {
    @searcher.find_and_count(@puzzle.start, goal, atlas.below)
  } else {
    @searcher.find(@puzzle.start, goal, atlas.below)
  }
}

// Leaves out each run of moves that comes back to the arrangement that it began with.
fn without_loops(puzzle: Puzzle, walk: [Size]) -> List<Size> {
  last_visits = puzzle.visits(walk)
  var arrangement = copy puzzle.start, direct = List<Size>()
  while walk.get(last_visits[arrangement]) is some(step) {
    direct.push(step)
    arrangement = puzzle.moves[step].apply(arrangement)
  }

  direct
}

// Leaves out each move that doesn't touch any byte on its way to the goal.
fn without_idle_moves(puzzle: Puzzle, walk: [Size]) -> List<Size> {
  var live = List<Size>(), useful = List<Size>()
  for place, wanted in puzzle.goal {
    if wanted is not none { live.push(place) }
  }

  for step in reverse walk {
    sources = puzzle.moves[step].sources
    if live.all(place => sources[place] == place) { continue }
    useful.push(step)
    live = live.filter_map(place => sources[place])
  }

  useful.reversed()
}
