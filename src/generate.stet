// Makes a fresh puzzle from a teacher's, by making a walk of random moves from its start and taking
// what they leave as the goal. So the walk is a solution, and the search only has to look for a
// shorter one.
import random { Rng }
import ./atlas { Atlas }
import ./exercise { Exercise }
import ./puzzle { Move, Puzzle, solves, zero }
import ./levels { Limit }
import ./search { Finding, Search, limit_for }

pub const max_steps = 100
pub type Steps = Int where 1 <= it <= max_steps

// Each step is the best of this many random moves, so that a walk doesn't wipe out most of the
// bytes.
const moves_to_choose_from = 3

// A walk that turns out to have a shortcut is extended from that, this many times over.
const extensions = 10

// It gives up once its walks add up to this many steps, or it has done the work of this many full
// searches.
const max_steps_walked = 10_000
const max_full_searches = 20

// Setting up a search takes about as long as trying every move on this many arrangements.
const setup_work = 200

// Until there have been this many searches, few of them share a start, and charts wouldn't pay.
const searches_before_charting = 1000

// Whether an atlas stands in for the search. It's turned off if the puzzle proves too large.
type Charting = after(searches: Size) | on(Atlas) | off

// Makes one template's puzzles, a seed at a time. `charting` is all that one seed leaves for the
// next, and it only saves time.
pub type Generator {
  pub readonly template: read Exercise,
  pub readonly steps: Steps,
  pub readonly limit: Limit?,
  charting: Charting,
}
  claim if @charting is :on(atlas) {
    atlas.puzzle == @template.puzzle
      and atlas.below == @steps
      and atlas.limit == limit_for(@template.puzzle, @limit)
  }
  claim every method { @is_for(old @template, old @steps, old @limit) }

pub spec fn Generator.is_for(self, template: Exercise, steps: Steps, limit: Limit?) -> Bool {
  identical(@template, template) and @steps == steps and @limit == limit
}

pub fn Generator.new(template: Exercise, steps: Steps, limit: Limit?) -> Generator {
  Generator { template, steps, limit, charting: :after(searches_before_charting) }
}

// Returns the file of a puzzle whose solution has `steps` moves, and that the search can't solve in
// fewer. Its goal requires the same places as the template's. Returns none if it didn't find one.
pub fn Generator.puzzle_file(edit self, seed: u64) -> Text? {
  claim if result is some(text) { has_working_solution(text) }
  claim (result is none) == not Generator.shortcut returned none
  claim if result is none { has_tried_enough(@steps) }
  claim before Exercise.file_text(made) {
    made.solution is some(answer)
      and answer.size == old @steps
      and made.puzzle.start == old @template.puzzle.start
      and made.puzzle.moves == old @template.puzzle.moves
      and made.puzzle.goal != old @template.puzzle.goal
  }

  // A file has no list of moves, and they're read back from these.
  claim before Exercise.file_text(made) {
    made.grid == old @template.grid
      and made.definitions == old @template.definitions
      and made.patterns == old @template.patterns
  }

  claim if result is some(text) {
    any Exercise.file_text(_) returned written { written == text }
  }

  var draft = Draft.new(@template.puzzle, seed, limit_for(@template.puzzle, @limit))
  solution = try @find_solution(edit draft)
  text = Exercise {
    ..@template,
    title: "Exercise {seed}",
    notes: [],
    puzzle: draft.puzzle,
    solution,
  }.file_text()

  if not has_working_solution(text) { panic("a generated puzzle's solution doesn't work") }
  text
}

// It has made a walk, and then used up its work or made all the walks that it may.
spec fn has_tried_enough(steps: Steps) -> Bool {
  walks = Draft.extend.calls.size
  walks > 0 and (Generator.has_work_left returned false or walks * steps >= max_steps_walked)
}

// This reads the file as a student's run will, so it covers how the puzzle was written out too.
fn has_working_solution(text: Str) -> Bool {
  written = Exercise.parse(text) catch _ { return false }
  written.solution is some(answer) and written.puzzle.passes(answer)
}

fn Generator.find_solution(edit self, edit draft: Draft) -> List<Size>? {
  from constants
  proved require draft.work_left > 0
  claim (result is none) == not Generator.shortcut returned none
  claim if result is none { has_tried_enough(@steps) }
  claim if result is some(walk) {
    walk.size == @steps and is_fresh(draft.puzzle.goal, @template.puzzle.goal)
  }

  for walks in 0..max_steps_walked.ceil_div(@steps) {
    invariant Draft.extend.calls.size >= walks and (walks > 0 or draft.work_left > 0)

    var walk = List<Size>()
    for tries in 0..extensions {
      invariant Draft.extend.calls.size >= walks + tries
      invariant walks + tries > 0 or draft.work_left > 0

      // A shortcut is shorter, so extending it always ends at just the steps that were asked for.
      invariant walk.size < @steps

      if not @has_work_left(edit draft) { return none }
      draft.extend(edit walk, @steps)
      if not is_fresh(draft.puzzle.goal, @template.puzzle.goal) { break }
      walk = @shortcut(edit draft, walk) else return walk
    }
  }

  none
}

// A search's work is the number of arrangements that a plain one would keep. That takes far longer
// to count than the search did, so it's put off for as long as it can't matter.
fn Generator.has_work_left(edit self, edit draft: Draft) -> Bool {
  from constants
  claim if old draft.work_left > 0 { result }
  claim if not result { draft.work_left <= 0 and draft.uncounted.is_empty() }

  while draft.work_left <= 0 {
    query = draft.uncounted.pop() else return false
    finding = @find(edit draft.searcher, query.goal, must_count: true)
    draft.work_left += query.most_work - (finding.kept + setup_work)
  }

  true
}

// Returns a shorter way to the walk's goal, if it finds one. The first two ways of looking for one
// are quick, and work on a walk that's too long for the search.
fn Generator.shortcut(edit self, edit draft: Draft, walk: [Size]) -> List<Size>? {
  from constants
  proved require walk.size == @steps
  claim if result is some(shorter) { shorter.size < walk.size }
  claim draft.puzzle == old draft.puzzle

  useful = without_idle_moves(draft.puzzle, without_loops(draft.puzzle, walk))
  if useful.size < walk.size { return useful }

  finding = @find(edit draft.searcher, draft.puzzle.goal, must_count: false)
  most_work = finding.kept + setup_work
  if not finding.is_counted {
    draft.uncounted.push(Query { goal: draft.puzzle.goal, most_work })
  }

  draft.work_left -= most_work
  finding.answer
}

// Looks for fewer than `steps` moves to a goal, in the atlas or else by a search.
fn Generator.find(edit self, edit searcher: Search, goal: [Text?], must_count: Bool) -> Finding {
  from constants
  claim if result.answer is some(answer) { answer.size < @steps }

  puzzle = @template.puzzle
  if @charting is :after(0) {
    @charting = :on(Atlas.new(puzzle, @steps, limit_for(puzzle, @limit)))
  }

  match edit @charting {
    :after(searches) => searches -= 1
    :on(atlas) => {
      if atlas.find(goal) is some(finding) { return finding }
      @charting = :off
    }
    :off => {}
  }

  if must_count {
    searcher.find_and_count(puzzle.start, goal, @steps)
  } else {
    searcher.find(puzzle.start, goal, @steps)
  }
}

// A search for a shortcut to a goal, and the most work that it can count as.
data Query { goal: List<Text?>, most_work: Int }

// One seed's puzzle in the making. `puzzle` has the goal of the latest walk. `work_left` has the
// most taken off for each `uncounted` search.
type Draft {
  puzzle: Puzzle,

  // Most walks are thrown away, so they're made on positions in `labels`, where zero comes first.
  labels: List<Text>,
  start: List<Size>,
  moves_by_kind: List<List<Size>>,
  rng: Rng,
  searcher: Search,
  work_left: Int,
  uncounted: List<Query>,
}
  claim every method {
    @puzzle.start == old @puzzle.start and @puzzle.moves == old @puzzle.moves
  }

fn Draft.new(puzzle: Puzzle, seed: u64, limit: Limit) -> Draft {
  claim result.puzzle == puzzle and result.work_left > 0

  // A kind is drawn first, or a blend's hundreds of masks would crowd out the other moves.
  var kinds = Map<Text, List<Size>>()
  for index, move in puzzle.moves { kinds.get_or_insert(move.kind(), []).push(index) }

  var numbers = Map<Text, Size>.of_pairs([(zero, 0)])
  start = puzzle.start.map(label => numbers.get_or_insert(label, numbers.size))
  Draft {
    puzzle,
    labels: numbers.keys(),
    start,
    moves_by_kind: kinds.values(),
    rng: random.new(seed),
    searcher: Search.new(puzzle, limit),
    work_left: max_full_searches * max(limit, search.default_limit(puzzle)),
    uncounted: [],
  }
}

// Adds moves until the walk has this many, and makes what it leaves the goal.
fn Draft.extend(edit self, edit walk: List<Size>, steps: Steps) {
  var arrangement = copy @start
  for step in walk { arrangement = moved(arrangement, @puzzle.moves[step]) }

  while walk.size < steps {
    choices = List.filled_by(moves_to_choose_from, _ => @random_move())
    best = choices.max_by(index => @label_count(moved(arrangement, @puzzle.moves[index]))) else {
      panic("there are moves to choose from")
    }

    walk.push(best)
    arrangement = moved(arrangement, @puzzle.moves[best])
  }

  for place, edit wanted in @puzzle.goal {
    if wanted is not none { wanted = @labels[arrangement[place]] }
  }
}

fn moved(arrangement: [Size], move: Move) -> List<Size> {
  move.sources.map(source => if source is some(from) { arrangement[from] } else { 0 })
}

// Returns how many different labels an arrangement has.
fn Draft.label_count(self, arrangement: [Size]) -> Int {
  var is_present = List.filled(@labels.size, false)
  for label in arrangement { is_present[label] = true }
  is_present.count(each => each)
}

fn Draft.random_move(edit self) -> Size {
  kind = @rng.below(@moves_by_kind.size)
  @moves_by_kind[kind][@rng.below(@moves_by_kind[kind].size)]
}

// A goal is dull if it's the template's own, or if it has fewer than half as many different bytes.
fn is_fresh(goal: [Text?], old_goal: [Text?]) -> Bool {
  goal != old_goal and 2 * variety(goal) >= variety(old_goal)
}

fn variety(goal: [Text?]) -> Int {
  Set.of(goal.filter_map(wanted => wanted)).count(label => label != zero)
}

// Leaves out each run of moves that comes back to the arrangement that it began with.
fn without_loops(puzzle: Puzzle, walk: [Size]) -> List<Size> {
  last_visits = puzzle.visits(walk)
  var arrangement = copy puzzle.start, direct = List<Size>()
  while walk.get(last_visits[arrangement]) is some(step) {
    direct.push(step)
    arrangement = puzzle.moves[step].apply(arrangement)
  }

  direct
}

// Leaves out each move that doesn't touch any byte on its way to the goal.
fn without_idle_moves(puzzle: Puzzle, walk: [Size]) -> List<Size> {
  var live = List<Size>(), useful = List<Size>()
  for place, wanted in puzzle.goal {
    if wanted is not none { live.push(place) }
  }

  for step in reverse walk {
    sources = puzzle.moves[step].sources
    if live.all(place => sources[place] == place) { continue }
    useful.push(step)
    live = live.filter_map(place => sources[place])
  }

  useful.reversed()
}
