// Stands in for the search when `generate` looks for thousands of shortcuts in a small puzzle.
//
// A goal that leaves some rows free asks for different bytes each time, so its searches have
// different packed starts and can't share their levels. But they all pass through the same few
// packed arrangements. So each of those gets a number, and has its moves made once. A plain search
// on the numbers then charts the way to all of a start's goals together.
//
// It has to find just what `Search.find_and_count` would, or a seed would give a different puzzle.
import ./batch
import ./levels { Limit }
import ./moves { tracked_places }
import ./packed { Packed, has_needed }
import ./puzzle { Puzzle }
import ./search { Finding }

// It gives up on a puzzle with more arrangements than this, or whose moves would make more bytes.
const max_arrangements = 1 << 17
const max_bytes_made = 1 << 26

// The findings from one start. `beyond` is for the goals that it has no answer to.
data Chart { by_goal: Map<u32, Finding>, beyond: Finding }

// A packed arrangement or goal means little without the number of values that the goal needs.
data Contents { bytes: List<u8>, needed: u8 }

// `goal` is the number of what the required places hold, if that has every needed value.
data Node { goal: u32?, is_intact: Bool, first_child: u32? = none }

// How a search came to a node: the position of its parent's visit, and a move.
data Visit { node: u32, parent: u32, move: u32 }

type TooLarge {}

// It looks for answers of fewer than `below` moves, to goals that require the puzzle's places.
pub type Atlas {
  pub readonly puzzle: read Puzzle,
  pub readonly below: Size,
  pub readonly limit: Limit,
  arrangements: Map<Contents, u32> = Map(),
  goals: Map<Contents, u32> = Map(),
  nodes: List<Node> = [],

  // From a node's `first_child`, this has the node that each move leads to.
  children: List<u32> = [],
  charts: Map<u32, Chart> = Map(),
}
  claim every method {
    @puzzle == old @puzzle and @below == old @below and @limit == old @limit
  }

pub fn Atlas.new(puzzle: Puzzle, below: Size, limit: Limit) -> Atlas {
  Atlas { puzzle, below, limit }
}

// Returns none if the puzzle turns out to be too large.
pub fn Atlas.find(edit self, goal: [Text?]) -> Finding? {
  claim if result?.answer is some(answer) { answer.size < @below }

  finding = @look_up(Packed.new(@puzzle.start, goal)) catch TooLarge {} { return none }
  if (finding.answer?.size else -1) >= @below { panic("a chart only has shorter answers") }
  finding
}

fn Atlas.look_up(edit self, problem: Packed) -> Finding {
  if problem.digits > 1 { fail TooLarge {} }

  start =
    @number_of(Contents { bytes: problem.start[..@puzzle.start.size], needed: problem.needed })
  if not @charts.has(start) { @charts[start] = @chart_from(start) }

  chart = @charts[start]
  wanted = Contents { bytes: problem.goal.filter_map(byte => byte), needed: problem.needed }
  goal = @goals.get(wanted) else return chart.beyond
  chart.by_goal.get(goal) else chart.beyond
}

// This goes in the search's order, making every move on each batch of a level in turn. Like the
// search, it doesn't count the last level, or go on counting once it's over the limit.
fn Atlas.chart_from(edit self, start: u32) -> Chart {
  var visits: List<Visit> = [Visit { node: start, parent: 0, move: 0 }]
  var is_visited = List.filled(max_arrangements, false)
  var by_goal = Map<u32, Finding>(), level_start: Size = 0, kept: Size = 1
  is_visited[start] = true
  if @nodes[start].goal is some(goal) {
    by_goal[goal] = Finding { answer: some([]), kept, is_counted: true }
  }

  for length in 1..@below {
    if kept > @limit { break }

    // Each parent is the position of its visit, and where its children are.
    var parents = List<(u32, u32)>()
    for at in level_start..visits.size {
      if @nodes[visits[at].node].is_intact { parents.push((u32(at), @expand(visits[at].node))) }
    }

    level_start = visits.size
    for group in parents.chunks(batch.capacity) {
      for move in 0..@puzzle.moves.size {
        for (parent, first_child) in group {
          node = @children[Int(first_child) + move]
          if is_visited[node] { continue }
          is_visited[node] = true
          visits.push(Visit { node, parent, move: u32(move) })
          if @nodes[node].goal is some(goal) and not by_goal.has(goal) {
            by_goal[goal] = Finding { answer: way_to_last(visits), kept, is_counted: true }
          }
        }

        if length + 1 < @below and kept <= @limit { kept = visits.size }
      }
    }
  }

  Chart { by_goal, beyond: Finding { answer: none, kept, is_counted: true } }
}

fn way_to_last(visits: [Visit]) -> List<Size> {
  var backward = List<Size>(), at = visits.size - 1
  while at != 0 {
    backward.push(visits[at].move)
    at = visits[at].parent
  }

  backward.reversed()
}

// Makes each move on a node, unless that's been done, and returns where its children are. The
// search skips a move that loses a tracked last copy of a byte, so that leads back to the node.
fn Atlas.expand(edit self, node: u32) -> u32 {
  if @nodes[node].first_child is some(first) { return first }
  if (@children.size + @puzzle.moves.size) * @puzzle.start.size > max_bytes_made {
    fail TooLarge {}
  }

  Contents { bytes, needed } = copy @arrangements.key_at(node)
  last_copies = bytes.first_items(tracked_places)
    .filter(byte => 1 <= byte <= needed and bytes.count(each => each == byte) == 1)
  first = u32(@children.size)
  for move in @puzzle.moves {
    child = move.sources.map(source => if source is some(from) { bytes[from] } else { 0 })
    is_skipped = last_copies.any(byte => not child.has(byte))
    @children.push(if is_skipped { node } else { @number_of(Contents { bytes: child, needed }) })
  }

  @nodes[node].first_child = first
  first
}

fn Atlas.number_of(edit self, take arrangement: Contents) -> u32 {
  if @arrangements.get(arrangement) is some(number) { return number }
  if @nodes.size == max_arrangements { fail TooLarge {} }

  var held = Contents { bytes: [], needed: arrangement.needed }
  for place, wanted in @puzzle.goal {
    if wanted is not none { held.bytes.push(arrangement.bytes[place]) }
  }

  goal: u32? = if has_needed(held.bytes, held.needed) {
    @goals.get_or_insert(held, u32(@goals.size))
  } else {
    none
  }

  number = u32(@nodes.size)
  @nodes.push(Node { goal, is_intact: has_needed(arrangement.bytes, arrangement.needed) })
  @arrangements[arrangement] = number
  number
}
