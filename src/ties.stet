// Tells which shortest answer the search would come to first, without growing the level that's one
// move from the goal. This only works if every move is a reordering, so that it can be undone.
//
// That level's first arrangement with a move to the goal wins, unless another in the same batch has
// an earlier move there. Where the batches start isn't known, but the two can't be in the same one
// if a batch's worth of arrangements come between them.
import ./batch { Batch, Goal, Selection }
import ./levels { Levels }
import ./moves { Moves }

// The last two moves of an answer, by their numbers among the packed moves, and the arrangement
// that they're made on.
pub data Ending { parent: Size, first: Size, second: Size }

// `nearest` is the first arrangement of the last whole level that's two moves from the goal.
// Returns none if it can't tell.
pub simd fn first_ending(levels: Levels, nearest: Size, goal: Goal, moves: Moves) -> Ending? {
  require not moves.can_lose_bytes

  level_start = levels.start_of(levels.depth())
  end = levels.ends[levels.depth()]
  undoing = moves.list.map(move => moves.undoing(move))
  var parents = Batch.new(moves.row_size), children = copy parents, scratch = copy parents
  var best: Ending? = none, between = 0
  for start in nearest - (nearest - level_start) % batch.capacity..end by batch.capacity {
    parents.clear()
    for index in start..min(start + batch.capacity, end) { parents.push(levels.store.row(index)) }

    for first, move in moves.list {
      children.clear()
      children.add_children(parents, Selection.first(parents.size), move.shuffle)
      for slot, last in moves_to_goal(children, goal, moves, edit scratch) {
        if best is some(leader) {
          if last is some(second) and second < leader.second { return none }
          between += Int(is_surely_new(children, slot, levels, undoing, edit scratch))
          if between == batch.capacity { return best }
        } else if last is some(second) {
          best = Ending { parent: start + slot, first, second }
        }
      }
    }
  }

  best
}

// Returns, for each arrangement, the first move that takes it to the goal.
inline fn moves_to_goal(from: Batch, goal: Goal, moves: Moves, edit scratch: Batch) -> List<Size?> {
  var found = List<Size?>.filled(from.size, none)
  for number, move in reverse moves.list {
    scratch.clear()
    scratch.add_children(from, Selection.first(from.size), move.shuffle)
    if scratch.find(goal) is none { continue }
    for slot, edit own in found {
      if scratch.meets(slot, goal) { own = number }
    }
  }

  found
}

// A child is new if it hasn't been kept, and there's only one way to it from those that have.
inline fn is_surely_new(
  children: Batch,
  slot: batch.Slot,
  levels: Levels,
  undoing: [batch.Shuffle],
  edit scratch: Batch,
) -> Bool {
  var row = List<u8>(), ways = 0
  children.append_row(slot, edit row)
  if levels.store.has(row) { return false }

  for shuffle in undoing {
    scratch.clear()
    scratch.add_children(
      children,
      Selection.first(slot + 1).without(Selection.first(slot)),
      shuffle,
    )
    row.clear()
    scratch.append_row(0, edit row)
    ways += Int(levels.store.has(row))
    if ways > 1 { return false }
  }

  true
}
