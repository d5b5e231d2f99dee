// The bounded search in its plainest form: on labels, one arrangement at a time, and with no
// shortcuts. The real one has to give the same report, down to which of several shortest answers it
// picks, or a seed would no longer give the puzzle that it did.
import ./puzzle { Move, Puzzle, zero }
import ./search { Outcome }

const batch_size = 128
const tracked_places = 64

pub data Report { outcome: Outcome, kept: Size }

data Visit { arrangement: List<Text>, path: List<Size> }

// This is only for goals with fewer than 255 different labels.
pub fn shortest(puzzle: Puzzle, from: [Text], limit: Int, below: Size? = none) -> Report {
  needed = Set.of(puzzle.goal.filter_map(wanted => wanted)).filter(label => label != zero)
  other = if puzzle.goal.has(zero) { "?" } else { zero }
  start: List<Text> =
    from.map(label => if label == zero or needed.has(label) { label } else { other })
  if below == 0 { return Report { outcome: :stopped(0), kept: 1 } }
  if is_goal(puzzle, start) { return Report { outcome: :found([]), kept: 1 } }

  var kept = Set.of([start]), length: Size = 1
  var level: List<Visit> = [Visit { arrangement: start, path: [] }]
  loop {
    if level.is_empty() { return Report { outcome: :impossible, kept: kept.size } }
    if length == below or kept.size > limit {
      return Report { outcome: :stopped(length), kept: kept.size }
    }

    is_last = length + 1 == below
    parents = level.filter(each => Set.of(each.arrangement).has_all(needed))
    level.clear()
    for batch in parents.chunks(batch_size) {
      last = batch.map(parent => last_copies(parent.arrangement, needed))
      for index, move in puzzle.moves {
        children = batch.map(parent => {
          Visit { arrangement: move.apply(parent.arrangement), path: parent.path + [index] }
        })

        if children.first_where(child => is_goal(puzzle, child.arrangement)) is some(child) {
          return Report { outcome: :found(child.path), kept: kept.size }
        }

        if is_last or kept.size > limit { continue }
        for slot, child in children {
          if reads_all(move, last[slot]) and kept.add(child.arrangement) { level.push(child) }
        }
      }
    }

    length += 1
    if is_last { return Report { outcome: :stopped(length), kept: kept.size } }
  }
}

fn is_goal(puzzle: Puzzle, arrangement: [Text]) -> Bool {
  for place, wanted in puzzle.goal {
    if wanted is some(label) and arrangement[place] != label { return false }
  }

  true
}

// Returns the tracked places that hold the only copy of a needed label.
fn last_copies(arrangement: [Text], needed: Set<Text>) -> List<Size> {
  var places = List<Size>()
  for place, label in arrangement.first_items(tracked_places) {
    if needed.has(label) and arrangement.count(each => each == label) == 1 { places.push(place) }
  }

  places
}

fn reads_all(move: Move, places: [Size]) -> Bool { places.all(place => move.sources.has(place)) }
