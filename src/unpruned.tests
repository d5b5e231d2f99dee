// Every arrangement that a few moves reach, to judge "shortest" and "impossible" by. It shares none
// of the search's ideas: it keeps arrangements that have lost a byte, tells all labels apart, makes
// every move, and only goes forward.
import random { Rng }
import ./puzzle { Puzzle, zero }

pub type Distance = exactly(Size) | at_least(Size) | unreachable

// An arrangement is a list of positions in `labels`. Level n has those that take n moves.
pub type Reached { labels: List<Text>, levels: List<List<List<u16>>>, is_everything: Bool }

// It stops before a level that would take it past this many moves of a byte.
pub fn Reached.new(puzzle: Puzzle, most_work: Int) -> Reached {
  labels = Set<Text>.of([zero] + puzzle.start).keys()
  start = puzzle.start.map(label => u16(labels.find(label) else panic("it's listed")))
  var levels: List<List<List<u16>>> = [[start]], visited = Set.of([start]), work = 0
  loop {
    parents = levels[levels.size - 1]
    work += parents.size * puzzle.moves.size * start.size
    if work > most_work { return Reached { labels, levels, is_everything: false } }

    var children = List<List<u16>>()
    for parent in parents {
      for move in puzzle.moves {
        child = move.sources.map(source => if source is some(from) { parent[from] } else { 0 })
        if visited.add(child) { children.push(child) }
      }
    }

    if children.is_empty() { return Reached { labels, levels, is_everything: true } }
    levels.push(children)
  }
}

pub fn Reached.distance_to(self, goal: [Text?]) -> Distance {
  var required = List<(Size, Size?)>()
  for place, wanted in goal {
    if wanted is some(label) { required.push((place, @labels.find(label))) }
  }

  for length, level in @levels {
    if level.any(row => required.all(((place, label)) => label == Int(row[place]))) {
      return :exactly(length)
    }
  }

  if @is_everything { :unreachable } else { :at_least(@levels.size) }
}

// Requires all or some of one of the furthest arrangements. It may have two places swapped, which
// often puts it out of reach.
pub fn Reached.random_goal(self, edit rng: Rng) -> List<Text?> {
  level = @levels[max(@levels.size - rng.between(1, 2), 0)]
  var row = copy level[rng.below(level.size)]
  if rng.chance(0.25) { row.swap(rng.below(row.size), rng.below(row.size)) }

  share = [1.0, 1.0, 0.8, 0.4][rng.below(4)]
  wants_zeros = rng.chance(0.6)
  row.map(label => if (label != 0 or wants_zeros) and rng.chance(share) {
    @labels[label]
  } else {
    none
  })
}
