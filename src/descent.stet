// One worker's share of the arrangements that are a few moves past the last whole level. It goes
// depth first, a batch at a time, and keeps none of them. So it comes to some more than once, but
// it comes to every one that hasn't lost a needed byte.
import ./batch { Batch, Column, Selection }
import ./hash_bits { HashBits }
import ./levels { Levels }
import ./moves { Moves }
import ./pairs { Sequels }
import ./sieve { Sieve }

// A level is taken in pieces of this size, in a scattered order. Neighbors have many descendants in
// common, so a descent that's cut short finds more that way.
const piece_size = 16

// The arrangements that are waiting at one depth.
type Stage { batch: Batch, sieve: Sieve, repeats: Sequels, reorders: Sequels }

fn Stage.new(levels: Levels, moves: Moves) -> Stage {
  Stage {
    batch: Batch.new(moves.row_size),
    sieve: Sieve.new(moves, levels.needed),
    repeats: Sequels.new(),
    reorders: Sequels.new(),
  }
}

pub type Descent {
  // The last stage is `steps` moves past the level.
  steps: Size,
  stages: List<Stage>,
  pieces: Pieces,

  // How many arrangements it has come to, and the number at which it leaves out the rest of a
  // batch.
  pub readonly made: Int = 0,
  cutoff: Int = 0,

  // Without these, it only counts.
  pub readonly hashes: HashBits?,
  sorted: Batch,
  columns: List<Column> = [],

  // A descent that counts has to count the arrangements that have lost a byte too. It may not come
  // to those in another order, so it makes the reordered children here just to see if they have.
  reordered: Stage,
}

pub fn Descent.new(
  levels: Levels,
  moves: Moves,
  level: Size,
  worker: Size,
  workers: Size,
  take hashes: HashBits?,
) -> Descent {
  steps = level - levels.depth()
  Descent {
    steps,
    stages: List.filled_by(steps + 1, _ => Stage.new(levels, moves)),
    pieces: Pieces.new(levels.size_of(levels.depth()), worker, workers),
    hashes,
    sorted: Batch.new(moves.row_size),
    reordered: Stage.new(levels, moves),
  }
}

pub fn Descent.is_done(self) -> Bool { @pieces.next >= @pieces.count }

// Goes on until it's done, or has come to more than this many arrangements in all. If it's still
// within that number, it hasn't left any out.
pub fn Descent.run(edit self, levels: Levels, moves: Moves, quota: Int) {
  @cutoff = 2 * quota
  while @made <= quota and not @is_done() {
    @load(levels, moves)
    @empty_stage(0, levels, moves)
  }

  for depth in 1..=@steps { @empty_stage(depth, levels, moves) }
  @count_reordered(moves)
}

fn Descent.load(edit self, levels: Levels, moves: Moves) {
  var last_moves = List<u32>()
  edit first = @stages[0]
  while first.batch.size + piece_size <= batch.capacity and @pieces.take_next() is some(piece) {
    start = levels.start_of(levels.depth()) + piece * piece_size
    for index in start..min(start + piece_size, levels.ends[levels.depth()]) {
      first.batch.push(levels.store.row(index))
      last_moves.push(levels.last_move(index))
    }
  }

  first.repeats.load(moves.pairs.repeats, last_moves)
  first.reorders.load(moves.pairs.reorders, last_moves)
}

// Passes the children of one stage on to the next, which is emptied in turn whenever it's full.
simd fn Descent.empty_stage(edit self, depth: Size, levels: Levels, moves: Moves) {
  if @stages[depth].batch.size == 0 { return }

  @add_hashes(depth, levels)
  if depth < @steps {
    edit stage = @stages[depth]
    stage.sieve.load(stage.batch, moves)
    if edit @hashes is some(own) { stage.sieve.leave_out(own.repeats_in(stage.batch, depth)) }
    @make_children(depth, levels, moves)
  }

  @stages[depth].batch.clear()
  @stages[depth].repeats.clear()
  @stages[depth].reorders.clear()
}

// Where there are families, it hashes each one that's of full size as one arrangement.
inline fn Descent.add_hashes(edit self, depth: Size, levels: Levels) {
  edit own = @hashes else return
  waiting = @stages[depth].batch
  if levels.symmetry is some(alike) {
    @sorted.copy_from(waiting)
    untied = alike.sort_rows(edit @sorted, edit @columns)
    own.add(@sorted, untied)
  } else {
    own.add(waiting, Selection.first(waiting.size))
  }
}

inline fn Descent.make_children(edit self, depth: Size, levels: Levels, moves: Moves) {
  is_last = depth + 1 == @steps
  is_counting = @hashes is none
  for number, move in moves.list {
    stage = @stages[depth]
    allowed = stage.sieve.select(move, unless: stage.repeats.of(number))
    if allowed.is_empty() { continue }

    chosen = allowed.without(stage.reorders.of(number))
    @made += chosen.count()
    if is_counting and moves.can_lose_bytes {
      @add_reordered(depth, allowed.without(chosen), number, moves)
    }

    if chosen.is_empty() or (is_last and is_counting) { continue }
    if @stages[depth + 1].batch.size + chosen.count() > batch.capacity {
      @empty_stage(depth + 1, levels, moves)
      if @made > @cutoff { return }
    }

    @stages.edit_two(depth, depth + 1, (edit parents, edit children) => {
      start = children.batch.size
      children.batch.add_children(parents.batch, chosen, move.shuffle)
      if not is_last {
        children.repeats.add(moves.pairs.repeats, number, start, children.batch.size)
        children.reorders.add(moves.pairs.reorders, number, start, children.batch.size)
      }
    })
  }
}

inline fn Descent.add_reordered(
  edit self,
  depth: Size,
  chosen: Selection,
  move: Size,
  moves: Moves,
) {
  if chosen.is_empty() { return }
  if @reordered.batch.size + chosen.count() > batch.capacity { @count_reordered(moves) }
  @reordered.batch.add_children(@stages[depth].batch, chosen, moves.list[move].shuffle)
}

fn Descent.count_reordered(edit self, moves: Moves) {
  edit stage = @reordered
  stage.sieve.load(stage.batch, moves)
  @made += stage.batch.size - stage.sieve.intact.count()
  stage.batch.clear()
}

// The workers take turns at a list of all the pieces, which steps through them by a stride that has
// no factor in common with their count.
type Pieces { count: Size, stride: Size, next: Size, workers: Size }

fn Pieces.new(level_size: Size, worker: Size, workers: Size) -> Pieces {
  count = level_size.ceil_div(piece_size)
  var stride = count * 618 / 1000
  while stride.gcd(count) != 1 { stride += 1 }
  Pieces { count, stride, next: worker, workers }
}

fn Pieces.take_next(edit self) -> Size? {
  if @next >= @count { return none }
  piece = @next * @stride % @count
  @next += @workers
  piece
}
