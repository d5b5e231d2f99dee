import random
import ./batch { Batch }
import ./store { Offer, step_of }

const places = 7

// Values that are 16 apart share a key.
const values: List<u8> = [0, 1, 2, 17, 18]

fn random_row(edit rng: random.Rng) -> List<u8> {
  List.filled_by(16, place => if place < places { values[rng.below(values.size)] } else { 0 })
}

test "the first match is found, in whichever block it is" (seed: u32) {
  var rng = random.new(seed), store = Store.new(random_row(edit rng)), rows = Batch.new(16)
  for _ in 0..[1, 3, 80][rng.below(3)] {
    rows.clear()
    for _ in 0..100 { rows.push(random_row(edit rng)) }
    var offer = Offer.new()
    offer.restart(0, 1)
    offer.add(rows, List.filled_by(100, slot => step_of(0, slot)))
    _ = store.add_all([offer])
  }

  for share in [0.0, 0.6, 0.9, 1.0] {
    target = store.row(rng.below(store.size()))
    goal = List<u8?>.filled_by(16, at => if at < places and rng.chance(share) {
      target[at]
    } else {
      none
    })

    start = rng.below(store.size() / 4)
    end = store.size() - rng.below(store.size() / 4)
    expected = List<Size>.filled_by(end - start, i => start + i).first_where(index => {
      row = store.row(index)
      List.filled_by(places, at => goal[at] is none or goal[at] == row[at]).all(is_ok => is_ok)
    })

    expect first_match(store, start, end, Patterns.new(goal), 0, places) == expected
  }
}
