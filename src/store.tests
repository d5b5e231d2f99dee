import random
import ./batch { Selection }

fn row_of(number: Int) -> List<u8> {
  var row = List.filled(batch.chunk_size, u8(0))
  row.store_le32(6, u32(number))
  row
}

test "offers are added as if their children came one by one" (seed: u32) {
  var rng = random.new(seed), store = Store.new(row_of(0))

  // For each number, the move and the slot that it first came by.
  var model = Map<Int, (Int, Int)>.of_pairs([(0, (0, 0))])
  for _ in 0..2 {
    var offers = List<Offer>(), starts = List<Size>()
    for _ in 0..rng.between(1, 20) {
      var offer = Offer.new()
      offer.restart(5, 11)
      starts.push(model.size)
      for move in 5..11 {
        is_chosen = List.filled_by(batch.capacity, _ => rng.chance(0.5))
        chosen = Selection.where_true(slot => is_chosen[slot])
        var children = Batch.new(batch.chunk_size), steps = List<u32>()
        chosen.each(slot => {
          number = rng.below(5000)
          children.push(row_of(number))
          steps.push(step_of(move, slot))
          if not model.has(number) { model[number] = (move, slot) }
        })

        offer.add(children, steps)
      }

      offers.push(offer)
    }

    expect store.add_all(offers) == starts
  }

  expect store.size() == model.size
  for index, entry in model.entry_list() {
    expect store.row(index) == row_of(entry.key)
    expect (Int(store.move_to(index)), store.parent_slot(index)) == entry.value
  }
}
