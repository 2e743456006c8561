import big { Integer }
import random

fn entry_at(distance: Int) -> Entry {
  Entry { counts: [], squared_distance: Integer.from_int(distance), cost: Integer.from_int(0) }
}

// It grows to several blocks and shrinks to nothing, and the items come in any order or sorted.
test "it holds what a plain sorted list does" (seed: u32) {
  var rng = random.new(seed)
  var blocks = Blocks.new(), plain = List<Int>()
  drift = rng.between(-1, 1) * 100
  for step in 0..rng.below(8 * block_size) {
    item = drift * step + rng.below(100)
    at = plain.count(other => other < item)
    place = blocks.find(entry_at(item))
    expect blocks.get(place) == plain.get(at).map(other => entry_at(other))

    blocks.insert(place, entry_at(item))
    plain.insert(at, item)
    if rng.chance(0.3) {
      blocks.remove_last()
      _ = plain.pop()
    }
  }

  most = rng.below(plain.size + 9)
  expect blocks.first(most) == plain.first_items(most).map(item => entry_at(item))

  while plain.pop() is some(last) {
    expect blocks.last() == entry_at(last) and blocks.size == plain.size + 1
    blocks.remove_last()
  }

  expect blocks.last() is none and blocks.first(9).is_empty()
}
