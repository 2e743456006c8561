// A sorted list that's kept in blocks, so that putting an item in its place moves only a few
// others, however long the list is.

// A block that gets this long is split in two. Any value over 1 is correct.
const block_size = 128

pub type Blocks<Item: Owned> { blocks: List<List<Item>>, pub readonly size: Size }

// A position in the list, or its end.
pub type Place { block: Size, at: Size }

pub fn Blocks.new() -> Blocks<Item> { Blocks { blocks: [], size: 0 } }

// The place of the first item that isn't before the one that's wanted.
pub fn Blocks.find(self, is_before: pure fn(Item) -> Bool) -> Place {
  if @blocks.is_empty() { return Place { block: 0, at: 0 } }

  block = @blocks[..@blocks.size - 1].partition_point(items => is_before(items[items.size - 1]))
  Place { block, at: @blocks[block].partition_point(item => is_before(item)) }
}

// Returns none at the end.
pub fn Blocks.get(self, place: Place) -> read Item? { (try @blocks.get(place.block)).get(place.at) }

pub fn Blocks.last(self) -> read Item? { (try @blocks.last()).last() }

// The first few items, or all of them if that's fewer.
pub fn Blocks.first<Item: Owned + Copy>(self, most: Size) -> List<Item> {
  var first = List<Item>()
  for items in @blocks {
    if first.size == most { break }
    first.extend(items.first_items(most - first.size))
  }

  first
}

pub fn Blocks.insert(edit self, place: Place, take item: Item) {
  if @blocks.is_empty() { @blocks.push([]) }
  @blocks[place.block].insert(place.at, item)
  @size += 1

  if @blocks[place.block].size == block_size {
    later = @blocks[place.block].split_off(block_size / 2)
    @blocks.insert(place.block + 1, later)
  }
}

pub fn Blocks.remove_last(edit self) {
  last = @blocks.size - 1
  _ = @blocks[last].pop()
  if @blocks[last].is_empty() { _ = @blocks.pop() }
  @size -= 1
}

// The claims above are written in terms of these definitions.

pub spec fn Blocks.items(self) -> List<Item> { @blocks.flat_map(items => items) }

pub spec fn Blocks.index(self, place: Place) -> Int {
  @blocks[..min(place.block, @blocks.size)].flat_map(items => items).size + place.at
}
