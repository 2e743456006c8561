// A shortlist's entries, kept in blocks so that putting one in its place moves only a few others,
// however long the list is.

import ./shortlist { Entry }

// A block that gets this long is split in two. Any value over 1 is correct.
const block_size = 128

pub type Blocks { blocks: List<List<Entry>>, pub readonly size: Size }
  claim @size == @items().size and every items in @blocks { items.size >= 1 }

// A position in the list, or its end.
pub type Place { block: Size, at: Size }

pub fn Blocks.new() -> Blocks {
  claim result.size == 0

  Blocks { blocks: [], size: 0 }
}

// The place of the first item that isn't ahead of this one.
pub fn Blocks.find(self, wanted: Entry) -> Place {
  proved require every item in @items() { item.counts.size == wanted.counts.size }
  claim @has_place(result) and 0 <= @index(result) <= @size
  claim @index(result) == 0 or @items()[@index(result) - 1].compare(wanted) < 0
  claim @index(result) == @size or @items()[@index(result)].compare(wanted) >= 0

  if @blocks.is_empty() { return Place { block: 0, at: 0 } }

  prove every k, items in @blocks {
    every item in items { item.counts.size == wanted.counts.size }
  } by {
    splits_around(@blocks, k)
  }

  block =
    @blocks[..@blocks.size - 1].partition_point(items => items[items.size - 1].compare(wanted) < 0)
  at = @blocks[block].partition_point(item => item.compare(wanted) < 0)
  proof splits_around(@blocks, block)
  prove at == @blocks[block].size or @blocks[block][at].compare(wanted) >= 0
  Place { block, at }
}

// Returns none at the end.
pub fn Blocks.get(self, place: Place) -> read Entry? {
  proved require @has_place(place)
  claim identical(result, @items().get(@index(place)))

  (try @blocks.get(place.block)).get(place.at)
}

pub fn Blocks.last(self) -> read Entry? {
  claim identical(result, @items().last())

  (try @blocks.last()).last()
}

// The first few items, or all of them if that's fewer.
pub fn Blocks.first(self, most: Size) -> List<Entry> {
  claim identical(result, @items()[..min(most, @size)])

  var first = List<Entry>()
  for block, items in @blocks {
    invariant first.size == min(most, joined(@blocks[..block]).size)
    invariant first.size <= @size and identical(first, @items()[..first.size])

    if first.size == most { break }
    first.extend(items.first_items(most - first.size))
  }

  first
}

pub fn Blocks.insert(edit self, place: Place, take item: Entry) {
  spec before = (old self).items()
  spec at = (old self).index(place)

  proved require @has_place(place)
  claim identical(@items(), before[..at] + [old item] + before[at..])

  if @blocks.is_empty() { @blocks.push([]) }
  proof splits_around(@blocks, place.block)
  spec earlier = @blocks
  @blocks[place.block].insert(place.at, item)
  proof replaced(earlier, @blocks, place.block, [@blocks[place.block]])
  @size += 1

  if @blocks[place.block].size == block_size {
    spec unsplit = @blocks
    later = @blocks[place.block].split_off(block_size / 2)
    @blocks.insert(place.block + 1, later)
    proof replaced(unsplit, @blocks, place.block, [@blocks[place.block], @blocks[place.block + 1]])
  }
}

pub fn Blocks.remove_last(edit self) {
  proved require @size >= 1
  claim identical(@items(), (old self).items()[..old @size - 1])

  last = @blocks.size - 1
  _ = @blocks[last].pop()
  if @blocks[last].is_empty() { _ = @blocks.pop() }
  @size -= 1
}

// The claims above are written in terms of these definitions.

pub spec fn Blocks.items(self) -> List<Entry> { joined(@blocks) }

pub spec fn Blocks.index(self, place: Place) -> Int {
  joined(@blocks[..min(place.block, @blocks.size)]).size + place.at
}

// A place is only at the end of a block if that's the end of the list.
pub spec fn Blocks.has_place(self, place: Place) -> Bool {
  items =
    @blocks.get(place.block) else return @blocks.size == 0 and place.block == 0 and place.at == 0
  place.at < items.size or (place.at == items.size and place.block == @blocks.size - 1)
}

spec fn joined(blocks: [List<Entry>]) -> List<Entry> {
  last = blocks.last() else return []
  joined(blocks[..blocks.size - 1]) + last
}

proof fn splits_around(blocks: [List<Entry>], at: Int) {
  claim if 0 <= at < blocks.size {
    identical(joined(blocks), joined(blocks[..at]) + blocks[at] + joined(blocks[at + 1..]))
  }
}

// One block has given way to these.
proof fn replaced(before: [List<Entry>], after: [List<Entry>], at: Int, new: [List<Entry>]) {
  require 0 <= at < before.size, identical(after, before[..at] + new + before[at + 1..])
  claim identical(joined(after), joined(before[..at]) + joined(new) + joined(before[at + 1..]))
}
