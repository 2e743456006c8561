// Why narrowing loses no rival. A rival is any combination that the shortlist hasn't settled.

part of narrowing

// How many keys come before this one.
spec fn SortKey.place(self) -> Int {
  match self {
    :distance => 0
    :cost => 1
    :count(at) => at + 2
  }
}

spec fn key_of(asked: Question, counts: [Int], key: SortKey) -> Int {
  match key {
    :distance => asked.distance(counts)
    :cost => asked.cost(counts)
    :count(at) => item(counts, at)
  }
}

// These are the values of its first few keys.
spec fn has_keys(asked: Question, counts: [Int], keys: [Int]) -> Bool {
  every place, value in keys {
    item([asked.distance(counts), asked.cost(counts)] + counts, place) == value
  }
}

spec fn last_has_keys(shortlist: Shortlist, keys: [Int]) -> Bool {
  has_keys(shortlist.problem.question(), shortlist.last_counts(), keys)
}

// The list is full, and every rival is in the region and has these first keys.
spec fn holds_rivals(region: Region, tied: [Int], shortlist: Shortlist) -> Bool {
  region.problem == shortlist.problem
    and shortlist.entries.size == shortlist.capacity
    and every rival: Combination {
      if not shortlist.settles(rival.counts) {
        region.has(rival.counts) and has_keys(shortlist.problem.question(), rival.counts, tied)
      }
    }
}

spec fn are_rivals_from(shortlist: Shortlist, key: SortKey, low: Int, high: Int) -> Bool {
  every rival: Combination {
    if not shortlist.settles(rival.counts) {
      low <= key_of(shortlist.problem.question(), rival.counts, key) <= high
    }
  }
}

// All of the region has more than this for its key.
spec fn is_above(region: Region, key: SortKey, value: Int) -> Bool {
  every rival: Combination {
    if region.has(rival.counts) { key_of(region.problem.question(), rival.counts, key) > value }
  }
}

proof fn no_rival_is_behind(shortlist: Shortlist, key: SortKey, tied: [Int], rival: [Int]) {
  spec asked = shortlist.problem.question()
  spec last = shortlist.last_counts()

  require shortlist.entries.size == shortlist.capacity, last_has_keys(shortlist, tied)
  require key.place() == tied.size

  claim if has_keys(asked, rival, tied) and key_of(asked, rival, key) > key_of(asked, last, key) {
    shortlist.settles(rival)
  }

  if has_keys(asked, rival, tied)
      and key_of(asked, rival, key) > key_of(asked, last, key)
      and asked.allows(rival) {
    if key is not :distance {
      prove asked.distance(rival) == tied[0] == asked.distance(last)
    }

    if key is :count(at) {
      prove asked.cost(rival) == tied[1] == asked.cost(last)
      prove every i in 0..at { item(last, i) == tied[i + 2] == item(rival, i) }
    }

    // They tie on all earlier keys, so this one decides, and the rival is behind a full list.
    prove asked.prefers(last, rival)
  }
}

proof fn only_last_has_all_keys(shortlist: Shortlist, region: Region, tied: [Int]) {
  spec asked = shortlist.problem.question()
  spec last = shortlist.last_counts()

  require tied.size == asked.vectors.size + 2
  require holds_rivals(region, tied, shortlist), last_has_keys(shortlist, tied)

  claim shortlist.is_complete()

  prove every rival: Combination {
    if not shortlist.settles(rival.counts) { rival.counts == last }
  }
}
