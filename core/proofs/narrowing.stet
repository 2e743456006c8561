// Why narrowing loses no rival. A rival is any combination that the shortlist hasn't settled.

part of narrowing

spec fn key_of(asked: Question, counts: [Int], key: Int) -> Int {
  if key == 0 {
    asked.distance(counts)
  } else if key == 1 {
    asked.cost(counts)
  } else {
    item(counts, key - 2)
  }
}

// These are its first few keys.
spec fn has_keys(asked: Question, counts: [Int], keys: [Int]) -> Bool {
  every key, value in keys { key_of(asked, counts, key) == value }
}

spec fn last_has_keys(shortlist: Shortlist, keys: [Int]) -> Bool {
  has_keys(shortlist.problem.question(), shortlist.last_counts(), keys)
}

// The list is full, and every rival is in the region and has these first keys.
spec fn holds_rivals(region: Region, tied: [Int], shortlist: Shortlist) -> Bool {
  region.problem == shortlist.problem
    and shortlist.entries.size == shortlist.capacity
    and every rival: Combination {
      if not shortlist.settles(rival.counts) {
        region.has(rival.counts) and has_keys(shortlist.problem.question(), rival.counts, tied)
      }
    }
}

spec fn are_rivals_from(shortlist: Shortlist, key: Int, low: Int, high: Int) -> Bool {
  every rival: Combination {
    if not shortlist.settles(rival.counts) {
      low <= key_of(shortlist.problem.question(), rival.counts, key) <= high
    }
  }
}

// All of the region has more than this for its key.
spec fn is_above(region: Region, key: Int, value: Int) -> Bool {
  every rival: Combination {
    if region.has(rival.counts) { key_of(region.problem.question(), rival.counts, key) > value }
  }
}

proof fn no_rival_is_behind(shortlist: Shortlist, tied: [Int], rival: [Int]) {
  spec asked = shortlist.problem.question()
  spec last = shortlist.last_counts()
  spec key = tied.size

  require shortlist.entries.size == shortlist.capacity, last_has_keys(shortlist, tied)

  claim if has_keys(asked, rival, tied) and key_of(asked, rival, key) > key_of(asked, last, key) {
    shortlist.settles(rival)
  }

  if has_keys(asked, rival, tied)
      and key_of(asked, rival, key) > key_of(asked, last, key)
      and asked.allows(rival) {
    if key >= 1 {
      prove key_of(asked, rival, 0) == tied[0] == key_of(asked, last, 0)
    }

    if key >= 2 {
      prove key_of(asked, rival, 1) == tied[1] == key_of(asked, last, 1)
      prove every i in 0..key - 2 { item(last, i) == item(rival, i) }
    }

    // They tie on all earlier keys, so this one decides, and the rival is behind a full list.
    prove asked.prefers(last, rival)
  }
}

proof fn only_last_has_all_keys(shortlist: Shortlist, region: Region, tied: [Int]) {
  spec asked = shortlist.problem.question()
  spec last = shortlist.last_counts()

  require tied.size == asked.vectors.size + 2
  require holds_rivals(region, tied, shortlist), last_has_keys(shortlist, tied)

  claim shortlist.is_complete()

  prove every rival: Combination {
    if not shortlist.settles(rival.counts) { rival.counts == last }
  }
}
