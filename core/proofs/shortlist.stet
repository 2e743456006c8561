part of shortlist

proof fn ahead_is_transitive(a: Entry, b: Entry, c: Entry) {
  claim if a.is_ahead_of(b) and b.is_ahead_of(c) { a.is_ahead_of(c) }
}

// An entry only falls off the list when it's behind all that stay on it.
proof fn insertion_settles(
  before: Shortlist,
  after: Shortlist,
  at: Int,
  offered: Entry,
  rival: [Int],
) {
  spec all = before.entries[..at] + [offered] + before.entries[at..]

  require 0 <= at <= before.entries.size,
    after.problem == before.problem,
    after.capacity == before.capacity,
    after.limit == before.limit
  require offered.is_true_of(before.problem)
  require every i, entry in before.entries {
    if i < at { entry.is_ahead_of(offered) } else { offered.is_ahead_of(entry) }
  }

  require after.entries == all[..min(all.size, after.capacity)]
  require before.settles(rival) or rival == values(offered.counts)

  claim after.settles(rival)

  if before.entries.size == before.capacity {
    spec last = all[before.capacity - 1]
    prove last.is_ahead_of(all[before.capacity])
    ties_are_transitive(values(last.counts), values(all[before.capacity].counts), rival)
  }
}
