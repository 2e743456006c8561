// Why the search misses nothing. A *way* is a count for each level. Each branch is done once the
// shortlist has settled every way that the branch leads to.

part of search

// The ways that have these counts from level `open` up.
spec data Branch { open: Int, counts: List<Int> }

spec fn Search.branch(self, open: Int) -> Branch { Branch { open, counts: values(@counts) } }

spec fn Search.stays_in(self, earlier: Search, open: Int) -> Bool {
  agree_from(open, values(@counts), values(earlier.counts))
    and @steps.max_steps == earlier.steps.max_steps
}

// Each way is as far from the target as the given counts that it makes.
spec fn Levels.describe(self, asked: Question) -> Bool {
  opaque

  every way: Combination {
    if way.counts.size == @bounds.size {
      @triangle.gram.scaled_distance(way.counts, 1) == asked.distance(@recipes.given(way.counts))
    }
  }
}

spec fn Levels.leads_to(self, branch: Branch, way: [Int]) -> Bool {
  way.size == @bounds.size
    and agree_from(branch.open, way, branch.counts)
    and every level, count in way { @bounds[level].allows(count) }
}

spec fn Levels.has_spent(self, branch: Branch, spent: Int) -> Bool {
  0 <= branch.open <= @bounds.size
    and branch.counts.size == @bounds.size
    and every way: Combination {
      if @leads_to(branch, way.counts) { @triangle.spent(branch.open, way.counts) == spent }
    }
}

spec fn Levels.has_center(self, branch: Branch, center: Int) -> Bool {
  every way: Combination {
    if @leads_to(branch, way.counts) { @triangle.center_for(branch.open - 1, way.counts) == center }
  }
}

spec fn Levels.settles(self, way: [Int], shortlist: Shortlist) -> Bool {
  shortlist.settles(@recipes.given(way))
}

spec fn Levels.is_done(self, branch: Branch, shortlist: Shortlist) -> Bool {
  every way: Combination {
    if @leads_to(branch, way.counts) { @settles(way.counts, shortlist) }
  }
}

// It's done except for the counts of its top open level that the walk has yet to give.
spec fn Levels.is_done_but(self, branch: Branch, walk: Outward, shortlist: Shortlist) -> Bool {
  every way: Combination {
    if @leads_to(branch, way.counts) {
      walk.is_pending(item(way.counts, branch.open - 1)) or @settles(way.counts, shortlist)
    }
  }
}

spec fn is_uphill_of(count: Int, start: Int, slope: Int) -> Bool {
  (slope >= 0 and count >= start) or (slope <= 0 and count <= start)
}

// It's done for the count that its top open level has now, and for all that are uphill of that.
spec fn Levels.is_done_uphill(self, branch: Branch, slope: Int, shortlist: Shortlist) -> Bool {
  every way: Combination {
    if @leads_to(branch, way.counts)
        and is_uphill_of(
          item(way.counts, branch.open - 1),
          item(branch.counts, branch.open - 1),
          slope,
        ) {
      @settles(way.counts, shortlist)
    }
  }
}

proof fn Levels.begins(self, gram: Gram, asked: Question, counts: [Int]) {
  require gram.measures(asked), gram.size() == @bounds.size, counts.size == @bounds.size
  require @triangle.gram.recombines(gram, exact.rows_of(@recipes.rows))
  claim @describe(asked)
  claim @has_spent(Branch { open: counts.size, counts }, @triangle.leftover.value())

  prove every way: Combination {
    if way.counts.size == counts.size {
      @triangle.spent(counts.size, way.counts) == @triangle.leftover.value()
    }
  } by {
    @triangle.spent_at_top(way.counts, 1)
  }
}

// Some way makes any counts at all, so the given vectors are as independent as the levels' are.
proof fn Levels.show_independent(self, gram: Gram, asked: Question) {
  require gram.measures(asked), gram.size() == @bounds.size
  require @triangle.gram.recombines(gram, exact.rows_of(@recipes.rows))
  claim asked.is_independent()

  prove every idle: Combination {
    if asked.is_idle(idle.counts) { linear.is_zero(idle.counts) }
  } by {
    prove every way: Combination {
      if @recipes.makes(way.counts, idle.counts) { linear.is_zero(idle.counts) }
    } by {
      @triangle.only_zeros_are_idle(way.counts)
      linear.zeros_combine_to_zero(exact.rows_of(@recipes.rows), way.counts, @bounds.size)
    }
  }
}

// Some way makes each allowed combination, so when the whole tree is done, they're all settled.
proof fn Levels.ends(self, counts: [Int], shortlist: Shortlist) {
  spec root = Branch { open: counts.size, counts }
  spec asked = shortlist.problem.question()

  require counts.size == @bounds.size, asked.bounds.size == @bounds.size, @is_done(root, shortlist)
  require @recipes.respects(asked.bounds)
  require every level, origin in @recipes.origins { @bounds[level] == asked.bounds[origin] }

  claim shortlist.is_complete()

  prove every rival: Combination {
    if asked.allows(rival.counts) { shortlist.settles(rival.counts) }
  } by {
    prove @recipes.reaches(rival.counts)
    prove every way: Combination {
      if @recipes.makes(way.counts, rival.counts) {
        @leads_to(root, way.counts) and shortlist.settles(rival.counts)
      }
    }
  }
}

proof fn Levels.descends(
  self,
  branch: Branch,
  below: Branch,
  center: Int,
  spent: Int,
  spent_below: Int,
) {
  spec level = below.open

  require @has_spent(branch, spent), @has_center(branch, center)
  require 0 <= level, branch.open == level + 1, agree_from(branch.open, below.counts, branch.counts)
  require spent_below * @triangle.volume(level + 1)
    == spent * @triangle.volume(level)
      + triangle.squared(below.counts[level] * @triangle.volume(level + 1) - center)

  claim @has_spent(below, spent_below)

  prove every way: Combination {
    if @leads_to(below, way.counts) { @triangle.spent(level, way.counts) == spent_below }
  } by {
    prove @leads_to(branch, way.counts)
    @triangle.spent_grows(level, way.counts)
    @triangle.spent_is_floor(level + 1, way.counts)
  }
}

// What one count spends is a floor for every way through it, or through one that's farther out.
proof fn Levels.farther_is_worse(
  self,
  asked: Question,
  branch: Branch,
  walk: Outward,
  center: Int,
  spent: Int,
  count: Int,
  spent_below: Int,
  way: [Int],
) {
  spec level = branch.open - 1
  spec volume = @triangle.volume(level + 1)

  require @describe(asked),
    level >= 0,
    @has_spent(branch, spent),
    @has_center(branch, center),
    @leads_to(branch, way)
  require walk.is_around(center, volume),
    way[level] == count or walk.is_no_farther(count, way[level])
  require spent_below * volume
    == spent * @triangle.volume(level) + triangle.squared(count * volume - center)

  claim @triangle.volume(level) > 0
    and spent_below <= asked.distance(@recipes.given(way)) * @triangle.volume(level)

  @triangle.spent_grows(level, way)
  @triangle.spent_is_floor(level, way)
  if way[level] != count { walk.nearer_misses_less(center, volume, count, way[level]) }
  prove spent_below * volume <= @triangle.spent(level, way) * volume
}

proof fn Levels.uphill_in_fractions(
  self,
  branch: Branch,
  real: question.Fractions,
  slope: Int,
  way: [Int],
) {
  spec level = branch.open - 1

  require 0 <= level < way.size,
    @leads_to(branch, way),
    is_uphill_of(way[level], branch.counts[level], slope)
  require real.denominator > 0, real.numerators.size == way.size
  require every i in level..way.size { real.numerators[i] == branch.counts[i] * real.denominator }

  claim gram.is_uphill(way, real, @bounds[..level], slope)
}
