// The proof that a merge leaves each bucket's stamp in its slot, a level at a time.

part of merging

// The arguments of one merge.
spec data Merge { plan: Layout, unmerged: Int, before: Int, after: Int, told: History }

// Whether a slot has the stamp of the bee of this rank. If that bee has left, any stamp will do.
spec fn Merge.has<S: Stamp>(self, slots: [S], slot: Int, rank: Int) -> Bool {
  rank >= @after or has_stamp(slots, slot, @told.time_of(rank))
}

spec fn Merge.old_rank(self, slot: Int) -> Int { @plan.rank_in(slot, @before, @unmerged) }
spec fn Merge.new_rank(self, slot: Int) -> Int { @plan.rank_in(slot, @after, 0) }

spec fn Merge.old_total(self) -> Int { @before + @plan.shortfall }
spec fn Merge.new_total(self) -> Int { @after + @plan.shortfall }

spec fn Merge.arrivals(self, level: Level) -> Int {
  buckets.arrivals(level, @unmerged, @old_total(), @new_total())
}

// A level's step is in this slot less that step.
spec fn Merge.base(self, level: Int) -> Int {
  @plan.slots - 1 + @plan.shortfall - level * (@plan.kept + 1)
}

spec fn Merge.first(self, level: Int) -> Int { max(@base(level) - 2 * @plan.kept, 0) }

spec fn Merge.end(self, level: Int) -> Int {
  if level == 0 { @plan.slots } else { @base(level) - @plan.kept + 1 }
}

// The slot's new rank, if this level went on for ever.
spec fn Merge.rank_in(self, level: Level, slot: Int) -> Int {
  buckets.place_of(level, @base(level) - slot, @new_total()) - @plan.shortfall
}

spec fn Merge.is_at(self, level: Level, first: Int, end: Int, arrivals: Int) -> Bool {
  level < @plan.levels
    and first == @first(level)
    and end == @end(level)
    and 0 <= first < end <= @plan.slots
    and arrivals == @arrivals(level)
    and 0 <= arrivals <= @unmerged
}

// Whether a level has all its stamps, and only has to slide along.
spec fn Merge.is_waiting<S: Stamp>(self, slots: [S], level: Level) -> Bool {
  every slot in @first(level)..@end(level) { @has(slots, slot + @arrivals(level), @new_rank(slot)) }
}

proof fn Merge.ranks_in_level(self, level: Level, slot: Int) {
  require @first(level) <= slot < @end(level), @plan.is_head(@after - @unmerged, @before)

  claim @rank_in(level, slot) == @new_rank(slot)
  claim @rank_in(level, slot - @arrivals(level)) >= @after
    or @rank_in(level, slot - @arrivals(level)) == @old_rank(slot)

  step = @base(level) - slot
  buckets.slot_in_level(@plan.kept, level, step, @new_total())
  buckets.slot_in_level(@plan.kept, level, step, @old_total())
  buckets.old_buckets_line_up(@plan.kept, level, step, @unmerged, @old_total(), @new_total())
}

proof fn Merge.level_above(self, level: Level) {
  require level < @plan.levels, @first(level) > 0

  claim level + 1 < @plan.levels and @end(level + 1) == @first(level)
  claim @arrivals(level + 1)
    == buckets.new_pairs(@arrivals(level), @old_total() >> level, @new_total() >> level)

  buckets.arrivals_above(level, @unmerged, @old_total(), @new_total())
}

proof fn Merge.levels_are_in_order(self, lower: Int, level: Int) {
  require 0 <= lower < level

  claim @first(lower) >= @end(level)
}

// One pass of the loop that goes up, which turns `was` into `slots`. The merge began with `start`.
proof fn Merge.pairs_move_up<S: Stamp>(self, start: [S], was: [S], slots: [S], level: Level) {
  spec first = @first(level)
  spec arrivals = @arrivals(level)
  spec pairs = @arrivals(level + 1)
  spec from = first + arrivals - ((@new_total() >> level) & 1) - 2 * (pairs - 1)

  require level < 62, first > 0, pairs >= 1, @plan.is_head(@after - @unmerged, @before)
  require @is_at(level, first, @end(level), arrivals), first <= from, 2 * pairs - 1 <= arrivals
  require start.size == was.size == slots.size, slots.size >= @plan.slots + @unmerged + spare_slots
  require every slot in 0..first {
    @has(start, slot, @old_rank(slot)) and was[slot] == start[slot]
  }

  require every slot in first..@end(level) + arrivals {
    @has(was, slot, @rank_in(level, slot - arrivals))
  }

  require every lower in 0..level { @arrivals(lower) >= arrivals and @is_waiting(was, lower) }
  require every slot in first..first + pairs { slots[slot] == was[from + 2 * (slot - first)] }
  require every slot in 0..slots.size {
    first <= slot < first + arrivals or slots[slot] == was[slot]
  }

  claim every slot in @first(level + 1)..first + pairs {
    @has(slots, slot, @rank_in(level + 1, slot - pairs))
  } by {
    if slot < first {
      @ranks_in_level(level + 1, slot)
    } else {
      source = from + 2 * (slot - first)
      buckets.level_above(level, @base(level + 1) - slot + pairs, @new_total())
      prove @has(was, source, @rank_in(level, source - arrivals))
    }
  }

  claim every lower in 0..level + 1 { @is_waiting(slots, lower) } by {
    if lower == level { @level_waits(slots, level) } else { @still_waiting(was, slots, lower) }
  }
}

proof fn Merge.level_waits<S: Stamp>(self, slots: [S], level: Level) {
  spec arrivals = @arrivals(level)

  require @plan.is_head(@after - @unmerged, @before)
  require every slot in @first(level) + arrivals..@end(level) + arrivals {
    @has(slots, slot, @rank_in(level, slot - arrivals))
  }

  claim @is_waiting(slots, level)

  prove every slot in @first(level)..@end(level) {
    @has(slots, slot + arrivals, @new_rank(slot))
  } by {
    @ranks_in_level(level, slot)
  }
}

proof fn Merge.still_waiting<S: Stamp>(self, was: [S], slots: [S], level: Level) {
  require was.size == slots.size, @is_waiting(was, level), @arrivals(level) >= 0
  require every slot in @first(level) + @arrivals(level)..slots.size { slots[slot] == was[slot] }

  claim @is_waiting(slots, level)
}

// The levels above the last to have arrivals are already right.
proof fn Merge.top_is_reached<S: Stamp>(self, start: [S], slots: [S], level: Level) {
  spec first = @first(level)
  spec arrivals = @arrivals(level)

  require @plan.is_head(@after - @unmerged, @before), @unmerged >= 0
  require first == 0 or level < 62 and @arrivals(level + 1) <= 0
  require first <= slots.size == start.size
  require every slot in 0..first {
    @has(start, slot, @old_rank(slot)) and slots[slot] == start[slot]
  }

  require every slot in first..@end(level) + arrivals {
    @has(slots, slot, @rank_in(level, slot - arrivals))
  }

  require arrivals >= 0

  claim @is_waiting(slots, level) by { @level_waits(slots, level) }
  claim every slot in 0..first { @has(slots, slot, @new_rank(slot)) } by {
    buckets.old_buckets_stay(
      @plan.kept,
      level + 1,
      @base(0) - slot,
      @unmerged,
      @old_total(),
      @new_total(),
    )
  }
}

// One pass of the loop that goes down.
proof fn Merge.level_slides<S: Stamp>(self, was: [S], slots: [S], level: Level) {
  spec first = @first(level)
  spec end = @end(level)
  spec arrivals = @arrivals(level)

  require was.size == slots.size, arrivals >= 0, first <= end, end + arrivals <= slots.size
  require every slot in 0..first { @has(was, slot, @new_rank(slot)) }
  require every lower in 0..level + 1 { @arrivals(lower) >= 0 and @is_waiting(was, lower) }
  require every slot in 0..slots.size {
    slots[slot] == was[if first <= slot < end { slot + arrivals } else { slot }]
  }

  claim every slot in 0..end { @has(slots, slot, @new_rank(slot)) }

  claim every lower in 0..level { @is_waiting(slots, lower) } by {
    @levels_are_in_order(lower, level)
  }
}
