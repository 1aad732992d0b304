// The lemmas behind histogram.stet's claims.

part of histogram

// Each bucket's head has a slot, even if the merges that make that bucket are still to come.
proof fn Histogram.head_has_slot(self, told: History, rank: Int) {
  spec unmerged = @end - @layout.slots

  require @has_buckets(told), 0 <= rank < @bees, @layout.is_head(rank, @bees)

  claim 0 <= @slot_of(rank) < @end and @rank_in(@slot_of(rank)) == rank
  claim @layout.is_head(rank - unmerged, @merged_bees)

  @layout.heads_were_heads(rank, @bees, unmerged, @merged_bees)
  @layout.head_of_bucket(rank - unmerged, @merged_bees)
  @layout.bucket_fits(rank - unmerged, @merged_bees)
}

proof fn Histogram.ranks_are_in_order(self, first: Int, last: Int) {
  require first <= last

  claim @rank_in(first) >= @rank_in(last)

  @layout.in_order(@layout.slots - 1 - last, @layout.slots - 1 - first, @merged_bees)
}

// No bucket's head is older than the bee in the `start` slot.
pub proof fn Histogram.head_is_stored(self, told: History, rank: Int) {
  require @is_valid(told), told.is_possible(), 0 <= rank < @bees, @layout.is_head(rank, @bees)

  claim rank <= @rank_in(@start) and told.time_of(rank) >= @oldest_time(told)

  @head_has_slot(told, rank)
  @ranks_are_in_order(@start, @slot_of(rank))
}

proof fn Histogram.oldest_is_stored(self, told: History) {
  spec oldest = @layout.head(@bees - 1, @bees)

  require @is_valid(told), told.is_possible(), @bees > 0

  claim 0 <= oldest <= @rank_in(@start) and told.time_of(oldest) >= @oldest_time(told)

  @layout.head_of_bucket(@bees - 1, @bees)
  @head_is_stored(told, oldest)
}

proof fn Histogram.oldest_is_deepest(self, told: History) {
  spec unmerged = @end - @layout.slots
  spec oldest = @layout.head(@bees - 1, @bees)

  require @has_buckets(told), @bees > 0

  claim 0 <= oldest < @bees
    and 0 <= @slot_of(oldest) < @end
    and @rank_in(@slot_of(oldest)) == oldest
  claim @layout.is_head(oldest - unmerged, @merged_bees)
  claim every rank in 0..@bees {
    if @layout.is_head(rank, @bees) { @slot_of(rank) >= @slot_of(oldest) }
  } by {
    if rank > oldest {
      @layout.same_bucket(rank, @bees - 1, @bees)
    } else {
      @layout.in_order(rank - unmerged, oldest - unmerged, @merged_bees)
    }
  }

  @layout.head_of_bucket(@bees - 1, @bees)
  @head_has_slot(told, oldest)
}

// No stamp from `start` on is old enough to have wrapped, so they're in order of age.
proof fn Histogram.ages_are_exact(self, told: History) {
  spec now = u64.wrap(told.now)

  require @is_valid(told), told.is_possible(), @lasts_until(told, told.now)

  claim every slot in @start..@end {
    0 <= @rank_in(slot) < @bees
      and @stamps.shown_age(slot, now) == told.now - told.time_of(@rank_in(slot))
  } by {
    @age_is_exact(told, slot)
  }

  claim every older in @start..@end, newer in older..@end {
    @stamps.shown_age(older, now) >= @stamps.shown_age(newer, now)
  } by {
    @ranks_are_in_order(older, newer)
  }
}

proof fn Histogram.age_is_exact(self, told: History, slot: Int) {
  spec time = told.time_of(@rank_in(slot))

  require @is_valid(told), told.is_possible(), @lasts_until(told, told.now), @start <= slot < @end

  claim 0 <= @rank_in(slot) < @bees
    and @stamps.shown_age(slot, u64.wrap(told.now)) == told.now - time

  @ranks_are_in_order(@start, slot)
  @stamps.age_is_exact(slot, time, told.now)
}

// If the slots before `first` are out of a span, then so is each head that's older than its bee.
proof fn Histogram.heads_before(self, told: History, first: Int, span: Int) {
  require @is_valid(told), @start <= first <= @end
  require every slot in @start..first { told.time_of(@rank_in(slot)) <= told.now - span }

  claim @rank_in(first) >= -1 and (first < @end or @rank_in(first) == -1)
  claim every rank in max(@rank_in(first) + 1, 0)..@bees {
    if @layout.is_head(rank, @bees) { told.time_of(rank) <= told.now - span }
  } by {
    @head_has_slot(told, rank)
    if @slot_of(rank) >= first { @ranks_are_in_order(first, @slot_of(rank)) }
  }
}

// Putting some bees in the inbox turns `was` into `now`.
proof fn adding_keeps_buckets(was: Histogram, now: Histogram, told: History, word: u64) {
  spec count = word.count_ones()
  spec next = told.with_bees(word)
  spec plan = was.layout
  spec oldest = if was.bees > 0 { was.oldest_time(told) } else { next.time_of(count - 1) }

  require was.is_valid(told), told.is_possible(), next.is_possible(), count > 0
  require oldest > told.now - plan.window
  require now.layout == plan, now.merged_bees == was.merged_bees, now.start == was.start
  require now.bees == was.bees + count <= max_bees, now.end == was.end + count
  require now.end - plan.slots <= inbox_size(plan)
  require now.stamps.size() == was.stamps.size(), now.stamps.period() == was.stamps.period()
  require every slot in 0..was.end { now.stamps.value(slot) == was.stamps.value(slot) }
  require every slot in was.end..now.end {
    now.stamps.has(slot, times_in(word, u64.wrap(told.now))[now.end - 1 - slot])
  }

  claim now.is_valid(next) and now.oldest_time(next) == oldest

  // The oldest bucket's head is still in the window, which has no more bees than ticks.
  prove now.rank_in(now.start) == was.rank_in(was.start) + count
  prove was.rank_in(was.start) >= -1
  if was.bees > 0 {
    was.oldest_is_stored(told)
    plan.head_of_bucket(was.bees - 1, was.bees)
    plan.bucket_fits(was.bees - 1, was.bees)
  }

  prove now.bees <= plan.most_bees()

  history.times_move_with_now(word, told.now, u64.wrap(told.now))
  prove every slot in 0..now.end {
    now.rank_in(slot) >= now.bees or now.stamps.has(slot, next.time_of(now.rank_in(slot)))
  } by {
    if slot < was.end {
      prove 0 <= was.rank_in(slot) == now.rank_in(slot) - count
      prove next.time_of(now.rank_in(slot)) == told.time_of(was.rank_in(slot))
    }
  }

  prove every rank in 0..now.bees {
    if plan.is_head(rank, now.bees) { now.slot_of(rank) >= now.start }
  } by {
    plan.heads_were_heads(rank, now.bees, count, was.bees)
  }
}

pub proof fn Histogram.only_times_matter(self, told: History, later: History) {
  require @is_valid(told), later.times == told.times

  claim @is_valid(later)
}

pub proof fn Histogram.none_leave(self, told: History, ticks: Int) {
  require @is_valid(told), told.is_possible(), @lasts_until(told, told.now + ticks)

  claim bees_left(@layout, told.after_silence(ticks), @bees) == @bees

  if @bees > 0 { @oldest_is_stored(told) }
}

pub proof fn bees_left_by_any_clock(plan: Layout, told: History, now: Int, bees: Int) {
  require bees <= told.times.size
  decreases max(bees, 0)

  claim bees_left(plan, told.dated(now), bees) == bees_left(plan, told, bees)

  if bees > 0 {
    bees_left_by_any_clock(plan, told, now, plan.head(bees - 1, bees))
  }
}

// Only whole buckets leave, and the oldest that's left has its head in the window.
pub proof fn whole_buckets_are_left(plan: Layout, told: History, bees: Int) {
  spec left = bees_left(plan, told, bees)
  spec edge = told.now - plan.window

  require bees >= 0
  decreases bees

  claim left >= 0 and plan.is_head(left, bees)
  claim left == bees or told.time_of(left) <= edge
  claim left == 0 or told.time_of(plan.head(left - 1, left)) > edge

  plan.count_is_head(bees)
  if bees > 0 {
    head = plan.head(bees - 1, bees)
    plan.head_of_bucket(bees - 1, bees)
    whole_buckets_are_left(plan, told, head)
    plan.heads_were_heads(bees_left(plan, told, head), head, 0, bees)
  }
}

// The buckets that are left of any bees can be fitted to the layout, and none in the window is
// lost.
pub proof fn what_is_left_fits(plan: Layout, told: History, bees: Int) {
  spec left = bees_left(plan, told, bees)
  spec fitted = plan.fitted(left)
  spec edge = told.now - plan.window

  require told.is_possible(), 0 <= bees <= told.times.size

  claim plan.head(left - 1, left) < plan.window and 0 <= fitted <= min(left, plan.most_bees())
  claim fitted == bees or told.time_of(fitted) <= edge
  claim fitted == 0 or told.time_of(plan.head(fitted - 1, fitted)) > edge

  whole_buckets_are_left(plan, told, bees)
  plan.fitting_keeps_heads(left)
}

// A slot that's in use after a restore has the same bucket as it does in the save.
proof fn slot_is_saved(
  plan: Layout,
  header: Header,
  bytes: [u8],
  saved: History,
  downtime: Int,
  depth: Int,
) {
  spec told = saved.after_silence(downtime)
  spec left = bees_left(plan, told, header.bees)
  spec rank = plan.head_at(depth, plan.fitted(left))

  require header.plan.one_in == plan.one_in, header.records(bytes, saved), downtime >= 0
  require 0 <= depth < plan.slots, rank < plan.fitted(left)

  claim depth < header.plan.slots
  claim saves.age_in(bytes, header.plan, depth) == saved.now - saved.time_of(rank)

  whole_buckets_are_left(plan, told, header.bees)
  plan.fitting_keeps_heads(left)
  plan.slot_stays(depth, left, header.bees)
  prove rank == header.plan.head_at(depth, header.bees)
  header.plan.slot_is_in_use(depth, header.bees)
  header.plan.bucket_fits(header.bees - 1, header.bees)
}

// Dropping whole buckets changes no guess for the bees that are left. Halving one may, in a swarm.
pub proof fn guess_is_kept(plan: Layout, told: History, bees: Int, exact: Int) {
  spec left = bees_left(plan, told, bees)
  spec fitted = plan.fitted(left)
  spec head = plan.head(left - 1, left)

  require told.is_possible(), 0 <= bees <= told.times.size, exact <= fitted

  claim accuracy.guess_for(plan, exact, fitted) == accuracy.guess_for(plan, exact, bees)
    or bees > plan.most_bees() and exact * (plan.one_in + 1) > plan.window * plan.one_in

  whole_buckets_are_left(plan, told, bees)
  plan.bucket_stays(exact - 1, left, bees)  // This is all that it takes, if nothing is halved.
  if fitted != left and exact > head {
    plan.halving_takes_a_swarm(left, exact)
  } else if fitted != left {
    plan.fitting_keeps_heads(left)
    plan.head_of_bucket(left - 1, left)
    plan.head_of_bucket(fitted - 1, fitted)

    // With or without its older half, the buckets that are newer than the oldest are the same.
    plan.bucket_stays(exact - 1, head, left)
    plan.bucket_stays(exact - 1, head, fitted)
  }
}
