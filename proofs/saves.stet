// The lemmas behind saves.stet's claims: a save is possible exactly if it records some history.

part of saves

// A save of real ticks is never refused as impossible.
pub proof fn Header.true_save_is_possible(self, bytes: [u8], told: History) {
  require @records(bytes, told)

  claim @bees_are_possible() by { told.span_has_newest(min(@plan.window, recent_ticks)) }
  claim every depth in 0..@plan.slots { @slot_is_possible(bytes, depth) } by {
    @true_slot_is_possible(bytes, told, depth)
  }
}

proof fn Header.true_slot_is_possible(self, bytes: [u8], told: History, depth: Int) {
  spec rank = @plan.head_at(depth, @bees)

  require @records(bytes, told), 0 <= depth < @plan.slots

  claim @slot_is_possible(bytes, depth)

  if rank < @bees {
    @recent_allows_true_age(told, rank)
    if depth > 0 { @plan.in_order(depth - 1, depth, @bees) }
  }
}

proof fn Header.recent_allows_true_age(self, told: History, rank: Int) {
  spec age = told.now - told.time_of(rank)

  require told.is_possible(), told.ends_with(@recent), 0 <= rank < told.times.size

  claim @recent_allows(rank, age)

  if age < recent_ticks {
    told.span_has_newest(age)
    if rank > 0 { prove told.times[rank - 1] > told.now - age }
  } else {
    count = told.bees_in(recent_ticks)
    told.span_has_newest(recent_ticks)
    prove count <= rank and told.times[count] <= told.now - recent_ticks
  }
}

// The silent ticks since a slot's bee.
spec fn Header.silence_at(self, bytes: [u8], depth: Int) -> Int {
  age_in(bytes, @plan, depth) - @plan.head_at(depth, @bees)
}

proof fn Header.silence_grows(self, bytes: [u8], newer: Int, older: Int) {
  require @is_possible_in(bytes), 0 <= newer <= older < @plan.slots
  require @plan.head_at(older, @bees) < @bees
  decreases older

  claim @silence_at(bytes, newer) <= @silence_at(bytes, older)
  claim if @plan.head_at(newer, @bees) == @plan.head_at(older, @bees) {
    @silence_at(bytes, newer) == @silence_at(bytes, older)
  }

  if newer < older {
    @plan.in_order(newer, older - 1, @bees)
    @plan.in_order(older - 1, older, @bees)
    @silence_grows(bytes, newer, older - 1)
  }
}

// The latest time that a bee from before the recent ticks could have.
spec fn Header.latest_time(self, bytes: [u8], rank: Int) -> Int {
  -rank - max(@silence_at(bytes, @plan.depth(rank, @bees)), recent_ticks - @recent.count_ones())
}

// One of the histories that a possible save could have come from.
pub spec fn Header.some_history(self, bytes: [u8]) -> History {
  claim result.times.size == max(@bees, @recent.count_ones())

  earlier = range_list(@recent.count_ones(), @bees).map(rank => @latest_time(bytes, rank))
  History { now: 0, times: history.times_in(@recent, 0) + earlier }
}

pub proof fn Header.bee_has_slot(self, rank: Int) {
  spec depth = @plan.depth(rank, @bees)

  require 0 <= rank < @bees <= @plan.most_bees()

  claim 0 <= depth < @plan.slots and @plan.head_at(depth, @bees) == @plan.head(rank, @bees) <= rank

  @plan.bucket_fits(rank, @bees)
  @plan.head_of_bucket(rank, @bees)
}

proof fn Header.some_history_is_possible(self, bytes: [u8]) {
  spec told = @some_history(bytes)
  spec count = @recent.count_ones()

  require @is_possible_in(bytes)

  claim told.is_possible() and told.ends_with(@recent)

  earlier = range_list(count, @bees).map(rank => @latest_time(bytes, rank))
  prove every newer in 0..earlier.size, older in newer..earlier.size {
    earlier[newer] - earlier[older] >= older - newer
  } by {
    @bee_has_slot(count + newer)
    @plan.in_order(count + newer, count + older, @bees)
    @silence_grows(bytes, @plan.depth(count + newer, @bees), @plan.depth(count + older, @bees))
  }

  History { now: -recent_ticks, times: earlier }.word_is_recorded(@recent)
}

proof fn Header.some_history_has_slot(self, bytes: [u8], depth: Int) {
  spec told = @some_history(bytes)
  spec rank = @plan.head_at(depth, @bees)
  spec age = age_in(bytes, @plan, depth)

  require @is_possible_in(bytes), 0 <= depth < @plan.slots

  claim @records_slot(bytes, depth, told)

  prove @slot_is_possible(bytes, depth)
  @plan.slot_has_head(depth, @bees)
  if rank < @bees and age < recent_ticks {
    @some_history_is_possible(bytes)
    told.span_has_newest(age)
    told.span_has_newest(age + 1)
  } else if rank < @bees {
    @bee_has_slot(rank)
    @silence_grows(bytes, depth, @plan.depth(rank, @bees))
    all_are_recent(@recent)
  }
}

proof fn all_are_recent(recent: u64) {
  require recent >> recent_ticks == 0

  claim recent & history.low_bits(recent_ticks) == recent by bits
}

// Whatever is accepted is a save of ticks that could have happened.
pub proof fn Header.possible_save_is_true(self, bytes: [u8]) {
  spec told = @some_history(bytes)

  require @is_possible_in(bytes)

  claim @records(bytes, told)

  @some_history_is_possible(bytes)
  all_are_recent(@recent)
  told.span_has_newest(min(@plan.window, recent_ticks))
  prove every depth in 0..@plan.slots { @records_slot(bytes, depth, told) } by {
    @some_history_has_slot(bytes, depth)
  }
}

// A save has only ages, so it doesn't matter which clock its history is by.
pub proof fn Header.records_by_any_clock(self, bytes: [u8], told: History) {
  spec dated = told.dated(@reading)

  require @records(bytes, told)

  claim @records(bytes, dated)
}

// Two sound saves never differ in just one byte, even if it's one that gives their size.
pub proof fn one_change_is_caught(
  header: Header,
  bytes: [u8],
  other: Header,
  changed: [u8],
  at: Int,
) {
  spec size = size_for(header.plan)

  require header.is_written_in(bytes), other.is_written_in(changed), 0 <= at < size <= changed.size
  require every i in 0..size { i == at or changed[i] == bytes[i] }

  claim changed[at] == bytes[at]

  if at < header_check_at {
    crc.crc32_shows_change(0, bytes[..header_check_at], at, changed[at])
  } else {
    layout.settings_fix_layout(header.plan, other.plan)
    if at >= header_size {
      ages = bytes[header_size..size]
      crc.crc32_shows_change(0, ages, at - header_size, changed[at])
    }
  }
}
