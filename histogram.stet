// The buckets' timestamps, in one array that's sorted by time, so that one search finds a span's
// edge.
//
//   | highest level | ... | level 1 | level 0 | inbox |
//
// New bees go in the inbox, and their merges are all made together when it's full. Until then the
// array has stamps that those merges would have dropped, but it has every bucket's too. The layout
// says which those are, so putting off the merges changes no answer.

part proofs/histogram

import ./accuracy { best_guess, is_close }
import ./batches { max_batch }
import ./history { History, times_in }
import ./layout { Count, Layout }
import ./merging { has_stamps, spare_slots }
import ./saves { Header }
import ./stamps { Stamps, stamp_bytes }

// An estimate adds the bees of a batch to these, and the sum has to fit in an Int.
const max_bees = Int.max_value() - max_batch

// It would take centuries of ticks to get here, at one for each nanosecond.
pub fn too_many_bees(told: ProofOnly<History>) -> never {
  proved require told.times.size > (1 << 63) - 64

  panic("a counter can't hold 2^63 bees")
}

// Its methods' `told` is the history of the bees that have been added, and is only for proofs.
pub type Histogram {
  pub readonly layout: Layout,
  stamps: Stamps,

  // The bees in all the buckets, now and just after the last merge.
  pub readonly bees: Count,
  merged_bees: Count,

  // The slots from `start` up to `end` have times in the window, and include each bucket's. The
  // others may hold anything.
  start: Size,
  end: Size,
}

// Whether the fields are right for the bees that have been added.
pub spec fn Histogram.is_valid(self, told: History) -> Bool {
  @has_buckets(told) and @start <= @end and @rank_in(@start) < @bees and every rank in 0..@bees {
    if @layout.is_head(rank, @bees) { @slot_of(rank) >= @start }
  }
}

// The same, whatever `start` is. Only whole buckets leave, so the bees that were there at the last
// merge still end where one of its buckets did.
spec fn Histogram.has_buckets(self, told: History) -> Bool {
  unmerged = @end - @layout.slots
  @stamps_fit()
    and 0 <= unmerged <= inbox_size(@layout)
    and @bees <= min(told.times.size, min(@layout.most_bees(), max_bees))
    and @bees - unmerged <= @merged_bees <= @layout.most_bees()
    and @layout.is_head(@bees - unmerged, @merged_bees)
    and has_stamps(@stamps, @layout, told, @merged_bees, unmerged, @bees)
}

pub spec fn Histogram.stamps_fit(self) -> Bool {
  @stamps.size() == slots_for(@layout) and @stamps.period() >= @layout.window
}

spec fn Histogram.rank_in(self, slot: Int) -> Int {
  @layout.rank_in(slot, @merged_bees, @end - @layout.slots)
}

spec fn Histogram.slot_of(self, rank: Int) -> Int {
  @layout.slots - 1 - @layout.depth(rank - (@end - @layout.slots), @merged_bees)
}

// The time in the `start` slot. No bucket's is older.
pub spec fn Histogram.oldest_time(self, told: History) -> Int { told.time_of(@rank_in(@start)) }

// Whether every bucket is still in the window at this time.
pub spec fn Histogram.lasts_until(self, told: History, time: Int) -> Bool {
  @bees == 0 or @oldest_time(told) > time - @layout.window
}

// Whether every bee that has been dropped is out of the window at this time.
pub spec fn Histogram.is_complete_at(self, told: History, time: Int) -> Bool {
  @bees == told.times.size or told.time_of(@bees) <= time - @layout.window
}

// How many of `bees` are left, once each bucket whose head is out of the window has been dropped.
pub spec fn bees_left(plan: Layout, told: History, bees: Int) -> Int {
  decreases max(bees, 0)
  claim result <= bees

  if bees <= 0 { return bees }
  head = plan.head(bees - 1, bees)
  if told.time_of(head) > told.now - plan.window { bees } else { bees_left(plan, told, head) }
}

pub spec fn Histogram.bytes(self) -> Int { @stamps.bytes() }

pub fn Histogram.new(plan: Layout) -> Histogram {
  claim result.layout == plan and result.bees == 0
  claim result.bytes() == bytes_for(plan)
  claim result.is_valid(History { now: 0, times: [] })

  Histogram {
    layout: plan,
    stamps: Stamps(slots_for(plan), plan.window),
    bees: 0,
    merged_bees: 0,
    start: plan.slots,
    end: plan.slots,
  }
}

pub fn bytes_for(plan: Layout) -> Size { slots_for(plan) * stamp_bytes(plan.window) }

fn slots_for(plan: Layout) -> Size { plan.slots + inbox_size(plan) + spare_slots }

// It has to hold a word of bees, and more than 112 was hardly faster. A merge may move every stamp,
// so the inbox grows with them, to keep each bee's share of that work constant.
inline fn inbox_size(plan: Layout) -> Size { max(112, plan.slots / 16) }

// Replaces the buckets with those of a sound save that are still in the window after the downtime.
// `saved` is the history up to the save's latest tick.
pub fn Histogram.restore(
  edit self,
  header: Header,
  bytes: [u8],
  downtime: u64,
  saved: ProofOnly<History>,
) {
  spec told = saved.after_silence(downtime)

  proved require @stamps_fit(), header.suits(@layout, downtime), header.is_sound_in(bytes)
  proved require header.records(bytes, saved), saved.now == header.reading
  claim @layout == old @layout and @bees == @layout.fitted(bees_left(@layout, told, header.bees))
  claim @is_valid(told) and @lasts_until(told, told.now) and @is_complete_at(told, told.now)
  claim @bytes() == (old self).bytes()

  // The window only says how many slots there are, so each bucket keeps its depth.
  bees = @layout.fit(saved_bees_left(@layout, header, bytes, downtime, saved))
  proof what_is_left_fits(@layout, told, header.bees)
  for depth in 0..@layout.slots_in_use(bees) {
    invariant @stamps_fit() and @layout == old @layout and @bytes() == (old self).bytes()
    invariant every slot in @layout.slots - depth..@layout.slots {
      @stamps.has(slot, told.time_of(@layout.rank_in(slot, bees, 0)))
    }

    proof slot_is_saved(@layout, header, bytes, saved, downtime, depth)
    age = saves.read_age(bytes, header.plan, depth)
    @stamps.set(@layout.slots - 1 - depth, u64.wrap(header.reading) -% age)
  }

  @end = @layout.slots
  @bees = bees
  @merged_bees = @bees
  proof @layout.count_is_head(@bees)
  if @bees == 0 { @start = @end } else { _ = @find_oldest(proof_only(told)) }
}

// Returns how many bees are in the saved buckets whose heads are in `plan`'s window after the
// downtime.
fn saved_bees_left(
  plan: Layout,
  header: Header,
  bytes: [u8],
  downtime: u64,
  saved: ProofOnly<History>,
) -> Count {
  spec told = saved.after_silence(downtime)

  proved require header.suits(plan, downtime),
    header.is_sound_in(bytes),
    header.records(bytes, saved)
  claim result == bees_left(plan, told, header.bees)

  proof plan.count_is_head(header.bees)
  var bees = header.bees
  while bees > 0 {
    decreases bees
    invariant 0 <= bees <= header.bees and plan.is_head(bees, header.bees)
    invariant bees_left(plan, told, bees) == bees_left(plan, told, header.bees)

    newer = plan.bucket_of(bees - 1, bees).newer
    proof plan.head_of_bucket(bees - 1, bees)
    proof plan.heads_were_heads(newer, bees, 0, header.bees)
    proof header.bee_has_slot(newer)
    prove header.records_slot(bytes, header.plan.depth(newer, header.bees), saved)
    age = saves.read_age(bytes, header.plan, header.plan.depth_of(newer, header.bees))
    if i128(age) + downtime < plan.window { break }
    bees = newer
  }

  bees
}

// Adds a bee for each set bit. Bit 0 is for `now`, bit 1 for the tick before, and so on.
pub inline fn Histogram.add_bees(edit self, word: u64, now: u64, told: ProofOnly<History>) {
  spec next = told.with_bees(word)
  spec oldest = if old @bees > 0 {
    (old self).oldest_time(told)
  } else {
    next.time_of(word.count_ones() - 1)
  }

  proved require @is_valid(told), now == u64.wrap(told.now), word != 0
  proved require told.is_possible(), next.is_possible(), oldest > told.now - @layout.window
  claim @layout == old @layout and @bees == old @bees + word.count_ones()
  claim @is_valid(next) and @oldest_time(next) >= oldest

  count = word.count_ones()
  if @bees > max_bees - count { too_many_bees(proof_only(next)) }
  if @unmerged() + count > inbox_size(@layout) { @merge(told) }
  spec was = self
  @stamps.set_each(@end, word, now)
  @end += count
  @bees += count
  proof adding_keeps_buckets(was, self, told, word)
}

// Counts the bees back to the oldest stamp in a span. Any others in the span share its bucket.
pub inline fn Histogram.bees_within(self, span: Int, now: u64, told: ProofOnly<History>) -> Int {
  proved require @is_valid(told), told.is_possible(), @lasts_until(told, told.now)
  proved require now == u64.wrap(told.now), 1 <= span <= @layout.window
  claim 0 <= result <= @bees and (result == 0 or told.time_of(result - 1) > told.now - span)
  claim every rank in result..@bees {
    if @layout.is_head(rank, @bees) { told.time_of(rank) <= told.now - span }
  }

  proof @ages_are_exact(told)
  found = @stamps.first_within(@start, @end, now, u64(span - 1))
  proof @heads_before(told, found else @end, span)
  slot = found else return 0
  @layout.rank_at(@layout.slots - 1 - slot, @merged_bees) + (@unmerged() + 1)
}

// Returns how many ticks ago a bucket's head passed.
pub fn Histogram.age_of(self, rank: Count, now: u64, told: ProofOnly<History>) -> Int {
  proved require @is_valid(told), told.is_possible(), @lasts_until(told, told.now)
  proved require now == u64.wrap(told.now), rank < @bees, @layout.is_head(rank, @bees)
  claim result == told.now - told.time_of(rank)

  proof @head_has_slot(told, rank)
  proof @head_is_stored(told, rank)
  proof @age_is_exact(told, @slot_of(rank))
  @stamps.age(@layout.slots - 1 - @layout.depth_of(rank - @unmerged(), @merged_bees), now)
}

// Returns the estimate for a span whose oldest bee is in the same bucket as the `found`th newest.
// The newest `waiting` bees haven't been added yet.
pub inline fn Histogram.guess(self, found: Int, waiting: Int, exact: ProofOnly<Int>) -> Int {
  proved require waiting >= 0, @bees + waiting <= Int.max_value()
  proved require @layout.is_in_one_bucket(found, exact, @bees + waiting)
  claim is_close(result, exact, @layout.one_in)
  claim if exact <= @layout.one_in { result == exact }
  claim result == accuracy.guess_for(@layout, exact, @bees + waiting)

  proof accuracy.guess_covers_bucket(@layout, found, exact, @bees + waiting)
  proof accuracy.one_guess_for_a_bucket(@layout, found, exact, @bees + waiting)

  // Level 0 keeps this many buckets, of one bee each.
  if found <= @layout.one_in { return found }
  oldest = @layout.bucket_of(found - 1, @bees + waiting)
  best_guess(oldest.newer + oldest.size, oldest.size)
}

// Drops the buckets that leave the window in the next `ticks`, and returns how many ticks after
// those are sure to drop none. This has to come before the clock moves, since an age that's outside
// the window may have wrapped.
pub inline fn Histogram.sweep(edit self, now: u64, ticks: Int, told: ProofOnly<History>) -> Int {
  spec later = told.now + ticks

  proved require @is_valid(told), told.is_possible(), now == u64.wrap(told.now), ticks >= 0
  proved require @lasts_until(told, told.now), @is_complete_at(told, later)
  claim @layout == old @layout and @bees <= old @bees and 0 <= result < @layout.window
  claim @is_valid(told) and @is_complete_at(told, later) and @lasts_until(told, later + result)
  claim @bees == bees_left(@layout, told.after_silence(ticks), old @bees)

  proof if @bees > 0 { @oldest_is_stored(told) }
  while @bees > 0 {
    decreases @bees
    invariant @layout == old @layout and @bees <= old @bees
    invariant @has_buckets(told) and @is_complete_at(told, later)
    invariant bees_left(@layout, told.after_silence(ticks), @bees)
      == bees_left(@layout, told.after_silence(ticks), old @bees)
    invariant @bees == 0 or told.time_of(@layout.head(@bees - 1, @bees)) > told.now - @layout.window

    newer = @find_oldest(told)
    proof @stamps.age_is_exact(@start, told.time_of(newer), told.now)
    ticks_left = @layout.window - @stamps.age(@start, now)
    if ticks_left > ticks { return ticks_left - ticks - 1 }
    proof @layout.head_of_bucket(newer - 1, newer)
    @bees = newer
  }

  @start = @end
  @layout.window - 1
}

// Points `start` at the oldest bucket's stamp, and returns how many bees are in the other buckets.
inline fn Histogram.find_oldest(edit self, told: ProofOnly<History>) -> Count {
  proved require @has_buckets(told), @bees > 0
  claim self == Histogram { ..old self, start: @start } and @is_valid(told)
  claim result == @layout.head(@bees - 1, @bees) and result == @rank_in(@start) and @start < @end
  claim @layout.is_head(result - (@end - @layout.slots), @merged_bees)

  newer = @layout.bucket_of(@bees - 1, @bees).newer
  proof @oldest_is_deepest(told)
  depth = @layout.depth_of(newer - @unmerged(), @merged_bees)
  @start = @layout.slots - 1 - depth
  newer
}

inline fn Histogram.unmerged(self) -> Int { @end - @layout.slots }

// Empties the inbox.
simd fn Histogram.merge(edit self, told: ProofOnly<History>) {
  // A merge may move every stamp, so it has to wait for bees in proportion to the slots.
  proved require 40 * (@end - @layout.slots) >= @layout.slots
  proved require @is_valid(told), told.is_possible()
  claim @layout == old @layout and @bees == old @bees and @end == @layout.slots
  claim @is_valid(told) and (@bees == 0 or @oldest_time(told) >= (old self).oldest_time(told))

  proof if @bees > 0 { @oldest_is_stored(told) }
  proof @layout.count_is_head(@bees)
  merging.merge(edit @stamps, @layout, @unmerged(), @merged_bees, @bees, told)
  @end = @layout.slots
  @merged_bees = @bees
  if @bees == 0 { @start = @end } else { _ = @find_oldest(told) }
}
