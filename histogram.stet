// The buckets' timestamps, in one array that's sorted by time, so that one search finds a span's
// edge.
//
//   | highest level | ... | level 1 | level 0 | inbox |
//
// New bees go in the inbox, and their merges are all made together when it's full. Until then the
// array has stamps that those merges would have dropped, but it has every bucket's too. The layout
// says which those are, so putting off the merges changes no answer.

import ./accuracy { best_guess }
import ./history { History }
import ./layout { Count, Layout }
import ./merging { spare_slots }
import ./stamps { Stamps, stamp_bytes }

pub type Histogram {
  pub readonly layout: Layout,
  stamps: Stamps,

  // The bees in all the buckets, now and just after the last merge.
  pub readonly bees: Count,
  merged_bees: Count,

  // The slots from `start` up to `end` have times in the window, and include each bucket's. The
  // others may hold anything.
  start: Size,
  end: Size,

  // Every bee that has been added, and the time that ages are taken from.
  pub readonly told: ProofOnly<History>,
}

pub fn Histogram.new(plan: Layout) -> Histogram {
  Histogram {
    layout: plan,
    stamps: Stamps(slots_for(plan), plan.window),
    bees: 0,
    merged_bees: 0,
    start: plan.slots,
    end: plan.slots,
    told: proof_only(History { now: 0, times: [] }),
  }
}

pub fn bytes_for(plan: Layout) -> Size { slots_for(plan) * stamp_bytes(plan.window) }

fn slots_for(plan: Layout) -> Size { plan.slots + inbox_size(plan) + spare_slots }

// It has to hold a word of bees, and more than 112 was hardly faster. A merge may move every stamp,
// so the inbox grows with them, to keep each bee's share of that work constant.
inline fn inbox_size(plan: Layout) -> Size { max(112, plan.slots / 16) }

// Adds a bee for each set bit. Bit 0 is for `now`, bit 1 for the tick before, and so on.
pub inline fn Histogram.add_bees(edit self, ticks: u64, now: u64) {
  count = ticks.count_ones()
  if @unmerged() + count > inbox_size(@layout) { @merge() }
  @stamps.set_each(@end, ticks, now)
  @end += count
  @bees += count
}

// Counts the bees back to the oldest stamp in a span. Any others in the span share its bucket.
pub inline fn Histogram.bees_within(self, span: Int, now: u64) -> Int {
  slot = @stamps.first_within(@start, @end, now, u64(span - 1)) else return 0
  @layout.rank_at(@layout.slots - 1 - slot, @merged_bees) + (@unmerged() + 1)
}

// Returns the estimate for a span whose oldest bee is in the same bucket as the `found`th newest.
// The newest `waiting` bees haven't been added yet.
pub inline fn Histogram.guess(self, found: Int, waiting: Int) -> Int {
  // Level 0 keeps this many buckets, of one bee each.
  if found <= @layout.one_in { return found }
  oldest = @layout.bucket_of(found - 1, @bees + waiting)
  best_guess(oldest.newer + oldest.size, oldest.size)
}

// Drops the buckets that leave the window in the next `ticks`, and returns how many ticks after
// those are sure to drop none. This has to come before the clock moves, since an age that's outside
// the window may have wrapped.
pub inline fn Histogram.sweep(edit self, now: u64, ticks: Int) -> Int {
  while @bees > 0 {
    decreases @bees

    newer = @find_oldest()
    ticks_left = @layout.window - @stamps.age(@start, now)
    if ticks_left > ticks { return ticks_left - ticks - 1 }
    @bees = newer
  }

  @start = @end
  @layout.window - 1
}

// Points `start` at the oldest bucket's stamp, and returns how many bees are in the other buckets.
inline fn Histogram.find_oldest(edit self) -> Count {
  newer = @layout.bucket_of(@bees - 1, @bees).newer
  depth = @layout.depth_of(newer - @unmerged(), @merged_bees)
  @start = @layout.slots - 1 - depth
  newer
}

inline fn Histogram.unmerged(self) -> Int { @end - @layout.slots }

// Empties the inbox.
simd fn Histogram.merge(edit self) {
  merging.merge(edit @stamps, @layout, @unmerged(), @merged_bees, @bees, @told)
  @end = @layout.slots
  @merged_bees = @bees
  if @bees == 0 { @start = @end } else { _ = @find_oldest() }
}
