// The buckets' timestamps, in one array that's sorted by time, so that one search finds a span's
// edge.
//
//   | highest level | ... | level 1 | level 0 | inbox |
//
// New bees go in the inbox, and their merges are all made together when it's full. Until then the
// array has stamps that those merges would have dropped, but it has every bucket's too. The layout
// says which those are, so putting off the merges changes no answer.

import hint
import ./accuracy { best_guess }
import ./layout { Count, Layout, Level }
import ./stamps { Stamps, row_size, stamp_bytes }

pub type Histogram {
  pub readonly layout: Layout,
  stamps: Stamps,

  // The bees in all the buckets, now and just after the last merge.
  pub readonly bees: Count,
  merged_bees: Count,

  // The slots from `start` up to `end` have times in the window, and include each bucket's. The
  // others may hold anything.
  start: Size,
  end: Size,
}

pub fn Histogram.new(plan: Layout) -> Histogram {
  Histogram {
    layout: plan,
    stamps: Stamps(slots_for(plan), plan.window),
    bees: 0,
    merged_bees: 0,
    start: plan.slots,
    end: plan.slots,
  }
}

pub fn bytes_for(plan: Layout) -> Size { slots_for(plan) * stamp_bytes(plan.window) }

// A merge may move every stamp, so the inbox grows with them, to keep each bee's share constant.
inline fn slots_for(plan: Layout) -> Size { plan.slots + max(128, plan.slots / 16) }

// Adds a bee for each set bit. Bit 0 is for `now`, bit 1 for the tick before, and so on.
pub inline fn Histogram.add_bees(edit self, ticks: u64, now: u64) {
  count = ticks.count_ones()
  if @end + count + row_size > slots_for(@layout) { @merge() }
  @stamps.set_each(@end, ticks, now)
  @end += count
  @bees += count
}

// Counts the bees back to the oldest stamp in a span. Any others in the span share its bucket.
pub inline fn Histogram.bees_within(self, span: Int, now: u64) -> Count {
  slot = @stamps.first_within(@start, @end, now, u64(span - 1))
  @layout.rank_at(@layout.slots - 1 - slot, @merged_bees) + @unmerged() + 1
}

// Returns the estimate for a span whose oldest bee is in the same bucket as the `found`th newest.
// The newest `waiting` bees haven't been added yet.
pub inline fn Histogram.guess(self, found: Count, waiting: Count) -> Int {
  if found == 0 { return 0 }
  oldest = @layout.bucket_of(found - 1, @bees + waiting)
  best_guess(oldest.newer + oldest.size, oldest.size)
}

// Drops the buckets that leave the window in the next `ticks`, and returns how many ticks after
// those are sure to drop none. This has to come before the clock moves, since an age that's outside
// the window may have wrapped.
pub inline fn Histogram.sweep(edit self, now: u64, ticks: Int) -> Int {
  while @bees > 0 {
    decreases @bees

    newer = @find_oldest()
    ticks_left = @layout.window - @stamps.age(@start, now)
    if ticks_left > ticks { return ticks_left - ticks - 1 }
    @bees = newer
  }

  @start = @end
  @layout.window - 1
}

// Points `start` at the oldest bucket's stamp, and returns how many bees are in the other buckets.
inline fn Histogram.find_oldest(edit self) -> Count {
  newer = @layout.bucket_of(@bees - 1, @bees).newer
  rank = newer - @unmerged()
  depth = if rank < 0 { rank } else { @layout.depth_of(rank, @merged_bees) }
  @start = @layout.slots - 1 - depth
  newer
}

inline fn Histogram.unmerged(self) -> Int { @end - @layout.slots }

// Empties the inbox. Slots that aren't in use are moved like the others, which does no harm.
simd fn Histogram.merge(edit self) {
  hint.no_inline()

  // Going up, each level merges its oldest buckets in pairs. It leaves the newer stamp of each pair
  // in its first slots, where they follow the next level's as the inbox follows level 0.
  var top = 0
  while top + 1 < @layout.levels {
    pairs = @arrivals(top + 1)
    if pairs == 0 { break }
    first = @first_slot(top)
    newest = first + @arrivals(top) - @layout.extra_buckets(top, @bees)
    @stamps.move_alternate(newest - 2 * (pairs - 1), first, pairs)
    top += 1
  }

  // Going down, each level slides along to take in those that follow it.
  for level in reverse 0..=top {
    first = @first_slot(level)
    @stamps.move_run(first + @arrivals(level), first, @layout.capacity(level))
  }

  @end = @layout.slots
  @merged_bees = @bees
  if @bees == 0 { @start = @end } else { _ = @find_oldest() }
}

// Returns how many new buckets a merge gives a level. They hold the inbox's bees, less what the
// levels below gain.
inline fn Histogram.arrivals(self, level: Level) -> Size {
  gained = @layout.extra_bees_below(level, @bees) - @layout.extra_bees_below(level, @merged_bees)
  (@unmerged() - gained) >> level
}

inline fn Histogram.first_slot(self, level: Level) -> Size {
  @layout.slots - @layout.first_depth(level) - @layout.capacity(level)
}
