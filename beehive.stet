// Estimates how many bees passed a hive's entrance in the last n ticks, in very little memory.
//
// This is an exponential histogram (Datar, Gionis, Indyk and Motwani, 2002). Bees are grouped into
// buckets whose sizes are powers of two, with larger buckets for older bees. All that's stored of a
// bucket is when its newest bee passed, since the level that it's in gives its size.

pub module

import ./accuracy { best_guess }
import ./layout { Layout, Level, Window, one_in_for }
import ./stamps { Stamps, words_needed }

pub type SetupError = bad_window(Int) | bad_error(F64) | too_precise

SetupError is Shown {
  fn text(self) -> Text {
    match self {
      :bad_window(window) => "the window has to be at least 1 tick, but it's {window}"
      :bad_error(error) =>
        "the error has to be at least 0 and below 1 (0.05 is 5%), but it's {error}"
      :too_precise => "such a small error needs 2^32 or more buckets of one size"
    }
  }
}

pub data BadSpan { span: Int, window: Int }

BadSpan is Shown {
  fn text(self) -> Text {
    "a span has to be from 0 to {@window} ticks, but it's {@span}"
  }
}

// A level's slots are used as a ring. Its buckets are in the `size` slots before `next`.
type Ring { next: u32 = 0, size: u32 = 0 }

const ring_bytes = 8

pub type Counter {
  layout: Layout,
  rings: List<Ring>,
  stamps: Stamps,

  // The rings from here on are empty, and those before it aren't.
  levels_in_use: Size,

  // Only differences between times matter, so this may wrap.
  now: u64,

  // No bucket leaves the window in fewer ticks than this. A merge can make it too early, which only
  // costs a sweep that drops nothing.
  ticks_to_sweep: Int,
}

// Makes a counter for spans of up to `window` ticks. The error is relative, so 0.05 means 5%. All
// of the counter's memory is allocated here.
pub fn Counter.new(window: Int, error: F64) -> Counter fails SetupError {
  plan = layout_for(window, error)
  Counter {
    layout: plan,
    rings: List.filled(plan.levels, Ring {}),
    stamps: Stamps(plan.slots, plan.stamp_width()),
    levels_in_use: 0,
    now: 0,
    ticks_to_sweep: window,
  }
}

// Returns how many bytes `Counter.new` would allocate, without allocating them.
pub fn bytes_needed(window: Int, error: F64) -> Size fails SetupError {
  plan = layout_for(window, error)
  plan.levels * ring_bytes + words_needed(plan.slots, plan.stamp_width()) * 8
}

fn layout_for(window: Int, error: F64) -> Layout fails SetupError {
  ticks = Window.of(window) else fail :bad_window(window)

  // An error of 1 or more is most likely a percentage, and would give far rougher answers than
  // meant.
  if not (0.0 <= error < 1.0) { fail :bad_error(error) }
  Layout(ticks, one_in_for(error, ticks) else fail :too_precise)
}

// Returns the longest span that can be asked about.
pub fn Counter.window(self) -> Int { @layout.window }

// Records one tick, and whether a bee passed in it.
pub inline fn Counter.tick(edit self, bee: Bool) {
  claim never allocates
  claim terminates

  @advance(1)
  if bee { @add_bee() }
}

// Records a run of ticks with no bees, as after a sleep. The time that it takes depends on how many
// buckets it drops, and not on how long the run is.
pub fn Counter.skip(edit self, ticks: Int) {
  require ticks >= 0

  claim never allocates
  claim terminates

  @advance(ticks)
}

// Estimates how many bees passed in the last `span` ticks, counting the latest one. The time before
// the first tick had no bees.
pub fn Counter.estimate(self, span: Int) -> Int fails BadSpan {
  claim fails == (span < 0 or span > @window())
  claim never allocates
  claim terminates

  if span < 0 or span > @layout.window { fail BadSpan { span, window: @layout.window } }

  // This counts the whole of each bucket whose newest bee is in the span.
  var bees = 0, oldest_size = 0
  for level in 0..@levels_in_use {
    buckets = @buckets_in_span(level, span)
    if buckets == 0 { break }
    oldest_size = 1 << level
    bees += buckets * oldest_size
  }

  best_guess(bees, oldest_size)
}

fn Counter.buckets_in_span(self, level: Level, span: Int) -> Size {
  var inside = 0, end = Int(@rings[level].size)
  if @age(level, end - 1) < span { return end }
  while inside < end {
    middle = (inside + end) / 2
    if @age(level, middle) < span { inside = middle + 1 } else { end = middle }
  }

  inside
}

// Returns the age of a bucket's newest bee. A level's newest bucket has rank 0.
inline fn Counter.age(self, level: Level, rank: Size) -> Int {
  before = Int(@rings[level].next) - 1 - rank
  position = if before < 0 { before + @layout.capacity(level) } else { before }
  @stamps.age(@layout.first_slot(level) + position, @now)
}

// Adds a bucket of one bee. A merge can reach every level, but each one removes a bucket, so there
// are never more merges than bees.
fn Counter.add_bee(edit self) {
  var time = @now
  for level in 0..@rings.size {
    first = @layout.first_slot(level)
    capacity = @layout.capacity(level)
    edit ring = @rings[level]
    @stamps.set(first + ring.next, time)
    ring.next = if ring.next + 1 == capacity { 0 } else { ring.next + 1 }
    if ring.size < capacity {
      ring.size += 1
      @levels_in_use = max(@levels_in_use, level + 1)
      return
    }

    // The ring was full, so its two oldest buckets merge. The older one's stamp has just been
    // overwritten, and the newer one's moves up a level.
    time = @stamps.get(first + ring.next)
    ring.size -= 1
  }

  panic("the layout has room for every bucket that can be in the window")
}

inline fn Counter.advance(edit self, ticks: Int) {
  if ticks < @ticks_to_sweep { @ticks_to_sweep -= ticks } else { @sweep(ticks) }
  @now = @now +% u64(ticks)
}

// Drops the buckets that are about to leave the window. This has to come before the clock moves,
// since an age that's outside the window may have wrapped.
fn Counter.sweep(edit self, ticks: Int) {
  while @levels_in_use > 0 {
    decreases (@levels_in_use, if @levels_in_use > 0 { @rings[@levels_in_use - 1].size } else { 0 })

    level = @levels_in_use - 1
    ticks_left = @layout.window - @age(level, @rings[level].size - 1)
    if ticks_left > ticks {
      @ticks_to_sweep = ticks_left - ticks
      return
    }

    @rings[level].size -= 1
    if @rings[level].size == 0 { @levels_in_use -= 1 }
  }

  @ticks_to_sweep = @layout.window
}
