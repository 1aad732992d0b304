// Collects ticks in a word, and gives them to the histogram a batch at a time. A tick is then a
// shift and an add, with no branch on whether a bee passed.

import ./histogram { Histogram }
import ./history { History }
import ./layout { Layout }

const max_batch = 63

type BatchSize = u8 where it <= max_batch

// A bit for each tick of the batch so far, with the latest lowest. Above them is one more set bit,
// the marker, which reaches the top when the batch is full.
pub type Batch = u64

// A batch that has no ticks, and no room for any.
pub const no_batch: Batch = 1 << max_batch

// Everything that only changes between batches. Its methods are given the batch by value, so that a
// caller's loop can keep that in a register.
pub type Past {
  pub readonly histogram: Histogram,

  // The time of the tick before the batch. Only differences between times matter, so this may wrap.
  time: u64,

  // A bit for each of the 64 ticks up to that time.
  last_ticks: u64 = 0,

  // No bucket leaves the window in this many ticks from that time. A merge can make it too few,
  // which only costs a sweep that drops nothing.
  safe_ticks: Int = 0,

  // A batch ends before any bucket leaves, so an estimate never has to drop one.
  batch_size: BatchSize = 0,

  // Every tick up to that time.
  told: ProofOnly<History>,
}

pub fn Past.new(plan: Layout, time: u64 = 0) -> Past {
  Past { histogram: Histogram(plan), time, told: proof_only(History { now: time, times: [] }) }
}

// Returns the batch after one more tick.
pub inline fn Past.tick(edit self, batch: Batch, bee: Bool) -> Batch {
  if batch < no_batch { return batch * 2 + u64(bee) }

  @next_batch(batch) * 2 + u64(bee)
}

// Returns the batch after some silent ticks.
pub inline fn Past.skip(edit self, batch: Batch, ticks: Int) -> Batch {
  if ticks <= batch.leading_zeros() { batch << ticks } else { @skip_batches(batch, ticks) }
}

// Estimates the bees in a span that's within the window.
pub inline fn Past.estimate(self, batch: Batch, span: Int) -> Int {
  waiting = batch.count_ones() - 1
  ticks = @ticks_in(batch)
  found = if span <= max_batch {
    (((@last_ticks <<% ticks) | (batch & low_bits(ticks))) & low_bits(span)).count_ones()
  } else if span == @histogram.layout.window {
    waiting + @histogram.bees
  } else {
    waiting + @histogram.bees_within(span - ticks, @time, @told)
  }

  @histogram.guess(found, waiting)
}

simd fn Past.next_batch(edit self, full: Batch) -> Batch {
  @end_batch(full, @batch_size)
  if @safe_ticks == 0 { @safe_ticks = 1 + @histogram.sweep(@time, 1, @told) }
  @start_batch()
}

simd fn Past.skip_batches(edit self, batch: Batch, ticks: Int) -> Batch {
  @end_batch(batch, @ticks_in(batch))
  @safe_ticks = if ticks <= @safe_ticks {
    @safe_ticks - ticks
  } else {
    @histogram.sweep(@time, ticks, @told)
  }

  @time = @time +% u64(ticks)
  @last_ticks = if ticks < 64 { @last_ticks <<% ticks } else { 0 }
  @start_batch()
}

inline fn Past.end_batch(edit self, batch: Batch, ticks: BatchSize) {
  bees = batch & low_bits(ticks)
  @time = @time +% u64(ticks)
  @last_ticks = (@last_ticks <<% ticks) | bees
  @safe_ticks -= ticks
  if bees != 0 { @histogram.add_bees(bees, @time, @told) }
}

inline fn Past.start_batch(edit self) -> Batch {
  @batch_size = u8(min(@safe_ticks, max_batch))
  no_batch >> @batch_size
}

inline fn Past.ticks_in(self, batch: Batch) -> BatchSize { u8(@batch_size - batch.leading_zeros()) }

inline fn low_bits(count: Int) -> u64 { (u64(1) << count) - 1 }
