// Collects ticks in a word, and gives them to the histogram a batch at a time. A tick is then a
// shift and an add, with no branch on whether a bee passed.

part proofs/batches

import ./accuracy { is_close }
import ./histogram { Histogram, bees_left }
import ./history { History }
import ./layout { Count, Layout }
import ./saves { Header }

// The most ticks in a batch, which leaves a bit of its word for the marker.
pub const max_batch = 63

type BatchSize = u8 where it <= max_batch

// A bit for each tick of the batch so far, with the latest lowest. Above them is one more set bit,
// the marker, which reaches the top when the batch is full.
pub type Batch = u64

// A batch that has no ticks, and no room for any.
pub const no_batch: Batch = 1 << max_batch

// Everything that only changes between batches. Its methods are given the batch by value, so that a
// caller's loop can keep that in a register.
pub type Past {
  pub readonly histogram: Histogram,

  // The time of the tick before the batch. Only differences between times matter, so this may wrap.
  time: u64,

  // A bit for each of the 64 ticks up to that time.
  earlier_word: u64 = 0,

  // No bucket leaves the window in this many ticks from that time. A merge can make it too few,
  // which only costs a sweep that drops nothing.
  safe_ticks: Int = 0,

  // A batch ends before any bucket leaves, so an estimate never has to drop one.
  batch_size: BatchSize = 0,

  // Every tick up to that time.
  told: ProofOnly<History>,
}

// Whether the fields and the batch are right for the ticks so far.
pub spec fn Past.is_valid(self, batch: Batch) -> Bool {
  @is_settled() and @has_batch(batch) and @histogram.is_complete_at(@told, @history(batch).now)
}

spec fn Past.is_settled(self) -> Bool {
  @told.is_possible()
    and @told.ends_with(@earlier_word)
    and @time == u64.wrap(@told.now)
    and 0 <= @safe_ticks <= @histogram.layout.window
    and @histogram.is_valid(@told)
    and @histogram.lasts_until(@told, @told.now + @safe_ticks)
}

spec fn Past.has_batch(self, batch: Batch) -> Bool {
  batch.leading_zeros() <= @batch_size <= @safe_ticks
    and batch >> @ticks_of(batch) == no_batch >> @batch_size
}

// These say what a batch holds. They check the code's own versions, such as `ticks_in`.
spec fn Past.ticks_of(self, batch: Batch) -> Int { max(@batch_size - batch.leading_zeros(), 0) }
spec fn Past.word_of(self, batch: Batch) -> u64 { batch & history.low_bits(@ticks_of(batch)) }
spec fn waiting_of(batch: Batch) -> Int { batch.count_ones() - 1 }

spec fn Past.latest_of(self, batch: Batch) -> u64 {
  (@earlier_word <<% @ticks_of(batch)) | @word_of(batch)
}

// Every tick so far, including the batch's.
pub spec fn Past.history(self, batch: Batch) -> History {
  @told.after_batch(@word_of(batch), @ticks_of(batch))
}

// The bees in all the buckets, including the batch's.
pub spec fn Past.bees(self, batch: Batch) -> Int { @histogram.bees + waiting_of(batch) }

// How many of those would be left after some silent ticks.
pub spec fn Past.bees_after(self, batch: Batch, ticks: Int) -> Int {
  bees_left(@histogram.layout, @history(batch).after_silence(ticks), @bees(batch))
}

pub fn Past.new(plan: Layout, time: u64 = 0) -> Past {
  claim result.histogram.layout == plan and result.is_valid(no_batch)
  claim result.history(no_batch).times.size == 0
  claim result.histogram.bytes() == histogram.bytes_for(plan)

  Past { histogram: Histogram(plan), time, told: proof_only(History { now: time, times: [] }) }
}

// Returns the batch after one more tick.
pub inline fn Past.tick(edit self, batch: Batch, bee: Bool) -> Batch {
  proved require @is_valid(batch)
  claim @is_valid(result) and @histogram.layout == old @histogram.layout
  claim @history(result) == (old self).history(batch).after_tick(bee)
  claim @bees(result) == (old self).bees_after(batch, 1) + Int(bee)

  if batch < no_batch {
    proof @tick_fits(batch, bee)
    proof @none_leave(batch, 1)
    return batch * 2 + u64(bee)
  }

  empty = @next_batch(batch)
  proof @tick_fits(empty, bee)
  empty * 2 + u64(bee)
}

// Returns the batch after some silent ticks.
pub inline fn Past.skip(edit self, batch: Batch, ticks: Int) -> Batch {
  proved require @is_valid(batch), ticks >= 0
  claim @is_valid(result) and @histogram.layout == old @histogram.layout
  claim @history(result) == (old self).history(batch).after_silence(ticks)
  claim @bees(result) == (old self).bees_after(batch, ticks)

  proof if ticks <= batch.leading_zeros() { @silence_fits(batch, ticks) }
  proof if ticks <= batch.leading_zeros() { @none_leave(batch, ticks) }
  if ticks <= batch.leading_zeros() { batch << ticks } else { @skip_batches(batch, ticks) }
}

// Estimates the bees in a span that's within the window.
pub inline fn Past.estimate(self, batch: Batch, span: Int) -> Int {
  spec exact = @history(batch).bees_in(span)

  proved require @is_valid(batch), 0 <= span <= @histogram.layout.window
  claim is_close(result, exact, @histogram.layout.one_in)
  claim 0 <= result <= span
  claim result == min(accuracy.guess_for(@histogram.layout, exact, @bees(batch)), span)
  claim exact <= span and if exact <= @histogram.layout.one_in { result == exact }

  proof @batch_is_recorded(batch)
  proof @span_is_in_buckets(batch, span)
  waiting = waiting_in(batch)
  ticks = @ticks_in(batch)
  found = if span <= max_batch {
    (@latest_in(batch, ticks) & low_bits(span)).count_ones()
  } else if span == @histogram.layout.window {
    waiting + @histogram.bees
  } else {
    waiting + @histogram.bees_within(span - ticks, @time, @told)
  }

  proof if span > max_batch { @edge_is_found(batch, span, found) }

  // A tick has one bee at most, so cutting a guess down to the span can only bring it closer.
  min(@histogram.guess(found, waiting, proof_only(exact)), span)
}

// Writes the buckets that there would be if the batch ended now.
pub fn Past.save(self, batch: Batch, edit bytes: [u8], reading: Int) {
  spec whole = @history(batch)
  spec size = saves.size_for(@histogram.layout)

  proved require @is_valid(batch), bytes.size >= size
  claim @header(batch, reading).is_written_in(bytes)
  claim @header(batch, reading).records(bytes, whole)
  claim every at in size..bytes.size { bytes[at] == (old bytes)[at] }

  proof @bees_match_history(batch)
  proof @recent_matches_history(batch)
  header = @header(batch, reading)
  (plan, bees) = (header.plan, header.bees)
  in_use = plan.slots_in_use(bees)
  for depth in 0..plan.slots {
    invariant every newer in 0..depth { header.records_slot(bytes, newer, whole) }
    invariant every at in size..bytes.size { bytes[at] == (old bytes)[at] }

    proof plan.slot_has_head(depth, bees)
    age = if depth < in_use { @age_of(batch, plan.rank_at(depth, bees)) } else { 0 }
    saves.write_age(edit bytes, plan, depth, age)
  }

  saves.write_header(edit bytes, header)
}

pub fn Past.header(self, batch: Batch, reading: Int) -> Header {
  proved require @is_valid(batch)

  proof @batch_is_recorded(batch)
  Header {
    plan: @histogram.layout,
    reading,
    bees: @histogram.bees + waiting_in(batch),
    recent: @latest_in(batch, @ticks_in(batch)) & low_bits(saves.recent_ticks),
  }
}

// Replaces everything with a sound save and the silence since then, and returns the next batch.
pub fn Past.restore(
  edit self,
  header: Header,
  bytes: [u8],
  downtime: u64,
  saved: ProofOnly<History>,
) -> Batch {
  spec dated = saved.dated(header.reading)
  spec plan = old @histogram.layout

  proved require @histogram.stamps_fit(), header.suits(plan, downtime)
  proved require header.is_sound_in(bytes), header.records(bytes, saved)
  claim @is_valid(result) and @histogram.layout == old @histogram.layout
  claim @histogram.bytes() == (old self).histogram.bytes()
  claim @history(result) == dated.after_silence(downtime)
  claim @bees(result) == plan.fitted(bees_left(plan, @history(result), header.bees))

  proof header.records_by_any_clock(bytes, saved)
  proof dated.silence_is_recorded(header.recent, downtime)
  @told = proof_only(dated.after_silence(downtime))
  @time = u64.wrap(header.reading) +% downtime
  @earlier_word = if downtime < 64 { header.recent <<% downtime } else { 0 }
  @safe_ticks = 0
  @histogram.restore(header, bytes, downtime, proof_only(dated))
  @start_batch()
}

// Returns how many ticks ago a bucket's head passed, which may have been in the batch.
fn Past.age_of(self, batch: Batch, rank: Count) -> Int {
  spec whole = @history(batch)
  spec bees = @bees(batch)

  proved require @is_valid(batch), rank < bees, @histogram.layout.is_head(rank, bees)
  claim result == whole.now - whole.time_of(rank) and 0 <= result < @histogram.layout.window

  proof @batch_is_recorded(batch)
  proof @head_is_in_window(batch, rank)
  waiting = waiting_in(batch)
  if rank >= waiting {
    return @histogram.age_of(rank - waiting, @time, @told) + @ticks_in(batch)
  }

  var age = 0
  loop {
    decreases max_batch - age

    proof @batch_reaches(batch, rank, age + 1)
    if (batch & low_bits(age + 1)).count_ones() > rank { return age }
    age += 1
  }
}

simd fn Past.next_batch(edit self, full: Batch) -> Batch {
  proved require @is_valid(full), full >= no_batch
  claim @is_settled() and @has_batch(result) and result < no_batch
  claim @histogram.is_complete_at(@told, @history(result).now + 1)
  claim @history(result) == (old self).history(full) and @histogram.layout == old @histogram.layout
  claim @bees(result) == (old self).bees_after(full, 1)

  @end_batch(full, @batch_size)
  proof if @safe_ticks > 0 { @histogram.none_leave(@told, 1) }
  if @safe_ticks == 0 { @safe_ticks = 1 + @histogram.sweep(@time, 1, @told) }
  @start_batch()
}

simd fn Past.skip_batches(edit self, batch: Batch, ticks: Int) -> Batch {
  proved require @is_valid(batch), ticks >= 0
  claim @is_valid(result) and @histogram.layout == old @histogram.layout
  claim @history(result) == (old self).history(batch).after_silence(ticks)
  claim @bees(result) == (old self).bees_after(batch, ticks)

  @end_batch(batch, @ticks_in(batch))
  @pass_silence(ticks)
  @start_batch()
}

// Moves the clock on, between one batch and the next.
inline fn Past.pass_silence(edit self, ticks: Int) {
  proved require @is_settled(), @histogram.is_complete_at(@told, @told.now), ticks >= 0
  claim @is_settled() and @histogram.is_complete_at(@told, @told.now)
  claim @told == (old @told).after_silence(ticks) and @histogram.layout == old @histogram.layout
  claim @histogram.bees == bees_left(@histogram.layout, @told, old @histogram.bees)

  proof if ticks <= @safe_ticks { @histogram.none_leave(@told, ticks) }
  @safe_ticks = if ticks <= @safe_ticks {
    @safe_ticks - ticks
  } else {
    @histogram.sweep(@time, ticks, @told)
  }

  proof @told.silence_is_recorded(@earlier_word, ticks)
  proof @histogram.only_times_matter(@told, @told.after_silence(ticks))
  @told = proof_only(@told.after_silence(ticks))
  @time = @time +% u64(ticks)
  @earlier_word = if ticks < 64 { @earlier_word <<% ticks } else { 0 }
}

inline fn Past.end_batch(edit self, batch: Batch, ticks: BatchSize) {
  proved require @is_valid(batch), ticks == @ticks_of(batch)
  claim @is_settled() and @histogram.is_complete_at(@told, @told.now)
  claim @told == (old self).history(batch) and @histogram.layout == old @histogram.layout
  claim @histogram.bees == (old self).bees(batch)

  proof @batch_is_recorded(batch)
  proof @batch_is_ready(batch)
  word = batch & low_bits(ticks)
  @time = @time +% u64(ticks)
  @earlier_word = @latest_in(batch, ticks)
  @safe_ticks -= ticks
  if word != 0 {
    @histogram.add_bees(word, @time, proof_only(@told.after_silence(ticks)))
  }

  proof batch_is_added(old self, self, batch)
  @told = proof_only(@told.after_batch(word, ticks))
}

inline fn Past.start_batch(edit self) -> Batch {
  proved require @safe_ticks >= 0
  claim self == Past { ..old self, batch_size: @batch_size }
  claim @has_batch(result) and @history(result) == @told and (@safe_ticks == 0 or result < no_batch)
  claim waiting_of(result) == 0

  proof empty_batch(min(@safe_ticks, max_batch))
  @batch_size = u8(min(@safe_ticks, max_batch))
  no_batch >> @batch_size
}

inline fn Past.ticks_in(self, batch: Batch) -> BatchSize { u8(@batch_size - batch.leading_zeros()) }

// Returns the bees that the histogram hasn't been given yet, which are all the set bits but the
// marker.
inline fn waiting_in(batch: Batch) -> Int { batch.count_ones() - 1 }

// Returns a bit for each of the latest 64 ticks, of which the batch has `ticks`. That's passed in
// because a full batch's is known without counting.
inline fn Past.latest_in(self, batch: Batch, ticks: BatchSize) -> u64 {
  (@earlier_word <<% ticks) | (batch & low_bits(ticks))
}

inline fn low_bits(count: Int) -> u64 { (u64(1) << count) - 1 }
