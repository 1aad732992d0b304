// Estimates how many bees passed a hive's entrance in the last n ticks, in very little memory.
//
// This is an exponential histogram (Datar, Gionis, Indyk and Motwani, 2002). Bees are grouped into
// buckets whose sizes are powers of two, with larger buckets for older bees. All that's stored of a
// bucket is when its newest bee passed, since the level that it's in gives its size.
//
// This file has the calls. Their failures are in failures.stet, the terms of their claims are in
// specs.stet, and the laws about several calls are in proved.stet.

pub module

must only panic explicitly

part failures, specs, proofs/beehive

import ./batches { Batch, Past, no_batch }
import ./histogram
import ./history
import ./layout { Layout, OneIn, Window, is_allowed_one_in, one_in_for }
import ./saves { Header }

pub type Counter { batch: Batch, past: Past }
  claim @past.is_valid(@batch)
  claim every method {
    @window() == (old self).window() and @one_in() == (old self).one_in()
  }

// Makes a counter for spans of up to `window` ticks. The error is relative, so 0.05 means 5%. All
// of the counter's memory is allocated here.
pub fn Counter.new(window: Int, error: F64) -> Counter fails SetupError {
  claim if succeeds {
    result.window() == window and result.history().times.size == 0
  }

  claim if succeeds { result.bytes() == bytes_needed(window, error) }
  claim if succeeds { result.save_size() == save_size(window, error) }

  // The counter is exact, or one_in * error is at least 1. `mul_add` gives the exact sign.
  claim if succeeds {
    result.one_in() == window or F64(result.one_in()).mul_add(error, -1.0) >= 0.0
  }

  claim if window >= 1 and 0.0 <= error < 1.0 and (window <= 4_000_000_000 or error >= 1e-9) {
    succeeds
  }

  Counter { batch: no_batch, past: Past(layout_for(window, error)) }
}

// Makes a counter with an error of exactly 1 in `one_in`, as a save gives it. An error of
// `1.0 / F64(one_in)` won't do, since that float is often a hair less, and is then tightened.
pub fn Counter.with_one_in(window: Int, one_in: Int) -> Counter fails SetupError {
  claim succeeds == (window >= 1 and min(2, window) <= min(one_in, window) <= layout.max_one_in)
  claim if succeeds {
    result.window() == window and result.one_in() == min(one_in, window)
  }

  claim if succeeds { result.history().times.size == 0 }

  ticks = Window.of(window) else fail :bad_window(window)
  capped = min(one_in, window)
  if not is_allowed_one_in(capped, ticks) { fail :bad_error(1.0 / F64(one_in)) }
  plan = Layout(ticks, OneIn.of(capped) else fail :too_precise)
  Counter { batch: no_batch, past: Past(plan) }
}

// Returns how many bytes `Counter.new` would allocate, without allocating them.
pub fn bytes_needed(window: Int, error: F64) -> Size fails SetupError {
  histogram.bytes_for(layout_for(window, error))
}

// Returns how many bytes a save takes, which is less than the counter allocates.
pub fn save_size(window: Int, error: F64) -> Size fails SetupError {
  claim if succeeds { result < bytes_needed(window, error) }

  saves.size_for(layout_for(window, error))
}

// Returns the longest span that can be asked about.
pub fn Counter.window(self) -> Int { @past.histogram.layout.window }

// Records one tick, and whether a bee passed in it.
pub inline fn Counter.tick(edit self, bee: Bool) {
  claim @history() == (old self).history().after_tick(bee)
  claim @bees() == (old self).bees_after(1) + Int(bee)
  claim never panics except [histogram.too_many_bees]
  claim never allocates
  claim terminates

  @batch = @past.tick(@batch, bee)
}

// Records a run of ticks with no bees, as after a sleep. The time that it takes depends on how many
// buckets it drops, and not on how long the run is.
pub fn Counter.skip(edit self, ticks: Int) fails BadSkip {
  claim fails == (ticks < 0)
  claim if fails { identical(self, old self) }
  claim if succeeds { @history() == (old self).history().after_silence(ticks) }
  claim if succeeds { @bees() == (old self).bees_after(ticks) }
  claim never panics except [histogram.too_many_bees]
  claim never allocates
  claim terminates

  if ticks < 0 { fail BadSkip { ticks } }
  @batch = @past.skip(@batch, ticks)
}

// Estimates how many bees passed in the last `span` ticks, counting the latest one. The time before
// the first tick had no bees.
pub inline fn Counter.estimate(self, span: Int) -> Int fails BadSpan {
  spec exact = @history().bees_in(span)

  claim fails == (span < 0 or span > @window())
  claim if succeeds { 0 <= result <= span }
  claim if succeeds { (result - exact).abs() * @one_in() <= exact }
  claim if succeeds { (result == 0) == (exact == 0) }
  claim if succeeds and (exact <= @one_in() or @one_in() == @window()) { result == exact }
  claim never panics
  claim never allocates
  claim terminates

  if span < 0 or span > @window() { fail BadSpan { span, window: @window() } }
  @past.estimate(@batch, span)
}

// Writes a save at the start of the buffer, and leaves the rest alone. `reading` is what your clock
// read at the latest tick, in ticks.
pub fn Counter.save(self, edit buffer: [u8], reading: Int) fails ShortBuffer {
  claim fails == (buffer.size < @save_size())
  claim if fails { buffer == old buffer }
  claim every at in @save_size()..buffer.size { buffer[at] == (old buffer)[at] }
  claim if succeeds { @is_saved_in(buffer, reading) }
  claim if succeeds and @can_be_restored() {
    describe_save(buffer) == SaveInfo { window: @window(), one_in: @one_in(), reading }
  }

  claim never panics
  claim never allocates
  claim terminates

  needed = saves.size_for(@past.histogram.layout)
  if buffer.size < needed { fail ShortBuffer { size: buffer.size, needed } }
  @past.save(@batch, edit buffer, reading)
  proof @past.header(@batch, reading).true_save_is_possible(buffer, @history())
}

// Replaces all that the counter holds with the save that the bytes begin with. The ticks from the
// save's reading up to this one count as silent. If it's refused, the counter is left as it was.
//
// The save needs this counter's 1 in k. It may have another window, if that and the downtime add up
// to this one's at least.
pub fn Counter.restore(edit self, bytes: [u8], reading: Int)
    fails BadSave | OtherSettings | EarlierClock {
  claim if describe_save(bytes) returns info {
    if info.one_in != @one_in() {
      fails OtherSettings { window: info.window, one_in: info.one_in }
    } else if reading < info.reading {
      fails EarlierClock { saved: info.reading, present: reading }
    } else if info.window + (reading - info.reading) < @window() {
      fails OtherSettings { window: info.window, one_in: info.one_in }
    } else {
      succeeds
    }
  } else {
    fails BadSave
  }

  claim if fails { identical(self, old self) }
  claim @bytes() == (old self).bytes() and @save_size() == (old self).save_size()

  // It goes on from ticks that the save could have come from, and all that's claimed of an estimate
  // is about those. proved.stet shows that the ticks it really came from do as well.
  claim if succeeds and saves.read(bytes) returns header {
    @goes_on_from(header, header.some_history(bytes), reading)
  }

  // No bytes bring it near the 2^63 bees at which a tick panics.
  claim if succeeds { @history().times.size < 1 << 62 }

  claim never panics
  claim never allocates
  claim terminates

  header = saves.read(bytes)
  proof header.possible_save_is_true(bytes)
  @restore_from(header, bytes, reading, proof_only(header.some_history(bytes)))
}

// A save is of a counter with this window and an error of 1 in `one_in`, at this reading.
pub data SaveInfo { window: Int, one_in: Int, reading: Int }

// Says what save the bytes begin with, after checking all of it.
pub fn describe_save(bytes: [u8]) -> SaveInfo fails BadSave {
  claim never panics
  claim never allocates
  claim terminates

  header = saves.read(bytes)
  SaveInfo { window: header.plan.window, one_in: header.plan.one_in, reading: header.reading }
}

// Does all of `restore` after the save has been read. It's apart so that proved.stet's laws can say
// which history the save came from. That's only for proofs, so it can't change what this does.
internal fn Counter.restore_from(
  edit self,
  header: Header,
  bytes: [u8],
  reading: Int,
  saved: ProofOnly<History>,
) fails OtherSettings | EarlierClock {
  proved require header.is_sound_in(bytes), header.records(bytes, saved)
  claim if succeeds { @goes_on_from(header, saved, reading) }

  (window, one_in) = (header.plan.window, header.plan.one_in)
  if one_in != @past.histogram.layout.one_in { fail OtherSettings { window, one_in } }

  if reading < header.reading {
    fail EarlierClock { saved: header.reading, present: reading }
  }

  // Two readings can be further apart than an Int holds.
  downtime = u64(i128(reading) - header.reading)

  // The save has forgotten the bees from before its own window, so a span that reached back to them
  // would read too low.
  if i128(window) + downtime < @window() { fail OtherSettings { window, one_in } }

  proof layout.settings_fix_layout(header.plan, @past.histogram.layout)
  @batch = @past.restore(header, bytes, downtime, saved)
}

internal fn layout_for(window: Int, error: F64) -> Layout fails SetupError {
  ticks = Window.of(window) else fail :bad_window(window)

  // An error of 1 or more is most likely a percentage, and would give far rougher answers than
  // meant.
  if not (0.0 <= error < 1.0) { fail :bad_error(error) }
  Layout(ticks, one_in_for(error, ticks) else fail :too_precise)
}
