// Laws about the calls that a user can make. This file is only for proofs, and can't be imported.

import ./beehive { Counter, bytes_needed, describe_save, layout_for, save_size }
import ./histogram
import ./layout
import ./saves

// A function's own `claim never panics` leaves out the calls that break a `require`. These make
// every public call with arguments that nothing has checked, so a bad one has to be a failure.
pub fn no_setting_panics(window: Int, error: F64, one_in: Int) {
  claim never panics

  _ = bytes_needed(window, error) catch _ {}
  _ = save_size(window, error) catch _ {}
  _ = Counter(window, error) catch _ {}
  _ = Counter.with_one_in(window, one_in) catch _ {}
}

pub fn no_argument_panics(edit counter: Counter, bee: Bool, ticks: Int, span: Int) {
  claim never panics except [histogram.too_many_bees]

  _ = counter.window()
  _ = counter.estimate(span) catch _ {}
  counter.skip(ticks) catch _ {}
  counter.tick(bee)
}

pub fn no_bytes_panic(edit counter: Counter, edit bytes: [u8], reading: Int) {
  claim never panics

  _ = describe_save(bytes) catch _ {}
  counter.restore(bytes, reading) catch _ {}
  counter.save(edit bytes, reading) catch _ {}
}

// Memory grows with the logarithm of the window. At an error of 1 in `one_in`, or a rougher one, a
// size of bucket has about `one_in / 2` stamps. Doubling the window adds at most that many, and a
// sixteenth more for the inbox. The longer window also does for `one_in`, since that's exact.
pub proof fn doubling_adds_one_size(short: Int, long: Int, error: F64, one_in: Int) {
  spec buckets = one_in / 2 + 3

  require 1 <= short <= long <= 2 * short
  require one_in >= long or one_in >= 1 and F64(one_in).mul_add(error, -1.0) >= 0.0

  claim if bytes_needed(short, error) returns before and bytes_needed(long, error) returns after {
    after / stamp_width(long) - before / stamp_width(short) <= buckets + buckets / 16 + 1
  }

  if layout_for(short, error) returns small and layout_for(long, error) returns large {
    layout.precision_is_shared(error, short, long)
    layout.precision_is_enough(error, long, one_in)
    layout.doubling_adds_few_slots(small, large)
  }
}

// The bytes in a stamp. This is apart from `stamp_bytes`, so that the claim above judges that too.
pub spec fn stamp_width(window: Int) -> Int {
  if window <= 1 << 16 { 2 } else if window <= 1 << 32 { 4 } else { 8 }
}

// Any one changed byte of a save is caught, whatever comes after the save.
pub proof fn a_changed_byte_is_caught(bytes: [u8], changed: [u8], at: Int) {
  require bytes.size == changed.size, 0 <= at < bytes.size, changed[at] != bytes[at]

  claim if saves.read(bytes) returns header
      and at < saves.size_for(header.plan)
      and (every i in 0..saves.size_for(header.plan) { i == at or changed[i] == bytes[i] }) {
    describe_save(changed) fails
  }

  if saves.read(bytes) returns header
      and saves.read(changed) returns other
      and at < saves.size_for(header.plan)
      and (every i in 0..saves.size_for(header.plan) { i == at or changed[i] == bytes[i] }) {
    saves.one_change_is_caught(header, bytes, other, changed, at)
  }
}

// A counter's save is accepted by any other with its settings, which goes on from the true history.
pub fn a_save_comes_back(cut: Counter, edit next: Counter, edit page: [u8], saved: Int, now: Int) {
  proved require next.window() == cut.window(), next.one_in() == cut.one_in()
  proved require page.size >= cut.save_size(), saved <= now, cut.can_be_restored()
  claim succeeds
  claim next.history() == cut.history().dated(saved).after_silence(now - saved)
  claim next.bees() == cut.bees_after(now - saved)
  claim next.window() == cut.window() and next.one_in() == cut.one_in()

  proof cut.loses_the_same_bees_by_any_clock(saved, now - saved)
  cut.save(edit page, saved)
  next.restore_from(saves.read(page), page, now, proof_only(cut.history()))
}

// A counter can be made with any sound save's own settings, and accepts it.
pub fn a_save_suits_its_own_settings(bytes: [u8], now: Int) -> Counter {
  claim if describe_save(bytes) returns info and info.reading <= now {
    succeeds and result.window() == info.window and result.one_in() == info.one_in
  }

  info = describe_save(bytes)
  var counter = Counter.with_one_in(info.window, info.one_in)
  counter.restore(bytes, now)
  counter
}

// A counter with another window accepts it too, if the save's window and the downtime cover that.
// Each span that fits in both then reads as it would in one that skipped the downtime, unless it
// has a swarm that nearly fills a shorter window.
pub fn another_window_reads_the_same(
  edit steady: Counter,
  edit next: Counter,
  edit page: [u8],
  saved: Int,
  now: Int,
) {
  proved require next.one_in() == steady.one_in(), next.window() <= steady.window() + (now - saved)
  proved require page.size >= steady.save_size(), steady.can_be_restored()
  proved require 0 <= now - saved <= Int.max_value()
  claim succeeds and next.history() == steady.history().dated(now)
  claim every span in 0..=min(next.window(), steady.window()) {
    next.estimate(span) == steady.estimate(span)
      or next.window() < steady.window() and next.has_swarm_in(span)
  } by {
    next.reads_like(steady, old steady, now - saved, span)
  }

  steady.save(edit page, saved)
  next.restore_from(saves.read(page), page, now, proof_only(steady.history()))
  prove next.history() == steady.history().after_silence(now - saved).dated(now)
  prove next.follows(steady, now - saved)  // This is what `reads_like` starts from.
  steady.skip(now - saved)
}

// The last four laws show that power cuts change no estimate. After a cut, a counter is like one
// that skipped the downtime. Two that are alike stay so, and give the same estimates.
pub fn a_cut_is_like_a_skip(
  edit steady: Counter,
  cut: Counter,
  edit next: Counter,
  edit page: [u8],
  saved: Int,
  now: Int,
) {
  proved require steady.is_like(cut), next.window() == cut.window(), next.one_in() == cut.one_in()
  proved require page.size >= cut.save_size(),
    cut.can_be_restored(),
    0 <= now - saved <= Int.max_value()
  claim succeeds and steady.is_like(next)

  proof steady.loses_the_same_bees(cut, now - saved)
  proof steady.history().last_dating_decides(cut.history().now, saved, now - saved)
  steady.skip(now - saved)
  a_save_comes_back(cut, edit next, edit page, saved, now)
}

pub fn a_tick_keeps_them_alike(edit steady: Counter, edit cut: Counter, bee: Bool) {
  proved require steady.is_like(cut)
  claim steady.is_like(cut)

  proof steady.loses_the_same_bees(cut, 1)
  steady.tick(bee)
  cut.tick(bee)
}

pub fn a_skip_keeps_them_alike(edit steady: Counter, edit cut: Counter, ticks: Int) {
  proved require steady.is_like(cut), ticks >= 0
  claim succeeds and steady.is_like(cut)

  proof steady.loses_the_same_bees(cut, ticks)
  steady.skip(ticks)
  cut.skip(ticks)
}

pub proof fn alike_counters_agree(steady: Counter, cut: Counter, span: Int) {
  require steady.is_like(cut), 0 <= span <= steady.window()

  claim steady.estimate(span) == cut.estimate(span)

  steady.has_the_same_counts(cut, span)
}
