// Restores saves into counters that have another window.
import beehive { BadSpan, Counter, EarlierClock, OtherSettings, SaveInfo, describe_save, save_size }
import random
import sim
import ./helpers {
  after_swarm, error_for, estimates, forge_swarm, is_silent, restored, save_of, three_bee_save,
  three_bees,
}
import ./spells { Spell }

// A week's counter at 5%, with a bee in every third tick.
fn week_save() -> List<u8> {
  var counter = Counter(604_800, 0.05)
  for tick in 1..=200_000 { counter.tick(tick % 3 == 0) }
  save_of(counter, 200_000)
}

test "a day takes a week's save" {
  week = week_save()
  at_once = restored(86_400, 0.05, week, 200_000)
  expect estimates(at_once, [60, 900, 3600, 86_400]) == [20, 306, 1226, 28_778]
  expect at_once.estimate(86_401) fails BadSpan { span: 86_401, window: 86_400 }

  later = restored(86_400, 0.05, week, 200_600)
  expect estimates(later, [602, 603, 3600, 86_400]) == [0, 1, 970, 28_778]
}

test "the next save has the counter's own window and size" {
  week = week_save()
  day = save_of(restored(86_400, 0.05, week, 200_000), 200_000)
  expect (week.size, day.size) == (784, 664)
  expect describe_save(day) == SaveInfo { window: 86_400, one_in: 20, reading: 200_000 }

  again = restored(86_400, 0.05, day, 200_000)
  expect estimates(again, [60, 900, 3600, 86_400]) == [20, 306, 1226, 28_778]
}

test "the counter goes on in its own window" {
  var counter = restored(86_400, 0.05, week_save(), 200_000)
  for _ in 0..100_000 { counter.tick(true) }
  expect 82_080 <= counter.estimate(86_400) <= 86_400
  counter.skip(86_400)
  expect is_silent(counter)
}

test "a week's save replaces what an hour held, though its stamps are narrower" {
  week = week_save()
  var counter = after_swarm(3600, 0.05, bees: 1000)
  counter.restore(week, 200_000)
  expect estimates(counter, [60, 900, 3600]) == [20, 306, 1226]
  counter.restore(week, 203_597)
  expect estimates(counter, [3599, 3600]) == [0, 1]

  // After the longer downtime, a narrow stamp would look new again.
  counter.restore(week, each(203_598, 200_000 + (1 << 16)))
  expect is_silent(counter)
}

test "the downtime takes bees out of the counter's own window" {
  expect estimates(restored(30, 0.1, three_bee_save(), 1028), [28, 30]) == [0, 2]
}

test "a longer window takes a save once the downtime covers the rest of it" {
  expect estimates(restored(100, 0.1, three_bee_save(), 1050), [50, 51, 100]) == [0, 1, 3]
  expect estimates(restored(100, 0.1, three_bee_save(), 1040), [40, 41, 100]) == [0, 1, 3]
}

test "until then it's refused for its settings, after the clock is looked at" {
  (window, reading) = each((61, 1000), (100, 1000), (100, 1039))
  var counter = after_swarm(window, 0.1, bees: 10)
  expect counter.restore(three_bee_save(), reading) fails OtherSettings { window: 60, one_in: 10 }
  expect counter.restore(three_bee_save(), 999) fails EarlierClock { saved: 1000, present: 999 }
  expect counter.estimate(60) == 10
}

// The swarm leaves no trace in the save, so a week that took it would read zero.
test "a swarm that the save has forgotten is never read as silence" {
  var day = after_swarm(86_400, 0.05, bees: 1000)
  day.skip(86_400)
  bytes = save_of(day, 0)
  expect bytes == save_of(Counter(86_400, 0.05), 0)
  expect restored(604_800, 0.05, bytes, each(0, 518_399)) fails OtherSettings {
    window: 86_400,
    one_in: 20,
  }

  expect restored(604_800, 0.05, bytes, 518_400).estimate(604_800) == 0
}

test "the longest window takes a save after any downtime that covers it" {
  window = Int.max_value()
  bytes = save_of(three_bees(), Int.min_value())
  expect restored(window, 0.1, bytes, -62) fails OtherSettings { window: 60, one_in: 10 }
  for (reading, bees) in [(-61, 3), (-2, 1), (-1, 0), (Int.max_value(), 0)] {
    expect restored(window, 0.1, bytes, reading).estimate(window) == bees
  }
}

test "another 1 in k is refused with the save's settings, before the clock is looked at" {
  expect restored(86_400, 0.1, week_save(), each(200_000, 199_999)) fails OtherSettings {
    window: 604_800,
    one_in: 20,
  }
}

test "a window that's shorter than k has another 1 in k" {
  expect restored(9, 0.1, three_bee_save(), 1000) fails OtherSettings { window: 60, one_in: 10 }
  expect restored(10, 0.1, three_bee_save(), 1000).estimate(10) == 3
}

test "an earlier clock and unsound bytes are still refused, and change nothing" {
  var week = week_save(), counter = after_swarm(86_400, 0.05, bees: 10)
  expect counter.restore(week, 199_999) fails EarlierClock { saved: 200_000, present: 199_999 }
  week[week.size - 1] ^= 1
  expect counter.restore(week, 200_000) fails :damaged
  expect counter.estimate(60) == 10
}

// The longer window has merged its oldest four bees, but a window of 42 has no bucket that large.
test "a swarm's oldest bucket is halved if the window has no room for it" {
  long = after_swarm(100, 0.05, bees: 44)
  short = restored(42, 0.05, save_of(long, 0), 0)
  for span in 0..=41 { expect short.estimate(span) == long.estimate(span) }
  expect (short.estimate(42), long.estimate(42)) == (41, 42)
  expect restored(42, 0.05, save_of(short, 0), 0).estimate(42) == 41
}

test "the shortest window at 1 in 2 takes the most bees that a save can have" {
  expect estimates(restored(2, 0.5, forge_swarm((1 << 62) - each(1, 2)), 0), [1, 2]) == [1, 2]
}

test "restoring another window allocates nothing" {
  week = week_save()
  var counter = Counter(3600, 0.05)
  expect sim.bytes_allocated(() => counter.restore(week, 200_600)) == 0
}

// The rest keep changing a counter's window, and compare it with the saved counter and with every
// bee.

// A counter, and the time of each bee that it or an earlier one was given.
data Hive { counter: Counter, one_in: Int, now: Int = 0, times: List<Int> = [] }

fn Hive.tick(edit self, bee: Bool) {
  @counter.tick(bee)
  @now += 1
  if bee { @times.push(@now) }
}

fn Hive.bees_in(self, span: Int) -> Int {
  @times.size - @times.partition_point(time => time <= @now - span)
}

// An estimate or a true count only steps up where a span takes in a bee.
fn Hive.spans(self, window: Int) -> List<Int> {
  edges = @times.last_items(300).flat_map(time => [@now - time, @now - time + 1])
  edges.filter(span => span < window) + [window]
}

fn Hive.expect_close(self, span: Int) {
  (estimate, exact) = (@counter.estimate(span), @bees_in(span))
  expect (estimate - exact).abs() * @one_in <= exact and estimate <= span
}

// The counter that takes the save has bees of its own. If it refuses, the old one carries on.
fn Hive.change_window(edit self, window: Int, downtime: Int) {
  (one_in, error, was) = (@one_in, error_for(@one_in), @counter.window())
  bytes = save_of(@counter, @now)
  @counter.skip(downtime)
  @now += downtime

  var next = after_swarm(window, error, bees: 150)
  if was + downtime < window {
    expect next.restore(bytes, @now) fails OtherSettings { window: was, one_in }
    expect save_of(next, 0) == save_of(after_swarm(window, error, bees: 150), 0)
    return
  }

  next.restore(bytes, @now)
  for span in @spans(min(window, was)) {
    is_swarm = window < was and @bees_in(span) * (one_in + 1) > window * one_in
    expect next.estimate(span) == @counter.estimate(span) or is_swarm
  }

  own = save_of(next, @now)
  expect own.size == save_size(window, error)
  expect describe_save(own) == SaveInfo { window, one_in, reading: @now }
  again = restored(window, error, own, @now)
  @counter = next
  for span in @spans(window) {
    @expect_close(span)
    expect again.estimate(span) == @counter.estimate(span)
  }
}

// Each spell is followed by a change of window.
data Change { window: ShortWindow, downtime: u8 }
type Spells = List<(Spell, Change)> where it.size <= 8
type ShortWindow = Int where 12 <= it <= 300
type OneIn = Int where 2 <= it <= 12

// Windows and downtimes are measured in units. The longer two cross from one width of stamp to the
// next, at 128 units.
test "no change of window puts an estimate out of its error" (
  one_in: OneIn,
  spells: Spells,
  seed: i32,
) {
  unit = each(1, 1 << 9, 1 << 25)
  var hive = Hive { counter: Counter.with_one_in(200 * unit, one_in), one_in }
  var rng = random.new(seed)
  for (spell, change) in spells {
    for bee in spell.bits(edit rng) {
      hive.tick(bee)
      window = hive.counter.window()
      for span in [window, 1 + rng.below(min(window, 300))] { hive.expect_close(span) }
    }

    hive.change_window(change.window * unit, change.downtime * unit)
  }
}

// Only a swarm can leave a bucket that's too large, and which it leaves depends on its length.
test "a swarm fits in every shorter window" {
  set_time_limit(120s)
  (one_in, downtime) = (each(2, 3, 6), each(0, 1))
  var long = Hive { counter: Counter.with_one_in(100, one_in), one_in }
  for _ in 0..56 {
    long.tick(true)
    for window in one_in..=40 {
      var hive = copy long
      hive.change_window(window, downtime)
      for _ in 0..10 {
        hive.tick(true)
        hive.expect_close(window)
      }
    }
  }
}
