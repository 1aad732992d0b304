// Keeps changing a counter's window, and compares it with the saved counter and with every bee.
import beehive { Counter, OtherSettings, SaveInfo, describe_save, save_size }
import random
import ./helpers { after_swarm, error_for, restored, save_of }
import ./spells { Spell }

// A counter, and the time of each bee that it or an earlier one was given.
data Hive { counter: Counter, one_in: Int, now: Int = 0, times: List<Int> = [] }

fn Hive.tick(edit self, bee: Bool) {
  @counter.tick(bee)
  @now += 1
  if bee { @times.push(@now) }
}

fn Hive.bees_in(self, span: Int) -> Int {
  @times.size - @times.partition_point(time => time <= @now - span)
}

// An estimate or a true count only steps up where a span takes in a bee.
fn Hive.spans(self, window: Int) -> List<Int> {
  edges = @times.last_items(300).flat_map(time => [@now - time, @now - time + 1])
  edges.filter(span => span < window) + [window]
}

fn Hive.expect_close(self, span: Int) {
  (estimate, exact) = (@counter.estimate(span), @bees_in(span))
  expect (estimate - exact).abs() * @one_in <= exact and estimate <= span
}

// The counter that takes the save has bees of its own. If it refuses, the old one carries on.
fn Hive.change_window(edit self, window: Int, downtime: Int) {
  (one_in, error, was) = (@one_in, error_for(@one_in), @counter.window())
  bytes = save_of(@counter, @now)
  @counter.skip(downtime)
  @now += downtime

  var next = after_swarm(window, error, bees: 150)
  if was + downtime < window {
    expect next.restore(bytes, @now) fails OtherSettings { window: was, one_in }
    expect save_of(next, 0) == save_of(after_swarm(window, error, bees: 150), 0)
    return
  }

  next.restore(bytes, @now)
  for span in @spans(min(window, was)) {
    is_swarm = window < was and @bees_in(span) * (one_in + 1) > window * one_in
    expect next.estimate(span) == @counter.estimate(span) or is_swarm
  }

  own = save_of(next, @now)
  expect own.size == save_size(window, error)
  expect describe_save(own) == SaveInfo { window, one_in, reading: @now }
  again = restored(window, error, own, @now)
  @counter = next
  for span in @spans(window) {
    @expect_close(span)
    expect again.estimate(span) == @counter.estimate(span)
  }
}

// Each spell is followed by a change of window.
data Change { window: ShortWindow, downtime: u8 }
type Spells = List<(Spell, Change)> where it.size <= 8
type ShortWindow = Int where 12 <= it <= 300
type OneIn = Int where 2 <= it <= 12

// Windows and downtimes are measured in units. The longer two cross from one width of stamp to the
// next, at 128 units.
test "no change of window puts an estimate out of its error" (
  one_in: OneIn,
  spells: Spells,
  seed: i32,
) {
  unit = each(1, 1 << 9, 1 << 25)
  var hive = Hive { counter: Counter.with_one_in(200 * unit, one_in), one_in }
  var rng = random.new(seed)
  for (spell, change) in spells {
    for bee in spell.bits(edit rng) {
      hive.tick(bee)
      window = hive.counter.window()
      for span in [window, 1 + rng.below(min(window, 300))] { hive.expect_close(span) }
    }

    hive.change_window(change.window * unit, change.downtime * unit)
  }
}

// Only a swarm can leave a bucket that's too large, and which it leaves depends on its length.
test "a swarm fits in every shorter window" {
  set_time_limit(120s)
  (one_in, downtime) = (each(2, 3, 6), each(0, 1))
  var long = Hive { counter: Counter.with_one_in(100, one_in), one_in }
  for _ in 0..56 {
    long.tick(true)
    for window in one_in..=40 {
      var hive = copy long
      hive.change_window(window, downtime)
      for _ in 0..10 {
        hive.tick(true)
        hive.expect_close(window)
      }
    }
  }
}
