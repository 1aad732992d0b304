// Compares a counter that keeps losing power with one that never does, and skips the downtime.
import beehive { Counter, describe_save }
import random
import ./helpers { after_swarm, save_of, with_checks }
import ./spells { Spell, random_bits }

// Each spell is followed by a pause, in which the power may be off.
data Pause { units: u8, is_cut: Bool }
type Spells = List<(Spell, Pause)> where it.size <= 12
type ShortWindow = Int where 1 <= it <= 400
type WindowBits = Int where 9 <= it <= 63

// The counter that takes the save has bees of its own, some of which are waiting to be merged.
fn after_cut(counter: Counter, error: F64, reading: Int, downtime: Int) -> Counter {
  var next = after_swarm(counter.window(), error, bees: 150)
  next.restore(save_of(counter, reading), reading + downtime)
  next
}

fn expect_same(cut: Counter, steady: Counter, edit rng: random.Rng) {
  window = steady.window()
  for span in 0..=min(window, 400) { expect cut.estimate(span) == steady.estimate(span) }
  for span in [window, 1 + rng.below(window)] { expect cut.estimate(span) == steady.estimate(span) }

  // A save has every bucket, so this covers the longer spans.
  expect save_of(cut, 0) == save_of(steady, 0)
}

// Each pause is measured in units, so that buckets leave a long window too.
fn expect_cuts_change_nothing(window: Int, error: F64, spells: Spells, unit: Int, seed: i32) {
  var steady = Counter(window, error), cut = Counter(window, error), rng = random.new(seed)
  for (spell, pause) in spells {
    for bee in spell.bits(edit rng) {
      steady.tick(bee)
      cut.tick(bee)
      for span in [window, 1 + rng.below(min(window, 400))] {
        expect cut.estimate(span) == steady.estimate(span)
      }
    }

    silence = pause.units * unit
    steady.skip(silence)
    if pause.is_cut { cut = after_cut(cut, error, seed, silence) } else { cut.skip(silence) }
    expect_same(cut, steady, edit rng)
  }
}

test "power cuts change no estimate in a short window" (
  window: ShortWindow,
  spells: Spells,
  seed: i32,
) {
  expect_cuts_change_nothing(window, each(0.0, 0.05, 0.2, 0.5), spells, unit: 1, seed: seed)
}

test "power cuts change no estimate at any stamp width" (
  bits: WindowBits,
  spells: Spells,
  seed: i32,
) {
  window = each(Int.max_value() >> (63 - bits), 1 << 16, 1 << 32)
  expect_cuts_change_nothing(window, each(0.03, 0.4), spells, unit: window / 300, seed: seed)
}

test "a cut after every tick changes no estimate" {
  (window, error) = each((1, 0.5), (7, 0.5), (63, 0.2), (64, 0.0), (65, 0.34), (200, 0.1))
  var steady = Counter(window, error), cut = Counter(window, error), rng = random.new(window)
  for at, bee in [8, 1, 5].flat_map(eighths => random_bits(200, eighths, edit rng)) {
    steady.tick(bee)
    cut.tick(bee)
    cut = after_cut(cut, error, at, downtime: 0)
    expect_same(cut, steady, edit rng)
  }
}

// Each change adds a little to a byte of the bees, the latest ticks or the ages, so that many of
// the forgeries are possible ones.
type Changes = List<(u8, Nudge)> where it.size <= 3
type Nudge = Int where -3 <= it <= 3
type Gap = Int where 0 <= it <= 8

test "a forgery is refused, or gives a counter that works" (
  window: ShortWindow,
  bees: u8,
  gap: Gap,
  changes: Changes,
) {
  var counter = Counter(window, 0.25)
  for _ in 0..bees {
    counter.tick(true)
    counter.skip(gap)
  }

  var bytes = save_of(counter, 0)
  for (place, nudge) in changes {
    at = 24 + Int(place) % (bytes.size - 24)
    bytes[at] = u8.wrap(Int(bytes[at]) + nudge)
  }

  forgery = with_checks(bytes)
  _ = describe_save(forgery) catch :impossible { return }
  counter.restore(forgery, 0)
  expect save_of(counter, 0) == forgery
  for _ in 0..window {
    counter.tick(true)
    expect describe_save(save_of(counter, 0)) succeeds
  }

  for span in 0..=window { expect 0 <= span - counter.estimate(span) <= span / 4 }
}
