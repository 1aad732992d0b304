// Restores saves into counters that have the same window.
import beehive { Counter, EarlierClock, OtherSettings, describe_save }
import random
import sim
import ./helpers {
  after_swarm, estimates, forge_swarm, is_silent, restored, save_of, three_bee_save, three_bees,
}
import ./spells { Spell, random_bits }

test "the ticks between the two readings are silent" {
  bytes = three_bee_save() + List.filled(each(0, 100), u8(255))
  expect estimates(restored(60, 0.1, bytes, 1000), [1, 60]) == [1, 3]
  expect estimates(restored(60, 0.1, bytes, 1058), [58, 60]) == [0, 2]
  expect is_silent(restored(60, 0.1, bytes, each(1060, 66_536)))
}

test "a day's swarm comes back, and the counter goes on" {
  var page = List.filled(700, u8(255))
  after_swarm(86_400, 0.05, bees: 86_400).save(edit page, 86_400)
  at_once = restored(86_400, 0.05, page, 86_400)
  expect estimates(at_once, [60, 900, 3600, 86_400]) == [58, 900, 3584, 84_352]

  var later = restored(86_400, 0.05, page, 87_000)
  expect estimates(later, [600, 601, 3600, 86_400]) == [0, 1, 3072, 84_352]
  for _ in 0..1000 { later.tick(true) }
  expect estimates(later, [60, 3600, 86_400]) == [58, 3048, 85_352]
}

test "an earlier clock is refused, and a restore then replaces what the counter held" {
  var counter = after_swarm(60, 0.1, bees: 10)
  expect counter.restore(three_bee_save(), 999) fails EarlierClock { saved: 1000, present: 999 }
  expect counter.estimate(60) == 10
  counter.restore(three_bee_save(), 1000)
  expect counter.estimate(60) == 3
}

test "the readings can be as far apart as any two Ints" {
  (first, last) = (Int.min_value(), Int.max_value())
  expect is_silent(restored(60, 0.1, save_of(three_bees(), first), last))
  expect restored(60, 0.1, save_of(three_bees(), last), first) fails EarlierClock {
    saved: last,
    present: first,
  }
}

test "the longest window keeps a bee through a downtime that's one tick shorter" {
  window = Int.max_value()
  bytes = save_of(after_swarm(window, 0.1, bees: 1), Int.min_value())
  expect restored(window, 0.1, bytes, -2).estimate(window) == 1
  expect restored(window, 0.1, bytes, each(-1, 0, Int.max_value())).estimate(window) == 0
}

test "another error is refused, before the clock is looked at" {
  var counter = after_swarm(60, 0.05, bees: 10)
  expect counter.restore(three_bee_save(), each(1000, 999)) fails OtherSettings {
    window: 60,
    one_in: 10,
  }

  expect counter.estimate(60) == 10
}

test "errors that are tightened to the same 1 in k are the same" {
  (window, saved, error) = each((86_400, 0.03, 0.0295), (60, 0.001, 0.0), (1, 0.5, 0.0))
  bytes = save_of(after_swarm(window, saved, bees: 1), 0)
  expect restored(window, error, bytes, 0).estimate(window) == 1
}

test "a refusal names the save's settings, or both readings" {
  expect "{OtherSettings { window: 60, one_in: 10 }}"
    == "the save is for other settings: a window of 60 ticks, and an error of 1 in 10"
  expect "{EarlierClock { saved: 1000, present: 999 }}"
    == "the clock reads 999, which is before the save's reading of 1000"
}

test "a counter goes on from the most bees that a save can have" {
  (window, bees) = (Int.max_value(), (1 << 62) - 1)
  var counter = restored(window, 0.5, forge_swarm(bees), 0)
  for _ in 0..1000 { counter.tick(true) }
  expect bees / 2 <= counter.estimate(window) <= bees + 1000
  counter.skip(window)
  expect counter.estimate(window) == 0
}

test "saving, restoring and describing allocate nothing" {
  var counter = after_swarm(86_400, 0.05, bees: 5000), page = List.filled(700, u8(0))
  expect sim.bytes_allocated(() => {
    counter.save(edit page, 0)
    _ = describe_save(page)
    counter.restore(page, 85_000)
  }) == 0
}

// The rest compare a counter that keeps losing power with one that never does, and skips the
// downtime.

// Each spell is followed by a pause, in which the power may be off.
data Pause { units: u8, is_cut: Bool }
type Spells = List<(Spell, Pause)> where it.size <= 12
type ShortWindow = Int where 1 <= it <= 400
type WindowBits = Int where 9 <= it <= 63

// The counter that takes the save has bees of its own, some of which are waiting to be merged.
fn after_cut(counter: Counter, error: F64, reading: Int, downtime: Int) -> Counter {
  var next = after_swarm(counter.window(), error, bees: 150)
  next.restore(save_of(counter, reading), reading + downtime)
  next
}

fn expect_same(cut: Counter, steady: Counter, edit rng: random.Rng) {
  window = steady.window()
  for span in 0..=min(window, 400) { expect cut.estimate(span) == steady.estimate(span) }
  for span in [window, 1 + rng.below(window)] { expect cut.estimate(span) == steady.estimate(span) }

  // A save has every bucket, so this covers the longer spans.
  expect save_of(cut, 0) == save_of(steady, 0)
}

// Each pause is measured in units, so that buckets leave a long window too.
fn expect_cuts_change_nothing(window: Int, error: F64, spells: Spells, unit: Int, seed: i32) {
  var steady = Counter(window, error), cut = Counter(window, error), rng = random.new(seed)
  for (spell, pause) in spells {
    for bee in spell.bits(edit rng) {
      steady.tick(bee)
      cut.tick(bee)
      for span in [window, 1 + rng.below(min(window, 400))] {
        expect cut.estimate(span) == steady.estimate(span)
      }
    }

    silence = pause.units * unit
    steady.skip(silence)
    if pause.is_cut { cut = after_cut(cut, error, seed, silence) } else { cut.skip(silence) }
    expect_same(cut, steady, edit rng)
  }
}

test "power cuts change no estimate in a short window" (
  window: ShortWindow,
  spells: Spells,
  seed: i32,
) {
  expect_cuts_change_nothing(window, each(0.0, 0.05, 0.2, 0.5), spells, unit: 1, seed: seed)
}

test "power cuts change no estimate at any stamp width" (
  bits: WindowBits,
  spells: Spells,
  seed: i32,
) {
  window = each(Int.max_value() >> (63 - bits), 1 << 16, 1 << 32)
  expect_cuts_change_nothing(window, each(0.03, 0.4), spells, unit: window / 300, seed: seed)
}

test "a cut after every tick changes no estimate" {
  (window, error) = each((1, 0.5), (7, 0.5), (63, 0.2), (64, 0.0), (65, 0.34), (200, 0.1))
  var steady = Counter(window, error), cut = Counter(window, error), rng = random.new(window)
  for at, bee in [8, 1, 5].flat_map(eighths => random_bits(200, eighths, edit rng)) {
    steady.tick(bee)
    cut.tick(bee)
    cut = after_cut(cut, error, at, downtime: 0)
    expect_same(cut, steady, edit rng)
  }
}
