// Checks which bytes are refused as blank, damaged or forged.
import beehive { BadSave, Counter, SaveInfo, describe_save }
import ./helpers { after_swarm, forge, forge_swarm, save_of, three_bee_save, with_checks }

fn expect_refused(bytes: [u8], reason: BadSave) {
  var reasons = List<BadSave>(), counter = after_swarm(60, 0.1, bees: 10)
  before = save_of(counter, 0)
  _ = describe_save(bytes) catch e { reasons.push(e) }

  // The clock is earlier too, and some of these have other settings, but neither is the reason.
  counter.restore(bytes, -1) catch BadSave(e) { reasons.push(e) }
  expect reasons == [reason, reason]
  expect save_of(counter, 0) == before
}

test "a save says what it is, whatever follows it" {
  bytes = three_bee_save() + List.filled(each(0, 100), u8(255))
  expect describe_save(bytes) == SaveInfo { window: 60, one_in: 10, reading: 1000 }
}

test "a blank page is refused" {
  expect_refused(List.filled(each(0, 4096), each(u8(0), 255)), :blank)
}

test "a save that's cut short is refused" {
  sound = three_bee_save()
  for size in 1..sound.size { expect_refused(sound[..size], :cut_short) }
}

// With bytes after it, a changed window or error could make the save seem longer.
test "a save with any one byte changed is refused" {
  sound = three_bee_save()
  var bytes = sound + List.filled(each(0, 4000), u8(255))
  for at, byte in sound {
    for other in 0..256 {
      if other == byte { continue }
      bytes[at] = u8(other)
      expect_refused(bytes, if at == 3 { :unknown_version(other) } else { :damaged })
    }

    bytes[at] = byte
  }
}

test "a save that's half written over another is refused" {
  first = each(three_bee_save(), save_of(after_swarm(60, 0.1, bees: 50), 1000))
  second = save_of(after_swarm(60, 0.1, bees: 5), 1002)
  for written in 0..=second.size {
    page = second[..written] + first[written..]
    if page != first and page != second { expect_refused(page, :damaged) }
  }
}

test "settings that no counter has are refused" {
  (window, one_in) = each((0, 1), (-1, 2), (60, 0), (60, 1), (9, 10), (1 << 40, (1 << 32) - 1))
  var bytes = three_bee_save()
  bytes.store_le32(4, u32(one_in))
  bytes.store_le64(8, u64.wrap(window))
  expect_refused(with_checks(bytes), :impossible)
}

test "a header that promises gigabytes is only cut short" {
  var bytes = three_bee_save()
  bytes.store_le32(4, 4_000_000_000)
  bytes.store_le64(8, u64(Int.max_value()))
  expect_refused(with_checks(bytes), :cut_short)
}

fn is_possible(window: Int, bees: Int, recent: u64, ages: [Int]) -> Bool {
  _ = describe_save(forge(window, bees, recent, ages)) catch :impossible { return false }
  true
}

// At 1 in 2, three bees are in three buckets. Four are in buckets of 1, 1 and 2, where the pair has
// two slots, and seven are in buckets of 1, 1, 1, 2 and 2.
test is_possible {
  200, 3, 0, [70, 71, 199]         => true
  200, 3, 0, [70, 70, 199]         => false  // Two bees in one tick.
  200, 3, 0, [71, 70, 199]         => false  // Out of order.
  200, 3, 0, [70, 71, 200]         => false  // Out of the window.
  200, 2, 0, [70, 71, 199]         => false  // An age for no bucket.
  200, 4, 0, [70, 71, 80, 80]      => true
  200, 4, 0, [70, 71, 80, 81]      => false  // Two ages for one bucket.
  200, 7, 0, [70, 71, 72, 80, 82]  => true
  200, 7, 0, [70, 71, 72, 80, 81]  => false  // A pair in one tick.
  200, 2, 0b101, [0, 2]            => true
  200, 2, 0b101, [0, 3]            => false  // The latest ticks have the bee elsewhere.
  200, 2, 0b101, [0, 1]            => false
  200, 2, 0b101, [0, 63]           => false
  200, 2, 0b001, [0, 63]           => true
  200, 2, 0b001, [0, 62]           => false
  200, 1, 0b101, [0]               => false  // A bee that's in the window and in no bucket.
  2, 1, 0b101, [0]                 => true
  200, 7, 0b1111, [0, 1, 2, 3, 64] => true
  200, 7, 0b1111, [0, 1, 2, 3, 63] => false  // The first pair's older bee has no tick.
  200, 0, u64(1) << 63, []         => false
  200, -1, 0, []                   => false
  200, 1_000_000, 0, []            => false
  Int.max_value(), 1, 0, [-1]      => false
}

test "2^62 bees or more are refused, and one fewer isn't" {
  expect describe_save(forge_swarm((1 << 62) - 1)) succeeds
  expect_refused(forge_swarm(each(1 << 62, Int.max_value())), :impossible)
}

// Each change adds a little to a byte of the bees, the latest ticks or the ages, so that many of
// the forgeries are possible ones.
type Changes = List<(u8, Nudge)> where it.size <= 3
type Nudge = Int where -3 <= it <= 3
type Gap = Int where 0 <= it <= 8
type ShortWindow = Int where 1 <= it <= 400

test "a forgery is refused, or gives a counter that works" (
  window: ShortWindow,
  bees: u8,
  gap: Gap,
  changes: Changes,
) {
  var counter = Counter(window, 0.25)
  for _ in 0..bees {
    counter.tick(true)
    counter.skip(gap)
  }

  var bytes = save_of(counter, 0)
  for (place, nudge) in changes {
    at = 24 + Int(place) % (bytes.size - 24)
    bytes[at] = u8.wrap(Int(bytes[at]) + nudge)
  }

  forgery = with_checks(bytes)
  _ = describe_save(forgery) catch :impossible { return }
  counter.restore(forgery, 0)
  expect save_of(counter, 0) == forgery
  for _ in 0..window {
    counter.tick(true)
    expect describe_save(save_of(counter, 0)) succeeds
  }

  for span in 0..=window { expect 0 <= span - counter.estimate(span) <= span / 4 }
}

test "an unsound save's message says what's wrong" {
  expect "{BadSave.blank}" == "there's no save, since the bytes are blank"
  expect "{BadSave.cut_short}" == "the save is cut short"
  expect "{BadSave.damaged}" == "the bytes are damaged, or aren't a save"
  expect "{BadSave.unknown_version(2)}" == "the save has version 2, but only version 1 is known"
  expect "{BadSave.impossible}"
    == "the save has the right check values, but no counter could have written it"
}
