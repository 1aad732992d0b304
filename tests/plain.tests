// Compares the counter with a plain exponential histogram, written from the spec's words. That has
// one list of buckets and whole timestamps, so nothing in it is packed, cached or wrapped.
import beehive { Counter, SaveInfo, describe_save }
import crc
import random
import ../demo/traffic { day, hour, minute }
import ./helpers { after_swarm, error_for, restored, save_of, stamp_size }
import ./spells { Spell, random_bits }

data Bucket { bees: Int, newest: i128 }

// The oldest bucket is first.
data Plain { window: Int, one_in: Int, now: i128 = 0, buckets: List<Bucket> = [] }

fn Plain.skip(edit self, ticks: Int) {
  @now += ticks
  cutoff = @now - @window
  @buckets.retain(bucket => bucket.newest > cutoff)
}

fn Plain.tick(edit self, bee: Bool) {
  if bee { @add_bee() } else { @skip(1) }
}

fn Plain.add_bee(edit self) {
  @skip(1)
  @buckets.push(Bucket { bees: 1, newest: @now })
  var size = 1
  while @buckets.count(bucket => bucket.bees == size) > @most_of(size) {
    oldest = @buckets.find_where(bucket => bucket.bees == size) else panic("there are too many")
    _ = @buckets.remove(oldest)
    size *= 2
    @buckets[oldest].bees = size
  }
}

fn Plain.most_of(self, size: Int) -> Int {
  if size == 1 { @one_in + 1 } else { @one_in.ceil_div(2) + 1 }
}

fn Plain.estimate(self, span: Int) -> Int {
  inside = @buckets.filter(bucket => bucket.newest > @now - span)
  oldest = inside.first() else return 0
  guess = inside.sum(bucket => bucket.bees) - oldest.bees / 2
  if guess > span { span } else { guess }
}

// A guess only changes where a span takes in another bucket, so this tries both sides of each.
fn expect_same(counter: Counter, plain: Plain) {
  expect counter.estimate(plain.window) == plain.estimate(plain.window)
  for bucket in plain.buckets {
    age = Int(plain.now - bucket.newest)
    for span in [age, age + 1] { expect counter.estimate(span) == plain.estimate(span) }
  }
}

// A silence is measured in 256ths of the window, so that buckets leave a long window too.
type Step = swarm(u8) | pause(u8) | night(u8)
type Steps = List<Step> where it.size <= 24
type WindowBits = Int where 1 <= it <= 63
type OneIn = Int where 2 <= it <= 12

test "it agrees with a plain histogram at every stamp width" (
  bits: WindowBits,
  shorter: u8,
  one_in: OneIn,
  steps: Steps,
) {
  window = max((Int.max_value() >> (63 - bits)) - shorter, 1)
  expect_same_after_each(steps, window, one_in)
}

test "it agrees with a plain histogram where the stamps only just fit" (
  one_in: OneIn,
  steps: Steps,
) {
  expect_same_after_each(steps, each(1 << 16, 1 << 32) + each(0, 1), one_in)
}

test "a swarm leaves a window that uses every value of its stamps" {
  window = each(1 << 16, 1 << 32) + each(0, 1)
  var counter = Counter(window, 0.25), plain = Plain { window, one_in: 4 }
  for _ in 0..3 {
    for at in 0..400 {
      counter.tick(at % 3 != 0)
      plain.tick(at % 3 != 0)
      expect_same(counter, plain)
    }

    counter.skip(window - 410)
    plain.skip(window - 410)
  }
}

fn expect_same_after_each(steps: [Step], window: Int, one_in: Int) {
  var counter = Counter.with_one_in(window, one_in)
  var plain = Plain { window, one_in }
  for step in steps {
    (bees, silence) = match step {
      :swarm(bees) => (Int(bees), 0)
      :pause(ticks) => (1, Int(ticks))
      :night(part) => (1, window / 256 * part)
    }

    for _ in 0..bees {
      counter.tick(true)
      plain.add_bee()
    }

    counter.skip(silence)
    plain.skip(silence)
    expect_same(counter, plain)
  }
}

// Each spell is followed by a skip.
type Spells = List<(Spell, Skipped)> where it.size <= 12
type Skipped = Int where 0 <= it <= 70
type FineOneIn = Int where 2 <= it <= 40
type ShortWindow = Int where 1 <= it <= 600

test "it agrees with a plain histogram after every tick" (
  window: ShortWindow,
  one_in: FineOneIn,
  spells: Spells,
  seed: Int,
) {
  var counter = Counter.with_one_in(window, one_in)
  var plain = Plain { window, one_in }, rng = random.new(seed)
  for (spell, skipped) in spells {
    for bee in spell.bits(edit rng) {
      counter.tick(bee)
      plain.tick(bee)
      for span in [window, rng.below(window + 1)] {
        expect counter.estimate(span) == plain.estimate(span)
      }
    }

    counter.skip(skipped)
    plain.skip(skipped)
    expect_same(counter, plain)
  }
}

test "it agrees with a plain histogram through two days and a swarm" {
  set_time_limit(120s)
  window = each(hour, day, 30 * day)
  (error, one_in) = each((0.05, 20), (0.01, 100))
  var counter = Counter(window, error)
  var plain = Plain { window, one_in }, rng = random.new(window)
  for second, bee in traffic.invent(days: 2, seed: 3) {
    counter.tick(bee)
    plain.tick(bee)
    if second % (7 * minute) != 0 { continue }
    for span in [minute, hour, window, rng.below(window + 1)] {
      expect counter.estimate(span) == plain.estimate(span)
    }
  }
}

// Each of these has over 1,800 slots, so its inbox is larger than the least, and one merge moves
// many rows of stamps. There's one for each width of stamp, and one that's exact.
const fine_settings: List<(Int, Int)> = [(2500, 2500), (9000, 1001), (70_000, 600), (1 << 40, 201)]

test "it agrees with a plain histogram when it's so fine that its inbox grows" {
  set_time_limit(120s)
  (window, one_in) = each(fine_settings)
  var counter = Counter.with_one_in(window, one_in)
  var plain = Plain { window, one_in }, rng = random.new(window)

  // The first swarm overfills the two short windows, and the nights drop buckets from all four.
  for (ticks, eighths) in [(10_000, 8), (3000, 4), (3000, 1), (3000, 7)] {
    for at, bee in random_bits(ticks, eighths, edit rng) {
      counter.tick(bee)
      plain.tick(bee)
      if at % 7 != 0 { continue }
      for span in [window, rng.below(min(window, 20_000) + 1)] {
        expect counter.estimate(span) == plain.estimate(span)
      }
    }

    expect_same(counter, plain)
    counter.skip(window / 3)
    plain.skip(window / 3)
  }
}

// Writes a save as docs/save-format.md describes it. `recent` is the latest 63 ticks.
fn Plain.save(self, size: Size, reading: Int, recent: u64) -> List<u8> {
  var ages = List<u8>()
  width = stamp_size(@window)
  var places_left = @most_of(1), bees = 1
  for bucket in reverse @buckets {
    age = u64(@now - bucket.newest).le_bytes()
    if bucket.bees > bees {
      if places_left == 1 { ages.extend(age[..width]) }
      (places_left, bees) = (@most_of(bucket.bees), bucket.bees)
    }

    ages.extend(age[..width])
    places_left -= 1
  }

  ages.grow_to(size - 48, 0)
  var header = concat(["BEE", [1]])
  header.put_le32(u32(@one_in))
  for n in [@window, reading, @buckets.sum(bucket => bucket.bees)] { header.put_le_i64(n) }
  header.put_le64(recent)
  header.put_le32(crc.crc32(0, ages))
  header.put_le32(crc.crc32(0, header))
  header + ages
}

test "a save has the buckets of a plain histogram" (
  short: ShortWindow,
  one_in: OneIn,
  spells: Spells,
  reading: Int,
) {
  window = short + each(0, 65_000, 1 << 16, 1 << 32)
  var counter = Counter.with_one_in(window, one_in)
  var plain = Plain { window, one_in: min(one_in, window) }
  var rng = random.new(reading), recent = u64(0)
  for (spell, skipped) in spells {
    for bee in spell.bits(edit rng) {
      counter.tick(bee)
      plain.tick(bee)
      recent = (recent * 2 + u64(bee)) & u64(Int.max_value())
    }

    saved = save_of(counter, reading)
    expect saved == plain.save(saved.size, reading, recent)
    expect describe_save(saved) == SaveInfo { window, one_in: plain.one_in, reading }
    silence = skipped * (1 + window / 600)
    counter.skip(silence)
    plain.skip(silence)
    recent = (recent <<% min(silence, 63)) & u64(Int.max_value())
  }
}

// Takes another window. No bucket may be larger than those that a swarm makes in that one.
fn Plain.change_window(edit self, window: Int, downtime: Int) {
  @window = window
  @skip(downtime)
  var swarm = Plain { window, one_in: @one_in }, largest = 1
  for _ in 0..2 * window {
    swarm.add_bee()
    largest = max(largest, swarm.buckets[0].bees)
  }

  if @buckets.size > 0 and @buckets[0].bees > largest { @buckets[0].bees /= 2 }
}

test "it agrees with a plain histogram after a change of window" (
  windows: (ShortWindow, ShortWindow),
  one_in: OneIn,
  spells: Spells,
  seed: i32,
) {
  error = error_for(one_in)
  var (window, other) = (one_in + windows.0 / 3, one_in + windows.1 / 3)
  var counter = Counter(window, error), plain = Plain { window, one_in }, rng = random.new(seed)
  for (spell, skipped) in spells {
    for bee in spell.bits(edit rng) {
      counter.tick(bee)
      plain.tick(bee)
    }

    expect_same(counter, plain)
    downtime = max(other - window, 0) + skipped
    (window, other) = (other, window)
    counter = restored(window, error, save_of(counter, seed), seed + downtime)
    plain.change_window(window, downtime)
    expect_same(counter, plain)
  }
}

// Generated traffic is seldom thick enough to leave a bucket that's too large.
test "it agrees with a plain histogram after a swarm's window is shortened" {
  (one_in, window, bees) = (each(2, 3), each(3..=20), each(24..40))
  error = error_for(one_in)
  var counter = restored(window, error, save_of(after_swarm(100, error, bees), 0), 0)
  var plain = Plain { window: 100, one_in }
  for _ in 0..bees { plain.add_bee() }
  plain.change_window(window, downtime: 0)
  for _ in 0..window {
    expect_same(counter, plain)
    counter.tick(true)
    plain.add_bee()
  }
}
