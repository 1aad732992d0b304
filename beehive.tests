import random
import sim
import ./tests/helpers { after_swarm, error_for, estimates, every_estimate, is_silent, stamp_size }
import ./tests/spells { Spell }

// Each error is a power of two or a whole percentage, so the tests can check it in whole numbers.
table Accuracy | error: F64 | per_thousand: Int {
  exact        | 0.0        | 0
  fine         | 0.03       | 30
  tenth        | 0.1        | 100
  eighth       | 0.125      | 125
  fifth        | 0.2        | 200
  rough        | 0.34       | 340
  half         | 0.5        | 500
  loosest      | 0.99       | 990
}

// Checks every span against the bits themselves, of which the last is the latest.
fn expect_accurate(counter: Counter, bits: [Bool], accuracy: Accuracy) {
  var exact = 0
  for span in 0..=counter.window() {
    if 1 <= span <= bits.size and bits[bits.size - span] { exact += 1 }
    estimate = counter.estimate(span)
    expect (estimate - exact).abs() * 1000 <= exact * accuracy.per_thousand
    expect (estimate == 0) == (exact == 0)
  }
}

// Ticks through the bits, and checks every span after each of them.
fn expect_always_accurate(window: Int, accuracy: Accuracy, bits: [Bool]) {
  var counter = Counter(window, accuracy.error)
  for at, bee in bits {
    counter.tick(bee)
    expect_accurate(counter, bits[..at + 1], accuracy)
  }
}

test "a new counter reads zero" { expect every_estimate(Counter(4, 0.1)) == [0, 0, 0, 0, 0] }

test "estimates, worked by hand" {
  var counter = Counter(12, 0.5)
  for _ in 0..8 { counter.tick(true) }

  // From the newest, the buckets have 1, 1, 2 and 4 bees. Half of the last makes 6, which is more
  // than a span of 5 can hold.
  expect every_estimate(counter) == [0, 1, 2, 3, 3, 5, 6, 6, 6, 6, 6, 6, 6]
}

test "a day's swarm never reads more than one bee a tick" {
  estimates = every_estimate(after_swarm(86_400, 0.05, bees: 86_400))
  for span in [41, 900, 41_345] { expect estimates[span] == span }
  for span, estimate in estimates { expect estimate <= span }
}

test "a day's swarm still reads low where the buckets do" {
  counter = after_swarm(86_400, 0.05, bees: 86_400)
  expect counter.estimate(60) == 58
  expect counter.estimate(3600) == 3584
  expect counter.estimate(86_400) == 84_352
}

// Spans of up to 63 ticks are read from a word of bits, and the whole window from the total.
test "spans on either side of a word and of the window, as the bees leave" {
  var counter = Counter.with_one_in(200, 3)
  for tick in 1..=130 { counter.tick(tick % 4 != 0) }
  for (silence, expected) in [
    (0, [42, 42, 42, 82, 82]),
    (63, [0, 1, 2, 82, 82]),
    (134, [0, 0, 0, 2, 2]),
    (2, [0, 0, 0, 0, 1]),
    (1, [0, 0, 0, 0, 0]),
  ] {
    counter.skip(silence)
    expect estimates(counter, [63, 64, 65, 199, 200]) == expected
  }
}

test "a bee counts for exactly one window, and never again" {
  window = each(1, 2, 3, 15, 16, 17)
  var counter = Counter(window, 0.1)
  counter.tick(true)
  for age in 0..10 * window {
    expect counter.estimate(window) == Int(age < window)
    counter.tick(false)
  }
}

test "every history of 11 ticks is estimated well" {
  window = each(4, 7, 8, 11)
  for history in 0..1 << 11 {
    expect_always_accurate(window, :half, List.filled_by(11, at => (history >> at) & 1 == 1))
  }
}

// A bee in every tick needs the most buckets, and each window cuts the last level at another place.
test "a swarm fits in every small window, and so does the night after it" {
  accuracy = each(Accuracy.all)
  for window in 1..=40 {
    expect_always_accurate(window, accuracy, List.filled_by(5 * window, at => at < 3 * window))
  }
}

type SmallWindow = Int where 1 <= it <= 130
type Spells = List<Spell> where it.size <= 8

fn bits_of(spells: [Spell], seed: Int) -> List<Bool> {
  var rng = random.new(seed)
  spells.flat_map(spell => spell.bits(edit rng))
}

test "any traffic is estimated well" (
  window: SmallWindow,
  accuracy: Accuracy,
  spells: Spells,
  seed: Int,
) {
  expect_always_accurate(window, accuracy, bits_of(spells, seed))
}

test "the clock itself can wrap" {
  var counter = Counter(32, 0.2)
  counter.past = Past(layout_for(32, 0.2), time: u64.max_value() - 40)
  bits = List.filled_by(120, at => at % 5 != 0)
  for at, bee in bits {
    counter.tick(bee)
    expect_accurate(counter, bits[..at + 1], :fifth)
  }
}

test "a window or an error that makes no sense is refused" {
  expect Counter(each(0, -1, Int.min_value()), 0.1) fails :bad_window(_)
  expect Counter(60, each(-0.1, 1.0, 5.0, F64.infinity(), 0.0 / 0.0)) fails :bad_error(_)
  expect Counter(1 << 40, 1e-10) fails :too_precise
}

test "a span outside the window is refused" {
  span = each(-1, 61, Int.max_value())
  expect Counter(60, 0.1).estimate(span) fails BadSpan { span, window: 60 }
}

test "a negative skip is refused, and the counter goes on" {
  ticks = each(-1, Int.min_value())
  var counter = after_swarm(60, 0.1, bees: 3)
  expect counter.skip(ticks) fails BadSkip { ticks }
  expect counter.estimate(1) == 1 and counter.estimate(60) == 3
  expect counter.skip(0) succeeds
  expect counter.estimate(1) == 1 and counter.estimate(60) == 3
  counter.skip(58)
  expect counter.estimate(60) == 2
}

test "a refusal says what's allowed" {
  expect "{SetupError.bad_window(0)}" == "the window has to be at least 1 tick, but it's 0"
  expect "{SetupError.bad_error(5.0)}"
    == "the error has to be at least 0 and below 1 (0.05 is 5%), but it's 5"
  expect "{SetupError.too_precise}" == "such a small error needs 2^32 or more buckets of one size"
  expect "{BadSpan { span: 61, window: 60 }}" == "a span has to be from 0 to 60 ticks, but it's 61"
  expect "{BadSkip { ticks: -1 }}" == "a skip has to be at least 0 ticks, but it's -1"
}

test "skipping is the same as ticking with no bees" (
  window: SmallWindow,
  spells: Spells,
  seed: Int,
  silence: u8,
) {
  var ticked = Counter(window, 0.2)
  for bee in bits_of(spells, seed) { ticked.tick(bee) }
  var skipped = copy ticked
  for _ in 0..silence { ticked.tick(false) }
  skipped.skip(silence)
  for _ in 0..=window {
    expect every_estimate(skipped) == every_estimate(ticked)
    skipped.tick(true)
    ticked.tick(true)
  }
}

// The stamps have 16 bits, so after a multiple of 2^16 ticks a stale one would look new.
test "no night is so long that old bees come back" {
  var counter = Counter(64, 0.2)
  for _ in 0..3 {
    for _ in 0..100 { counter.tick(true) }
    counter.skip(each(64, 65, 128, 1 << 16, 1 << 32, 1 << 62, Int.max_value()))
    expect is_silent(counter)
  }
}

test "the longest window keeps a bee to its last tick" {
  window = Int.max_value()
  var counter = Counter(window, 0.1)
  for _ in 0..3 {
    counter.tick(true)
    counter.skip(window - 1)
    expect counter.estimate(window) == 1 and counter.estimate(window - 1) == 0
  }

  counter.tick(false)
  expect counter.estimate(window) == 0
}

// Each has 128 more slots, for the inbox and those that are spare.
test bytes_needed {
  60, 0.1             => 308   // 26 stamps of 2 bytes
  86_400, 0.05        => 1128  // 154 stamps of 4 bytes
  86_400, 0.01        => 2892  // 595 stamps of 4 bytes
  1_000_000_000, 0.01 => 5648  // 1,284 stamps of 4 bytes
  65_536, 0.05        => 552   // 148 stamps of 2 bytes
  65_537, 0.05        => 1108  // 149 stamps of 4 bytes
}

test "an exact counter's inbox grows with it" { expect bytes_needed(86_400, 0.0) == 367_264 }

test "the longest windows take few bytes" {
  expect bytes_needed(1 << 40, 0.05) == 4320
  expect bytes_needed(1 << 47, 0.05) == 4936
  expect bytes_needed(1 << 48, 0.05) == 5024
  expect bytes_needed(Int.max_value(), 0.05) == 6344
  expect bytes_needed(1 << 47, 0.001) == 166_296
  expect bytes_needed(1 << 48, 0.001) == 170_560
}

// docs/design.md gives these windows, and the 152 bytes of the Counter itself.
test "a counter is smaller than its bits from about 5,000 ticks at 5%, and 10,300 at 1%" {
  (least, error) = each((5000, 0.05), (10_300, 0.01))
  expect bytes_needed(least - 100, error) + 152 > (least - 100) / 8
  for window in least..100_000 { expect bytes_needed(window, error) + 152 <= window / 8 }
}

fn stamps_needed(window: Int, error: F64) -> Int {
  bytes_needed(window, error).ceil_div(stamp_size(window))
}

// This halves a window all the way down, so each run tries long ones and short ones.
test "doubling the window adds about one size of bucket" (shorter: u32) {
  one_in = each(2, 3, 20, 100, 1000, 65_537, 1_000_000, 4_000_000_000)
  error = error_for(one_in)
  var long = each(Int.max_value(), 3 << 61, 1 << 62) - shorter
  while long > 1 {
    short = long.ceil_div(2)

    // The inbox grows by a sixteenth of what the buckets do.
    buckets = min(one_in, long).ceil_div(2) + 1
    added = stamps_needed(long, error) - stamps_needed(short, error)
    expect 0 <= added <= buckets + buckets.ceil_div(16)
    long = short
  }
}

// The claims only know of one array, so this measures all that a counter asks the heap for.
test "a counter allocates only what bytes_needed says" {
  error = each(0.99, 0.05, 0.001, 0.00001)
  for shift in 0..63 {
    window = Int.max_value() >> shift
    expect sim.bytes_allocated(() => { _ = Counter(window, error) }) == bytes_needed(window, error)
  }
}

test "no bucket's slot is spare, since a swarm reaches the deepest" {
  window = each(1, 2, 25, 64, 100, 1000)
  var counter = Counter(window, each(0.5, 0.2, 0.1))
  plan = counter.past.histogram.layout
  var deepest = 0
  for _ in 0..4 * window {
    counter.tick(true)
    bees = counter.past.header(counter.batch, reading: 0).bees
    deepest = max(deepest, plan.depth_of(bees - 1, bees))
  }

  expect deepest == plan.slots - 1
}
