// Runs a year of one-second ticks through several counters, and checks them against exact counts.
import beehive { Counter }
import random
import ../demo/traffic { day, hour, minute }

// The stamps of the first three windows wrap every 2^16 ticks, and the third's have no spare
// values. The last has one bit more than fits in a u32, and keeps the whole year.
const settings: List<(Int, Int)> = [
  (minute, 10),
  (4096, 50),
  (1 << 16, 50),
  (day, 20),
  (day, 100),
  (30 * day, 1000),
  (1 << 33, 100),
]

// This is prime, so the checks fall at every time of day and every phase of the merging.
const ticks_between_checks = 1009

data Inaccurate { tick: Int, span: Int, estimate: Int, exact: Int }
data TooSlow { window: Int, elapsed: Duration }

fn main() {
  bits = traffic.invent(days: 365, seed: 2027)

  // totals[n] is the number of bees in the first n ticks.
  var totals: List<u32> = [0]
  for at, bee in bits { totals.push(totals[at] + u32(bee)) }

  for (window, one_in) in settings {
    start = Clock.monotonic()
    worst = worst_error(bits, totals, window, one_in)
    elapsed = Clock.monotonic() - start
    Console.print(
      "window {window}, within 1 in {one_in}: {bits.size.with_commas()} ticks in {elapsed}, at worst {(worst * 100.0).to_fixed(3)}% off"
    )

    // It usually takes under a fifth of a second, so this allows for a slow and busy machine.
    if elapsed > 20s { fail TooSlow { window, elapsed } }
  }
}

// Fails if any estimate that it tries is off by more than one bee in `one_in`.
fn worst_error(bits: [Bool], totals: [u32], window: Int, one_in: Int) -> F64 {
  var counter = Counter(window, 1.0 / F64(one_in))
  var rng = random.new(window), worst = 0.0
  for at, bee in bits {
    counter.tick(bee)
    tick = at + 1
    if tick % ticks_between_checks != 0 { continue }

    for span in [minute, min(hour, window), window, rng.below(min(window, tick) + 1)] {
      exact = Int(totals[tick] - totals[max(tick - span, 0)])
      estimate = counter.estimate(span)
      off = (estimate - exact).abs()
      if off * one_in > exact { fail Inaccurate { tick, span, estimate, exact } }
      if exact > 0 { worst = max(worst, F64(off) / F64(exact)) }
    }
  }

  worst
}
