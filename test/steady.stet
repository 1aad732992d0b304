// Checks that a tick takes constant time on average, by timing the same traffic in a short window
// and in one that's a thousand times as long. Comparing the two leaves out the machine's speed.
import beehive { Counter }

const short_window = 2000
const long_window = 1000 * short_window

// The long window's stamps are twice as wide and may not fit in the cache, which can make its ticks
// two or three times as slow. Work that grew with the slots would make them hundreds of times so.
const max_slowdown = 10

type Precision = exact | fine | rough

// A fine counter has a few sizes of bucket, and like an exact one, slots in step with its window.
fn error_of(precision: Precision, window: Int) -> F64 {
  match precision {
    :exact => 0.0
    :fine => 16.0 / F64(window)
    :rough => 0.05
  }
}

// A bee passes once in `gap` ticks. When an exact counter's window is full, a bucket leaves for
// each bee that comes, which with a gap of 1 is at every tick.
data Load { precision: Precision, gap: Int }

data TooSlow { load: Load, short: Duration, allowed: Duration }

fn main() {
  for precision in Precision.all {
    for gap in [1, 3, 100] { compare_windows(Load { precision, gap }) }
  }
}

fn compare_windows(load: Load) {
  short = best_time(load, short_window, limit: 20s)
  allowed = short * max_slowdown
  long = best_time(load, long_window, limit: allowed)
  Console.print("{load}: {short} in the short window, and {long} in the long one")
  if long > allowed { fail TooSlow { load, short, allowed } }
}

// Other programs can only slow a run down, so the best of several is the nearest to the truth.
fn best_time(load: Load, window: Int, limit: Duration) -> Duration {
  var best = time_ticks(load, window, limit)
  for _ in 0..4 { best = min(best, time_ticks(load, window, limit)) }
  best
}

// Times enough ticks to fill the long window three times, but gives up once it's over the limit.
fn time_ticks(load: Load, window: Int, limit: Duration) -> Duration {
  var counter = Counter(window, error_of(load.precision, window))
  bits = List.filled_by(30_000, at => at % load.gap == 0)
  start = Clock.monotonic()
  for _ in 0..3 * long_window / bits.size {
    for bee in bits { counter.tick(bee) }
    if Clock.monotonic() - start > limit { break }
  }

  elapsed = Clock.monotonic() - start

  // Using the counter keeps its work from being optimized away.
  if counter.estimate(window) == 0 { panic("the bees weren't counted") }
  elapsed
}
