// Saves and restores very large counters, in their own windows and in others, and checks that the
// time goes with the sizes, and not with the bees or the downtime.
import beehive { Counter, describe_save, save_size }

const bees = 20_000_000

// The first two saves take 80 MB and 31 MB, and the last takes 5 KB for the same bees.
const settings: List<(Int, F64)> = [(bees, 0.0), (1 << 40, 3e-6), (Int.max_value(), 0.05)]

// A save's window, the one that it's restored into, and their error.
const changes: List<(Int, Int, F64)> = [
  (1 << 40, 1_000_000, 3e-6),
  (bees, bees + 1000, 1e-7),
  (Int.max_value(), 3600, 0.05),
]

data Differs { window: Int, span: Int }
data TooSlow { window: Int, elapsed: Duration, allowed: Duration }

fn main() {
  for (window, error) in settings { check(window, window, error) }
  for (saved_window, window, error) in changes { check(saved_window, window, error) }
}

fn check(saved_window: Int, window: Int, error: F64) {
  var counter = Counter(saved_window, error), restored = Counter(window, error)
  var page = List.filled(save_size(saved_window, error), u8(255))
  for _ in 0..bees { counter.tick(true) }

  // Other programs can only slow a run down, so the best of several is the nearest to the truth.
  var elapsed = time_round_trip(counter, edit page, edit restored)
  for _ in 0..2 {
    elapsed = min(elapsed, time_round_trip(counter, edit page, edit restored))
  }

  Console.print("window {saved_window} to {window}: {page.size.with_commas()} bytes in {elapsed}")

  // It usually takes under 15 ns a byte, so this allows for a slow and busy machine.
  allowed = 1us * (page.size / 4)
  if elapsed > allowed { fail TooSlow { window, elapsed, allowed } }

  counter.skip(1000)
  for span in 0..=min(bees, window) by 997 {
    if restored.estimate(span) != counter.estimate(span) { fail Differs { window, span } }
  }
}

// The first restore drops every bucket, after the longest downtime that there can be.
fn time_round_trip(counter: Counter, edit page: [u8], edit restored: Counter) -> Duration {
  start = Clock.monotonic()
  counter.save(edit page, Int.min_value())
  restored.restore(page, Int.max_value())
  restored.restore(page, describe_save(page).reading + 1000)
  Clock.monotonic() - start
}
