// Saves and restores very large counters, and checks that the time goes with the save's size, and
// not with the bees or the downtime.
import beehive { Counter, describe_save, save_size }

const bees = 20_000_000

// The first two saves take 80 MB and 31 MB, and the last takes 5 KB for the same bees.
const settings: List<(Int, F64)> = [(bees, 0.0), (1 << 40, 3e-6), (Int.max_value(), 0.05)]

data Differs { window: Int, span: Int }
data TooSlow { window: Int, elapsed: Duration, allowed: Duration }

fn main() {
  for (window, error) in settings {
    var counter = Counter(window, error), restored = Counter(window, error)
    var page = List.filled(save_size(window, error), u8(255))
    for _ in 0..bees { counter.tick(true) }

    // Other programs can only slow a run down, so the best of several is the nearest to the truth.
    var elapsed = time_round_trip(counter, edit page, edit restored)
    for _ in 0..2 {
      elapsed = min(elapsed, time_round_trip(counter, edit page, edit restored))
    }

    Console.print("window {window}: {page.size.with_commas()} bytes in {elapsed}")

    // It usually takes under 15 ns a byte, so this allows for a slow and busy machine.
    allowed = 1us * (page.size / 4)
    if elapsed > allowed { fail TooSlow { window, elapsed, allowed } }

    counter.skip(1000)
    for span in 0..=bees by 997 {
      if restored.estimate(span) != counter.estimate(span) { fail Differs { window, span } }
    }
  }
}

// The first restore drops every bucket, after the longest downtime that there can be.
fn time_round_trip(counter: Counter, edit page: [u8], edit restored: Counter) -> Duration {
  start = Clock.monotonic()
  counter.save(edit page, Int.min_value())
  restored.restore(page, Int.max_value())
  restored.restore(page, describe_save(page).reading + 1000)
  Clock.monotonic() - start
}
