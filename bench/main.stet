// Times a counter on 50 million ticks of each kind of traffic, with short and long windows.
import beehive { Counter }
import random

const ticks = 50_000_000
const queries = 1_000_000

fn main() {
  for (name, chance) in [("night", 0.0), ("coin flips", 0.5), ("swarm", 1.0)] {
    var rng = random.new(1)
    bits = List.filled_by(ticks, _ => rng.chance(chance))
    for window in [1000, 86_400, 10_000_000] { time_counter(name, bits, window) }
  }
}

fn time_counter(name: Str, bits: [Bool], window: Int) {
  var counter = Counter(window, 0.01)
  start = Clock.monotonic()
  for bee in bits { counter.tick(bee) }
  ticked = Clock.monotonic()

  // The total is printed so that the work can't be optimized away.
  var rng = random.new(2), total = 0
  for _ in 0..queries { total += counter.estimate(rng.below(window + 1)) }
  per_query = nanoseconds(Clock.monotonic() - ticked, queries)
  per_tick = nanoseconds(ticked - start, bits.size)
  Console.print(
    "{name}, window {window}: {per_tick} a tick, {per_query} an estimate (total {total})"
  )
}

fn nanoseconds(elapsed: Duration, calls: Int) -> Text {
  "{(elapsed.float_seconds() * 1e9 / F64(calls)).to_fixed(1)} ns"
}
