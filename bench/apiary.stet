// Times a year of one-second ticks for 24 hives, each of which is asked four questions a minute.
import beehive { Counter, bytes_needed }
import random
import ../demo/traffic { day, hour, minute }

const days = 365
const hives = 24

fn main() {
  year = traffic.invent(days, seed: 2027)
  time("a hive at a time", () => one_by_one(year))
  time("all hives in each second", () => side_by_side(year))

  var bytes = 0
  for hive in 0..hives { bytes += bytes_needed(window_of(hive), error_of(hive)) }
  Console.print("{bytes.with_commas()} bytes")
}

fn window_of(hive: Size) -> Int { [hour, day, 30 * day][hive / 8] }
fn error_of(hive: Size) -> F64 { [0.05, 0.01][hive / 4 % 2] }

// Inventing traffic takes longer than counting it, so the hives share one year, and each of them
// starts on another day.
fn traffic_of(year: [Bool], hive: Size, date: Size) -> [Bool] {
  midnight = (date + 13 * hive) % days * day
  year[midnight..midnight + day]
}

// Replays each hive's year in turn, as from a log.
fn one_by_one(year: [Bool]) -> Int {
  var total = 0
  for hive in 0..hives {
    var counter = Counter(window_of(hive), error_of(hive)), rng = random.new(hive)
    for date in 0..days {
      bits = traffic_of(year, hive, date)
      for start in 0..day by minute {
        for bee in bits[start..start + minute] { counter.tick(bee) }
        total += ask(counter, edit rng)
      }
    }
  }

  total
}

// Ticks every hive in each second, as a live apiary would.
fn side_by_side(year: [Bool]) -> Int {
  var counters = List.filled_by(hives, hive => Counter(window_of(hive), error_of(hive)))
  var rngs = List.filled_by(hives, hive => random.new(hive)), total = 0
  for date in 0..days {
    bits = List.filled_by(hives, hive => traffic_of(year, hive, date))
    for second in 0..day {
      for hive, edit counter in counters { counter.tick(bits[hive][second]) }
      if second % minute != minute - 1 { continue }
      for hive, counter in counters { total += ask(counter, edit rngs[hive]) }
    }
  }

  total
}

fn ask(counter: Counter, edit rng: random.Rng) -> Int {
  window = counter.window()
  counter.estimate(minute)
    + counter.estimate(hour)
    + counter.estimate(window)
    + counter.estimate(1 + rng.below(window))
}

// The times go to the log, so that two builds with the same answers print the same.
fn time<E>(name: Str, run: fn() -> Int fails E) {
  start = Clock.monotonic()
  total = run()
  Log.line("{name}: {Clock.monotonic() - start}")
  Console.print("{name}: the estimates add up to {total.with_commas()}")
}
