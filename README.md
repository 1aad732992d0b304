# beehive
Estimates how many bees passed a hive's entrance in the last minute, hour or day, within an error that you choose. You give it one bit for each tick. A day of one-second ticks takes 448 bytes at 5%, where the bits themselves would take 10,800.

Add it to your project with `stet add PATH/TO/THIS/FOLDER apiary/beehive`.

```stet
import apiary/beehive { Counter }

fn main() {
  // Spans of up to a day of one-second ticks, within 5%.
  var counter = Counter(window: 86_400, error: 0.05)

  for second in 0..3600 { counter.tick(second % 3 == 0) }  // An hour, with 1,200 bees.
  counter.skip(600)  // Ten silent minutes.

  Console.print("last minute: {counter.estimate(60)}")  // 0
  Console.print("last day: {counter.estimate(86_400)}")  // Within 60 of 1,200.
}
```

| Call | What it does |
|-|-|
| `Counter(window, error)` | Makes a counter, and allocates all of its memory. It fails with a `SetupError` unless the window is at least 1 tick and the error is at least 0 and below 1. |
| `tick(bee)` | Records one tick, and whether a bee passed in it. |
| `skip(ticks)` | Records any number of silent ticks at once. A negative number panics. |
| `estimate(span)` | Estimates the bees in the last `span` ticks. It fails with `BadSpan` unless the span is from 0 to the window. |
| `window()` | Returns the longest span. |
| `bytes_needed(window, error)` | Says how much a counter would allocate, apart from the few words of the `Counter` itself. |

Every span ends at the latest tick. You can subtract two estimates to get an earlier span, but the result has the error of both.

demo/main.stet counts two days with a swarm, and prints the estimates beside the true counts. Build it with `stet build demo/main.stet -o tmp/demo`, and run `tmp/demo`.

## How it works
It's an exponential histogram. Each bee starts as a bucket of one, and when a size has too many buckets, its two oldest merge into one of twice the size. For an error of 1 in k, there are up to k + 1 buckets of one bee, and about k / 2 of each larger size. An estimate adds up the buckets in the span, but only half of the oldest, which may have begun before it. So counts of up to k are exact.

Each size has a ring of slots. A slot holds only the time of the bucket's newest bee, in just enough bits to count through the window (17 for a day), with no gaps between slots.

| Window | Error | Buckets | Bytes |
|-:|-:|-:|-:|
| 60 | 10% | 26 | 64 |
| 86,400 | 5% | 154 | 448 |
| 86,400 | 1% | 595 | 1,360 |
| 1,000,000,000 | 1% | 1,284 | 5,024 |

On an x86-64 server, bench/main.stet measured about 1 ns for each tick of a silent night, and 11 to 17 ns in heavy traffic, with windows from a thousand ticks to ten million. An estimate took 100 to 200 ns. A simulated year of 31.5 million ticks takes about 0.2 s.

## What's proved
- `tick`, `skip` and `estimate` never allocate, and never loop forever.
- `estimate` refuses exactly the spans that are negative or longer than the window.
- The guess for a span's oldest bucket is within 1 in k of the true count, provided that each smaller size has as many buckets as it's meant to keep. The guess is zero only if the buckets hold no bees.
- A timestamp that's packed into a pair of words reads back as its low bits. Those give its exact age, however the stamp or the clock wraps, as long as that age fits in the stamp.

## What's only tested
The proofs cover the arithmetic, and not the upkeep of the buckets. So the promise as a whole, that every estimate is within the error and that a span with no bees reads zero, is tested. So are turning the error into k, keeping enough buckets, finding those in a span, dropping them before their stamps wrap, and leaving a slot's neighbors alone.
- Every span is compared with an exact count after every tick, for all histories of 11 ticks, for swarms and nights in windows of up to 40, and for generated traffic.
- The counter is compared with a plain histogram that has whole timestamps, on generated windows of up to 2^63 - 1 ticks.
- test/year.stet runs a year of days, nights, swarms and storms through six counters, checks some 125,000 estimates from each, and limits the time that it takes.

That a swarm always fits in the slots is tested, and checked at run time: a counter would panic before it gave an answer with a bucket missing. The constant average time of a tick is only measured.
