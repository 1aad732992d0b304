# beehive
Estimates how many bees passed a hive's entrance in the last minute, hour or day, within an error that you choose. You give it one bit for each tick. A day of one-second ticks takes 1,128 bytes at 5%, where the bits themselves would take 10,800.

Add it to your project with `stet add PATH/TO/THIS/FOLDER apiary/beehive`.

```stet
import apiary/beehive { Counter }

fn main() {
  // Spans of up to a day of one-second ticks, within 5%.
  var counter = Counter(window: 86_400, error: 0.05)

  for second in 0..3600 { counter.tick(second % 3 == 0) }  // An hour, with 1,200 bees.
  counter.skip(600)  // Ten silent minutes.

  Console.print("last minute: {counter.estimate(60)}")  // 0
  Console.print("last day: {counter.estimate(86_400)}")  // Within 60 of 1,200.
}
```

| Call | What it does |
|-|-|
| `Counter(window, error)` | Makes a counter, and allocates all of its memory. It fails with a `SetupError` unless the window is at least 1 tick and the error is at least 0 and below 1. |
| `tick(bee)` | Records one tick, and whether a bee passed in it. |
| `skip(ticks)` | Records any number of silent ticks at once. A negative number panics. |
| `estimate(span)` | Estimates the bees in the last `span` ticks. It fails with `BadSpan` unless the span is from 0 to the window. |
| `window()` | Returns the longest span. |
| `bytes_needed(window, error)` | Says how much a counter would allocate, apart from the 152 bytes of the `Counter` itself. |

Every span ends at the latest tick. You can subtract two estimates to get an earlier span, but the result has the error of both.

demo/main.stet counts two days with a swarm, and prints the estimates beside the true counts. Build it with `stet build demo/main.stet -o tmp/demo`, and run `tmp/demo`.

## How it works
It's an exponential histogram. Each bee starts as a bucket of one, and when a size has too many buckets, its two oldest merge into one of twice the size. For an error of 1 in k, there are up to k + 1 buckets of one bee, and about k / 2 of each larger size. An estimate adds up the buckets in the span, but only half of the oldest, which may have begun before it. So counts of up to k are exact.

All that's stored of a bucket is the time of its newest bee, since the number of bees says what size each bucket is (layout.stet). Those stamps lie in one sorted array, in the narrowest of 16, 32 or 64 bits that can count through the window (stamps.stet). The work is done in bulk, in two stages, and neither changes an estimate:
- Ticks are collected as bits in a word, and become stamps up to 63 at a time (batches.stet).
- New stamps wait in an inbox at the array's end, and are merged when it's full (histogram.stet and merging.stet). That takes 128 more slots, or about a sixteenth more in a large counter.

| Window | Error | Buckets | Bytes |
|-:|-:|-:|-:|
| 60 | 10% | 26 | 308 |
| 86,400 | 5% | 154 | 1,128 |
| 86,400 | 1% | 595 | 2,892 |
| 1,000,000,000 | 1% | 1,284 | 5,648 |

All counters share one constant table of 2 KB.

## Speed
These are from one core of an x86-64 server with AVX2.

bench/apiary.stet gives 24 hives a year of ticks each, and asks each for four estimates a minute. That's 757 million ticks and 50 million estimates. It takes 1.6 s a hive at a time, or 2.1 s if every hive is ticked in each second, and the counters allocate 42,784 bytes in all.

bench/main.stet measured under 1 ns for each tick of a silent night, and 1.5 to 4 ns in heavy traffic, with windows from a thousand ticks to ten million. An estimate of a random span took about 35 ns. A batch ends whenever a bucket could leave the window, so with an error of 0, or a window of a few ticks, a tick can take about 20 ns.

## What's proved
- `tick`, `skip` and `estimate` never allocate, and never loop forever.
- `estimate` refuses exactly the spans that are negative or longer than the window.
- The guess for a span's oldest bucket is within 1 in k of the true count, provided that each smaller size has as many buckets as it's meant to keep. The guess is zero only if the buckets hold no bees.
- A time's low 16, 32 or 64 bits give its exact age, however the stamp or the clock wraps, as long as that age fits in the stamp.

## What's only tested
The proofs cover the arithmetic, and not the upkeep of the buckets. So the promise as a whole, that every estimate is within the error and that a span with no bees reads zero, is tested. So are turning the error into k, turning ticks into stamps, working out the buckets from the number of bees, merging them, finding those in a span, and dropping them before their stamps wrap.
- Every span is compared with an exact count after every tick, for all histories of 11 ticks, for swarms and nights in windows of up to 40, and for generated traffic.
- The counter is compared with a plain histogram that has whole timestamps, on generated windows of up to 2^63 - 1 ticks, after every tick of generated traffic, and through two days with a swarm. Their estimates have to be equal.
- test/year.stet runs a year of days, nights, swarms and storms through seven counters, checks some 125,000 estimates from each, and limits the time that it takes.

That a swarm always fits in the slots is tested, and checked at run time: a merge would panic if it left the oldest bucket without a slot. The constant average time of a tick is only measured.
