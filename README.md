# beehive
Estimates how many bees passed a hive's entrance in the last minute, hour or day, within an error that you choose. You give it one bit for each tick. A day of one-second ticks takes 1,128 bytes at 5%, where the bits themselves would take 10,800.

Add it to your project with `stet add PATH/TO/THIS/FOLDER apiary/beehive`.

```stet
import apiary/beehive { Counter }

fn main() {
  // Spans of up to a day of one-second ticks, within 5%.
  var counter = Counter(window: 86_400, error: 0.05)

  for second in 0..3600 { counter.tick(second % 3 == 0) }  // An hour, with 1,200 bees.
  counter.skip(600)  // Ten silent minutes.

  Console.print("last minute: {counter.estimate(60)}")  // 0
  Console.print("last day: {counter.estimate(86_400)}")  // Within 60 of 1,200.
}
```

| Call | What it does |
|-|-|
| `Counter(window, error)` | Makes a counter, and allocates all of its memory. It fails with a `SetupError` unless the window is at least 1 tick and the error is at least 0 and below 1. |
| `tick(bee)` | Records one tick, and whether a bee passed in it. |
| `skip(ticks)` | Records any number of silent ticks at once. A negative number panics. |
| `estimate(span)` | Estimates the bees in the last `span` ticks. It fails with `BadSpan` unless the span is from 0 to the window. |
| `window()` | Returns the longest span. |
| `bytes_needed(window, error)` | Says how much a counter would allocate, apart from the 152 bytes of the `Counter` itself. |

Every span ends at the latest tick. You can subtract two estimates to get an earlier span, but the result has the error of both.

demo/main.stet counts two days with a swarm, and prints the estimates beside the true counts. Build it with `stet build demo/main.stet -o tmp/demo`, and run `tmp/demo`.

## How it works
It's an exponential histogram. Each bee starts as a bucket of one, and when a size has too many buckets, its two oldest merge into one of twice the size. For an error of 1 in k, there are up to k + 1 buckets of one bee, and about k / 2 of each larger size. An estimate adds up the buckets in the span, but only half of the oldest, which may have begun before it. So counts of up to k are exact.

All that's stored of a bucket is the time of its newest bee, since the number of bees says what size each bucket is (layout.stet). Those stamps lie in one sorted array, in the narrowest of 16, 32 or 64 bits that can count through the window (stamps.stet). The work is done in bulk, in two stages, and neither changes an estimate:
- Ticks are collected as bits in a word, and become stamps up to 63 at a time (batches.stet).
- New stamps wait in an inbox at the array's end, and are merged when it's full (histogram.stet and merging.stet). That takes 128 more slots, or about a sixteenth more in a large counter.

| Window | Error | Buckets | Bytes |
|-:|-:|-:|-:|
| 60 | 10% | 26 | 308 |
| 86,400 | 5% | 154 | 1,128 |
| 86,400 | 1% | 595 | 2,892 |
| 1,000,000,000 | 1% | 1,284 | 5,648 |

All counters share one constant table of 2 KB.

## Speed
These are from one core of an x86-64 server with AVX2.

bench/apiary.stet gives 24 hives a year of ticks each, and asks each for four estimates a minute. That's 757 million ticks and 50 million estimates. It takes 1.6 s a hive at a time, or 2.1 s if every hive is ticked in each second, and the counters allocate 42,784 bytes in all.

bench/main.stet measured under 1 ns for each tick of a silent night, and 1.5 to 4 ns in heavy traffic, with windows from a thousand ticks to ten million. An estimate of a random span took about 35 ns. A batch ends whenever a bucket could leave the window, so with an error of 0, or a window of a few ticks, a tick can take about 20 ns.

## What's proved
These hold for every window and error, after any calls of `tick` and `skip`, and however often the stamps or the clock wrap. The claims are in beehive.stet. They compare the counter with a list of every bee's time (history.stet), which only proofs see. The lemmas are in proofs/.
- Every estimate is within 1 in k of the true count, and a count of up to k is exact. So a bee that has left the window never comes back.
- An estimate is zero exactly when its span has no bees.
- k is strict enough: either k times the error is at least 1, or k is the whole window and every estimate is exact. The product is judged by the sign of a fused multiply-add, which is exact.
- `estimate` refuses exactly the spans that are negative or longer than the window. `Counter` accepts any window of at least 1 with any error from 0 to below 1, provided that the window is at most 4 billion or the error is at least 1e-9.
- `tick`, `skip` and `estimate` never allocate, and never loop forever. A swarm always fits in the array that the counter was made with, whose size is what `bytes_needed` says.
- For the same k, doubling the window adds at most one size of bucket.
- No index or sum can fail. Apart from `skip` of a negative number, there's one panic, for a counter that has been given nearly 2^63 bees. That's the one that `stet add` reports. Running out of memory in `Counter` isn't covered.
- A merge never starts until there's a new bee for every 40 slots.

The compiler can't use all of these proofs to remove its checks, so some still run, though they can't fail.

## What's only tested
- **That a tick takes constant time on average.** The proofs say how seldom a merge comes, but don't count its work or any other. test/steady.stet times exact, fine and rough counters in light and heavy traffic, including buckets that leave at every tick. It fails if a window that's a thousand times as long makes a tick ten times as slow.
- **Which estimate is given,** of those that are within the error. It has to equal that of a plain histogram with whole timestamps. They're compared on generated windows of up to 2^63 - 1 ticks, after every tick of generated traffic, through two days with a swarm, and for counters so fine that their inbox grows.
- **That k is no stricter than it has to be, and that the memory is as small as the table says.**
- **Which settings are refused,** and the messages.

The error is tested as well as proved, against counts of the bits themselves. Every span is checked after every tick, for all histories of 11 ticks, for swarms and nights in windows of up to 40, and for generated traffic. test/year.stet runs a year of days, nights, swarms and storms through seven counters in an optimized build, and checks some 125,000 estimates from each.
