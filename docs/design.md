# How it works
It's an exponential histogram. Each bee starts as a bucket of one, and when a size has too many buckets, its two oldest merge into one of twice the size. For an error of 1 in k, there are up to k + 1 buckets of one bee, and about k / 2 of each larger size. An estimate adds up the buckets in the span, but only half of the oldest, which may have begun before it. So counts of up to k are exact. If the sum is more than the span's ticks, the estimate is the number of ticks.

All that's stored of a bucket is the time of its newest bee, since the number of bees says what size each bucket is (layout.stet). Those stamps lie in one sorted array, in the narrowest of 16, 32 or 64 bits that can count through the window (stamps.stet). The work is done in bulk, in two stages, and neither changes an estimate:
- Ticks are collected as bits in a word, and become stamps up to 63 at a time (batches.stet).
- New stamps wait in an inbox at the array's end, and are merged when it's full (histogram.stet and merging.stet). That takes 128 more slots, or about a sixteenth more in a large counter.

| Window | Error | Buckets | Bytes |
|-:|-:|-:|-:|
| 60 | 10% | 26 | 308 |
| 86,400 | 5% | 154 | 1,128 |
| 86,400 | 1% | 595 | 2,892 |
| 1,000,000,000 | 1% | 1,284 | 5,648 |

Counting the `Counter` itself, a counter is smaller than its window's bits from about 5,000 ticks at 5%, and from about 10,300 at 1%. In a shorter window, keeping the bits takes less. All counters share one constant table of 2 KB. A program that saves or restores also has the constant tables of Stet's CRC-32.

## Speed
These are from one core of an x86-64 server with AVX2.

bench/apiary.stet gives 24 hives a year of ticks each, and asks each for four estimates a minute. That's 757 million ticks and 50 million estimates. It takes 1.6 s a hive at a time, or 2.1 s if every hive is ticked in each second, and the counters allocate 42,784 bytes in all.

bench/main.stet measured under 1 ns for each tick of a silent night, and 1.5 to 4 ns in heavy traffic, with windows from a thousand ticks to ten million. An estimate of a random span took about 35 ns. A batch ends whenever a bucket could leave the window, so with an error of 0, or a window of a few ticks, a tick can take about 20 ns.
