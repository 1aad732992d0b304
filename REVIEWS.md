# Reviews

## 2027-01-06, at 47b3600
**No bug found.**

### What was tried
The callers were optimized builds in another project, which got the package by `stet add`.
- 20,000 random counters against a list of every bee's time, in over 800 million checks. They had windows from 1 to 2^63 - 1, including those around 2^16 and 2^32, errors from 0 to a half, swarms, and skips of up to 2^63 - 1. Every estimate was within its error and zero only for an empty span, and a span one tick longer never read less.
- Up to 9 billion ticks with no `skip`, so that 32-bit stamps wrapped twice in a full window.
- The time of a tick, for nine windows, five errors and three kinds of traffic. It was 1 to 31 ns, and didn't grow in step with the window.
- `bytes_needed` at the edges of both settings. For windows below 3,000 and errors down to 1 in 200, a longer window or a finer error never took less.
- README.md's example and sizes, the demo, the apiary benchmark, copying a counter, keeping one in a Map, a release of the importing program, and the tests as JavaScript and as Wasm.

### What the claims permit
- **Memory in step with the window.** With the inbox made as long as the window, a day at 5% took 346,280 bytes, and every claim was still proved. The test of `bytes_needed` caught it. The claim about doubling the window counts sizes of bucket, and not bytes.
- **Counting bees from before a span,** as long as the estimate is within the error. The counter does that, since it counts half of the oldest bucket (see 4 below).

### For the owner to decide
None of these breaks SPEC.md as NOTES.md reads it, so the code is unchanged.
1. **Is a span that ends earlier needed?** Subtracting two estimates, as README.md offers, can read zero for a busy hour. Give `Counter(86_400, 0.05)` a day with a bee in every tick. `estimate(16 * 3600) - estimate(15 * 3600)` is then 0, where 3,600 bees passed, and the day's other hours read from 0 to 4,096. So a chart by the hour would show silences that never happened. For that, a caller has to save `estimate(3600)` every hour. This is the first open question in NOTES.md.
2. **Should `Counter` refuse a size that won't fit?** `Counter(Int.max_value(), 1e-9)` asks for 149 GB, and ended the program with "out of memory" and not a `SetupError`. `Counter(4_000_000_000, 0.0)` was accepted, and would take 17 GB as it filled, where the bits would take 0.5 GB. A caller's only protection is to call `bytes_needed` first. The alternative is a limit on bytes, as a parameter.
3. **Should a negative `skip` be a failure and not a panic?** `skip(-1)` ended the program, and a counter is only in memory, so its counts went too. A caller that writes `skip(now - last)` gets that when its clock is set back. With a failure, it could catch that and go on.
4. **May an estimate be more than the span's ticks?** After the day in 1, `estimate(41_345)` is 43,392, and about half of all spans read over one bee a tick. That's within 5%, but a rate would show as 105%. Capping an estimate at its span could only bring it closer, but it would no longer equal the plain histogram's.
5. **Do short windows have to save memory?** With the `Counter` itself, a minute at 10% takes 460 bytes, where its bits would take 8. A counter is only smaller than the bits from about 5,000 ticks at 5%, or 10,000 at 1%, and with an error of 0 it never is. This bears on the second open question in NOTES.md.
