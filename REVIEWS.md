# Reviews

## 2027-01-06, at 47b3600
**No bug found.**

### What was tried
The callers were optimized builds in another project, which got the package by `stet add`.
- 20,000 random counters against a list of every bee's time, in over 800 million checks. They had windows from 1 to 2^63 - 1, including those around 2^16 and 2^32, errors from 0 to a half, swarms, and skips of up to 2^63 - 1. Every estimate was within its error and zero only for an empty span, and a span one tick longer never read less.
- Up to 9 billion ticks with no `skip`, so that 32-bit stamps wrapped twice in a full window.
- The time of a tick, for nine windows, five errors and three kinds of traffic. It was 1 to 31 ns, and didn't grow in step with the window.
- `bytes_needed` at the edges of both settings. For windows below 3,000 and errors down to 1 in 200, a longer window or a finer error never took less.
- README.md's example and sizes, the demo, the apiary benchmark, copying a counter, keeping one in a Map, a release of the importing program, and the tests as JavaScript and as Wasm.

### What the claims permit
- **Memory in step with the window.** With the inbox made as long as the window, a day at 5% took 346,280 bytes, and every claim was still proved. The test of `bytes_needed` caught it. The claim about doubling the window counts sizes of bucket, and not bytes.
- **Counting bees from before a span,** as long as the estimate is within the error. The counter does that, since it counts half of the oldest bucket (see 4 below).

### For the owner to decide
None of these breaks SPEC.md as NOTES.md reads it, so the code is unchanged.
1. **Is a span that ends earlier needed?** Subtracting two estimates, as README.md offers, can read zero for a busy hour. Give `Counter(86_400, 0.05)` a day with a bee in every tick. `estimate(16 * 3600) - estimate(15 * 3600)` is then 0, where 3,600 bees passed, and the day's other hours read from 0 to 4,096. So a chart by the hour would show silences that never happened. For that, a caller has to save `estimate(3600)` every hour. This is the first open question in NOTES.md.
2. **Should `Counter` refuse a size that won't fit?** `Counter(Int.max_value(), 1e-9)` asks for 149 GB, and ended the program with "out of memory" and not a `SetupError`. `Counter(4_000_000_000, 0.0)` was accepted, and would take 17 GB as it filled, where the bits would take 0.5 GB. A caller's only protection is to call `bytes_needed` first. The alternative is a limit on bytes, as a parameter.
3. **Should a negative `skip` be a failure and not a panic?** `skip(-1)` ended the program, and a counter is only in memory, so its counts went too. A caller that writes `skip(now - last)` gets that when its clock is set back. With a failure, it could catch that and go on.
4. **May an estimate be more than the span's ticks?** After the day in 1, `estimate(41_345)` is 43,392, and about half of all spans read over one bee a tick. That's within 5%, but a rate would show as 105%. Capping an estimate at its span could only bring it closer, but it would no longer equal the plain histogram's.
5. **Do short windows have to save memory?** With the `Counter` itself, a minute at 10% takes 460 bytes, where its bits would take 8. A counter is only smaller than the bits from about 5,000 ticks at 5%, or 10,000 at 1%, and with an error of 0 it never is. This bears on the second open question in NOTES.md.

## 2027-01-07, at e3b6a15
**No bug found.** This review is mostly of saves and of changing the window, which are new since the last one.

### What was tried
The callers were optimized builds, and aren't committed.
- 23,000 random hives against a list of every bee's time, through 200,000 accepted restores and 120,000 refused ones, in 50 million estimates. They had windows from k to 2^63 - 1, including those around 2^16 and 2^32, k from 2 to 130, swarms, readings at both ends of an Int, and downtimes of up to 2^64 - 1 or within a tick of covering the window. Every estimate was within its error, and a longer span never read less. Each restore read as the saved counter did, apart from 63 swarms as in 4 below.
- Each of those saves cut short, with a byte changed, and at an earlier reading. All were refused, and left the counter as it was.
- A reader of saves in Python, written from README.md's description. It gave the counter's estimates, and agreed on which of 1.3 million forged saves are impossible. After taking a forgery, a counter still ticked and wrote sound saves.
- README.md's routine with two pages, changing from a week to a day and back, and the other way around.
- Saves of up to 14 MB into other windows, which took under 30 ms, and the ticks after them, which took 2 to 13 ns. The tests also pass as JavaScript and as Wasm.

### What the claims permit
- **Any wrong answer that comes from a refused or stale save.** The true count only has the bees that the counter was given, or that the save it took was (1 and 2 below).
- **A k that's up to 2 more than the error needs.** Since k decides which saves are accepted, only the tests keep a later version from refusing today's saves.

### For the owner to decide
None of these breaks README.md or NOTES.md, so the code is unchanged. The hives in 1 and 2 are at 5%, with a bee in every third tick.
1. **May a longer window lose all the counts?** Save a day's counter, and start up as a week's. Both pages are refused, so the last hour reads 0 and not about 1,200, and the next two saves go over them. That's so even if the hive had only run for an hour, and the save had forgotten nothing. Trying a day for two minutes and then going back to a week loses everything too. This is the first open question in NOTES.md. The alternative is to take the save, and refuse the spans that it can't vouch for until they're covered.
2. **Should the routine go by the readings alone, when its two pages have different windows?** It can then restore the page that knows less, and its next save can go over the other.
   - Run as a week, then as a day for one daily save, and then as a week again. The newer page is refused, which is logged, and the older is restored. The last day reads 0, though the newer page has its 28,800 bees. Falling back was settled before a page could have another window.
   - Run as a day, then as a week for a minute and one save, and then as a day again. The week's nearly empty save is restored, with nothing logged. The last day reads 20, though the other page has the whole day.
3. **Should a counter be easier to make from a save's `one_in`?** A save at 3% says that it's 1 in 34, but `Counter(86_400, 1.0 / 34.0)` refuses it with OtherSettings. That float is a hair under 1/34, so the counter is 1 in 35. The same goes for 60 of the k from 2 to 100, though not for 10, 20, 50 or 100. A test shows that it's meant, but README.md doesn't warn of it, and no call returns a counter's k. `1.0001 / F64(k)` works for those.
4. **May a swarm read less after a change to a shorter window?** The ticket asks for the same reading. Give `Counter(604_800, 0.1)` 147,456 ticks that each have a bee, and restore its save at once into `Counter(86_400, 0.1)`. The last day then reads 86,016, where the saved counter read 86,400, which is the true count. At an error of a half, the gap reached 5%. It didn't turn up at 5%, 2% or 1%, in nine usual windows from a minute to a day. This is the second open question in NOTES.md.
5. **Should an exact counter keep its counts when its window is shortened?** `Counter(60, 0.0)` refuses the save of `Counter(3600, 0.0)`, since that's 1 in 3,600 and not 1 in 60. So at an error of 0, every change of window loses the counts, though the save has all that a shorter one needs. The ticket's rule about 1 in k asks for that.

## 2027-01-07, at 4b9af17
**No bug found.** The code is the same as at the last review, so this one looked elsewhere: at other builds, other callers, flash that fails in other ways, and clocks that go wrong.

### What was tried
The callers were in another project, which got the package by `stet add`, and aren't committed.
- 3,000 random hives against every bee's time, in 3.6 million estimates and 20,000 restores. They had k up to 6,000, saves at unaligned addresses, and readings that cross 0, 2^32 and 2^53. Every estimate was within its error. The estimates and the saves' checksums were the same in a plain build, a release, `--dev`, `--min`, `--no-avx512` and WASI, and for the first 300 hives in JavaScript. Valgrind found nothing in the first 200. The caller builds for ARM64 and RISC-V, but wasn't run there.
- README.md's routine through 200,000 power cuts, many of them one after another. A page was half erased, written from its end, written in scattered blocks, or written over without an erase. The counter always came back as the newest whole save, after skipping the downtime.
- All 14 million ways to flip two bits of one day's save. Each was refused.
- Eight patterns of ticks, skips and estimates that were chosen to be slow, such as a skip after every bee, in windows from 100 to 30 million and at seven errors. A step took 2 to 34 ns. That's only the average: with a window of 100 million and an error of 0, one tick took 65 ms.
- Catching and matching a restore's failures as README.md says, the messages, odd settings such as NaN and -0.0, copies of a counter in 16 tasks, `stet prove deps`, a wrapper for Python, the demos and the benchmarks.

### What the claims permit
- **Any downtime that the two readings imply.** The claims trust the clock, so a wrong reading gives wrong counts without breaking one (1 and 2 below).

### For the owner to decide
None of these breaks README.md or NOTES.md, so the code is unchanged. The hives in 1 and 2 are a day's at 5%, with a bee in every third tick, and use README.md's routine to save each minute.
1. **Should a clock that's wrong at start-up cost the whole day?** Both pages are then refused as `EarlierClock`, which is logged, and the next two saves go over them.
   - Save last at 1,800,086,400, and start up at 0, before the clock has been set. Two minutes later, restart with the right time. The last day reads 0 and not about 28,700, though both pages were sound at the first start. The routine could hold off saving, and try again once the clock is set.
   - Start up 61 ticks before the last save's reading, and the last day reads 0. At 60 ticks before, it reads 27,756.
   - Save last at 2^32 - 10 by a 32-bit clock, and start up 30 ticks later, when it reads 20. The last day reads 0. README.md's "however often the stamps or the clock wrap" is about the counter's own clock, but could be taken to cover this.
2. **Should the routine number its saves, and not order them by their readings?** Save at 86,400, set the clock back an hour, and save a minute later at 82,860. Then lose power for an hour, and start up at 86,460. The earlier save has the higher reading, so it's restored with nothing logged. The last hour reads 1,184 and the last 15 minutes read 280, where the later save gives 0 for both. NOTES.md's falling back only helps until the clock passes the old reading. The risk lasts from the first save after the clock is set back to the second.
3. **Does the counter have to run in firmware with no heap?** SPEC.md's device has little memory, but `stet build --lib c --freestanding` refuses a wrapper of the package, "because it allocates". `Counter` makes its own array, and a caller can't give it one.
4. **Should a caller be able to say `must not panic`?** `stet prove` refuses a file with that line for calling `Counter` or `estimate`, as well as `tick`, since their checks still run. A `claim never panics` on a caller of `estimate` is proved.
5. **Should a wrapper for another language be able to pass `BadSave` on?** An `export fn` that says `fails beehive.BadSave` is refused for Python, as having a type that's "in a private module". The package's other failures can be exported. A wrapper that catches it and fails with a type of its own works.
