# Notes

## Rules that must always hold
1. For every span up to the window, the estimate is within the error that I chose of the true count, and is no more than the span's ticks. It's zero exactly when the span has no bees.
2. A bee that has left the window never comes back, however long the night and however often the stored timestamps wrap.
3. A counter keeps the window, error and memory that it was made with, even in a swarm, and whatever save it restores. Saving, restoring and asking about a save allocate nothing.
4. At any error above 0, doubling the window adds only about one size of bucket's worth of bytes, apart from the two places where the stamps widen.
5. A tick takes constant time on average, whatever the window. Saving, restoring and asking about a save take time in proportion to the save's size, though a restore's may go with the counter's size too.
6. A refused skip, save or restore changes nothing, in the counter or in the buffer. Saving never changes the counter, or the bytes after the save.
7. No number that I pass to a skip, and no bytes or readings that I restore, can end the program, at once or in the ticks afterward. A counter only panics if its buckets would come within 63 of holding 2^63 bees, which takes centuries at a tick for each nanosecond.
8. A counter that's restored from a save with its own window gives exactly the estimates of one that never lost power and skipped the downtime, for every span, at once and after any later ticks, skips, saves and restores. This stops at 2^62 bees: such a counter still saves, but its save is refused as unsound.
9. A save with any one byte changed is refused, whatever follows it. Other accidental damage gets through about once in 2^32 times at most. Impossible contents are refused even if the check values are right.
10. A save's size depends only on the window and the error. It's never more than the counter allocates, and at most 700 bytes for 86,400 ticks at 5%. Its bytes are the same on every machine.
11. The routine with two pages never writes over a sound save that start-up refused, unless I choose to start empty or a later start-up succeeds. So it also holds saves back before the first start-up, since the pages may have a save that was refused before the restart.
12. A power cut during one of the routine's writes loses only that save, whatever the readings and windows.
13. A wrapper for another language can pass on every failure that the package gives.

## Other rules
These are the ones that aren't in SPEC.md, in README.md or in a page that it links to.
- The time before the first tick counts as silent, so a span may be longer than the counter has been running.
- A bee that passed in the latest tick is in a span of 1, and stays in the window for exactly `window` ticks.
- An error that isn't 1 in a whole number is tightened to the next that is, so 3% is 1 in 34. An error or a k that's finer than 1 in the window is 1 in the window, which is already exact.
- An error of 0 takes a slot for each tick, which is more than the bits themselves would.
- `with_one_in` refuses a k below 2 as the `bad_error` that it stands for, except for 1 in 1 in a window of 1.
- A counter that would need 2^32 or more buckets of one size is refused as `too_precise`. Nothing else limits its memory.
- Whether a counter accepts a save with another window goes by the two windows, the two k and the readings alone, even where the save's latest 63 ticks or its oldest bucket could vouch for a few ticks more. An exact counter's k is its window, so it can't change its window: at an error of 0, a window of 60 refuses the save of a window of 100.
- A forged save whose bees are possible is accepted, even if its oldest bucket is larger than a real counter's could be.
- Starting empty also clears the bees that were counted since a start-up was refused.
- A save that goes to both pages is finished once both have it. After a cut between the two writes, start-up may go by the save before. After one in the second write, it goes by the new save, which is then the only sound one.
- If two sound pages have the same reading, page 0 is the last.
