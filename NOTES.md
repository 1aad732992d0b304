# Notes

## Open questions
1. Should starting empty keep the bees that were counted since a start-up was refused? The ticket says that a start-up that succeeds replaces them, and doesn't say for this. Today it's taken at its word, so the counter reads zero afterward, as it does after a start-up with no sound page. The other choice is to give up only the refused save.

## Rules that must always hold
1. For every span up to the window, the estimate is within the error that I chose of the true count.
2. A span with no bees reads zero, and a span with a bee never does.
3. A bee that has left the window never comes back, however long the night and however often the stored timestamps wrap.
4. A counter never needs more memory than it got when it was made, even in a swarm. At any error above 0, doubling the window adds only about one size of bucket's worth of bytes, apart from the two places where the stamps widen.
5. A tick takes constant time on average, whatever the window.
6. No estimate is more than its span's ticks.
7. A refused skip changes nothing, and no number that I pass to a skip can end the program.
8. A counter that's restored from a save with its own window gives exactly the estimates of one that never lost power and skipped the downtime, for every span, at once and after any later ticks, skips, saves and restores.
9. A refused save or restore changes nothing, in the counter or in the buffer. Saving never changes the counter, or the bytes after the save.
10. No bytes and no readings can end the program, during a restore or in the ticks after it.
11. A save with any one byte changed is refused, whatever follows it. Other accidental damage gets through about once in 2^32 times at most. Impossible contents are refused even if the check values are right.
12. A save's size depends only on the window and the error. It's never more than the counter allocates, and at most 700 bytes for 86,400 ticks at 5%. Its bytes are the same on every machine.
13. Saving, restoring and asking about a save allocate nothing, and take time in proportion to the save's size. A restore's may go with the counter's size too.
14. A restore never changes a counter's window, error or memory.
15. The routine with two pages never writes over a sound save that start-up refused, unless I choose to start empty or a later start-up succeeds.
16. A power cut during one of the routine's writes loses only that save, whatever the readings and windows.
17. A wrapper for another language can pass on every failure that the package gives.

## Other rules
- The time before the first tick counts as silent, so a span may be longer than the counter has been running.
- A bee that passed in the latest tick is in a span of 1, and stays in the window for exactly `window` ticks.
- An error of 0 gives exact counts, but takes a slot for each tick, which is more than the bits themselves would.
- An error that isn't 1 in a whole number is tightened to the next that is, so 3% is treated as 1 in 34.
- `with_one_in` tightens no k, but one above the window is 1 in the window. A k below 2 is refused as the `bad_error` that it stands for, except for 1 in 1 in a window of 1.
- A counter that would need 2^32 or more buckets of one size is refused as `too_precise`. Nothing else limits its memory, so call `bytes_needed` first if the settings come from outside.
- A counter panics if its buckets would come within 63 of holding 2^63 bees, which takes centuries at a tick for each nanosecond.
- A restore gives the first refusal that applies: unsound bytes, then another 1 in k, then a clock that's earlier than the save's, and then a window that the save and the downtime don't cover.
- Whether a longer window is covered goes by the windows and the readings alone, even where a save's latest 63 ticks or its oldest bucket could vouch for a few ticks more.
- Just after a restore from another window, each span that fits in both reads what the saved counter would have after skipping the downtime. But a shorter window may keep only the newer half of a swarm's oldest bucket, and then reads less: 41 and not 42, in a window of 42 at 5%. After later ticks, it needn't match any other counter digit for digit.
- A forged save whose bees are possible is accepted, even if its oldest bucket is larger than a real counter's could be.
- A counter with 2^62 bees or more still saves, and that save is refused as unsound, so rule 8 stops there.
- An error finer than 1 in the window is 1 in the window, which is already exact. So a counter with window 60 and error 0 accepts a save with window 60 and error 0.001, which says that it's 1 in 60. It refuses one with window 100 and error 0, which is 1 in 100, so an exact counter can't change its window.
- The routine's saves are also held back before the first start-up, since the pages may have a save that was refused before the restart.
- A save that goes to both pages is finished once both have it. After a cut between the two writes, start-up may go by the save before. After one in the second write, it goes by the new save, which is then the only sound one.
- If two sound pages have the same reading, page 0 is the last.
