# Notes

## Open questions
None.

## Rules that must always hold
1. For every span up to the window, the estimate is within the error that I chose of the true count.
2. A span with no bees reads zero, and a span with a bee never does.
3. A bee that has left the window never comes back, however long the night and however often the stored timestamps wrap.
4. A counter never needs more memory than it got when it was made, even in a swarm. At any error above 0, doubling the window adds only about one size of bucket's worth of bytes, apart from the two places where the stamps widen.
5. A tick takes constant time on average, whatever the window.
6. No estimate is more than its span's ticks.
7. A refused skip changes nothing, and no number that I pass to a skip can end the program.

## Other rules
- The time before the first tick counts as silent, so a span may be longer than the counter has been running.
- A bee that passed in the latest tick is in a span of 1, and stays in the window for exactly `window` ticks.
- An error of 0 gives exact counts, but takes a slot for each tick, which is more than the bits themselves would.
- An error that isn't 1 in a whole number is tightened to the next that is, so 3% is treated as 1 in 34.
- A counter that would need 2^32 or more buckets of one size is refused as `too_precise`. Nothing else limits its memory, so call `bytes_needed` first if the settings come from outside.
- A counter panics if its buckets would come within 63 of holding 2^63 bees, which takes centuries at a tick for each nanosecond.
