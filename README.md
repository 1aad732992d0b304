# beehive
Estimates how many bees passed a hive's entrance in the last minute, hour or day, within an error that you choose. You give it one bit for each tick. A day of one-second ticks takes 1,128 bytes at 5%, where the bits themselves would take 10,800.

Add it to your project with `stet add PATH/TO/THIS/FOLDER apiary/beehive`.

```stet
import apiary/beehive { Counter }

fn main() {
  // Spans of up to a day of one-second ticks, within 5%.
  var counter = Counter(window: 86_400, error: 0.05)

  for second in 0..3600 { counter.tick(second % 3 == 0) }  // An hour, with 1,200 bees.
  counter.skip(600)  // Ten silent minutes.

  Console.print("last minute: {counter.estimate(60)}")  // 0
  Console.print("last day: {counter.estimate(86_400)}")  // Within 60 of 1,200.
}
```

| Call | What it does |
|-|-|
| `Counter(window, error)` | Makes a counter, and allocates all of its memory. It fails with a `SetupError` unless the window is at least 1 tick and the error is at least 0 and below 1. |
| `Counter.with_one_in(window, one_in)` | Makes a counter with an error of exactly 1 in `one_in`, [as a save gives it](docs/power-cuts.md#which-saves-a-counter-accepts). |
| `tick(bee)` | Records one tick, and whether a bee passed in it. |
| `skip(ticks)` | Records any number of silent ticks at once. It fails with `BadSkip` if the number is negative, as when a clock was set back, and the counter is left as it was. |
| `estimate(span)` | Estimates the bees in the last `span` ticks. It fails with `BadSpan` unless the span is from 0 to the window. |
| `window()` | Returns the longest span. |
| `bytes_needed(window, error)` | Says how much a counter would allocate, apart from the 152 bytes of the `Counter` itself. |
| `save(edit buffer, reading)` | Writes a save at the buffer's start. If there's no room, it fails with `ShortBuffer`, which says how many bytes it needs, and writes nothing. |
| `restore(bytes, reading)` | Replaces all that the counter holds with a save, and counts the ticks since then as silent. The save may have [another window](docs/power-cuts.md#which-saves-a-counter-accepts). If it's refused, the counter is left as it was. |
| `describe_save(bytes)` | Returns a save's `window`, `one_in` and `reading`, without a counter. It fails with `BadSave` if the bytes are unsound. |
| `save_size(window, error)` | Says how many bytes a save takes: 664 for a day at 5%, and always less than `bytes_needed`. |

A wrapper for another language can pass on any of these failures, as in `export fn saved_reading(bytes: [u8]) -> Int fails BadSave`.

Every span ends at the latest tick. You can subtract two estimates to get an earlier span, but the result has the error of both, which can be more than its whole count: at 5%, a busy hour 15 hours ago can read zero. For counts by the hour, save an estimate of the last hour as each one ends.

demo/main.stet counts two days with a swarm, and prints the estimates beside the true counts. Build it with `stet build demo/main.stet -o tmp/demo`, and run `tmp/demo`.

## Where to read more
- [Keeping the counts through a power cut](docs/power-cuts.md) has a routine to copy, and says which saves a counter accepts.
- [The bytes of a save](docs/save-format.md) describes the format for other programs.
- [How it works](docs/design.md) explains the buckets, and gives their sizes and speed.

## What's proved
These hold for every window and error, after any calls of `tick`, `skip` and `restore`, and however often the counter's own stamps and count of ticks wrap. They trust the readings that you give, which mustn't wrap. An error is kept as *1 in k*, so 5% is 1 in 20.

The *true count* is of the bees that the counter was given. A restore replaces those with the saved counter's, even from another window. So it leaves out bees that passed after the save, and those in a save that was refused.
- Every estimate is within the error that you chose of the true count. Small counts are exact: up to 20 bees at 5%, up to 100 at 1%, and any number at an error of 0.
- No estimate is more than its span's ticks.
- An estimate is zero exactly when its span has no bees, so old bees never show up in a silent night. In a span that has bees, earlier ones can add to the estimate, but only within the error.
- `estimate` refuses exactly the spans that are negative or longer than the window.
- `skip` refuses exactly the negative numbers, and a refused skip changes nothing.
- `Counter` never refuses a window of at least 1 with an error from 0 to below 1, unless the window is over 4 billion and the error is also below 1e-9.
- `Counter` makes an array of the size that `bytes_needed` says, and even a swarm fits in any counter's array. `tick`, `skip`, `estimate`, `save`, `restore` and `describe_save` never allocate (which isn't checked for JavaScript), and never loop forever.
- At any error above 0, the array grows only logarithmically with the window. At an error of 1 in k, doubling the window adds at most 17/16 × (k / 2 + 3) + 1 stamps, which is 14 at 5%, or about one size of bucket's worth. A stamp takes 2 bytes in a window of up to 2^16 ticks, 4 up to 2^32, and 8 beyond that.
- No argument makes a call panic. The only panic is in a `tick` or `skip` on a counter that has been given nearly 2^63 bees, and it's the one that `stet add` reports. No bytes can give a counter even 2^62.

These are about saving and restoring.
- `save` fails exactly when the buffer is shorter than `save_size`, and then writes nothing. It never writes past that size, which is less than `bytes_needed`.
- `restore` refuses four things, in this order, and nothing else: the bytes that `describe_save` refuses, another 1 in k, an earlier clock, and a save whose window and downtime add up to less than the counter's window. The last three failures carry the right numbers.
- For any sound save, `with_one_in` makes a counter with exactly its window and 1 in k, which accepts it at any reading that isn't earlier.
- A refused restore changes nothing. No restore changes a counter's window, its 1 in k, or the size of its array or its saves.
- Any one changed byte of a save is caught, whatever follows the save.
- Bytes are only accepted if their check values are right, and their buckets' bees could have passed one to a tick.

These say that a save comes back. They're for a counter that had been given fewer than 2^62 bees when it was saved, and a downtime of under 2^63 ticks. They also need k to be from 2 to the window (or both to be 1), which is only tested.
- `describe_save` accepts what `save` wrote, and gives its window, its 1 in k and its reading.
- In the same window, a restored counter gives exactly the estimates of one that skipped the downtime. It goes on doing so through later ticks, skips and power cuts.
- In another window, that's proved just after the restore, for each span that fits in both. The exception is a span with enough bees to fill more than k of every k + 1 ticks of a shorter window, which is only proved to be within the error.

These are about the routine with two pages, as it's written in demo/power_cut.stet. The *last page* is the one that `last_page` picks.
- A start-up changes no page. A refused one leaves the counter as it was, and holds saves back. A save that's held back fails with `NotStarted`, writes nothing, and leaves them held back.
- After a save succeeds, the last page has it and both pages are sound, whatever the readings and windows. That has the same limits on bees and k as a save that comes back.
- `write` is only given the last page when the other is sound and already has the new save.

The proofs assume that there's enough memory. A tiny error in a long window can need many gigabytes, and if they aren't there, the program ends. `bytes_needed` tells you beforehand.

The main claims are in beehive.stet and proved.stet, and the lemmas are in proofs/. They compare the counter with a list of every bee's time (history.stet), which only proofs see. The compiler can't use all of these proofs to remove its checks, so some still run, though they can't fail.

## What's only tested
- **The sizes themselves, and that the array is all that a counter allocates.** The claims only limit how the array grows. Tests check the sizes in docs/design.md's table and those of the longest windows, and measure what `Counter` allocates for windows from 1 to 2^63 - 1. One checks that `with_one_in` allocates the same.
- **That a tick takes constant time on average.** It's proved that a merge waits for a new bee for every 40 slots, but no proof counts the work. test/steady.stet times exact, fine and rough counters in light and heavy traffic, including buckets that leave at every tick. It fails if a window that's a thousand times as long makes a tick ten times as slow.
- **That the estimate equals a plain histogram's,** with whole timestamps, cut down to the span's ticks. They're compared on generated windows of up to 2^63 - 1 ticks, after every tick of generated traffic, through two days with a swarm, and for counters so fine that their inbox grows.
- **What a swarm reads just after a change to a shorter window, and the estimates after later ticks,** beyond being within the error. They're compared with a plain histogram's, through generated changes of window.
- **Exactly which k an error gives,** which decides whose saves a counter accepts. It's proved to be strict enough for the error, and hardly stricter.
- **The bytes and sizes of a save, as docs/save-format.md describes them.** One save is compared with fixed bytes, and generated ones with a plain histogram's.
- **Damage to more than one byte.** Tests cut a save short and half write one, at every length. The odds of 1 in 2^32 are those of the CRC-32.
- **That saving and restoring take time in proportion to the save's size.** test/large_save.stet times saves from 5 KB to 80 MB, with the longest downtime, in their own windows and in others.
- **That start-up restores the last page, that starting empty empties the counter, that a save is written unless it's held back, and what a power cut leaves.** The routine is compared with a model that remembers the last save, through generated restarts, changes of settings, wrong clocks, damaged pages and cuts in either write. Other tests cut a write off at every byte, and open pages that were saved strictly in turn.
- **That a wrapper can pass on every failure.** test/wrapper.py builds one for Python in another project, and gets each type of failure from it.
- **Which settings are refused,** which reason a `BadSave` gives, the numbers in a `SetupError`, `BadSpan`, `BadSkip` or `ShortBuffer`, and the messages.

The error is tested as well as proved, against counts of the bits themselves. Every span is checked after every tick, for all histories of 11 ticks, for swarms and nights in windows of up to 40, and for generated traffic. test/year.stet runs a year of days, nights, swarms and storms through seven counters in an optimized build, and checks some 125,000 estimates from each.
