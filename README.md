# beehive
This Stet package estimates how many bees passed a hive's entrance in the last minute, hour or day. It's for a device that has too little memory to remember every tick. You tell a counter whether a bee passed in each tick, and it answers for any recent span, within an error that you choose. A day of one-second ticks takes 1,128 bytes at 5%, where the bits themselves would take 10,800.

It's [proved](#whats-proved) that every estimate is within your error, and that a span with no bees reads zero. A counter's speed and its exact sizes are [only tested](#whats-only-tested).

## Counting bees
In an empty folder, start a project and add this package to it.

```sh
stet new . tool empty
stet add PATH/TO/THIS/FOLDER apiary/beehive
```

Put this program in first_hour.stet, and run it with `stet run first_hour.stet`.

```stet
import apiary/beehive { Counter }

fn main() {
  // Spans of up to a day of one-second ticks, within 5%.
  var counter = Counter(window: 86_400, error: 0.05)

  for second in 0..3600 { counter.tick(second % 3 == 0) }  // An hour, with 1,200 bees.
  counter.skip(600)                                        // Ten silent minutes.

  Console.print("last minute: {counter.estimate(60)}")
  Console.print("last day: {counter.estimate(86_400)}")
}
```

It prints these two lines. The day's true count is 1,200, so an error of 5% allows the estimate to be off by 60.

```text
last minute: 0
last day: 1168
```

The *window* is the longest span that you can ask about. `Counter` allocates all of its memory at once, so if the settings come from outside, first ask `bytes_needed` how much that is.

Every span ends at the latest tick. You can subtract two estimates to get an earlier span, but **the result has the error of both,** which can be more than its whole count: at 5%, a busy hour 15 hours ago can read zero. For counts by the hour, save an estimate of the last hour as each one ends.

A longer demo counts two days with a swarm, and prints the estimates beside the true counts. In this folder, build it with `stet build demo/main.stet -o tmp/demo`, and run `tmp/demo`.

## Where to read more
- [The calls](docs/calls.md) says what each call does, and how it can fail.
- [Keeping the counts through a power cut](docs/power-cuts.md) explains `save` and `restore`, and has a routine with two pages of flash for you to copy. Read its warnings about clocks before you save a counter.
- [The bytes of a save](docs/save-format.md) describes the format for other programs.
- [How it works](docs/design.md) explains the buckets, and gives their sizes and speed. It also says when a window is so short that keeping the bits takes less memory.

## What's proved
Stet's prover has checked the rules below. They hold for every window and error, after any calls of `tick`, `skip` and `restore`, and however often the counter's own stamps and count of ticks wrap. They trust the readings that you give, which mustn't wrap. An error is kept as *1 in k*, so 5% is 1 in 20.

The *true count* is of the bees that the counter was given. A restore replaces those with the saved counter's, even from another window. So it leaves out bees that passed after the save, and those in a save that was refused.

### Counting
- Every estimate is within the error that you chose of the true count. Small counts are exact: up to 20 bees at 5%, up to 100 at 1%, and any number at an error of 0.
- No estimate is more than its span's ticks.
- An estimate is zero exactly when its span has no bees, so old bees never show up in a silent night. In a span that has bees, earlier ones can add to the estimate, but only within the error.
- `estimate` refuses exactly the spans that are negative or longer than the window.
- `skip` refuses exactly the negative numbers, and a refused skip changes nothing.

### Memory and panics
- `Counter` never refuses a window of at least 1 with an error from 0 to below 1, unless the window is over 4 billion and the error is also below 1e-9.
- `Counter` makes an array of the size that `bytes_needed` says, and even a swarm fits in any counter's array. `tick`, `skip`, `estimate`, `save`, `restore` and `describe_save` never allocate (which isn't checked for JavaScript), and never loop forever.
- At any error above 0, the array grows only logarithmically with the window. At an error of 1 in k, doubling the window adds at most 17/16 × (k / 2 + 3) + 1 stamps, which is 14 at 5%, or about one size of bucket's worth. A stamp takes 2 bytes in a window of up to 2^16 ticks, 4 up to 2^32, and 8 beyond that.
- No argument makes a call panic. The only panic is in a `tick` or `skip` on a counter that has been given nearly 2^63 bees, and it's the one that `stet add` reports. No bytes can give a counter even 2^62.

### Saving and restoring
- `save` fails exactly when the buffer is shorter than `save_size`, and then writes nothing. It never writes past that size, which is less than `bytes_needed`.
- `restore` refuses four things, in this order, and nothing else: the bytes that `describe_save` refuses, another 1 in k, an earlier clock, and a save whose window and downtime add up to less than the counter's window. The last three failures carry the right numbers.
- For any sound save, `with_one_in` makes a counter with exactly its window and 1 in k, which accepts it at any reading that isn't earlier.
- A refused restore changes nothing. No restore changes a counter's window, its 1 in k, or the size of its array or its saves.
- Any one changed byte of a save is caught, whatever follows the save.
- Bytes are only accepted if their check values are right, and their buckets' bees could have passed one to a tick.

The next three rules say that a save comes back. They're for a counter that had been given fewer than 2^62 bees when it was saved, and a downtime of under 2^63 ticks. They also need k to be from 2 to the window (or both to be 1), which is only tested.
- `describe_save` accepts what `save` wrote, and gives its window, its 1 in k and its reading.
- In the same window, a restored counter gives exactly the estimates of one that skipped the downtime. It goes on doing so through later ticks, skips and power cuts.
- In another window, that's proved just after the restore, for each span that fits in both. The exception is a span with enough bees to fill more than k of every k + 1 ticks of a shorter window, which is only proved to be within the error.

### The routine with two pages
These rules are about the routine as [its page](docs/power-cuts.md#saving-to-two-pages) shows it. The *last page* is the one that `last_page` picks.
- A start-up changes no page. A refused one leaves the counter as it was, and holds saves back. A save that's held back fails with `NotStarted`, writes nothing, and leaves them held back.
- After a save succeeds, the last page has it and both pages are sound, whatever the readings and windows. That has the same limits on bees and k as a save that comes back.
- `write` is only given the last page when the other is sound and already has the new save.

### What the proofs rest on
The proofs assume that there's enough memory. A tiny error in a long window can need many gigabytes, and if they aren't there, the program ends. `bytes_needed` tells you beforehand.

The main claims are in beehive.stet and proved.stet, their terms are in specs.stet, and the lemmas are in proofs/. They compare the counter with a list of every bee's time (history.stet), which only proofs see. The compiler can't use all of these proofs to remove its checks, so some still run, though they can't fail.

## What's only tested
No proof covers the following, so each relies on the tests that it names.
- **A counter has the sizes that these pages give, and allocates nothing but its array.** The claims only limit how the array grows. Tests check the sizes in [the table](docs/design.md) and those of the longest windows, and measure what `Counter` allocates for windows from 1 to 2^63 - 1. One checks that `with_one_in` allocates the same.
- **A tick takes constant time on average.** It's proved that a merge waits for a new bee for every 40 slots, but no proof counts the work. test/steady.stet times exact, fine and rough counters in light and heavy traffic, including buckets that leave at every tick. It fails if a window that's a thousand times as long makes a tick ten times as slow.
- **An estimate equals that of a plain histogram** with whole timestamps, cut down to the span's ticks. They're compared on generated windows of up to 2^63 - 1 ticks, after every tick of generated traffic, through two days with a swarm, and for counters so fine that their inbox grows.
- **It also equals a plain histogram's after a change of window.** They're compared through generated changes. What a swarm reads just after a change to a shorter window, and the estimates after later ticks, are only proved to be within the error.
- **An error gives the least k that's within it,** or the window if that's less. That k decides whose saves a counter accepts. It's only proved to be strict enough for the error, and hardly stricter.
- **A save has [the bytes and the size that are described](docs/save-format.md).** One save is compared with fixed bytes, and generated ones with a plain histogram's.
- **Damage to more than one byte is caught.** Tests cut a save short and half write one, at every length. Damage gets through about once in 2^32 times, which are the odds of the CRC-32.
- **Saving and restoring take time in proportion to the save's size.** test/large_save.stet times saves from 5 KB to 80 MB, with the longest downtime, in their own windows and in others.
- **The routine's start-up restores the last page, starting empty empties the counter, a save is written unless it's held back, and a power cut loses at most the save that it interrupts.** The routine is compared with a model that remembers the last save, through generated restarts, changes of settings, wrong clocks, damaged pages and cuts in either write. Other tests cut a write off at every byte, and open pages that were saved strictly in turn.
- **A wrapper for another language can pass on every failure.** test/wrapper.py builds one for Python in another project, and gets each type of failure from it.
- **Bad settings are refused, and each failure says the right thing.** Examples check which reason a `BadSave` gives, the numbers in a `SetupError`, `BadSpan`, `BadSkip` or `ShortBuffer`, and the messages.

The error is tested as well as proved, against counts of the bits themselves. Every span is checked after every tick, for all histories of 11 ticks, for swarms and nights in windows of up to 40, and for generated traffic. test/year.stet runs a year of days, nights, swarms and storms through seven counters in an optimized build, and checks some 125,000 estimates from each.
