# beehive
Estimates how many bees passed a hive's entrance in the last minute, hour or day, within an error that you choose. You give it one bit for each tick. A day of one-second ticks takes 1,128 bytes at 5%, where the bits themselves would take 10,800.

Add it to your project with `stet add PATH/TO/THIS/FOLDER apiary/beehive`.

```stet
import apiary/beehive { Counter }

fn main() {
  // Spans of up to a day of one-second ticks, within 5%.
  var counter = Counter(window: 86_400, error: 0.05)

  for second in 0..3600 { counter.tick(second % 3 == 0) }  // An hour, with 1,200 bees.
  counter.skip(600)  // Ten silent minutes.

  Console.print("last minute: {counter.estimate(60)}")  // 0
  Console.print("last day: {counter.estimate(86_400)}")  // Within 60 of 1,200.
}
```

| Call | What it does |
|-|-|
| `Counter(window, error)` | Makes a counter, and allocates all of its memory. It fails with a `SetupError` unless the window is at least 1 tick and the error is at least 0 and below 1. |
| `Counter.with_one_in(window, one_in)` | Makes a counter with an error of exactly 1 in `one_in`, [as a save gives it](#which-saves-a-counter-accepts). |
| `tick(bee)` | Records one tick, and whether a bee passed in it. |
| `skip(ticks)` | Records any number of silent ticks at once. It fails with `BadSkip` if the number is negative, as when a clock was set back, and the counter is left as it was. |
| `estimate(span)` | Estimates the bees in the last `span` ticks. It fails with `BadSpan` unless the span is from 0 to the window. |
| `window()` | Returns the longest span. |
| `bytes_needed(window, error)` | Says how much a counter would allocate, apart from the 152 bytes of the `Counter` itself. |
| `save(edit buffer, reading)` | Writes a save at the buffer's start. If there's no room, it fails with `ShortBuffer`, which says how many bytes it needs, and writes nothing. |
| `restore(bytes, reading)` | Replaces all that the counter holds with a save, and counts the ticks since then as silent. The save may have [another window](#which-saves-a-counter-accepts). If it's refused, the counter is left as it was. |
| `describe_save(bytes)` | Returns a save's `window`, `one_in` and `reading`, without a counter. It fails with `BadSave` if the bytes are unsound. |
| `save_size(window, error)` | Says how many bytes a save takes: 664 for a day at 5%, and always less than `bytes_needed`. |

A wrapper for another language can pass on any of these failures, as in `export fn saved_reading(bytes: [u8]) -> Int fails BadSave`.

Every span ends at the latest tick. You can subtract two estimates to get an earlier span, but the result has the error of both, which can be more than its whole count: at 5%, a busy hour 15 hours ago can read zero. For counts by the hour, save an estimate of the last hour as each one ends.

demo/main.stet counts two days with a swarm, and prints the estimates beside the true counts. Build it with `stet build demo/main.stet -o tmp/demo`, and run `tmp/demo`.

## Keeping the counts through a power cut
Give `save` your clock's reading at the counter's latest tick, and give `restore` its present reading. A reading is any whole number of ticks, from a clock that keeps going while the power is off. **Bees that pass between the save and the restore aren't counted.** In the same window, the restored counter gives exactly the estimates of one that had skipped those ticks.

**Readings mustn't wrap,** as a 32-bit clock's do, so widen such a clock first. **A wrong reading goes unnoticed unless it's earlier than the save's.** One that's too late counts as a longer downtime, which can empty the counter, and one that's too early counts as a shorter one.

The power can fail during a write, so save to two pages in turn, with the routine below.
- **Start-up goes by the last save that the routine finished writing,** whatever the readings and windows. Only if that page is unsound does it go by the other. With no sound page, it empties the counter.
- **If the counter refuses that save,** `start_up` fails [as `restore` does](#which-saves-a-counter-accepts), and changes neither the counter nor the pages. The counter can still tick, but the routine's `save` writes nothing, and fails with `NotStarted`.
- **Try again** when you've set the clock or put the settings back. A start-up that succeeds replaces what was counted meanwhile.
- **Or start empty,** if you choose to give that save up. `start_empty` empties the counter, and lets saves be written again. The refused save stays the last until the next one is written.
- **A power cut during a write loses at most that save.** A page holds a plain save and nothing else, and the one with the higher reading is the last. So unless the other page has a sound save with an earlier reading, the routine writes a save to both, one after the other. That happens for the first save, and when the clock was set back or stood still.

This is demo/power_cut.stet, which `stet run demo/power_cut.stet` runs.

```stet
import apiary/beehive { Counter, describe_save, save_size }

// These pages stand in for a device's flash memory. `is_started` is lost with the power.
data Flash { pages: [List<u8>; 2], is_started: Bool = false }

type Page = Int where 0 <= it <= 1

data NotStarted {}

NotStarted is Shown {
  fn text(self) -> Text { "nothing was saved, since the device hasn't started up" }
}

// Replaces what the counter holds with the last save, or empties it if no page is sound. If the
// counter refuses that save, this fails as `restore` does, and saves are held back.
fn Flash.start_up(edit self, edit counter: Counter, reading: Int) {
  claim @is_started == succeeds and @pages == old @pages
  claim if fails { identical(counter, old counter) }

  @is_started = false
  last = @last_page() else return @start_empty(edit counter)
  counter.restore(@pages[last], reading)
  @is_started = true
}

// Empties the counter, and lets its saves go over whatever the pages hold.
fn Flash.start_empty(edit self, edit counter: Counter) {
  counter.skip(counter.window()) catch _ { panic("a window is never negative") }
  @is_started = true
}

fn Flash.save(edit self, counter: Counter, reading: Int) {
  claim @is_started == old @is_started
  claim if not @is_started { fails NotStarted and @pages == old @pages }
  claim if succeeds and counter.can_be_restored() {
    @last_page() is some(last)
      and counter.is_saved_in(@pages[last], reading)
      and reading_of(@pages[1 - last]) is not none
  }

  if not @is_started { fail NotStarted {} }

  spare = if @last_page() == 0 { 1 } else { 0 }
  @write(spare, counter, reading)

  // Unless the other page has an earlier save, it could pass for the last, so it gets this one too.
  is_earlier = reading_of(@pages[1 - spare]) is some(other) and other < reading
  if not is_earlier and reading_of(@pages[spare]) is not none {
    @write(1 - spare, counter, reading)
  }
}

// On a device, this erases and programs the page, and has to finish before it returns.
fn Flash.write(edit self, page: Page, counter: Counter, reading: Int) {
  // The power may fail, so the last save is only written over once the other page has this one.
  proved require @last_page() != page
    or reading_of(@pages[1 - page]) is not none and counter.is_saved_in(@pages[1 - page], reading)

  counter.save(edit @pages[page], reading)
}

// Returns the sound page with the higher reading.
fn Flash.last_page(self) -> Page? {
  match (reading_of(@pages[0]), reading_of(@pages[1])) {
    (none, none) => none
    (some(_), none) => 0
    (none, some(_)) => 1
    (some(first), some(second)) => if second > first { 1 } else { 0 }
  }
}

fn reading_of(page: [u8]) -> Int? {
  describe_save(page).reading catch _ { none }
}

fn main() {
  blank = List.filled(save_size(604_800, 0.05), u8(255))  // Room for a day's save or a week's.
  var flash = Flash { pages: [blank, blank] }, counter = Counter(86_400, 0.05)
  flash.start_up(edit counter, 0)
  for second in 1..=3600 {
    counter.tick(second % 3 == 0)  // An hour, with 1,200 bees.
    if second % 60 == 0 { flash.save(counter, second) }
  }

  // The power fails during the last write.
  flash.pages[1][100..].fill(255)
  flash = Flash { pages: flash.pages }
  counter = Counter(86_400, 0.05)

  // It comes back before the clock is set. The counter can tick, but the pages are kept.
  flash.start_up(edit counter, 0) catch e { Console.print("{e}") }
  counter.tick(true)
  flash.save(counter, 1) catch NotStarted(e) { Console.print("{e}") }

  // Try again once the clock is set, ten minutes after the power failed.
  flash.start_up(edit counter, 4200)
  Console.print("last day: {counter.estimate(86_400)}")  // Within 59 of 1,180.

  // A week's counter refuses a day's save. Starting empty gives that save up, so it's for the
  // beekeeper to choose, and not for every failure.
  wants_fresh_start = true
  counter = Counter(604_800, 0.05)
  flash.start_up(edit counter, 4200) catch e {
    Console.print("{e}")
    if wants_fresh_start { flash.start_empty(edit counter) }
  }

  flash.save(counter, 4200)
}
```

### Which saves a counter accepts
A counter accepts a sound save that has its own 1 in k, at any reading that isn't earlier, if **the save's window and the downtime add up to at least the counter's window.**
- So a save with the same window or a longer one is accepted after any downtime, as when you change from a week to a day.
- A save with a shorter window has forgotten the bees from before that, and the counter's longer spans would read too low. A week's counter refuses a day's save, unless the downtime was six days or more.

`restore` ignores any bytes after the save's end, and fails with the first of these that applies. To tell them apart, write `catch beehive.EarlierClock(e) { … }`, or match on the failure.

| Failure | Why |
|-|-|
| `BadSave` | The bytes aren't a sound save. They're `:blank`, `:cut_short`, `:damaged`, of an `:unknown_version(n)`, or `:impossible` though their check values are right. |
| `OtherSettings { window, one_in }` | The save has this window and an error of 1 in `one_in`, and the counter has another 1 in k. Errors that are tightened to the same 1 in k are the same. No error is finer than 1 in the window, so a window of 10 at 5% is 1 in 10, and refuses a day's 1 in 20. |
| `EarlierClock { saved, present }` | The present reading is before the saved one. |
| `OtherSettings { window, one_in }` | This window and the downtime add up to less than the counter's window. |

To make a counter with a save's own settings, use `with_one_in`. That works for any sound save. Don't pass `1.0 / 34.0` as an error, since that float is a hair less than 1 in 34, and is tightened to 1 in 35.

```stet
info = describe_save(page)
var counter = Counter.with_one_in(info.window, info.one_in)
counter.restore(page, reading)
```

A counter keeps its own window, error and memory, and its next save has its own window and size. The old save may be larger than that, so give `restore` the whole page.

Just after a restore, each span that fits in both windows reads what the saved counter would have read after skipping the downtime. There's one exception, for a span whose bees fill more than k of every k + 1 ticks of a shorter window (20 of every 21 at 5%). That window may only have room for the newer half of the oldest bucket, and the span can then read less, though still within the error. After later ticks, a counter whose window has changed stays within its error, but needn't match any other digit for digit.

Any one changed byte is caught, and other accidental damage gets through about once in 2^32 times. Saving, restoring and describing allocate nothing, and take time in proportion to the save's size.

### The bytes of a save
Every number is little-endian, on every machine. Only the reading is signed, in two's complement. A tick's *age* is how many ticks came after it, so the latest has age 0.

| Offset | Bytes | What |
|-:|-:|-|
| 0 | 3 | `BEE` in ASCII |
| 3 | 1 | The version, which is 1 |
| 4 | 4 | k, for an error of 1 in k |
| 8 | 8 | The window |
| 16 | 8 | The reading |
| 24 | 8 | The number of bees in all the buckets |
| 32 | 8 | The latest 63 ticks: bit n is set if the tick of age n had a bee, even outside the window. Bit 63 is 0. |
| 40 | 4 | The CRC-32 of the slots, which are all the bytes from 48 to the save's end |
| 44 | 4 | The CRC-32 of bytes 0 to 43 |
| 48 | slots × width | The slots, each with the age of a bucket's newest bee |

The CRC-32 is that of zlib and PNG: the polynomial is 0xedb88320 with the low bit first, and it starts and ends with an xor by 0xffffffff. It gives 0xcbf43926 for `123456789`. A slot's width is 2 bytes in a window of up to 2^16 ticks, 4 up to 2^32, and 8 beyond that.

The slots are for buckets of 1 bee, then 2, then 4 and so on, with the newest first. This Python works out how many slots there are, and the size of the bucket in each:

```python
def slot_count(window, k):
    slots, room, size, keep = 0, window, 1, k
    while room > (keep + 1) * size:
        slots, room = slots + keep + 1, room - keep * size
        size, keep = size * 2, (k + 1) // 2
    return slots + (room + size - 1) // size

def bucket_sizes(bees, k):
    sizes, left, size, keep = [], bees, 1, k
    while left > keep + 1:
        extra = (left - keep) % 2
        sizes += [size] * keep + [size * extra]
        left, size, keep = (left - keep) // 2, size * 2, (k + 1) // 2
    return sizes + [size] * left
```

Where a size is 0, the slot has no bucket of its own, and repeats the age in the next one. The slots after the last size hold 0. To estimate a span, add up the buckets whose ages are less than the span, take off half of the oldest of those (rounded down), and cut that down to the span.

A save is impossible unless all of these hold:
- The window is from 1 to 2^63 - 1. k is from 2 to the window (or both are 1), and at most 2^32 - 2.
- There are fewer than 2^62 bees, and fewer than the window plus the size of bucket that the last slot is for. The slots that have no bucket are as above, and so is bit 63.
- Each bucket's age is less than the window, and exceeds that of the bucket before it by at least that one's size.
- The latest ticks agree with the buckets. Those that are in the window have no more bees than the buckets do. If a bucket's age is under 63, that bit is set, and the set bits below it are as many as the bees in newer buckets. For any other bucket, the bees in newer ones are at least as many as the set bits, and at most `age - 63` more.

## How it works
It's an exponential histogram. Each bee starts as a bucket of one, and when a size has too many buckets, its two oldest merge into one of twice the size. For an error of 1 in k, there are up to k + 1 buckets of one bee, and about k / 2 of each larger size. An estimate adds up the buckets in the span, but only half of the oldest, which may have begun before it. So counts of up to k are exact. If the sum is more than the span's ticks, the estimate is the number of ticks.

All that's stored of a bucket is the time of its newest bee, since the number of bees says what size each bucket is (layout.stet). Those stamps lie in one sorted array, in the narrowest of 16, 32 or 64 bits that can count through the window (stamps.stet). The work is done in bulk, in two stages, and neither changes an estimate:
- Ticks are collected as bits in a word, and become stamps up to 63 at a time (batches.stet).
- New stamps wait in an inbox at the array's end, and are merged when it's full (histogram.stet and merging.stet). That takes 128 more slots, or about a sixteenth more in a large counter.

| Window | Error | Buckets | Bytes |
|-:|-:|-:|-:|
| 60 | 10% | 26 | 308 |
| 86,400 | 5% | 154 | 1,128 |
| 86,400 | 1% | 595 | 2,892 |
| 1,000,000,000 | 1% | 1,284 | 5,648 |

Counting the `Counter` itself, a counter is smaller than its window's bits from about 5,000 ticks at 5%, and from about 10,300 at 1%. In a shorter window, keeping the bits takes less. All counters share one constant table of 2 KB. A program that saves or restores also has the constant tables of Stet's CRC-32.

## Speed
These are from one core of an x86-64 server with AVX2.

bench/apiary.stet gives 24 hives a year of ticks each, and asks each for four estimates a minute. That's 757 million ticks and 50 million estimates. It takes 1.6 s a hive at a time, or 2.1 s if every hive is ticked in each second, and the counters allocate 42,784 bytes in all.

bench/main.stet measured under 1 ns for each tick of a silent night, and 1.5 to 4 ns in heavy traffic, with windows from a thousand ticks to ten million. An estimate of a random span took about 35 ns. A batch ends whenever a bucket could leave the window, so with an error of 0, or a window of a few ticks, a tick can take about 20 ns.

## What's proved
These hold for every window and error, after any calls of `tick`, `skip` and `restore`, and however often the counter's own stamps and count of ticks wrap. They trust the readings that you give, which mustn't wrap. An error is kept as *1 in k*, so 5% is 1 in 20.

The *true count* is of the bees that the counter was given. A restore replaces those with the saved counter's, even from another window. So it leaves out bees that passed after the save, and those in a save that was refused.
- Every estimate is within the error that you chose of the true count. Small counts are exact: up to 20 bees at 5%, up to 100 at 1%, and any number at an error of 0.
- No estimate is more than its span's ticks.
- An estimate is zero exactly when its span has no bees, so old bees never show up in a silent night. In a span that has bees, earlier ones can add to the estimate, but only within the error.
- `estimate` refuses exactly the spans that are negative or longer than the window.
- `skip` refuses exactly the negative numbers, and a refused skip changes nothing.
- `Counter` never refuses a window of at least 1 with an error from 0 to below 1, unless the window is over 4 billion and the error is also below 1e-9.
- `Counter` makes an array of the size that `bytes_needed` says, and even a swarm fits in any counter's array. `tick`, `skip`, `estimate`, `save`, `restore` and `describe_save` never allocate (which isn't checked for JavaScript), and never loop forever.
- At any error above 0, the array grows only logarithmically with the window. At an error of 1 in k, doubling the window adds at most 17/16 × (k / 2 + 3) + 1 stamps, which is 14 at 5%, or about one size of bucket's worth. A stamp takes 2 bytes in a window of up to 2^16 ticks, 4 up to 2^32, and 8 beyond that.
- No argument makes a call panic. The only panic is in a `tick` or `skip` on a counter that has been given nearly 2^63 bees, and it's the one that `stet add` reports. No bytes can give a counter even 2^62.

These are about saving and restoring.
- `save` fails exactly when the buffer is shorter than `save_size`, and then writes nothing. It never writes past that size, which is less than `bytes_needed`.
- `restore` refuses four things, in this order, and nothing else: the bytes that `describe_save` refuses, another 1 in k, an earlier clock, and a save whose window and downtime add up to less than the counter's window. The last three failures carry the right numbers.
- For any sound save, `with_one_in` makes a counter with exactly its window and 1 in k, which accepts it at any reading that isn't earlier.
- A refused restore changes nothing. No restore changes a counter's window, its 1 in k, or the size of its array or its saves.
- Any one changed byte of a save is caught, whatever follows the save.
- Bytes are only accepted if their check values are right, and their buckets' bees could have passed one to a tick.

These say that a save comes back. They're for a counter that had been given fewer than 2^62 bees when it was saved, and a downtime of under 2^63 ticks. They also need k to be from 2 to the window (or both to be 1), which is only tested.
- `describe_save` accepts what `save` wrote, and gives its window, its 1 in k and its reading.
- In the same window, a restored counter gives exactly the estimates of one that skipped the downtime. It goes on doing so through later ticks, skips and power cuts.
- In another window, that's proved just after the restore, for each span that fits in both. The exception is a span with enough bees to fill more than k of every k + 1 ticks of a shorter window, which is only proved to be within the error.

These are about the routine with two pages, as it's written above. The *last page* is the one that `last_page` picks.
- A start-up changes no page. A refused one leaves the counter as it was, and holds saves back. A save that's held back fails with `NotStarted`, writes nothing, and leaves them held back.
- After a save succeeds, the last page has it and both pages are sound, whatever the readings and windows. That has the same limits on bees and k as a save that comes back.
- `write` is only given the last page when the other is sound and already has the new save.

The proofs assume that there's enough memory. A tiny error in a long window can need many gigabytes, and if they aren't there, the program ends. `bytes_needed` tells you beforehand.

The main claims are in beehive.stet and proved.stet, and the lemmas are in proofs/. They compare the counter with a list of every bee's time (history.stet), which only proofs see. The compiler can't use all of these proofs to remove its checks, so some still run, though they can't fail.

## What's only tested
- **The sizes themselves, and that the array is all that a counter allocates.** The claims only limit how the array grows. Tests check the sizes in the table above and those of the longest windows, and measure what `Counter` allocates for windows from 1 to 2^63 - 1. One checks that `with_one_in` allocates the same.
- **That a tick takes constant time on average.** It's proved that a merge waits for a new bee for every 40 slots, but no proof counts the work. test/steady.stet times exact, fine and rough counters in light and heavy traffic, including buckets that leave at every tick. It fails if a window that's a thousand times as long makes a tick ten times as slow.
- **That the estimate equals a plain histogram's,** with whole timestamps, cut down to the span's ticks. They're compared on generated windows of up to 2^63 - 1 ticks, after every tick of generated traffic, through two days with a swarm, and for counters so fine that their inbox grows.
- **What a swarm reads just after a change to a shorter window, and the estimates after later ticks,** beyond being within the error. They're compared with a plain histogram's, through generated changes of window.
- **Exactly which k an error gives,** which decides whose saves a counter accepts. It's proved to be strict enough for the error, and hardly stricter.
- **The bytes and sizes of a save, as they're described above.** One save is compared with fixed bytes, and generated ones with a plain histogram's.
- **Damage to more than one byte.** Tests cut a save short and half write one, at every length. The odds of 1 in 2^32 are those of the CRC-32.
- **That saving and restoring take time in proportion to the save's size.** test/large_save.stet times saves from 5 KB to 80 MB, with the longest downtime, in their own windows and in others.
- **That start-up restores the last page, that starting empty empties the counter, that a save is written unless it's held back, and what a power cut leaves.** The routine is compared with a model that remembers the last save, through generated restarts, changes of settings, wrong clocks, damaged pages and cuts in either write. Other tests cut a write off at every byte, and open pages that were saved strictly in turn.
- **That a wrapper can pass on every failure.** test/wrapper.py builds one for Python in another project, and gets each type of failure from it.
- **Which settings are refused,** which reason a `BadSave` gives, the numbers in a `SetupError`, `BadSpan`, `BadSkip` or `ShortBuffer`, and the messages.

The error is tested as well as proved, against counts of the bits themselves. Every span is checked after every tick, for all histories of 11 ticks, for swarms and nights in windows of up to 40, and for generated traffic. test/year.stet runs a year of days, nights, swarms and storms through seven counters in an optimized build, and checks some 125,000 estimates from each.
