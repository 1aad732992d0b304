# Keeping the counts through a power cut
Give `save` your clock's reading at the counter's latest tick, and give `restore` its present reading. A reading is any whole number of ticks, from a clock that keeps going while the power is off. **Bees that pass between the save and the restore aren't counted.** In the same window, the restored counter gives exactly the estimates of one that had skipped those ticks.

**Readings mustn't wrap,** as a 32-bit clock's do, so widen such a clock first. **A wrong reading goes unnoticed unless it's earlier than the save's.** One that's too late counts as a longer downtime, which can empty the counter, and one that's too early counts as a shorter one.

## Saving to two pages
The power can fail during a write, so save to two pages in turn, with the routine below.
- **Start-up goes by the last save that the routine finished writing,** whatever the readings and windows. Only if that page is unsound does it go by the other. With no sound page, it empties the counter.
- **If the counter refuses that save,** `start_up` fails [as `restore` does](#which-saves-a-counter-accepts), and changes neither the counter nor the pages. The counter can still tick, but the routine's `save` writes nothing, and fails with `NotStarted`.
- **Try again** when you've set the clock or put the settings back. A start-up that succeeds replaces what was counted meanwhile.
- **Or start empty,** if you choose to give that save up. `start_empty` empties the counter, and lets saves be written again. The refused save stays the last until the next one is written.
- **A power cut during a write loses at most that save.** A page holds a plain save and nothing else, and the one with the higher reading is the last. So unless the other page has a sound save with an earlier reading, the routine writes a save to both, one after the other. That happens for the first save, and when the clock was set back or stood still.

This is demo/power_cut.stet, which `stet run demo/power_cut.stet` runs.

```stet
import apiary/beehive { Counter, describe_save, save_size }

// These pages stand in for a device's flash memory. `is_started` is lost with the power.
pub data Flash { pages: [List<u8>; 2], is_started: Bool = false }

pub type Page = Int where 0 <= it <= 1

pub data NotStarted {}

pub NotStarted is Shown {
  fn text(self) -> Text { "nothing was saved, since the device hasn't started up" }
}

// Replaces what the counter holds with the last save, or empties it if no page is sound. If the
// counter refuses that save, this fails as `restore` does, and saves are held back.
pub fn Flash.start_up(edit self, edit counter: Counter, reading: Int) {
  claim @is_started == succeeds and @pages == old @pages
  claim if fails { identical(counter, old counter) }

  @is_started = false
  last = @last_page() else return @start_empty(edit counter)
  counter.restore(@pages[last], reading)
  @is_started = true
}

// Empties the counter, and lets its saves go over whatever the pages hold.
pub fn Flash.start_empty(edit self, edit counter: Counter) {
  counter.skip(counter.window()) catch _ { panic("a window is never negative") }
  @is_started = true
}

pub fn Flash.save(edit self, counter: Counter, reading: Int) {
  claim @is_started == old @is_started
  claim if not @is_started { fails NotStarted and @pages == old @pages }
  claim if succeeds and counter.can_be_restored() {
    @last_page() is some(last)
      and counter.is_saved_in(@pages[last], reading)
      and is_sound(@pages[other_than(last)])
  }

  if not @is_started { fail NotStarted {} }

  spare = if @last_page() == 0 { 1 } else { 0 }
  @write(spare, counter, reading)

  // Unless the other page has an earlier save, it could pass for the last, so it gets this one too.
  // But it's left alone if what was just written is unsound, as the save of 2^62 bees is, since it
  // may then have the only sound save.
  other = other_than(spare)
  is_earlier = reading_of(@pages[other]) is some(saved) and saved < reading
  if not is_earlier and is_sound(@pages[spare]) { @write(other, counter, reading) }
}

// On a device, this erases and programs the page, and has to finish before it returns.
fn Flash.write(edit self, page: Page, counter: Counter, reading: Int) {
  // The power may fail, so the last save is only written over once the other page has this one.
  proved require @last_page() != page
    or is_sound(@pages[other_than(page)]) and counter.is_saved_in(@pages[other_than(page)], reading)

  counter.save(edit @pages[page], reading)
}

// Returns the sound page with the higher reading.
pub fn Flash.last_page(self) -> Page? {
  match (reading_of(@pages[0]), reading_of(@pages[1])) {
    (none, none) => none
    (some(_), none) => 0
    (none, some(_)) => 1
    (some(first), some(second)) => if second > first { 1 } else { 0 }
  }
}

fn other_than(page: Page) -> Page {
  claim result != page

  1 - page
}

fn is_sound(page: [u8]) -> Bool {
  claim result == (describe_save(page) succeeds)

  reading_of(page) is not none
}

// Returns none if the page doesn't begin with a sound save.
fn reading_of(page: [u8]) -> Int? {
  describe_save(page).reading catch _ { none }
}

fn main() {
  blank = List.filled(save_size(604_800, 0.05), u8(255))  // Room for a day's save or a week's.
  var flash = Flash { pages: [blank, blank] }, counter = Counter(86_400, 0.05)
  flash.start_up(edit counter, 0)
  for second in 1..=3600 {
    counter.tick(second % 3 == 0)  // An hour, with 1,200 bees.
    if second % 60 == 0 { flash.save(counter, second) }
  }

  // The power fails during the last write.
  flash.pages[1][100..].fill(255)
  flash = Flash { pages: flash.pages }
  counter = Counter(86_400, 0.05)

  // It comes back before the clock is set. The counter can tick, but the pages are kept.
  flash.start_up(edit counter, 0) catch e { Console.print("{e}") }
  counter.tick(true)
  flash.save(counter, 1) catch NotStarted(e) { Console.print("{e}") }

  // Try again once the clock is set, ten minutes after the power failed.
  flash.start_up(edit counter, 4200)
  Console.print("last day: {counter.estimate(86_400)}")  // Within 59 of 1,180.

  // A week's counter refuses a day's save. Starting empty gives that save up, so it's for the
  // beekeeper to choose, and not for every failure.
  wants_fresh_start = true
  counter = Counter(604_800, 0.05)
  flash.start_up(edit counter, 4200) catch e {
    Console.print("{e}")
    if wants_fresh_start { flash.start_empty(edit counter) }
  }

  flash.save(counter, 4200)
}
```

## Which saves a counter accepts
A counter accepts a sound save that has its own 1 in k, at any reading that isn't earlier, if **the save's window and the downtime add up to at least the counter's window.**
- So a save with the same window or a longer one is accepted after any downtime, as when you change from a week to a day.
- A save with a shorter window has forgotten the bees from before that, and the counter's longer spans would read too low. A week's counter refuses a day's save, unless the downtime was six days or more.

`restore` ignores any bytes after the save's end, and fails with the first of these that applies. To tell them apart, write `catch beehive.EarlierClock(e) { … }`, or match on the failure.

| Failure | Why |
|-|-|
| `BadSave` | The bytes aren't a sound save. They're `:blank`, `:cut_short`, `:damaged`, of an `:unknown_version(n)`, or `:impossible` though their check values are right. |
| `OtherSettings { window, one_in }` | The save has this window and an error of 1 in `one_in`, and the counter has another 1 in k. Errors that are tightened to the same 1 in k are the same. No error is finer than 1 in the window, so a window of 10 at 5% is 1 in 10, and refuses a day's 1 in 20. |
| `EarlierClock { saved, present }` | The present reading is before the saved one. |
| `OtherSettings { window, one_in }` | This window and the downtime add up to less than the counter's window. |

To make a counter with a save's own settings, use `with_one_in`. That works for any sound save. Don't pass `1.0 / 34.0` as an error, since that float is a hair less than 1 in 34, and is tightened to 1 in 35.

```stet
info = describe_save(page)
var counter = Counter.with_one_in(info.window, info.one_in)
counter.restore(page, reading)
```

A counter keeps its own window, error and memory, and its next save has its own window and size. The old save may be larger than that, so give `restore` the whole page.

Just after a restore, each span that fits in both windows reads what the saved counter would have read after skipping the downtime. There's one exception, for a span whose bees fill more than k of every k + 1 ticks of a shorter window (20 of every 21 at 5%). That window may only have room for the newer half of the oldest bucket, and the span can then read less, though still within the error: 41 and not 42, in a window of 42 at 5%. After later ticks, a counter whose window has changed stays within its error, but needn't match any other digit for digit.

Any one changed byte is caught, and other accidental damage gets through about once in 2^32 times. Saving, restoring and describing allocate nothing, and take time in proportion to the save's size.
