// Examples of the routine with two pages. routine_model.tests tries it on generated lives.
import beehive { EarlierClock, OtherSettings, ShortBuffer }
import system { FakeLog, FakeStdout }
import ../tests/helpers {
  after_swarm, blank_pages, estimates, forge_swarm, save_of, three_bee_save, three_bees,
}

const guide: Str = embed "../docs/power-cuts.md"
const example: Str = embed "power_cut.stet"

// Returns the last minute's bees on a device that has just started up with these pages.
fn bees_at_start_up(take pages: [List<u8>; 2], reading: Int) -> Int {
  var flash = Flash { pages }, counter = Counter(60, 0.1)
  flash.start_up(edit counter, reading)
  counter.estimate(60)
}

// Starts such a device up, saves at a later reading, and returns the first page that has that save.
fn page_saved_next(take pages: [List<u8>; 2], reading: Int) -> Int {
  var flash = Flash { pages }, counter = Counter(60, 0.1)
  flash.start_up(edit counter, reading)
  flash.save(counter, 2000)
  flash.pages.find_where(page => reading_of(page) == 2000) else panic("it wasn't saved")
}

test "the example keeps all but the minute whose save was cut off" {
  var stdout = FakeStdout.new()
  code = with Console = edit stdout, Log = FakeLog.new() { main() }
  expect code == 0
  expect stdout.out.utf8_lossy().lines() == [
    "the clock reads 0, which is before the save's reading of 3540",
    "nothing was saved, since the device hasn't started up",
    "last day: 1148",
    "the save is for other settings: a window of 86400 ticks, and an error of 1 in 20",
  ]
}

test "docs/power-cuts.md shows this example" {
  expect guide.contains(example.replace("import beehive", "import apiary/beehive"))
}

test "a half-written page gives way to the other, and is the next to be written" {
  (older, newer) = (three_bee_save(), save_of(after_swarm(60, 0.1, bees: 5), 1002))
  for written in 0..=newer.size {
    page = newer[..written] + older[written..]
    if page == newer {
      expect bees_at_start_up([older, page], 1002) == 5
      expect page_saved_next([older, page], 1002) == 0
      expect bees_at_start_up([page, older], 1002) == 5
      expect page_saved_next([page, older], 1002) == 1
    } else if page == older {
      expect bees_at_start_up([older, page], 1002) == 3
      expect page_saved_next([older, page], 1002) == 1
    } else {
      expect describe_save(page) fails
      expect bees_at_start_up([older, page], 1002) == 3
      expect page_saved_next([older, page], 1002) == 1
      expect bees_at_start_up([page, older], 1002) == 3
      expect page_saved_next([page, older], 1002) == 0
    }
  }
}

test "a device with blank pages starts empty" {
  blank = List.filled(4096, each(u8(0), 255))
  expect bees_at_start_up([blank, blank], 1000) == 0
  expect page_saved_next([blank, blank], 1000) == 0
}

test "a refused save doesn't give way to the other page" {
  older = save_of(after_swarm(60, 0.1, bees: 5), 10)
  expect bees_at_start_up(
    [each(older, three_bee_save()), three_bee_save()],
    20,
  ) fails EarlierClock { saved: 1000, present: 20 }
}

test "a save at the lowest reading is still found" {
  (blank, lowest) = (List.filled(100, u8(255)), save_of(three_bees(), Int.min_value()))
  expect bees_at_start_up([blank, lowest], Int.min_value()) == 3
  expect page_saved_next([blank, lowest], Int.min_value()) == 0
}

test "nothing is saved before the first start-up" {
  var flash = Flash { pages: [three_bee_save(), three_bee_save()] }
  expect flash.save(three_bees(), 2000) fails NotStarted {}
  expect flash.pages == [three_bee_save(), three_bee_save()]
}

test "a device keeps its counts when its window is shortened" {
  long = save_of(after_swarm(600, 0.1, bees: 5), 1002)
  expect bees_at_start_up([three_bee_save(), long], 1002) == 5
  expect page_saved_next([three_bee_save(), long], 1002) == 0
}

test "a device whose window is lengthened is refused, unless it was off for long enough" {
  short = save_of(after_swarm(30, 0.1, bees: 5), 1000) + List.filled(12, u8(255))
  expect bees_at_start_up([short, short], 1029) fails OtherSettings { window: 30, one_in: 10 }
  expect bees_at_start_up([short, short], 1030) == 5
  expect page_saved_next([short, short], 1030) == 1
}

test "page 0 is the last if both have the same reading" {
  (three, five) = (three_bee_save(), save_of(after_swarm(60, 0.1, bees: 5), 1000))
  expect bees_at_start_up([three, five], 1000) == 3
  expect bees_at_start_up([five, three], 1000) == 5
}

test "starting empty clears the bees since the refusal, and leaves the pages alone" {
  pages = [three_bee_save(), three_bee_save()]
  var flash = Flash { pages }, counter = Counter(60, 0.1)
  expect flash.start_up(edit counter, 0) fails EarlierClock { saved: 1000, present: 0 }
  for _ in 0..7 { counter.tick(true) }
  expect counter.estimate(60) == 7

  flash.start_empty(edit counter)
  expect counter.estimate(60) == 0 and flash.pages == pages
  expect bees_at_start_up(flash.pages, 1000) == 3
}

test "a save that's too large for a page changes neither" {
  pages = [three_bee_save(), three_bee_save()]
  var flash = Flash { pages }, counter = Counter(100, 0.1)
  flash.start_up(edit counter, 1040)
  expect counter.estimate(100) == 3
  expect flash.save(counter, 1040) fails ShortBuffer { size: 100, needed: 110 }
  expect flash.pages == pages
}

test "blank pages empty the counter, and both get its first save" {
  blank = List.filled(100, u8(255))
  var flash = Flash { pages: [blank, blank] }, counter = after_swarm(60, 0.1, bees: 7)
  flash.start_up(edit counter, -5)
  expect counter.estimate(60) == 0

  counter.tick(true)
  flash.save(counter, -4)
  expect reading_of(flash.pages[0]) == -4 and reading_of(flash.pages[1]) == -4

  counter.tick(true)
  flash.save(counter, -3)
  expect reading_of(flash.pages[0]) == -4 and reading_of(flash.pages[1]) == -3
}

// One more bee makes 2^62, which is too many for a save.
test "an unsound save doesn't go over the only sound one" {
  most = forge_swarm((1 << 62) - 1)
  var flash = Flash { pages: [most, most] }, counter = Counter(Int.max_value(), 0.5)
  flash.start_up(edit counter, 0)
  counter.tick(true)
  flash.save(counter, 0)
  expect flash.pages[0] == most and not is_sound(flash.pages[1])
}

const day = 86_400
const week = 7 * day

// A device at 5%, with a bee in every third tick.
data Hive { flash: Flash, counter: Counter }

fn switched_on(take pages: [List<u8>; 2], window: Int = day) -> Hive {
  Hive { flash: Flash { pages }, counter: Counter(window, 0.05) }
}

fn Hive.start_up(edit self, reading: Int) { @flash.start_up(edit @counter, reading) }

fn Hive.count_and_save(edit self, ticks: Int, reading: Int) {
  for tick in 1..=ticks { @counter.tick(tick % 3 == 0) }
  @flash.save(@counter, reading)
}

fn Hive.four_spans(self) -> List<Int> { estimates(@counter, [60, 900, 3600, day]) }

// Runs for a day from blank pages, with a save each minute. The last is at this reading.
fn after_a_day(reading: Int) -> Hive {
  var hive = switched_on(blank_pages())
  hive.start_up(reading - day)
  for minutes_left in reverse 0..1440 { hive.count_and_save(60, reading - 60 * minutes_left) }
  hive
}

// The routine used to save to each page in turn, whatever the readings. Devices still have those.
fn pages_saved_in_turn(reading: Int) -> [List<u8>; 2] {
  var pages = blank_pages(), counter = Counter(day, 0.05)
  for tick in 1..=day {
    counter.tick(tick % 3 == 0)
    if tick % 60 == 0 {
      counter.save(edit pages[(tick / 60 - 1) % 2], reading - day + tick)
    }
  }

  pages
}

test "an unset clock doesn't cost the day" {
  saved = 1_800_086_400
  pages = after_a_day(saved).flash.pages
  var hive = switched_on(pages)
  expect hive.start_up(0) fails EarlierClock { saved, present: 0 }
  for reading in [60, 120] { expect hive.count_and_save(60, reading) fails NotStarted {} }
  expect hive.flash.pages == pages and hive.counter.estimate(day) == 39

  if each(true, false) { hive = switched_on(hive.flash.pages) }
  hive.start_up(saved + 120)
  expect hive.four_spans() == [0, 264, 1184, 27_776]
  hive.count_and_save(60, saved + 180)
  expect hive.flash.pages[0].starts_with(save_of(hive.counter, saved + 180))
}

test "a clock that's a little behind doesn't get the save before the last" {
  saved = 1_800_086_400
  var hive = switched_on(each(after_a_day(saved).flash.pages, pages_saved_in_turn(saved)))
  for present in [saved - 1, saved - 60] {
    expect hive.start_up(present) fails EarlierClock { saved, present }
  }

  hive.start_up(saved)
  expect hive.four_spans() == [20, 296, 1184, 27_776]
}

test "a device whose clock has wrapped can start empty" {
  saved = 4_294_967_286
  var hive = switched_on(after_a_day(saved).flash.pages)
  expect hive.start_up(20) fails EarlierClock { saved, present: 20 }
  hive.flash.start_empty(edit hive.counter)
  hive.count_and_save(60, 80)

  (present, bees) = each((80, 20), (saved, 0))
  hive = switched_on(hive.flash.pages)
  hive.start_up(present)
  expect hive.four_spans() == [bees, bees, bees, bees]
}

test "trying a longer window doesn't cost the day" {
  pages = after_a_day(day).flash.pages
  var hive = switched_on(pages, week)
  expect hive.start_up(day) fails OtherSettings { window: day, one_in: 20 }
  expect hive.count_and_save(60, day + 60) fails NotStarted {}
  expect hive.flash.pages == pages

  hive = switched_on(hive.flash.pages)
  hive.start_up(day + 60)
  expect hive.four_spans() == [0, 280, 1184, 27_776]
}

test "a stale week isn't restored in place of a later day" {
  var hive = switched_on(blank_pages(), week)
  hive.start_up(0)
  hive.count_and_save(day, day)
  hive = switched_on(hive.flash.pages)
  hive.start_up(day)
  hive.count_and_save(day, 2 * day)

  hive = switched_on(hive.flash.pages, week)
  expect hive.start_up(2 * day) fails OtherSettings { window: day, one_in: 20 }
  expect hive.counter.estimate(week) == 0

  hive = switched_on(hive.flash.pages)
  hive.start_up(2 * day)
  expect hive.counter.estimate(day) == 27_904
}

test "no bees pass while the power is off, after the clock was set back" {
  var hive = after_a_day(day)
  hive.count_and_save(60, 82_860)

  hive = switched_on(hive.flash.pages)
  hive.start_up(86_460)
  expect hive.four_spans() == [0, 0, 0, 27_796]
}

test "a cut in either write after the clock was set back leaves one of the two saves" {
  var hive = after_a_day(day)
  before = hive.flash.pages
  hive.count_and_save(60, 82_860)
  after = hive.flash.pages
  for written in 1..save_size(day, 0.05) {
    torn = after[0][..written] + List.filled(4096 - written, u8(255))
    hive = switched_on([torn, before[1]])
    hive.start_up(86_460)
    expect hive.four_spans() == [0, 280, 1184, 27_776]

    hive = switched_on([after[0], torn])
    hive.start_up(86_460)
    expect hive.four_spans() == [0, 0, 0, 27_796]
  }
}

test "a save at a later reading writes one page, and any other writes both" {
  (reading, pages_written) = each((1001, 1), (1000, 2), (999, 2), (Int.min_value(), 2))
  var flash = Flash { pages: [three_bee_save(), three_bee_save()] }, counter = Counter(60, 0.1)
  flash.start_up(edit counter, 1000)
  counter.tick(true)
  flash.save(counter, reading)
  expect flash.pages.count(page => page == save_of(counter, reading)) == pages_written
}
