import beehive { Counter, describe_save, save_size }

// These pages stand in for a device's flash memory. `is_started` is lost with the power.
pub data Flash { pages: [List<u8>; 2], is_started: Bool = false }

pub type Page = Int where 0 <= it <= 1

pub data NotStarted {}

pub NotStarted is Shown {
  fn text(self) -> Text { "nothing was saved, since the device hasn't started up" }
}

// Replaces what the counter holds with the last save, or empties it if no page is sound. If the
// counter refuses that save, this fails as `restore` does, and saves are held back.
pub fn Flash.start_up(edit self, edit counter: Counter, reading: Int) {
  claim @is_started == succeeds and @pages == old @pages
  claim if fails { identical(counter, old counter) }

  @is_started = false
  last = @last_page() else return @start_empty(edit counter)
  counter.restore(@pages[last], reading)
  @is_started = true
}

// Empties the counter, and lets its saves go over whatever the pages hold.
pub fn Flash.start_empty(edit self, edit counter: Counter) {
  counter.skip(counter.window()) catch _ { panic("a window is never negative") }
  @is_started = true
}

pub fn Flash.save(edit self, counter: Counter, reading: Int) {
  claim @is_started == old @is_started
  claim if not @is_started { fails NotStarted and @pages == old @pages }
  claim if succeeds and counter.can_be_restored() {
    @last_page() is some(last)
      and counter.is_saved_in(@pages[last], reading)
      and is_sound(@pages[other_than(last)])
  }

  if not @is_started { fail NotStarted {} }

  spare = if @last_page() == 0 { 1 } else { 0 }
  @write(spare, counter, reading)

  // Unless the other page has an earlier save, it could pass for the last, so it gets this one too.
  // But it's left alone if what was just written is unsound, as the save of 2^62 bees is, since it
  // may then have the only sound save.
  other = other_than(spare)
  is_earlier = reading_of(@pages[other]) is some(saved) and saved < reading
  if not is_earlier and is_sound(@pages[spare]) { @write(other, counter, reading) }
}

// On a device, this erases and programs the page, and has to finish before it returns.
fn Flash.write(edit self, page: Page, counter: Counter, reading: Int) {
  // The power may fail, so the last save is only written over once the other page has this one.
  proved require @last_page() != page
    or is_sound(@pages[other_than(page)]) and counter.is_saved_in(@pages[other_than(page)], reading)

  counter.save(edit @pages[page], reading)
}

// Returns the sound page with the higher reading.
pub fn Flash.last_page(self) -> Page? {
  match (reading_of(@pages[0]), reading_of(@pages[1])) {
    (none, none) => none
    (some(_), none) => 0
    (none, some(_)) => 1
    (some(first), some(second)) => if second > first { 1 } else { 0 }
  }
}

fn other_than(page: Page) -> Page {
  claim result != page

  1 - page
}

fn is_sound(page: [u8]) -> Bool {
  claim result == (describe_save(page) succeeds)

  reading_of(page) is not none
}

// Returns none if the page doesn't begin with a sound save.
fn reading_of(page: [u8]) -> Int? {
  describe_save(page).reading catch _ { none }
}

fn main() {
  blank = List.filled(save_size(604_800, 0.05), u8(255))  // Room for a day's save or a week's.
  var flash = Flash { pages: [blank, blank] }, counter = Counter(86_400, 0.05)
  flash.start_up(edit counter, 0)
  for second in 1..=3600 {
    counter.tick(second % 3 == 0)  // An hour, with 1,200 bees.
    if second % 60 == 0 { flash.save(counter, second) }
  }

  // The power fails during the last write.
  flash.pages[1][100..].fill(255)
  flash = Flash { pages: flash.pages }
  counter = Counter(86_400, 0.05)

  // It comes back before the clock is set. The counter can tick, but the pages are kept.
  flash.start_up(edit counter, 0) catch e { Console.print("{e}") }
  counter.tick(true)
  flash.save(counter, 1) catch NotStarted(e) { Console.print("{e}") }

  // Try again once the clock is set, ten minutes after the power failed.
  flash.start_up(edit counter, 4200)
  Console.print("last day: {counter.estimate(86_400)}")  // Within 59 of 1,180.

  // A week's counter refuses a day's save. Starting empty gives that save up, so it's for the
  // beekeeper to choose, and not for every failure.
  wants_fresh_start = true
  counter = Counter(604_800, 0.05)
  flash.start_up(edit counter, 4200) catch e {
    Console.print("{e}")
    if wants_fresh_start { flash.start_empty(edit counter) }
  }

  flash.save(counter, 4200)
}
