import beehive { Counter, describe_save, save_size }

// These pages stand in for a device's flash memory. `next` is the one that the next save goes to.
data Flash { pages: [List<u8>; 2], next: Size = 0 }

// The other page keeps the save before this one, in case the power fails during the write.
fn Flash.save(edit self, counter: Counter, reading: Int) {
  counter.save(edit @pages[@next], reading)
  @next = 1 - @next
}

// Restores the newer sound save into a new counter. If both pages are refused, it stays empty.
fn Flash.start_up(edit self, edit counter: Counter, reading: Int) {
  newer = if reading_of(@pages[1]) > reading_of(@pages[0]) { 1 } else { 0 }
  for page in [newer, 1 - newer] {
    counter.restore(@pages[page], reading) catch e {
      Log.line("page {page} wasn't restored: {e}")
      continue
    }

    @next = 1 - page  // The next save mustn't go over the one that's known to be good.
    return
  }
}

fn reading_of(page: [u8]) -> Int {
  describe_save(page).reading catch _ { Int.min_value() }
}

fn main() {
  blank = List.filled(save_size(86_400, 0.05), u8(255))
  var flash = Flash { pages: [blank, blank] }, counter = Counter(86_400, 0.05)
  for second in 1..=3600 {
    counter.tick(second % 3 == 0)  // An hour, with 1,200 bees.
    if second % 60 == 0 { flash.save(counter, second) }
  }

  // The power fails during the last write, and comes back ten minutes later.
  flash.pages[1][100..].fill(255)
  counter = Counter(86_400, 0.05)
  flash.start_up(edit counter, 4200)
  Console.print("last day: {counter.estimate(86_400)}")  // Within 59 of 1,180.
}
