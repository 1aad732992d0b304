import system { FakeLog, FakeStdout }
import ../tests/helpers { after_swarm, save_a, save_of }

const readme: Str = embed "../README.md"
const example: Str = embed "power_cut.stet"

with Log = FakeLog.new()

// Starts a device with these pages, and returns its last minute's bees and its next page.
fn start(take pages: [List<u8>; 2], reading: Int) -> (Int, Int) {
  var flash = Flash { pages }, counter = Counter(60, 0.1)
  flash.start_up(edit counter, reading)
  (counter.estimate(60), flash.next)
}

test "the example keeps all but the minute whose save was cut off" {
  var stdout = FakeStdout.new()
  code = with Console = edit stdout { main() }
  expect code == 0
  expect stdout.out.utf8_lossy() == "last day: 1148\n"
}

test "README.md shows this example" {
  expect readme.contains(example.replace("import beehive", "import apiary/beehive"))
}

test "a half-written page gives way to the other, and is the next to be written" {
  (a, b) = (save_a(), save_of(after_swarm(60, 0.1, bees: 5), 1002))
  for written in 0..=b.size {
    page = b[..written] + a[written..]
    if page == b {
      expect start([a, page], 1002) == (5, 0) and start([page, a], 1002) == (5, 1)
    } else if page == a {
      expect start([a, page], 1002) == (3, 1)
    } else {
      expect describe_save(page) fails
      expect start([a, page], 1002) == (3, 1) and start([page, a], 1002) == (3, 0)
    }
  }
}

test "a device with blank pages starts empty" {
  blank = List.filled(4096, each(u8(0), 255))
  expect start([blank, blank], 1000) == (0, 0)
}

test "a save from before the clock was set back doesn't hide one from after" {
  since = save_of(after_swarm(60, 0.1, bees: 5), 10)
  expect start([save_a(), save_a()], 10) == (0, 0)
  expect start([since, save_a()], 20) == (5, 1)
}

test "a device keeps its counts when its window is shortened" {
  long = save_of(after_swarm(600, 0.1, bees: 5), 1002)
  expect start([save_a(), long], 1002) == (5, 0)
}

test "a device whose window is lengthened starts empty, unless it was off for long enough" {
  short = save_of(after_swarm(30, 0.1, bees: 5), 1000)
  expect start([short, short], 1029) == (0, 0)
  expect start([short, short], 1030) == (5, 1)
}
