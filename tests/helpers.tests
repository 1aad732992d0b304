// What several files of tests use to make counters and saves, and to read them.
import beehive { Counter, save_size }
import crc

// An error that gives this k, for the calls that only take an error. `1.0 / F64(one_in)` is often a
// hair too fine, and gives the next k, so this is halfway to the one before.
pub fn error_for(one_in: Int) -> F64 { 1.0 / (F64(one_in) - 0.5) }

pub fn after_swarm(window: Int, error: F64, bees: Int) -> Counter {
  var counter = Counter(window, error)
  for _ in 0..bees { counter.tick(true) }
  counter
}

// Returns a save with nothing after it.
pub fn save_of(counter: Counter, reading: Int) -> List<u8> {
  var bytes = List<u8>()
  counter.save(edit bytes, reading) catch e { bytes.grow_to(e.needed, 0xee) }
  counter.save(edit bytes, reading)
  bytes
}

pub fn restored(window: Int, error: F64, bytes: [u8], reading: Int) -> Counter {
  var counter = Counter(window, error)
  counter.restore(bytes, reading)
  counter
}

pub fn estimates(counter: Counter, spans: [Int]) -> List<Int> {
  spans.map(span => counter.estimate(span))
}

pub fn every_estimate(counter: Counter) -> List<Int> {
  List.filled_by(counter.window() + 1, span => counter.estimate(span))
}

pub fn is_silent(counter: Counter) -> Bool { every_estimate(counter).all(bees => bees == 0) }

// The bytes in a stamp, or in a save's slot. The tests don't ask the code that they check.
pub fn stamp_size(window: Int) -> Size {
  if window <= 1 << 16 { 2 } else if window <= 1 << 32 { 4 } else { 8 }
}

// Many tests begin with this counter, or with its save at a reading of 1,000.
pub fn three_bees() -> Counter { after_swarm(60, 0.1, bees: 3) }
pub fn three_bee_save() -> List<u8> { save_of(three_bees(), 1000) }

pub fn blank_pages() -> [List<u8>; 2] { [List.filled(4096, u8(255)), List.filled(4096, u8(255))] }

// Gives some bytes the right check values, whatever they hold.
pub fn with_checks(take bytes: List<u8>) -> List<u8> {
  ages_check = crc.crc32(0, bytes[48..])
  bytes.store_le32(40, ages_check)
  header_check = crc.crc32(0, bytes[..44])
  bytes.store_le32(44, header_check)
  bytes
}

// Returns a save that says what it's told to, with the right check values, at 1 in 2 and reading 0.
pub fn forge(window: Int, bees: Int, recent: u64, ages: [Int]) -> List<u8> {
  var bytes = concat(["BEE", [1]])
  bytes.put_le32(2)
  for n in [window, 0, bees] { bytes.put_le_i64(n) }
  for n in [recent, 0] { bytes.put_le64(n) }
  for age in ages { bytes.extend(u64.wrap(age).le_bytes()[..stamp_size(window)]) }
  bytes.grow_to(save_size(window, 0.5), 0)
  with_checks(bytes)
}

// Forges the end of a swarm that's too long to run, in the longest window. At 1 in 2, there are
// three places for buckets of one bee, and two for each larger size.
pub fn forge_swarm(bees: Int) -> List<u8> {
  var ages = List<Int>(), newer = 0, size = 1
  while newer < bees {
    (places, left) = (if size == 1 { 3 } else { 2 }, (bees - newer) / size)
    buckets = if left <= places { left } else { places - (left - places) % 2 }
    for place in 0..min(places, left) { ages.push(newer + place * size) }
    newer += buckets * size
    size *= 2
  }

  forge(Int.max_value(), bees, u64(Int.max_value()), ages)
}
