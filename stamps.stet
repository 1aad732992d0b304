// A fixed array of timestamps, each cut down to its low 16, 32 or 64 bits. Those are the widths
// that vector instructions can compare and move.
//
// A stamp's age is still exact, provided that it's read less than 2^width ticks after its time.

part proofs/stamps

import masks
import ./history { times_in }

// A search ends by comparing this many stamps at once, so an array needs at least as many.
pub const search_block = 16

// Stamps are written this many at a time.
pub const row_size = 8

pub type Stamps = narrow(List<u16>) | medium(List<u32>) | wide(List<u64>)

pub spec fn Stamps.size(self) -> Int {
  match self {
    :narrow(stamps) => stamps.size
    :medium(stamps) => stamps.size
    :wide(stamps) => stamps.size
  }
}

pub spec fn Stamps.bytes(self) -> Int {
  match self {
    :narrow(stamps) => 2 * stamps.size
    :medium(stamps) => 4 * stamps.size
    :wide(stamps) => 8 * stamps.size
  }
}

// How many ticks it takes for a stamp to wrap.
pub spec fn Stamps.period(self) -> Int {
  match self {
    :narrow(_) => 1 << 16
    :medium(_) => 1 << 32
    :wide(_) => 1 << 64
  }
}

pub spec fn Stamps.value(self, slot: Int) -> Int? {
  if not (0 <= slot < @size()) { return none }
  match self {
    :narrow(stamps) => Int(stamps[slot])
    :medium(stamps) => Int(stamps[slot])
    :wide(stamps) => Int(stamps[slot])
  }
}

// Whether a slot has this time's stamp. A proof's times are whole, and never wrap.
pub spec fn Stamps.has(self, slot: Int, time: Int) -> Bool {
  match self {
    :narrow(stamps) => has_stamp(stamps, slot, time)
    :medium(stamps) => has_stamp(stamps, slot, time)
    :wide(stamps) => has_stamp(stamps, slot, time)
  }
}

pub spec fn has_stamp<S: Stamp>(stamps: [S], slot: Int, time: Int) -> Bool {
  0 <= slot < stamps.size and stamps[slot] == S.cut_down(u64.wrap(time))
}

// The age that a slot's stamp shows, which is its true age if that's less than the period.
pub spec fn Stamps.shown_age(self, slot: Int, now: u64) -> Int {
  if not (0 <= slot < @size()) { return 0 }
  match self {
    :narrow(stamps) => Int(stamps[slot].age(now))
    :medium(stamps) => Int(stamps[slot].age(now))
    :wide(stamps) => Int(stamps[slot].age(now))
  }
}

// A stamp has to tell the ages in the window apart, and those run from 0 to window - 1.
pub fn stamp_bytes(window: Int) -> Size {
  if window <= 1 << 16 { 2 } else if window <= 1 << 32 { 4 } else { 8 }
}

pub fn Stamps.new(slots: Size, window: Int) -> Stamps {
  require slots >= search_block

  claim result.size() == slots and result.period() >= window
  claim result.bytes() == slots * stamp_bytes(window)

  match stamp_bytes(window) {
    2 => :narrow(List.filled(slots, u16(0)))
    4 => :medium(List.filled(slots, u32(0)))
    else => :wide(List.filled(slots, u64(0)))
  }
}

pub fn Stamps.set(edit self, slot: Size, time: u64) {
  proved require slot < @size()
  claim @size() == (old self).size() and @period() == (old self).period()
  claim @has(slot, time)
  claim every at in slot + 1..@size() { @value(at) == (old self).value(at) }

  match edit self {
    :narrow(stamps) => stamps[slot] = u16.wrap(time)
    :medium(stamps) => stamps[slot] = u32.wrap(time)
    :wide(stamps) => stamps[slot] = time
  }
}

// Stores a time for each set bit, with the oldest in `slot`. Bit n is for n ticks before `now`. It
// may also overwrite the `row_size` slots after those.
pub inline fn Stamps.set_each(edit self, slot: Size, word: u64, now: u64) {
  spec end = slot + word.count_ones()

  proved require end + row_size <= @size()
  claim @size() == (old self).size() and @period() == (old self).period()
  claim every at in slot..end { @has(at, times_in(word, now)[end - 1 - at]) }
  claim every at in 0..slot { @value(at) == (old self).value(at) }

  match edit self {
    :narrow(stamps) => spread(edit stamps, slot, word, now)
    :medium(stamps) => spread(edit stamps, slot, word, now)
    :wide(stamps) => spread(edit stamps, slot, word, now)
  }
}

// Returns how many ticks ago a slot's time was.
pub inline fn Stamps.age(self, slot: Size, now: u64) -> Int {
  proved require slot < @size() and @shown_age(slot, now) <= Int.max_value()
  claim result == @shown_age(slot, now)

  match self {
    :narrow(stamps) => stamps[slot].age(now)
    :medium(stamps) => stamps[slot].age(now)
    :wide(stamps) => Int(stamps[slot].age(now))
  }
}

// Returns the first slot from `start` up to `end` whose age is at most `age`. Those slots have to
// be in order, with the oldest first.
pub inline fn Stamps.first_within(self, start: Size, end: Size, now: u64, age: u64) -> Size? {
  spec first = result else end

  proved require max(end, search_block) <= @size() and age < @period()
  proved require every older in start..end, newer in older..end {
    @shown_age(older, now) >= @shown_age(newer, now)
  }

  claim result is none or start <= first < end and @shown_age(first, now) <= age
  claim every slot in start..first { @shown_age(slot, now) > age }

  match self {
    :narrow(stamps) => search(stamps, start, end, now, age)
    :medium(stamps) => search(stamps, start, end, now, age)
    :wide(stamps) => search(stamps, start, end, now, age)
  }
}

pub trait Stamp: Plain + Ordered {
  cut_down(time: u64) -> Self
  age(self, now: u64) -> Self
  plus(self, other: Self) -> Self
  minus(self, other: Self) -> Self
}

u16 is Stamp {
  fn cut_down(time: u64) -> u16 { u16.wrap(time) }
  fn plus(self, other: u16) -> u16 { self +% other }
  fn minus(self, other: u16) -> u16 { self -% other }
  fn age(self, now: u64) -> u16 { u16.wrap(now) -% self }
}

u32 is Stamp {
  fn cut_down(time: u64) -> u32 { u32.wrap(time) }
  fn plus(self, other: u32) -> u32 { self +% other }
  fn minus(self, other: u32) -> u32 { self -% other }
  fn age(self, now: u64) -> u32 { u32.wrap(now) -% self }
}

u64 is Stamp {
  fn cut_down(time: u64) -> u64 { time }
  fn plus(self, other: u64) -> u64 { self +% other }
  fn minus(self, other: u64) -> u64 { self -% other }
  fn age(self, now: u64) -> u64 { now -% self }
}

// The first test goes the same way all night. No later branch depends on a stamp, since the
// processor couldn't predict it.
inline fn search<S: Stamp>(stamps: [S], start: Size, end: Size, now: u64, age: u64) -> Size? {
  spec found = result else end

  proved require max(end, search_block) <= stamps.size
  proved require every older in start..end, newer in older..end {
    stamps[older].age(now) >= stamps[newer].age(now)
  }

  claim result is none or start <= found < end and stamps[found].age(now) <= S.cut_down(age)
  claim every slot in start..found { stamps[slot].age(now) > S.cut_down(age) }

  limit = S.cut_down(age)
  if start >= end or stamps[end - 1].age(now) > limit { return none }

  // The answer is from `low` to `low + size`. A pass reads three stamps, so that they load
  // together.
  var low = start, size: Size = end - start
  while size > search_block {
    invariant start <= low < low + size <= end
    invariant low == start or stamps[low].age(now) > limit
    invariant stamps[min(low + size, end - 1)].age(now) <= limit

    quarter = size / 4
    (first, second, third) = (low + quarter, low + 2 * quarter, low + 3 * quarter)

    // The last is read first, so that its bounds check covers the others.
    third_age = stamps[third].age(now)
    low = if stamps[first].age(now) > limit { first } else { low }
    low = if stamps[second].age(now) > limit { second } else { low }
    low = if third_age > limit { third } else { low }
    size -= 3 * quarter
  }

  // The block may take in slots on either side, whose stamps mean nothing.
  at = min(low, stamps.size - search_block)
  block = stamps[at..at + search_block]
  within = masks.bitmask_x16(k => block[k].age(now) <= limit) >> (low - at)
  low + within.trailing_zeros()
}

// The positions of each byte's set bits, with the highest first.
const set_bits: [[u8; 8]; 256] = list_set_bits()

fn list_set_bits() -> [[u8; 8]; 256] {
  var rows = [[u8(0); 8]; 256]
  for byte in 0..256 {
    for bit in 0..8 {
      if (byte >> bit) & 1 == 1 { rows[byte][(byte >> bit).count_ones() - 1] = u8(bit) }
    }
  }

  rows
}

// Writes a row of stamps for each byte of the word, and moves on by as many as were its bees.
inline fn spread<S: Stamp>(edit stamps: [S], slot: Size, word: u64, now: u64) {
  spec end = slot + word.count_ones()
  spec bee_times = times_in(word, now)

  proved require end + row_size <= stamps.size
  claim every i in slot..end { has_stamp(stamps, i, bee_times[end - 1 - i]) }
  claim every i in 0..min(slot, stamps.size) { stamps[i] == (old stamps)[i] }

  // A lone bee is usual for a caller that skips, or if buckets leave so often that batches are
  // short.
  if word.count_ones() == 1 {
    proof history.time_of_bit(word, now, word.trailing_zeros())
    stamps[slot] = S.cut_down(now -% u64(word.trailing_zeros()))
    return
  }

  var at = slot

  // Each lane has the time of a byte's latest tick, starting with the oldest byte's.
  var times = [S.cut_down(now -% 56); 8]
  for part in 0..8 {
    invariant at == slot + if part == 0 { 0 } else { (word >> (64 - 8 * part)).count_ones() }
    invariant every k in 0..8 { times[k] == S.cut_down(u64.wrap(now - 56 + 8 * part)) }
    invariant every i in slot..at { has_stamp(stamps, i, bee_times[end - 1 - i]) }

    spec shift = 56 - 8 * part
    proof counting_a_byte(word, shift, 0)
    byte = Int((word >> (56 - 8 * part)) & 255)
    edit row = stamps[at..at + 8]
    ages = set_bits[byte]
    for k in 0..8 { row[k] = times[k].minus(S.cut_down(ages[k])) }
    prove every k in 0..byte.count_ones() {
      k < 8 and has_stamp(stamps, at + k, bee_times[end - 1 - at - k])
    } by {
      table_is_right(byte, k)
      counting_a_byte(word, shift, ages[k])
      history.time_of_bit(word, now, shift + ages[k])
    }

    for k in 0..8 { times[k] = times[k].plus(S.cut_down(8)) }
    at += byte.count_ones()
  }
}
