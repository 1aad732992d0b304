// A fixed array of timestamps, each cut down to its low bits and packed with no gaps.
//
// A stamp's age is still exact, provided that it's read less than 2^width ticks after its time.

pub type Width = Int where 1 <= it <= 63

// A position in a 64-bit word.
type Offset = Int where 0 <= it < 64

pub type Stamps { width: Width, words: List<u64> }

pub fn Stamps.new(slots: Size, width: Width) -> Stamps {
  Stamps { width, words: List.filled(words_needed(slots, width), u64(0)) }
}

// Each access touches the word where a stamp starts and the one after it, even if the stamp fits in
// the first. That saves a branch that's hard to predict, and costs at most one spare word.
pub fn words_needed(slots: Size, width: Width) -> Size {
  require slots >= 1

  (slots - 1) * width / 64 + 2
}

// Returns the low bits of the time that was stored in a slot.
pub inline fn Stamps.get(self, slot: Size) -> u64 {
  (word, offset) = @locate(slot)
  read_field(@words[word], @words[word + 1], offset, @width)
}

pub inline fn Stamps.set(edit self, slot: Size, time: u64) {
  (word, offset) = @locate(slot)
  (low, high) = write_field(@words[word], @words[word + 1], offset, @width, time)
  @words[word] = low
  @words[word + 1] = high
}

// Returns how many ticks ago a slot's time was.
pub inline fn Stamps.age(self, slot: Size, now: u64) -> Int { ticks_since(@get(slot), now, @width) }

inline fn Stamps.locate(self, slot: Size) -> (Size, Offset) {
  bit = slot * @width
  (bit / 64, bit % 64)
}

inline fn ticks_since(stamp: u64, now: u64, width: Width) -> Int {
  Int((now -% stamp) & low_bits(width))
}

// A field starts in the low word, and may run on into the high one. The high word's part is shifted
// in two steps, since a shift by 64 isn't allowed.
inline fn read_field(low: u64, high: u64, offset: Offset, width: Width) -> u64 {
  ((low >> offset) | ((high <<% 1) <<% (63 - offset))) & low_bits(width)
}

inline fn write_field(low: u64, high: u64, offset: Offset, width: Width, value: u64) -> (u64, u64) {
  flips = (read_field(low, high, offset, width) ^ value) & low_bits(width)
  (low ^ (flips <<% offset), high ^ ((flips >> 1) >> (63 - offset)))
}

inline fn low_bits(width: Width) -> u64 { (u64(1) << width) - 1 }

// A field gives back the low bits of what was written to it.
pub proof fn field_reads_back(low: u64, high: u64, offset: Offset, width: Width, time: u64) {
  spec words = write_field(low, high, offset, width, time)

  claim read_field(words.0, words.1, offset, width) == time & low_bits(width) by bits
}

// Cutting a time down to its low bits doesn't change its age, wherever the stamp or the clock
// wraps.
pub proof fn age_survives_wrapping(time: u64, age: u64, width: Width) {
  require age < u64(1) << width

  claim ticks_since(time & low_bits(width), time +% age, width) == age by bits
}
