// The longest window that each width of stamp is used for.
const longest_windows = [1 << 16, 1 << 32, Int.max_value()]

// Returns stamps whose ages at time 0 are their slots' numbers.
fn numbered(slots: Size, window: Int) -> Stamps {
  var stamps = Stamps(slots, window)
  for slot in 0..slots { stamps.set(slot, u64.wrap(-slot)) }
  stamps
}

fn ages(stamps: Stamps, slots: Size) -> List<Int> {
  List.filled_by(slots, slot => stamps.age(slot, 0))
}

test stamp_bytes {
  1               => 2
  1 << 16         => 2
  (1 << 16) + 1   => 4
  1 << 32         => 4
  (1 << 32) + 1   => 8
  Int.max_value() => 8
}

test "it behaves like a list of times" (writes: List<(u8, u16)>) {
  slots = search_block
  var stamps = Stamps(slots, each(longest_windows)), model = List.filled(slots, 0)
  for (pick, age) in writes {
    slot = Int(pick) % slots
    stamps.set(slot, u64.wrap(-Int(age)))
    model[slot] = age
    expect ages(stamps, slots) == model
  }
}

test "an age is exact when the stamp wraps, and when the clock itself does" {
  window = each(longest_windows)
  time = each(u64(0), 15, 0xffff, 0x1_0000, 0xffff_fffd, u64.max_value() - 3)
  var stamps = Stamps(search_block, window)
  stamps.set(0, time)
  for age in 0..16 { expect stamps.age(0, time +% u64(age)) == age }
  expect stamps.age(0, time +% u64(window - 1)) == window - 1
}

test "a search finds each stamp, whatever is in the slots around them" {
  window = each(longest_windows)
  stray_age = each(0, window - 1)
  slots = 5 * search_block + 5
  now = u64(20)  // The older stamps are from before the clock wrapped.
  for start in [0, 3, search_block + 8, slots] {
    for end in start..=slots {
      var stamps = Stamps(slots, window)
      for slot in 0..slots {
        age = if start <= slot < end { end - slot } else { stray_age }
        stamps.set(slot, now -% u64(age))
      }

      for age in 0..=slots {
        first = max(end - age, start)
        found = stamps.first_within(start, end, now, u64(age))
        if first < end { expect found == first } else { expect found is none }
      }
    }
  }
}

test "each set bit is stored as its time, after the stamps that were there" (bits: u64) {
  word = each(bits, ~bits, u64(1) << (bits % 64))
  var stamps = numbered(3 + max(word.count_ones() + row_size, search_block), each(longest_windows))
  stamps.set_each(3, word, 0)
  var expected: List<Int> = [0, 1, 2]
  for age in reverse 0..64 {
    if (word >> age) & 1 == 1 { expected.push(age) }
  }

  expect ages(stamps, expected.size) == expected
}
