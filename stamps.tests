test "stamps are packed with no gaps, lowest bit first" {
  var stamps = Stamps(3, 24)
  stamps.set(0, 0xaa_aaaa)
  stamps.set(1, 0xbb_bbbb)
  stamps.set(2, 0xff_c1c2c3)
  expect stamps.words == [0xc2c3_bbbbbb_aaaaaa, 0xc1]
}

test "it behaves like a list of the times' low bits" (width: Width, writes: List<(u8, u64)>) {
  slots = 9
  var stamps = Stamps(slots, width), model = List.filled(slots, u64(0))
  for (pick, time) in writes {
    slot = Int(pick) % slots
    stamps.set(slot, time)
    model[slot] = time % (u64(1) << width)
    expect List.filled_by(slots, i => stamps.get(i)) == model
  }
}

// With 65 slots, a stamp starts at every offset that its width can reach.
test "at every width and offset, a write leaves its neighbors alone" {
  width = each(1..=63)
  all_ones = (u64(1) << width) - 1
  var stamps = Stamps(65, width)
  for slot in 0..65 { stamps.set(slot, u64.max_value()) }
  for slot in 0..65 {
    stamps.set(slot, 0)
    for other in 0..65 {
      expect stamps.get(other) == if other == slot { 0 } else { all_ones }
    }

    stamps.set(slot, all_ones)
  }
}

test "an age is exact when the stamp wraps, and when the clock itself does" {
  time = each(u64(0), 15, 16, 1000, u64.max_value() - 3)
  var stamps = Stamps(1, 4)
  stamps.set(0, time)
  for age in 0..16 { expect stamps.age(0, time +% u64(age)) == age }
}
