fn capacities(layout: Layout) -> List<Int> {
  List.filled_by(layout.levels, level => layout.capacity(level))
}

test "layouts, worked by hand" {
  expect capacities(Layout(1, 1)) == [1]
  expect capacities(Layout(5, 4)) == [5]

  // The sixth bee makes the first pair.
  expect capacities(Layout(6, 4)) == [5, 1]

  // The levels below keep 4 + 2 * 2 + 2 * 4 bees, which leaves 9 ticks for two buckets of 8.
  expect capacities(Layout(25, 4)) == [5, 3, 3, 2]
}

test "the levels fill the slots, with no gap or overlap" (window: Window, one_in: OneIn) {
  layout = Layout(window, one_in)
  var next = 0
  for level in 0..layout.levels {
    expect layout.first_depth(level) == next and layout.capacity(level) >= 1
    next += layout.capacity(level)
  }

  expect next == layout.slots
}

test "doubling the window adds at most one level" (window: Window, one_in: OneIn) {
  half = Layout(window.ceil_div(2), one_in)
  whole = Layout(window, one_in)
  expect whole.levels <= half.levels + 1
  expect whole.slots <= (one_in / 2 + 2) * (window.bit_width() + 1)
}

test "the longest window has a layout" {
  layout = Layout(Int.max_value(), each(1, 2, 100, max_one_in))
  expect layout.levels <= 63
}

// Makes the merges for one more bee, in a list of how many buckets each level has.
fn add_bee(edit counts: [Int], one_in: OneIn) {
  for level, edit count in counts {
    count += 1
    if count <= buckets_kept(level, one_in) + 1 { return }
    count -= 2
  }
}

test "the number of bees gives the buckets that merging them one at a time would" {
  one_in = each(1, 2, 3, 6, 7, 8, 15)
  layout = Layout(150, one_in)
  var counts = List.filled(layout.levels, 0)
  for bees in 1..=150 {
    add_bee(edit counts, one_in)
    var newer = 0
    for level, count in counts {
      size = 1 << level
      for depth in layout.first_depth(level)..layout.first_depth(level) + count {
        expect layout.rank_at(depth, bees) == newer
        for rank in newer..newer + size {
          expect layout.bucket_of(rank, bees) == Bucket { newer, size }
          expect layout.depth_of(rank, bees) == depth
        }

        newer += size
      }
    }
  }
}

// This reaches errors that are too fine for a test to allocate their counters.
test "the first and last slots of every level lead to a rank and back" (one_in: OneIn) {
  bees = 1 << 55
  layout = Layout(bees, one_in)
  for level in 0..layout.levels - 1 {
    first = layout.first_depth(level)
    kept = buckets_kept(level, one_in)
    expect layout.rank_at(first + kept, bees) == layout.rank_at(first, bees) + (kept << level)
    for depth in [first, first + kept - 1] {
      expect layout.depth_of(layout.rank_at(depth, bees), bees) == depth
    }
  }
}

test one_in_for {
  0.5, 1000       => 2
  0.99, 1000      => 2
  0.03, 1000      => 34
  0.01, 1000      => 100
  1.0 / 3.0, 1000 => 4  // This float is a little less than a third.
  0.0001, 1000    => 1000
  0.0, 1000       => 1000
  -0.0, 1000      => 1000
  5e-324, 1000    => 1000
  0.0, 1 << 32    => none
  1e-10, 1 << 40  => none
}

test "an error that's very near 1 in the window is never tightened past that" (long: u32) {
  for window in [Int(long) + 2, Int(long) % 1000 + 2, 1 << (1 + long % 31)] {
    for nudge in 0..9 {
      error = F64.from_bits((1.0 / F64(window)).bits() + u64(nudge) - 4)
      if one_in_for(error, window) is some(n) { expect 2 <= n <= window }
    }
  }
}
