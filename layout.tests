fn capacities(layout: Layout) -> List<Int> {
  List.filled_by(layout.levels, level => layout.capacity(level))
}

test "layouts, worked by hand" {
  expect capacities(Layout(1, 1)) == [1]
  expect capacities(Layout(5, 4)) == [5]

  // The sixth bee makes the first pair.
  expect capacities(Layout(6, 4)) == [5, 1]

  // The levels below keep 4 + 2 * 2 + 2 * 4 bees, which leaves 9 ticks for two buckets of 8.
  expect capacities(Layout(25, 4)) == [5, 3, 3, 2]
}

test "the levels fill the slots, with no gap or overlap" (window: Window, one_in: OneIn) {
  layout = Layout(window, one_in)
  var next = 0
  for level in 0..layout.levels {
    expect layout.first_slot(level) == next and layout.capacity(level) >= 1
    next += layout.capacity(level)
  }

  expect next == layout.slots
}

test "doubling the window adds at most one level" (window: Window, one_in: OneIn) {
  half = Layout(window.ceil_div(2), one_in)
  whole = Layout(window, one_in)
  expect whole.levels <= half.levels + 1
  expect whole.slots <= (one_in / 2 + 2) * (window.bit_width() + 1)
}

test "the longest window has a layout" {
  layout = Layout(Int.max_value(), each(1, 2, 100, max_one_in))
  expect layout.levels <= 63 and layout.stamp_width() == 63
}

test "a stamp has no more bits than the window needs" {
  widths = [1, 2, 3, 1024, 1025, 86_400].map(window => Layout(window, 1).stamp_width())
  expect widths == [1, 1, 2, 10, 11, 17]
}

test one_in_for {
  0.5, 1000       => 2
  0.99, 1000      => 2
  0.03, 1000      => 34
  0.01, 1000      => 100
  1.0 / 3.0, 1000 => 4  // This float is a little less than a third.
  0.0001, 1000    => 1000
  0.0, 1000       => 1000
  -0.0, 1000      => 1000
  5e-324, 1000    => 1000
  0.0, 1 << 32    => none
  1e-10, 1 << 40  => none
}
