// Makes all the merges that a histogram's inbox is waiting for, in place and several at a time.

import ./layout { Count, Layout, Level, buckets_kept }
import ./stamps { Stamp, Stamps, row_size }

// Whole rows are read and written, so the array needs this many slots after the inbox's last bee.
pub const spare_slots = 2 * row_size

// Moves `unmerged` stamps from the inbox into the levels. Those were laid out for `before` bees,
// and end up laid out for `after`. Slots that aren't in use are moved like the others, which does
// no harm.
pub inline fn merge(edit array: Stamps, plan: Layout, unmerged: Size, before: Count, after: Count) {
  match edit array {
    :narrow(slots) => merge_levels(edit slots, plan, unmerged, before, after)
    :medium(slots) => merge_levels(edit slots, plan, unmerged, before, after)
    :wide(slots) => merge_levels(edit slots, plan, unmerged, before, after)
  }
}

inline fn merge_levels<S: Stamp>(
  edit slots: [S],
  plan: Layout,
  unmerged: Size,
  before: Count,
  after: Count,
) {
  level_size = buckets_kept(1, plan.one_in) + 1

  // A level's slots are from `first` up to `end`, and the stamps of its new buckets come right
  // after.
  var level: Level = 0, first: Size = plan.slots - plan.capacity(0), end = plan.slots
  var arrivals = unmerged

  // Going up, each level merges its oldest buckets in pairs. It leaves the newer stamp of each pair
  // in its own first slots, which come right after the next level's.
  while first > 0 {
    decreases first

    extra = plan.extra_buckets(level, after)
    pairs = (arrivals + plan.extra_buckets(level, before) - extra) >> 1
    if pairs <= 0 { break }
    last_merged = first + arrivals - extra
    move_alternate(edit slots, last_merged - 2 * (pairs - 1), first, pairs)
    (level, first, end, arrivals) = (level + 1, max(first - level_size, 0), first, pairs)
  }

  // Going down, each level slides along to take in its arrivals.
  while level > 0 {
    slots.copy_items(first + arrivals, first, end - first)
    (level, first, end) = (level - 1, end, end + level_size)

    // They hold the inbox's bees, less what the levels below gain.
    gained = plan.extra_bees_below(level, after) - plan.extra_bees_below(level, before)
    arrivals = (unmerged - gained) >> level
  }

  slots.copy_items(first + unmerged, first, plan.slots - first)
}

// Copies `count` stamps to an earlier place, from every second slot. It may also overwrite up to
// `count - 1` slots after them.
inline fn move_alternate<S: Stamp>(edit slots: [S], from: Size, to: Size, count: Size) {
  if count <= row_size {
    var row = alternate_row(slots, from)
    edit target = slots[to..to + row_size]
    wanted = S.low_bits(u64(count))
    for k in 0..row_size {
      row[k] = if S.low_bits(u64(k)) < wanted { row[k] } else { target[k] }
    }

    for k in 0..row_size { target[k] = row[k] }
    return
  }

  // A `for` would be unrolled, which costs more than it saves on so few rows.
  var source = from, at = to
  loop {
    decreases to + count - at

    row = alternate_row(slots, source)
    edit target = slots[at..at + row_size]
    for k in 0..row_size { target[k] = row[k] }
    at += row_size
    source += 2 * row_size
    if at >= to + count { return }
  }
}

inline fn alternate_row<S: Stamp>(slots: [S], from: Size) -> [S; row_size] {
  source = slots[from..from + 2 * row_size]
  var row = [S.low_bits(0); row_size]
  for k in 0..row_size { row[k] = source[2 * k] }
  row
}
