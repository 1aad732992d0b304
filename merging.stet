// Makes all the merges that a histogram's inbox is waiting for, in place and several at a time.

part proofs/merging

import ./buckets
import ./history { History }
import ./layout { Count, Layout, Level, buckets_kept }
import ./stamps { Stamp, Stamps, has_stamp, row_size }

// Whole rows are read and written, so the array needs this many slots after the inbox's last bee.
pub const spare_slots = 2 * row_size

// Whether each slot that's for one of the newest `bees` has that bee's stamp.
pub spec fn has_stamps(
  array: Stamps,
  plan: Layout,
  told: History,
  merged: Int,
  unmerged: Int,
  bees: Int,
) -> Bool {
  every slot in 0..plan.slots + unmerged {
    rank = plan.rank_in(slot, merged, unmerged)
    rank >= bees or array.has(slot, told.time_of(rank))
  }
}

// Moves `unmerged` stamps from the inbox into the levels. Those were laid out for `before` bees,
// and end up laid out for `after`. Slots that aren't in use are moved like the others, which does
// no harm.
pub inline fn merge(
  edit array: Stamps,
  plan: Layout,
  unmerged: Size,
  before: Count,
  after: Count,
  told: ProofOnly<History>,
) {
  proved require plan.is_head(after - unmerged, before)
  proved require array.size() >= plan.slots + unmerged + spare_slots
  proved require has_stamps(array, plan, told, before, unmerged, after)
  claim has_stamps(array, plan, told, after, 0, after)
  claim array.size() == (old array).size() and array.period() == (old array).period()

  match edit array {
    :narrow(slots) => merge_levels(edit slots, plan, unmerged, before, after, told)
    :medium(slots) => merge_levels(edit slots, plan, unmerged, before, after, told)
    :wide(slots) => merge_levels(edit slots, plan, unmerged, before, after, told)
  }
}

inline fn merge_levels<S: Stamp>(
  edit slots: [S],
  plan: Layout,
  unmerged: Size,
  before: Count,
  after: Count,
  told: ProofOnly<History>,
) {
  spec job = Merge { plan, unmerged, before, after, told }

  proved require plan.is_head(after - unmerged, before)
  proved require slots.size >= plan.slots + unmerged + spare_slots
  proved require every slot in 0..plan.slots + unmerged { job.has(slots, slot, job.old_rank(slot)) }
  claim every slot in 0..plan.slots { job.has(slots, slot, job.new_rank(slot)) }

  level_size = buckets_kept(1, plan.one_in) + 1

  // A level's slots are from `first` up to `end`, and the stamps of its new buckets come right
  // after.
  var level: Level = 0, first: Size = plan.slots - plan.capacity(0), end = plan.slots
  var arrivals = unmerged

  // Going up, each level merges its oldest buckets in pairs. It leaves the newer stamp of each pair
  // in its own first slots, which come right after the next level's.
  while first > 0 {
    decreases first
    invariant job.is_at(level, first, end, arrivals)
    invariant every slot in 0..first { slots[slot] == (old slots)[slot] }
    invariant every slot in first..end + arrivals {
      job.has(slots, slot, job.rank_in(level, slot - arrivals))
    }

    invariant every lower in 0..level {
      arrivals <= job.arrivals(lower) <= unmerged and job.is_waiting(slots, lower)
    }

    extra = plan.extra_buckets(level, after)
    pairs = (arrivals + plan.extra_buckets(level, before) - extra) >> 1
    proof job.level_above(level)
    if pairs <= 0 { break }
    spec was = slots
    last_merged = first + arrivals - extra
    move_alternate(edit slots, last_merged - 2 * (pairs - 1), first, pairs)
    proof job.pairs_move_up(old slots, was, slots, level)
    (level, first, end, arrivals) = (level + 1, max(first - level_size, 0), first, pairs)
  }

  proof job.top_is_reached(old slots, slots, level)

  // Going down, each level slides along to take in its arrivals.
  while level > 0 {
    invariant job.is_at(level, first, end, arrivals)

    // The levels above this one are finished.
    invariant every slot in 0..first { job.has(slots, slot, job.new_rank(slot)) }
    invariant every lower in 0..level + 1 {
      0 <= job.arrivals(lower) <= unmerged and job.is_waiting(slots, lower)
    }

    spec was = slots
    slots.copy_items(first + arrivals, first, end - first)
    proof job.level_slides(was, slots, level)
    first = end
    if level == 1 { break }
    (level, end) = (level - 1, first + level_size)

    // They hold the inbox's bees, less what the levels below gain.
    gained = plan.extra_bees_below(level, after) - plan.extra_bees_below(level, before)
    arrivals = (unmerged - gained) >> level
  }

  // Level 0 is longer than the others, and takes in the whole inbox. Sliding it in the loop would
  // need a test for that at each level, which adds at least 2% to a merge's instructions.
  spec was = slots
  slots.copy_items(first + unmerged, first, plan.slots - first)
  proof job.level_slides(was, slots, 0)
}

// Copies `count` stamps to an earlier place, from every second slot. It may also overwrite up to
// `count - 1` slots after them.
inline fn move_alternate<S: Stamp>(edit slots: [S], from: Size, to: Size, count: Size) {
  proved require to <= from, from + 2 * max(count - 1, 0) + spare_slots <= slots.size
  claim every slot in to..to + count { slots[slot] == (old slots)[from + 2 * (slot - to)] }
  claim every slot in 0..slots.size {
    to <= slot < to + 2 * count - 1 or slots[slot] == (old slots)[slot]
  }

  if count <= row_size {
    var row = alternate_row(slots, from)
    edit target = slots[to..to + row_size]
    wanted = S.cut_down(u64(count))
    for k in 0..row_size {
      row[k] = if S.cut_down(u64(k)) < wanted { row[k] } else { target[k] }
    }

    for k in 0..row_size { target[k] = row[k] }
    return
  }

  // A `for` would be unrolled, which costs more than it saves on so few rows.
  var source = from, at = to
  loop {
    decreases to + count - at
    invariant to <= at < to + count and source == from + 2 * (at - to)
    invariant every slot in to..at { slots[slot] == (old slots)[from + 2 * (slot - to)] }
    invariant every slot in 0..slots.size { to <= slot < at or slots[slot] == (old slots)[slot] }

    row = alternate_row(slots, source)
    edit target = slots[at..at + row_size]
    for k in 0..row_size { target[k] = row[k] }
    at += row_size
    source += 2 * row_size
    if at >= to + count { return }
  }
}

inline fn alternate_row<S: Stamp>(slots: [S], from: Size) -> [S; row_size] {
  proved require from + 2 * row_size <= slots.size
  claim every k in 0..row_size { result[k] == slots[from + 2 * k] }

  source = slots[from..from + 2 * row_size]
  var row = [S.cut_down(0); row_size]
  for k in 0..row_size { row[k] = source[2 * k] }
  row
}
