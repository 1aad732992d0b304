// Says what the buckets are, given the number of bees. This is only for proofs: layout.stet works
// out the same with shifts and masks, and claims that its answers are these.
//
// Every level keeps `kept` buckets, or one more. Bees are numbered by *place*, from the newest, as
// if `kept` more came before level 0, and slots are numbered in the same way. So level 0 ends at
// 2 * kept, or one later if the total is odd. The older bees are in pairs, and those pairs are laid
// out just as bees are, so each definition here halves its numbers and calls itself.

type Kept = Int where it >= 1

// Whether the bee at this place is a bucket by itself.
pub spec fn is_single(kept: Kept, place: Int, total: Int) -> Bool { place < 2 * kept + (total & 1) }

// The place of a bee's pair, among the `total >> 1` pairs.
pub spec fn pair_of(place: Int, total: Int) -> Int { (place - (total & 1)) >> 1 }

// The place of a pair's newer bee.
pub spec fn first_of(pair: Int, total: Int) -> Int { 2 * pair + (total & 1) }

// The bucket that holds this bee has 2^level bees.
pub spec fn level_of(kept: Kept, place: Int, total: Int) -> Int {
  decreases max(place, 0)
  claim result >= 0

  if is_single(kept, place, total) { return 0 }
  1 + level_of(kept, pair_of(place, total), total >> 1)
}

// The place of the newest bee in the same bucket, which is that bucket's *head*.
pub spec fn head_of(kept: Kept, place: Int, total: Int) -> Int {
  decreases max(place, 0)
  claim min(place, 2 * kept + (total & 1)) <= result <= place

  if is_single(kept, place, total) { return place }
  first_of(head_of(kept, pair_of(place, total), total >> 1), total)
}

pub spec fn is_head(kept: Kept, place: Int, total: Int) -> Bool {
  head_of(kept, place, total) == place
}

// The slot of the bucket that holds this bee. Each level above 0 has `kept + 1` slots.
pub spec fn slot_of(kept: Kept, place: Int, total: Int) -> Int {
  decreases max(place, 0)
  claim min(place, 2 * kept) <= result

  if is_single(kept, place, total) { return place }
  kept + 1 + slot_of(kept, pair_of(place, total), total >> 1)
}

// The head of the bucket in this slot. If a level has no extra bucket, its last slot has the same
// one as the next level's first.
pub spec fn head_at(kept: Kept, slot: Int, total: Int) -> Int {
  decreases max(slot, 0)
  claim min(slot, 2 * kept + (total & 1)) <= result

  if slot <= 2 * kept { return slot }
  first_of(head_at(kept, slot - (kept + 1), total >> 1), total)
}

pub proof fn slot_leads_to_head(kept: Kept, place: Int, total: Int) {
  claim head_at(kept, slot_of(kept, place, total), total) == head_of(kept, place, total)
}

pub proof fn slots_are_in_order(kept: Kept, newer: Int, older: Int, total: Int) {
  require newer <= older

  claim head_at(kept, newer, total) <= head_at(kept, older, total)
}

pub proof fn places_are_in_order(kept: Kept, newer: Int, older: Int, total: Int) {
  require newer <= older

  claim slot_of(kept, newer, total) <= slot_of(kept, older, total)
}

// Every bee from a bucket's head up to one of its bees is in that bucket.
pub proof fn buckets_are_unbroken(kept: Kept, between: Int, place: Int, total: Int) {
  require head_of(kept, place, total) <= between <= place

  claim head_of(kept, between, total) == head_of(kept, place, total)
  claim level_of(kept, between, total) == level_of(kept, place, total)
}

// The pairs that `added` more bees make.
pub spec fn new_pairs(added: Int, before: Int, total: Int) -> Int {
  (added + (before & 1) - (total & 1)) >> 1
}

// Say that `added` bees have come since there were `before`, and that whole buckets may have left.
// Then each head was a head before, or is one of the new bees, so no merge needs a stamp that has
// been thrown away.
pub proof fn heads_were_heads(kept: Kept, place: Int, total: Int, added: Int, before: Int) {
  require added >= 0, is_head(kept, total - added, before)
  require place <= total, is_head(kept, place, total)
  decreases max(place, 0)

  claim is_head(kept, place - added, before)

  if not is_single(kept, place - added, before) {
    pairs = new_pairs(added, before, total)
    heads_were_heads(kept, pair_of(place, total), total >> 1, pairs, before >> 1)
  }
}

// The oldest bucket is whole, so the place after its last bee would begin another.
pub proof fn total_is_head(kept: Kept, total: Int) { claim is_head(kept, total, total) }

// A window is less than 2^63 ticks, so no bucket has that many bees.
pub type Level = Int where 0 <= it <= 62

// The bees in the extra buckets of the levels below this one.
pub spec fn extra_below(level: Level, total: Int) -> Int {
  claim 0 <= result < 1 << level

  total - ((total >> level) << level)
}

// The head of a bucket of this level. Above level 0, a level's steps are numbered from `kept`.
pub spec fn place_of(level: Level, step: Int, total: Int) -> Int {
  (step << level) + extra_below(level, total)
}

// The step of this level that takes in a place.
pub spec fn step_of(level: Level, place: Int, total: Int) -> Int {
  (place - extra_below(level, total)) >> level
}

proof fn halving(level: Level, n: Int, total: Int) {
  require level > 0

  claim place_of(level, n, total) == first_of(place_of(level - 1, n, total >> 1), total)
  claim step_of(level, n, total) == step_of(level - 1, pair_of(n, total), total >> 1)
  claim total >> level == (total >> 1) >> (level - 1)

  cases level
}

pub proof fn slot_in_level(kept: Kept, level: Level, step: Int, total: Int) {
  require level == 0 or step >= kept, step <= 2 * kept

  claim head_at(kept, level * (kept + 1) + step, total) == place_of(level, step, total)

  if level > 0 {
    slot_in_level(kept, level - 1, step, total >> 1)
    halving(level, step, total)
  }
}

pub proof fn place_in_level(kept: Kept, level: Level, place: Int, total: Int) {
  spec step = step_of(level, place, total)

  require level == 0 or step >= kept, is_single(kept, step, total >> level)

  claim level_of(kept, place, total) == level
  claim head_of(kept, place, total) == place_of(level, step, total)
  claim slot_of(kept, place, total) == level * (kept + 1) + step

  if level > 0 {
    halving(level, place, total)
    halving(level, step, total)
    place_in_level(kept, level - 1, pair_of(place, total), total >> 1)
  }
}

pub proof fn level_above(level: Level, n: Int, total: Int) {
  require level < 62

  claim step_of(level + 1, n, total) == pair_of(step_of(level, n, total), total >> level)
  claim place_of(level + 1, n, total) == place_of(level, first_of(n, total >> level), total)
  claim total >> (level + 1) == (total >> level) >> 1

  cases level
}

// A bucket has enough newer bees for its size, and ends at the oldest bee or before.
pub proof fn bucket_has_room(kept: Kept, place: Int, total: Int) {
  spec head = head_of(kept, place, total)
  spec size = 1 << level_of(kept, place, total)

  claim place < head + size
  claim if place < total { head + size <= total }
}

pub proof fn head_follows_kept(kept: Kept, place: Int, total: Int) {
  spec level = level_of(kept, place, total)

  claim level == 0 or head_of(kept, place, total) >= kept << level
}

pub proof fn no_level_above(kept: Kept, level: Level, place: Int, total: Int) {
  require place < total, total >> level <= 2 * kept + 1

  claim level_of(kept, place, total) <= level
  claim slot_of(kept, place, total) < level * (kept + 1) + max(total >> level, kept)

  if level > 0 and not is_single(kept, place, total) {
    halving(level, place, total)
    no_level_above(kept, level - 1, pair_of(place, total), total >> 1)
  }
}

// The buckets that a level gains from `added` more bees.
pub spec fn arrivals(level: Level, added: Int, before: Int, total: Int) -> Int {
  (added + extra_below(level, before) - extra_below(level, total)) >> level
}

pub proof fn arrivals_above(level: Level, added: Int, before: Int, total: Int) {
  spec above = arrivals(level + 1, added, before, total)

  require level < 62

  claim above == new_pairs(arrivals(level, added, before, total), before >> level, total >> level)
  claim above == arrivals(level, new_pairs(added, before, total), before >> 1, total >> 1)

  cases level
}

// A level's arrivals push its old buckets along by as many steps, unless those have all left.
pub proof fn old_buckets_line_up(
  kept: Kept,
  level: Level,
  step: Int,
  added: Int,
  before: Int,
  total: Int,
) {
  spec place = place_of(level, step + arrivals(level, added, before, total), total)

  require is_head(kept, total - added, before), level == 0 or step >= kept
  decreases level

  claim if place < total { place == place_of(level, step, before) + added }

  if level > 0 {
    arrivals_above(level - 1, added, before, total)
    halving(level, step, before)
    halving(level, step + arrivals(level, added, before, total), total)
    old_buckets_line_up(
      kept,
      level - 1,
      step,
      new_pairs(added, before, total),
      before >> 1,
      total >> 1,
    )
    prove place_of(level - 1, step, before >> 1) >= kept by { cases level }
  }
}

// From the first level that has no arrivals, each bucket stays in its slot.
pub proof fn old_buckets_stay(
  kept: Kept,
  level: Level,
  slot: Int,
  added: Int,
  before: Int,
  total: Int,
) {
  spec place = head_at(kept, slot, total)

  require is_head(kept, total - added, before), added >= 0 or total <= kept
  require arrivals(level, added, before, total) <= 0, slot >= level * (kept + 1) + kept
  decreases slot

  claim if place < total { place == head_at(kept, slot, before) + added }

  if total > kept and slot > 2 * kept {
    if level > 0 { arrivals_above(level - 1, added, before, total) }
    pairs = new_pairs(added, before, total)
    old_buckets_stay(kept, max(level - 1, 0), slot - (kept + 1), pairs, before >> 1, total >> 1)
  }
}
