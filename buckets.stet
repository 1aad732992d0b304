// Says what the buckets are, given the number of bees. This is only for proofs: layout.stet works
// out the same with shifts and masks, and claims that its answers are these.
//
// Every level keeps `kept` buckets, or one more. Bees are numbered by *place*, from the newest, as
// if `kept` more came before level 0, and slots are numbered in the same way. So level 0 ends at
// 2 * kept, or one later if the total is odd. The older bees are in pairs, and those pairs are laid
// out just as bees are, so each definition here halves its numbers and calls itself.

part proofs/buckets

type Kept = Int where it >= 1

// Whether the bee at this place is a bucket by itself.
pub spec fn is_single(kept: Kept, place: Int, total: Int) -> Bool { place < 2 * kept + (total & 1) }

// The place of a bee's pair, among the `total >> 1` pairs.
pub spec fn pair_of(place: Int, total: Int) -> Int { (place - (total & 1)) >> 1 }

// The place of a pair's newer bee.
pub spec fn first_of(pair: Int, total: Int) -> Int { 2 * pair + (total & 1) }

// The bucket that holds this bee has 2^level bees.
pub spec fn level_of(kept: Kept, place: Int, total: Int) -> Int {
  decreases max(place, 0)
  claim result >= 0

  if is_single(kept, place, total) { return 0 }
  1 + level_of(kept, pair_of(place, total), total >> 1)
}

// The place of the newest bee in the same bucket, which is that bucket's *head*.
pub spec fn head_of(kept: Kept, place: Int, total: Int) -> Int {
  decreases max(place, 0)
  claim min(place, 2 * kept + (total & 1)) <= result <= place

  if is_single(kept, place, total) { return place }
  first_of(head_of(kept, pair_of(place, total), total >> 1), total)
}

pub spec fn is_head(kept: Kept, place: Int, total: Int) -> Bool {
  head_of(kept, place, total) == place
}

// The slot of the bucket that holds this bee. Each level above 0 has `kept + 1` slots.
pub spec fn slot_of(kept: Kept, place: Int, total: Int) -> Int {
  decreases max(place, 0)
  claim min(place, 2 * kept) <= result

  if is_single(kept, place, total) { return place }
  kept + 1 + slot_of(kept, pair_of(place, total), total >> 1)
}

// The head of the bucket in this slot. If a level has no extra bucket, its last slot has the same
// one as the next level's first.
pub spec fn head_at(kept: Kept, slot: Int, total: Int) -> Int {
  decreases max(slot, 0)
  claim min(slot, 2 * kept + (total & 1)) <= result

  if slot <= 2 * kept { return slot }
  first_of(head_at(kept, slot - (kept + 1), total >> 1), total)
}

// The pairs that `added` more bees make.
pub spec fn new_pairs(added: Int, before: Int, total: Int) -> Int {
  (added + (before & 1) - (total & 1)) >> 1
}

// A window is less than 2^63 ticks, so no bucket has that many bees.
pub type Level = Int where 0 <= it <= 62

// The bees in the extra buckets of the levels below this one.
pub spec fn extra_below(level: Level, total: Int) -> Int {
  claim 0 <= result < 1 << level

  total - ((total >> level) << level)
}

// The head of a bucket of this level. Above level 0, a level's steps are numbered from `kept`.
pub spec fn place_of(level: Level, step: Int, total: Int) -> Int {
  (step << level) + extra_below(level, total)
}

// The step of this level that takes in a place.
pub spec fn step_of(level: Level, place: Int, total: Int) -> Int {
  (place - extra_below(level, total)) >> level
}

// The buckets that a level gains from `added` more bees.
pub spec fn arrivals(level: Level, added: Int, before: Int, total: Int) -> Int {
  (added + extra_below(level, before) - extra_below(level, total)) >> level
}
