// Lemmas about the buckets. Most are proved by induction, a level at a time.

part of buckets

pub proof fn slot_leads_to_head(kept: Kept, place: Int, total: Int) {
  claim head_at(kept, slot_of(kept, place, total), total) == head_of(kept, place, total)
}

pub proof fn slots_are_in_order(kept: Kept, newer: Int, older: Int, total: Int) {
  require newer <= older

  claim head_at(kept, newer, total) <= head_at(kept, older, total)
}

pub proof fn places_are_in_order(kept: Kept, newer: Int, older: Int, total: Int) {
  require newer <= older

  claim slot_of(kept, newer, total) <= slot_of(kept, older, total)
}

// Every bee from a bucket's head up to one of its bees is in that bucket.
pub proof fn buckets_are_unbroken(kept: Kept, between: Int, place: Int, total: Int) {
  require head_of(kept, place, total) <= between <= place

  claim head_of(kept, between, total) == head_of(kept, place, total)
  claim level_of(kept, between, total) == level_of(kept, place, total)
}

// Say that `added` bees have come since there were `before`, and that whole buckets may have left.
// Then each head was a head before, or is one of the new bees, so no merge needs a stamp that has
// been thrown away.
pub proof fn heads_were_heads(kept: Kept, place: Int, total: Int, added: Int, before: Int) {
  require added >= 0, is_head(kept, total - added, before)
  require place <= total, is_head(kept, place, total)
  decreases max(place, 0)

  claim is_head(kept, place - added, before)

  if not is_single(kept, place - added, before) {
    pairs = new_pairs(added, before, total)
    heads_were_heads(kept, pair_of(place, total), total >> 1, pairs, before >> 1)
  }
}

// The oldest bucket is whole, so the place after its last bee would begin another.
pub proof fn total_is_head(kept: Kept, total: Int) { claim is_head(kept, total, total) }

// A level of the bees is the level below, of their pairs.
proof fn halving(level: Level, n: Int, total: Int) {
  require level > 0

  claim place_of(level, n, total) == first_of(place_of(level - 1, n, total >> 1), total)
  claim step_of(level, n, total) == step_of(level - 1, pair_of(n, total), total >> 1)
  claim total >> level == (total >> 1) >> (level - 1)
}

// This and the next lemma give the recursive definitions as formulas, for a level that is known.
pub proof fn slot_in_level(kept: Kept, level: Level, step: Int, total: Int) {
  require level == 0 or step >= kept, step <= 2 * kept

  claim head_at(kept, level * (kept + 1) + step, total) == place_of(level, step, total)

  if level > 0 {
    slot_in_level(kept, level - 1, step, total >> 1)
    halving(level, step, total)
  }
}

pub proof fn place_in_level(kept: Kept, level: Level, place: Int, total: Int) {
  spec step = step_of(level, place, total)

  require level == 0 or step >= kept, is_single(kept, step, total >> level)

  claim level_of(kept, place, total) == level
  claim head_of(kept, place, total) == place_of(level, step, total)
  claim slot_of(kept, place, total) == level * (kept + 1) + step

  if level > 0 {
    halving(level, place, total)
    place_in_level(kept, level - 1, pair_of(place, total), total >> 1)
  }
}

pub proof fn level_above(level: Level, n: Int, total: Int) {
  require level < 62

  claim step_of(level + 1, n, total) == pair_of(step_of(level, n, total), total >> level)
  claim place_of(level + 1, n, total) == place_of(level, first_of(n, total >> level), total)
  claim total >> (level + 1) == (total >> level) >> 1
}

// A bee is inside its bucket, which ends at the oldest bee or before.
pub proof fn bucket_has_room(kept: Kept, place: Int, total: Int) {
  spec head = head_of(kept, place, total)
  spec size = 1 << level_of(kept, place, total)

  claim place < head + size
  claim if place < total { head + size <= total }
}

// A bucket has enough newer bees for its size.
pub proof fn head_follows_kept(kept: Kept, place: Int, total: Int) {
  spec level = level_of(kept, place, total)

  claim level == 0 or head_of(kept, place, total) >= kept << level
}

pub proof fn no_level_above(kept: Kept, level: Level, place: Int, total: Int) {
  require place < total, total >> level <= 2 * kept + 1

  claim level_of(kept, place, total) <= level
  claim slot_of(kept, place, total) < level * (kept + 1) + max(total >> level, kept)

  if level > 0 and not is_single(kept, place, total) {
    halving(level, place, total)
    no_level_above(kept, level - 1, pair_of(place, total), total >> 1)
  }
}

pub proof fn arrivals_above(level: Level, added: Int, before: Int, total: Int) {
  spec above = arrivals(level + 1, added, before, total)

  require level < 62

  claim above == new_pairs(arrivals(level, added, before, total), before >> level, total >> level)
  claim above == arrivals(level, new_pairs(added, before, total), before >> 1, total >> 1)

  cases level
}

// A level's arrivals push its old buckets along by as many steps, unless those have all left.
pub proof fn old_buckets_line_up(
  kept: Kept,
  level: Level,
  step: Int,
  added: Int,
  before: Int,
  total: Int,
) {
  spec place = place_of(level, step + arrivals(level, added, before, total), total)

  require is_head(kept, total - added, before), level == 0 or step >= kept
  decreases level

  claim if place < total { place == place_of(level, step, before) + added }

  if level > 0 {
    arrivals_above(level - 1, added, before, total)
    halving(level, step, before)
    halving(level, step + arrivals(level, added, before, total), total)
    old_buckets_line_up(
      kept,
      level - 1,
      step,
      new_pairs(added, before, total),
      before >> 1,
      total >> 1,
    )
    prove place_of(level - 1, step, before >> 1) >= kept by { cases level }
  }
}

// From the first level that has no arrivals, each bucket stays in its slot.
pub proof fn old_buckets_stay(
  kept: Kept,
  level: Level,
  slot: Int,
  added: Int,
  before: Int,
  total: Int,
) {
  spec place = head_at(kept, slot, total)

  require is_head(kept, total - added, before), added >= 0 or total <= kept
  require arrivals(level, added, before, total) <= 0, slot >= level * (kept + 1) + kept
  decreases slot

  claim if place < total { place == head_at(kept, slot, before) + added }

  if total > kept and slot > 2 * kept {
    if level > 0 { arrivals_above(level - 1, added, before, total) }
    pairs = new_pairs(added, before, total)
    old_buckets_stay(kept, max(level - 1, 0), slot - (kept + 1), pairs, before >> 1, total >> 1)
  }
}

// Each slot stands for a bucket's head. Of two slots for one bucket, `slot_of` gives the deeper.
pub proof fn slot_has_head(kept: Kept, slot: Int, total: Int) {
  spec head = head_at(kept, slot, total)

  decreases max(slot, 0)

  claim is_head(kept, head, total) and slot <= slot_of(kept, head, total)

  if slot > 2 * kept { slot_has_head(kept, slot - (kept + 1), total >> 1) }
}

// When the buckets from `total` on leave, the newer ones stay as they were.
pub proof fn newer_buckets_stay(kept: Kept, place: Int, total: Int, before: Int) {
  require is_head(kept, total, before), place < total
  decreases max(place, 0)

  claim head_of(kept, place, total) == head_of(kept, place, before)
  claim level_of(kept, place, total) == level_of(kept, place, before)

  if not is_single(kept, place, before) {
    newer_buckets_stay(kept, pair_of(place, before), total >> 1, before >> 1)
  }
}

// Taking off a bucket's worth of this level's bees changes no slot up to this level's last.
pub proof fn lower_slots_stay(kept: Kept, level: Level, slot: Int, total: Int) {
  require slot <= level * (kept + 1) + 2 * kept
  decreases level

  claim head_at(kept, slot, total - (1 << level)) == head_at(kept, slot, total)

  if slot > 2 * kept {
    lower_slots_stay(kept, level - 1, slot - (kept + 1), total >> 1)
  }
}

// Say that the bees overflow a level, but the oldest head is at one of its steps. Then the oldest
// bucket is twice that level's size, and its newer half is a bucket too.
pub proof fn oldest_has_halves(kept: Kept, level: Level, total: Int) {
  spec head = head_of(kept, total - 1, total)
  spec half = total - (1 << level)

  require total >> level > 2 * kept + 1, head >> level <= 2 * kept
  decreases level

  claim half == head + (1 << level) and head_of(kept, half - 1, half) == head
  claim head >> level == 2 * kept

  if level > 0 {
    halving(level, 0, total)
    oldest_has_halves(kept, level - 1, total >> 1)
  }
}
