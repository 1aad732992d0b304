// The lemmas behind layout.stet's claims.

part of layout

// `most` is the room in buckets, rounded up.
proof fn level_has_room(level: Level, room: Int, kept: Int, most: Int) {
  require room >= 1, kept >= 1, (most - 1) << level < room <= most << level

  claim (room - 1 + (kept << level)) >> level == kept + most - 1
  claim (room - 1) >> level == most - 1
  claim if most > kept + 1 { room > (kept + 1) << level }
}

// The reciprocal is a little too large, but never by enough to reach the next whole number.
proof fn division_is_exact(plan: Layout, n: Int) {
  require 0 <= n < 1 << 63

  claim (n * plan.reciprocal / (1 << 64)) >> (plan.kept_bits - 1) == n / (plan.kept + 1)

  spec divisor = plan.kept + 1
  spec scale = 1 << (63 + plan.kept_bits)
  spec excess = plan.reciprocal * divisor - scale
  spec quotient = n / divisor
  product_grows(n, excess, (1 << 63) - 1, 1 << plan.kept_bits)
  shift_of_sum(63, plan.kept_bits)
  prove quotient * scale <= n * plan.reciprocal
  prove n * plan.reciprocal < (quotient + 1) * scale
}

// `guess` is how many more bits the place has than `kept`.
proof fn width_gives_level(
  kept: Kept,
  kept_bits: KeptBits,
  place: Count,
  total: Int,
  guess: Level,
) {
  spec level = guess - Int(buckets.step_of(guess, place, total) < kept)
  spec step = buckets.step_of(level, place, total)

  require 1 << (kept_bits - 1) <= kept < 1 << kept_bits, guess >= 1
  require 1 << (guess + kept_bits - 1) <= place < 1 << (guess + kept_bits)

  claim kept <= step <= 2 * kept
  claim buckets.level_of(kept, place, total) == level
  claim buckets.head_of(kept, place, total) == buckets.place_of(level, step, total)
  claim buckets.slot_of(kept, place, total) == level * (kept + 1) + step

  shift_of_sum(guess, kept_bits)
  shift_of_sum(guess - 1, kept_bits)
  buckets.level_above(guess - 1, place, total)
  buckets.place_in_level(kept, level, place, total)
}

proof fn head_by_masking(level: Level, place: Int, total: Int) {
  require 0 <= place <= 1 << 63, 0 <= total <= 1 << 63

  claim buckets.place_of(level, buckets.step_of(level, place, total), total)
    == place - ((place - total) & ((1 << level) - 1))
}

proof fn Layout.level_has_slots(self, level: Level) {
  require level < @levels

  claim level == 0 or level * (@kept + 1) + @kept < @slots + @shortfall

  if level > 0 {
    buckets.level_above(@levels - 2, 0, @window - 1 + @shortfall)
  }
}

// Every bucket has a slot, however many bees there are in the window.
pub proof fn Layout.bucket_fits(self, rank: Int, bees: Int) {
  require rank < bees <= @most_bees()

  claim @depth(rank, bees) < @slots and @level(rank, bees) < @levels

  spec top = @levels - 1
  spec oldest = @window - 1 + @shortfall
  prove (bees + @shortfall) >> top <= (oldest >> top) + 1
  buckets.no_level_above(@kept, top, rank + @shortfall, bees + @shortfall)
  if top > 0 { buckets.level_above(top - 1, 0, oldest) }
}

// These restate buckets.stet's lemmas for ranks and depths.
pub proof fn Layout.head_of_bucket(self, rank: Int, bees: Int) {
  spec head = @head(rank, bees)

  claim @is_head(head, bees) and @head_at(@depth(rank, bees), bees) == head
  claim min(rank, 0) <= head <= rank < head + (1 << @level(rank, bees))

  buckets.slot_leads_to_head(@kept, rank + @shortfall, bees + @shortfall)
  buckets.bucket_has_room(@kept, rank + @shortfall, bees + @shortfall)
  @same_bucket(head, rank, bees)
}

pub proof fn Layout.same_bucket(self, between: Int, rank: Int, bees: Int) {
  require @head(rank, bees) <= between <= rank

  claim @head(between, bees) == @head(rank, bees) and @level(between, bees) == @level(rank, bees)

  buckets.buckets_are_unbroken(@kept, between + @shortfall, rank + @shortfall, bees + @shortfall)
}

pub proof fn Layout.heads_were_heads(self, rank: Int, bees: Int, added: Int, before: Int) {
  require added >= 0, @is_head(bees - added, before) or bees - added == before
  require rank <= bees, @is_head(rank, bees)

  claim @is_head(rank - added, before)

  @count_is_head(before)
  buckets.heads_were_heads(@kept, rank + @shortfall, bees + @shortfall, added, before + @shortfall)
}

pub proof fn Layout.count_is_head(self, bees: Int) {
  claim @is_head(bees, bees)

  buckets.total_is_head(@kept, bees + @shortfall)
}

pub proof fn Layout.in_order(self, newer: Int, older: Int, bees: Int) {
  require newer <= older

  claim @head_at(newer, bees) <= @head_at(older, bees)
  claim @depth(newer, bees) <= @depth(older, bees)

  buckets.slots_are_in_order(@kept, newer + @shortfall, older + @shortfall, bees + @shortfall)
  buckets.places_are_in_order(@kept, newer + @shortfall, older + @shortfall, bees + @shortfall)
}

// Doubling the window adds at most one size of bucket.
pub proof fn doubling_adds_one_level(short: Layout, long: Layout) {
  require short.one_in == long.one_in, long.window <= 2 * short.window

  claim long.levels <= short.levels + 1

  spec top = short.levels - 1
  if long.levels > top + 2 {
    spec oldest = long.window - 1 + long.shortfall
    prove oldest >> (top + 1) <= 2 * long.kept by { cases top }
    shifting_further(oldest, top + 1, long.levels - 2)
  }
}

proof fn shifting_further(n: Int, near: Level, far: Level) {
  require n >= 0, near <= far
  decreases far

  claim n >> far <= n >> near

  if near < far { shifting_further(n, near, far - 1) }
}

// A level above the first has `kept + 1` slots, and doubling the window adds no more than that. The
// shorter window may also be an exact one, which has a slot for each tick.
pub proof fn doubling_adds_few_slots(short: Layout, long: Layout) {
  require short.window <= long.window <= 2 * short.window
  require short.one_in == long.one_in or short.one_in == short.window

  claim long.slots <= short.slots + long.kept + 1

  spec top = short.levels - 1
  spec long_top = long.levels - 1
  if short.one_in == long.one_in {
    doubling_adds_one_level(short, long)
    prove long.kept == short.kept and long.shortfall == short.shortfall

    // The longer window has the same top level, or the next.
    prove if long_top == top { long.slots <= short.slots + long.kept + 1 }
    prove if long_top == top + 1 { long.slots <= short.slots + long.kept + 1 }
  } else {
    prove top == 0
  }
}

// Two windows get the same precision from an error, unless the shorter is counted exactly.
pub proof fn precision_is_shared(error: F64, short: Window, long: Window) {
  require 0.0 <= error < 1.0, short <= long

  claim if one_in_for(error, short) is some(a) and one_in_for(error, long) is some(b) {
    a == b or a == short
  }
}

// A counter is hardly more precise than any that would be within the error.
pub proof fn precision_is_enough(error: F64, window: Window, enough: Int) {
  require 0.0 <= error < 1.0
  require enough >= window or enough >= 1 and F64(enough).mul_add(error, -1.0) >= 0.0

  claim if one_in_for(error, window) is some(n) { n - 2 <= enough }

  if one_in_for(error, window) is some(n) and n - 2 > enough {
    larger_product(error, if enough >= window { window } else { enough }, n - 2)
  }
}

proof fn larger_product(error: F64, small: OneIn, large: OneIn) {
  require 0.0 <= error < 1.0, small < large

  claim if error * F64(small) > 1.0 { F64(large) * error >= 1.0 }
  claim if F64(small).mul_add(error, -1.0) >= 0.0 { F64(large) * error >= 1.0 }
}

pub proof fn Layout.slot_has_head(self, depth: Int, bees: Int) {
  spec rank = @head_at(depth, bees)

  claim @is_head(rank, bees) and depth <= @depth(rank, bees) and rank >= min(depth, 0)

  buckets.slot_has_head(@kept, depth + @shortfall, bees + @shortfall)
}

// A slot stands for one of the bees exactly if it's no deeper than the oldest bee's.
pub proof fn Layout.slot_is_in_use(self, depth: Int, bees: Int) {
  claim (@head_at(depth, bees) < bees) == (depth <= @depth(bees - 1, bees))

  @slot_has_head(depth, bees)
  @head_of_bucket(bees - 1, bees)
  if @head_at(depth, bees) < bees { @in_order(@head_at(depth, bees), bees - 1, bees) }
  if depth <= @depth(bees - 1, bees) { @in_order(depth, @depth(bees - 1, bees), bees) }
}

// The rest of a layout follows from its window and its precision.
pub proof fn settings_fix_layout(a: Layout, b: Layout) {
  claim if a.window == b.window and a.one_in == b.one_in { a == b }

  if a.window == b.window and a.one_in == b.one_in {
    if a.levels < b.levels {
      shifting_further(a.window - 1 + a.shortfall, a.levels - 1, b.levels - 2)
    }

    if b.levels < a.levels {
      shifting_further(a.window - 1 + a.shortfall, b.levels - 1, a.levels - 2)
    }
  }
}

// These say that the newer buckets stay as they were, when those from `bees` on leave.
pub proof fn Layout.bucket_stays(self, rank: Int, bees: Int, before: Int) {
  require @is_head(bees, before), rank < bees

  claim @head(rank, bees) == @head(rank, before) and @level(rank, bees) == @level(rank, before)

  buckets.newer_buckets_stay(@kept, rank + @shortfall, bees + @shortfall, before + @shortfall)
}

pub proof fn Layout.slot_stays(self, depth: Int, bees: Int, before: Int) {
  spec slot = depth + @shortfall

  require @is_head(bees, before), @head_at(depth, bees) < bees

  claim @head_at(depth, bees) == @head_at(depth, before)

  if slot >= @kept {
    buckets.old_buckets_stay(@kept, 0, slot, 0, before + @shortfall, bees + @shortfall)
  }
}

// Fitting changes no head, and only leaves out bees that are too old for the window.
pub proof fn Layout.fitting_keeps_heads(self, bees: Int) {
  spec head = @head(bees - 1, bees)
  spec fitted = @fitted(bees)
  spec top = @levels - 1

  require head < @window

  claim fitted <= min(bees, @most_bees()) and @head(fitted - 1, fitted) == head
  claim fitted == bees or fitted >= @window and (head + @shortfall) >> top == 2 * @kept
  claim every depth in 0..@slots { @head_at(depth, fitted) == @head_at(depth, bees) } by {
    buckets.lower_slots_stay(@kept, top, depth + @shortfall, bees + @shortfall)
  }

  if bees > @most_bees() {
    @head_of_bucket(bees - 1, bees)
    if (bees + @shortfall) >> top <= 2 * @kept + 1 {
      buckets.no_level_above(@kept, top, bees - 1 + @shortfall, bees + @shortfall)
      prove false  // The oldest bucket would be no larger than `most_bees` allows for.
    }

    buckets.oldest_has_halves(@kept, top, bees + @shortfall)
  }
}

// A bucket is only halved if the bees from its head on fill nearly all of the window's ticks.
pub proof fn Layout.halving_takes_a_swarm(self, bees: Int, count: Int) {
  spec size = 1 << (@levels - 1)

  require bees > @most_bees(), @head(bees - 1, bees) < min(@window, count)

  claim count * (@one_in + 1) > @window * @one_in

  @fitting_keeps_heads(bees)
  prove count > 2 * @kept * size - @shortfall >= @one_in * size
  prove @window <= (2 * @kept + 1) * size - @shortfall
}

pub proof fn longer_windows_hold_more(short: Layout, long: Layout) {
  require short.one_in == long.one_in, short.window <= long.window

  claim short.most_bees() <= long.most_bees()

  if long.levels < short.levels {
    shifting_further(short.window - 1 + short.shortfall, long.levels - 1, short.levels - 2)
  }
}
