// The lemmas behind layout.stet's claims.

part of layout

// `most` is the room in buckets, rounded up.
proof fn level_has_room(level: Level, room: Int, kept: Int, most: Int) {
  require room >= 1, kept >= 1, (most - 1) << level < room <= most << level

  claim (room - 1 + (kept << level)) >> level == kept + most - 1
  claim (room - 1) >> level == most - 1
  claim if most > kept + 1 { room > (kept + 1) << level }

  cases level
}

// The reciprocal is a little too large, but never by enough to reach the next whole number.
proof fn division_is_exact(plan: Layout, n: Int) {
  require 0 <= n < 1 << 63

  claim (n * plan.reciprocal / (1 << 64)) >> (plan.kept_bits - 1) == n / (plan.kept + 1)

  spec divisor = plan.kept + 1
  spec scale = 1 << (63 + plan.kept_bits)
  spec excess = plan.reciprocal * divisor - scale
  spec quotient = n / divisor
  product_grows(n, excess, (1 << 63) - 1, 1 << plan.kept_bits)
  shift_of_sum(63, plan.kept_bits)
  prove 0 <= n * excess < scale
  prove n * plan.reciprocal * divisor == n * scale + n * excess
  prove quotient * scale <= n * plan.reciprocal
  prove n * plan.reciprocal < (quotient + 1) * scale
  cases plan.kept_bits
}

// `guess` is how many more bits the place has than `kept`.
proof fn width_gives_level(
  kept: Kept,
  kept_bits: KeptBits,
  place: Count,
  total: Int,
  guess: Level,
) {
  spec level = guess - Int(buckets.step_of(guess, place, total) < kept)
  spec step = buckets.step_of(level, place, total)

  require 1 << (kept_bits - 1) <= kept < 1 << kept_bits, guess >= 1
  require 1 << (guess + kept_bits - 1) <= place < 1 << (guess + kept_bits)

  claim kept <= step <= 2 * kept
  claim buckets.level_of(kept, place, total) == level
  claim buckets.head_of(kept, place, total) == buckets.place_of(level, step, total)
  claim buckets.slot_of(kept, place, total) == level * (kept + 1) + step

  shift_of_sum(guess, kept_bits)
  shift_of_sum(guess - 1, kept_bits)
  prove (kept + 1) << (guess - 1) <= place < (2 * kept) << guess
  prove buckets.step_of(guess, place, total) < 2 * kept by { cases guess }
  prove buckets.step_of(guess - 1, place, total) >= kept by { cases guess }
  buckets.level_above(guess - 1, place, total)
  buckets.place_in_level(kept, level, place, total)
}

proof fn head_by_masking(level: Level, place: Int, total: Int) {
  require 0 <= place <= 1 << 63, 0 <= total <= 1 << 63

  claim buckets.place_of(level, buckets.step_of(level, place, total), total)
    == place - ((place - total) & ((1 << level) - 1))

  cases level
}

// Doubling the window adds at most one size of bucket.
pub proof fn doubling_adds_one_level(short: Layout, long: Layout) {
  require short.one_in == long.one_in, long.window <= 2 * short.window

  claim long.levels <= short.levels + 1

  spec top = short.levels - 1
  if long.levels > top + 2 {
    spec oldest = long.window - 1 + long.shortfall
    prove oldest >> (top + 1) <= 2 * long.kept by { cases top }
    shifting_further(oldest, top + 1, long.levels - 2)
  }
}

proof fn shifting_further(n: Int, near: Level, far: Level) {
  require n >= 0, near <= far
  decreases far

  claim n >> far <= n >> near

  if near < far {
    shifting_further(n, near, far - 1)
    buckets.level_above(far - 1, 0, n)
    prove n >> (far - 1) >= 0
  }
}
