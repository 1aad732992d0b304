// The guess at the edge of a span, and the proof that the layout keeps enough buckets for it.

import ./buckets
import ./layout { Layout, Level, OneIn, buckets_kept }

// Whether an estimate is off by at most one bee in `one_in`, and is zero only if that's right.
pub spec fn is_close(estimate: Int, exact: Int, one_in: Int) -> Bool {
  (estimate - exact).abs() * one_in <= exact and (estimate == 0) == (exact == 0)
}

// Takes the total of the buckets whose newest bees are in a span. Only the oldest of those can also
// have bees from before the span, so this guesses that half of that bucket does.
pub fn best_guess(bees: Int, oldest_size: Int) -> Int {
  require 0 <= oldest_size <= bees

  // It reads zero only if there are no bees.
  claim (result == 0) == (bees == 0)

  bees - oldest_size / 2
}

// The guess for a span that has `exact` of the `bees` in the buckets.
pub spec fn guess_for(plan: Layout, exact: Int, bees: Int) -> Int {
  if exact <= plan.one_in { return exact }
  size = 1 << plan.level(exact - 1, bees)
  plan.head(exact - 1, bees) + size - size / 2
}

// Say that a span has `inside` of the bees in a bucket at this level, and `newer` bees after that
// bucket. If the levels below have the buckets that they keep, the guess is within the error.
pub proof fn guess_is_close(one_in: OneIn, level: Level, newer: Int, inside: Int) {
  require newer >= bees_kept_below(level, one_in)
  require 1 <= inside <= 1 << level
  require newer + (1 << level) <= Int.max_value()

  spec exact = newer + inside

  claim (best_guess(newer + (1 << level), 1 << level) - exact).abs() * one_in < exact
}

// The fewest bees that can be in the levels below one that's in use.
pub spec fn bees_kept_below(level: Level, one_in: OneIn) -> Int {
  claim result >= (1 << level) / 2 * one_in

  if level == 0 { return 0 }
  bees_kept_below(level - 1, one_in) + buckets_kept(level - 1, one_in) * (1 << (level - 1))
}

// The layout does give each smaller size the buckets that it keeps.
pub proof fn levels_below_are_kept(plan: Layout, rank: Int, bees: Int) {
  spec level = plan.level(rank, bees)

  require 0 <= rank < bees <= Int.max_value()

  claim level <= 62 and plan.head(rank, bees) >= bees_kept_below(level, plan.one_in)

  buckets.head_follows_kept(plan.kept, rank + plan.shortfall, bees + plan.shortfall)
  prove level <= 62
  kept_bees_double(plan, level)
}

proof fn kept_bees_double(plan: Layout, level: Level) {
  decreases level

  claim level == 0 or bees_kept_below(level, plan.one_in) == (plan.kept << level) - plan.shortfall

  if level > 0 { kept_bees_double(plan, level - 1) }
}

// The guess for one bee of a bucket is right for any count that ends in that bucket.
pub proof fn guess_covers_bucket(plan: Layout, found: Int, exact: Int, bees: Int) {
  spec head = plan.head(found - 1, bees)
  spec size = 1 << plan.level(found - 1, bees)

  require 0 <= found <= bees <= Int.max_value(), plan.is_in_one_bucket(found, exact, bees)

  claim if found <= plan.one_in { found == exact }
  claim if found > 0 { is_close(head + size - size / 2, exact, plan.one_in) }

  if found > 0 {
    plan.head_of_bucket(found - 1, bees)
    plan.head_of_bucket(exact - 1, bees)
    if found <= exact { plan.same_bucket(found - 1, exact - 1, bees) }

    buckets.bucket_has_room(plan.kept, found - 1 + plan.shortfall, bees + plan.shortfall)
    levels_below_are_kept(plan, found - 1, bees)
    guess_is_close(plan.one_in, plan.level(found - 1, bees), head, exact - head)
  }
}

pub proof fn one_guess_for_a_bucket(plan: Layout, found: Int, exact: Int, bees: Int) {
  require bees <= Int.max_value(), plan.is_in_one_bucket(found, exact, bees)

  claim guess_for(plan, found, bees) == guess_for(plan, exact, bees)

  if found != exact {
    plan.head_of_bucket(max(found, exact) - 1, bees)
    plan.same_bucket(min(found, exact) - 1, max(found, exact) - 1, bees)
  }
}
