// The guess at the edge of a span, and the proof that the layout keeps enough buckets for it.

import ./layout { Level, OneIn, buckets_kept }

// Takes the total of the buckets whose newest bees are in a span. Only the oldest of those can also
// have bees from before the span, so this guesses that half of that bucket does.
pub fn best_guess(bees: Int, oldest_size: Int) -> Int {
  require 0 <= oldest_size <= bees

  // It reads zero only if there are no bees.
  claim (result == 0) == (bees == 0)

  bees - oldest_size / 2
}

// Say that a span has `inside` of the bees in a bucket at this level, and `newer` bees after that
// bucket. If the levels below have the buckets that they keep, the guess is within the error.
pub proof fn guess_is_close(one_in: OneIn, level: Level, newer: Int, inside: Int) {
  require newer >= bees_kept_below(level, one_in)
  require 1 <= inside <= 1 << level
  require newer + (1 << level) <= Int.max_value()

  spec exact = newer + inside

  claim (best_guess(newer + (1 << level), 1 << level) - exact).abs() * one_in < exact
}

// The fewest bees that can be in the levels below one that's in use.
pub spec fn bees_kept_below(level: Level, one_in: OneIn) -> Int {
  claim result >= (1 << level) / 2 * one_in

  if level == 0 { return 0 }
  bees_kept_below(level - 1, one_in) + buckets_kept(level - 1, one_in) * (1 << (level - 1))
}
