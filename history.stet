// What a counter has been told, with every bee and no wrapping. This is only for proofs, which
// compare the counter with it. It's never stored or worked out.

// `times` has the tick of each bee, with the newest first, so a bee's rank is its index.
pub spec data History { now: Int, times: List<Int> }

pub spec fn History.after_tick(self, bee: Bool) -> History {
  History { now: @now + 1, times: if bee { [@now + 1] + @times } else { @times } }
}

pub spec fn History.after_silence(self, ticks: Int) -> History {
  History { now: @now + ticks, times: @times }
}

// Adds bees to the latest ticks, where bit n is for n ticks before now.
pub spec fn History.with_bees(self, word: u64) -> History {
  History { now: @now, times: times_in(word, @now) + @times }
}

// The true number of bees in the last `span` ticks.
pub spec fn History.bees_in(self, span: Int) -> Int { @times.count(time => time > @now - span) }

// When the bee of this rank passed. It means nothing if there's no such bee.
pub spec fn History.time_of(self, rank: Int) -> Int { @times.get(rank) else 0 }

// No bee is from the future, and no two share a tick.
pub spec fn History.is_possible(self) -> Bool {
  (every rank in 0..@times.size { @times[rank] <= @now - rank })
    and every newer in 0..@times.size, older in newer..@times.size {
      @times[newer] - @times[older] >= older - newer
    }
}

// The times of a word's bees, where bit n is for n ticks before `now`.
pub spec fn times_in(word: u64, now: Int) -> [Int] {
  decreases word
  claim result.size == word.count_ones()

  if word == 0 { return [] }
  proof ones_by_halving(word)
  earlier = times_in(word >> 1, now - 1)
  if word & 1 == 1 { [now] + earlier } else { earlier }
}

pub proof fn time_of_bit(word: u64, now: Int, bit: Int) {
  spec rank = word.count_ones() - (word >> bit).count_ones()

  require 0 <= bit < 64, (word >> bit) & 1 == 1
  decreases bit

  claim 0 <= rank < word.count_ones() and times_in(word, now)[rank] == now - bit

  if bit > 0 {
    prove (word >> 1) >> (bit - 1) == word >> bit by bits
    time_of_bit(word >> 1, now - 1, bit - 1)
  }

  unfold times_in(word, now)
}

pub spec fn low_bits(count: Int) -> u64 {
  require 0 <= count < 64

  (u64(1) << count) - 1
}

pub proof fn ones_split(word: u64, at: Int) {
  require 0 <= at < 64
  decreases at

  claim word.count_ones() == (word >> at).count_ones() + (word & low_bits(at)).count_ones()

  if at > 0 {
    ones_split(word >> 1, at - 1)
    prove (word >> 1) >> (at - 1) == word >> at by bits
    prove (word >> 1) & low_bits(at - 1) == (word & low_bits(at)) >> 1 by bits
    prove (word & low_bits(at)) & 1 == word & 1 by bits
    ones_by_halving(word)
    ones_by_halving(word & low_bits(at))
  }
}

proof fn ones_by_halving(word: u64) {
  claim word.count_ones() == (word >> 1).count_ones() + (word & 1) by bits
}

pub proof fn times_move_with_now(word: u64, now: Int, other: Int) {
  decreases word

  claim every rank in 0..word.count_ones() {
    times_in(word, now)[rank] == times_in(word, other)[rank] + now - other
  }

  if word != 0 {
    times_move_with_now(word >> 1, now - 1, other - 1)
    unfold times_in(word, now)
    unfold times_in(word, other)
  }
}
