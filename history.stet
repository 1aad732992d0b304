// What a counter has been told, with every bee and no wrapping. This is only for proofs, which
// compare the counter with it. It's never stored or worked out.

part proofs/history

// `times` has the tick of each bee, with the newest first, so a bee's rank is its index.
pub spec data History { now: Int, times: List<Int> }

// What `tick` and `skip` do to a history.
pub spec fn History.after_tick(self, bee: Bool) -> History {
  History { now: @now + 1, times: if bee { [@now + 1] + @times } else { @times } }
}

pub spec fn History.after_silence(self, ticks: Int) -> History {
  History { now: @now + ticks, times: @times }
}

// The same ticks, by a clock that reads `now` at the latest.
pub spec fn History.dated(self, now: Int) -> History {
  History { now, times: @times.map(time => time - @now + now) }
}

// Adds bees to the latest ticks, where bit n is for n ticks before now.
pub spec fn History.with_bees(self, word: u64) -> History {
  History { now: @now, times: times_in(word, @now) + @times }
}

// Adds some ticks, with a bit of the word for each.
pub spec fn History.after_batch(self, word: u64, ticks: Int) -> History {
  @after_silence(ticks).with_bees(word)
}

// The true number of bees in the last `span` ticks.
pub spec fn History.bees_in(self, span: Int) -> Int { @times.count(time => time > @now - span) }

// When the bee of this rank passed. It means nothing if there's no such bee.
pub spec fn History.time_of(self, rank: Int) -> Int { @times.get(rank) else 0 }

// No bee is from the future, and no two share a tick.
pub spec fn History.is_possible(self) -> Bool {
  (every rank in 0..@times.size { @times[rank] <= @now - rank })
    and every newer in 0..@times.size, older in newer..@times.size {
      @times[newer] - @times[older] >= older - newer
    }
}

// Whether a word has a bit for each of the latest ticks.
pub spec fn History.ends_with(self, word: u64) -> Bool {
  every span in 0..64 { (word & low_bits(span)).count_ones() == @bees_in(span) }
}

// The times of a word's bees, where bit n is for n ticks before `now`.
pub spec fn times_in(word: u64, now: Int) -> [Int] {
  decreases word
  claim result.size == word.count_ones()

  if word == 0 { return [] }
  proof ones_by_halving(word)
  earlier = times_in(word >> 1, now - 1)
  if word & 1 == 1 { [now] + earlier } else { earlier }
}

pub spec fn low_bits(count: Int) -> u64 {
  require 0 <= count < 64

  (u64(1) << count) - 1
}
