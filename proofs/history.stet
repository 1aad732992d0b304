// Lemmas about histories, and the words that hold their latest ticks.

part of history

// A bee's rank in a word is the number of set bits below its own.
pub proof fn time_of_bit(word: u64, now: Int, bit: Int) {
  spec rank = word.count_ones() - (word >> bit).count_ones()

  require 0 <= bit < 64, (word >> bit) & 1 == 1
  decreases bit

  claim 0 <= rank < word.count_ones() and times_in(word, now)[rank] == now - bit

  if bit > 0 {
    prove (word >> 1) >> (bit - 1) == word >> bit by bits
    time_of_bit(word >> 1, now - 1, bit - 1)
  }

  unfold times_in(word, now)
}

pub proof fn ones_split(word: u64, at: Int) {
  require 0 <= at < 64
  decreases at

  claim word.count_ones() == (word >> at).count_ones() + (word & low_bits(at)).count_ones()

  if at > 0 {
    ones_split(word >> 1, at - 1)
    prove (word >> 1) >> (at - 1) == word >> at by bits
    prove (word >> 1) & low_bits(at - 1) == (word & low_bits(at)) >> 1 by bits
    prove (word & low_bits(at)) & 1 == word & 1 by bits
    ones_by_halving(word & low_bits(at))
  }
}

proof fn ones_by_halving(word: u64) {
  claim word.count_ones() == (word >> 1).count_ones() + (word & 1) by bits
}

pub proof fn times_move_with_now(word: u64, now: Int, other: Int) {
  decreases word

  claim every rank in 0..word.count_ones() {
    times_in(word, now)[rank] == times_in(word, other)[rank] + now - other
  }

  if word != 0 { times_move_with_now(word >> 1, now - 1, other - 1) }
}

// The bees in a span are the newest ones.
pub proof fn History.span_has_newest(self, span: Int) {
  require @is_possible()
  decreases @times.size

  claim 0 <= @bees_in(span) <= @times.size and @bees_in(span) <= max(span, 0)
  claim every rank in 0..@times.size { (rank < @bees_in(span)) == (@times[rank] > @now - span) }

  if @times.size > 0 {
    newer = History { now: @now, times: @times[..@times.size - 1] }
    newer.span_has_newest(span)
  }
}

pub proof fn History.batch_is_ticks(self, word: u64, ticks: Int) {
  claim @after_batch(word, ticks) == @after_batch(word >> 1, ticks - 1).after_tick(word & 1 == 1)
}

pub proof fn History.batch_takes_silence(self, word: u64, ticks: Int, silence: Int) {
  require 0 <= ticks, 0 <= silence, ticks + silence < 64, word >> ticks == 0
  decreases silence

  claim @after_batch(word <<% silence, ticks + silence)
    == @after_batch(word, ticks).after_silence(silence)

  if silence > 0 {
    prove (word <<% silence) >> 1 == word <<% (silence - 1) and (word <<% silence) & 1 == 0 by bits
    @batch_takes_silence(word, ticks, silence - 1)
  }
}

proof fn History.tick_is_recorded(self, last: u64, bee: Bool) {
  spec next = @after_tick(bee)
  spec word = (last <<% 1) | u64(bee)

  require @is_possible(), @ends_with(last)

  claim next.is_possible()
  claim every span in 0..64 { (word & low_bits(span)).count_ones() == next.bees_in(span) } by {
    if span == 0 {
      next.span_has_newest(0)
    } else {
      ones_by_halving(word & low_bits(span))
      prove (word & low_bits(span)) >> 1 == last & low_bits(span - 1) by bits
      prove (word & low_bits(span)) & 1 == u64(bee) by bits
      prove next.bees_in(span) == Int(bee) + @bees_in(span - 1)
    }
  }
}

pub proof fn History.batch_is_recorded(self, last: u64, word: u64, ticks: Int) {
  spec next = @after_batch(word, ticks)

  require @is_possible(), @ends_with(last), 0 <= ticks < 64, word >> ticks == 0
  decreases ticks

  claim next.is_possible() and next.ends_with((last <<% ticks) | word)
  claim word.count_ones() <= ticks
    and every rank in 0..word.count_ones() { next.times[rank] > @now }

  if ticks == 0 {
    prove next == self  // An empty batch changes nothing.
  } else {
    @batch_is_recorded(last, word >> 1, ticks - 1)
    @batch_is_ticks(word, ticks)
    earlier = (last <<% (ticks - 1)) | (word >> 1)
    @after_batch(word >> 1, ticks - 1).tick_is_recorded(earlier, word & 1 == 1)
    prove (earlier <<% 1) | u64(word & 1 == 1) == (last <<% ticks) | word by bits
  }
}

pub proof fn History.silence_is_recorded(self, last: u64, ticks: Int) {
  spec next = @after_silence(ticks)

  require @is_possible(), @ends_with(last), ticks >= 0

  claim next.is_possible() and next.ends_with(if ticks < 64 { last <<% ticks } else { 0 })

  if ticks < 64 { @batch_is_recorded(last, 0, ticks) }
}

// A word of 63 ticks is all of the latest ones, whatever came before it.
pub proof fn History.word_is_recorded(self, word: u64) {
  spec next = @after_batch(word, 63)

  require @is_possible(), word >> 63 == 0

  claim next.is_possible() and next.ends_with(word)

  empty = History { now: @now, times: [] }
  empty.batch_is_recorded(0, word, 63)
  alone = empty.after_batch(word, 63)

  prove every rank in 0..alone.times.size {
    alone.times[rank] - @now >= alone.times.size - rank
  } by {
    if word != 0 { prove alone.times[alone.times.size - 1] > @now }
  }
}

// A restored counter's history is by the caller's clock, which makes no difference to a true count.
pub proof fn History.dating_keeps_counts(self, now: Int, span: Int) {
  claim @dated(now).bees_in(span) == @bees_in(span)
}

// It makes no difference which clocks a history has been by before.
pub proof fn History.last_dating_decides(self, first: Int, second: Int, ticks: Int) {
  claim @dated(first).dated(second).after_silence(ticks)
    == @after_silence(ticks).dated(second + ticks)
}
