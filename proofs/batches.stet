// The lemmas behind batches.stet's claims.

part of batches

proof fn empty_batch(size: Int) {
  spec batch = no_batch >> size

  require 0 <= size <= max_batch

  claim batch.leading_zeros() == size and (size == 0 or batch < no_batch) by bits
  claim waiting_of(batch) == 0
}

// A batch is its marker, and below that a bit for each of its ticks.
proof fn parts_of_batch(batch: Batch, size: Int, ticks: Int) {
  spec word = batch & history.low_bits(ticks)

  require 0 <= ticks <= size <= max_batch, batch >> ticks == no_batch >> size

  claim word >> ticks == 0 by bits
  claim waiting_of(batch) == word.count_ones() by {
    history.ones_split(batch, ticks)
    prove (no_batch >> size).count_ones() == 1 by { cases size }
  }
}

proof fn marker_is_first(batch: Batch, size: Int, ticks: Int) {
  require 0 <= ticks <= size <= max_batch, batch >> ticks == no_batch >> size

  claim batch.leading_zeros() == size - ticks

  prove batch >> (63 - (size - ticks)) == 1 by bits
}

proof fn shifting_batch(batch: Batch, size: Int, ticks: Int, more: Int, bee: Bool) {
  spec next = (batch <<% more) | u64(bee)

  require 0 <= ticks,
    0 <= more,
    ticks + more <= size <= max_batch,
    batch >> ticks == no_batch >> size
  require more > 0 or not bee

  claim next >> (ticks + more) == no_batch >> size by bits
  claim next.leading_zeros() == size - ticks - more by {
    prove next >> (ticks + more) == no_batch >> size by bits
    marker_is_first(next, size, ticks + more)
  }

  claim next & history.low_bits(ticks + more)
    == ((batch & history.low_bits(ticks)) <<% more) | u64(bee) by bits
  claim (batch <<% more) == batch << more
}

proof fn Past.batch_is_recorded(self, batch: Batch) {
  spec ticks = @ticks_of(batch)
  spec word = @word_of(batch)
  spec whole = @history(batch)

  require @is_valid(batch)

  claim whole.is_possible() and whole.ends_with(@latest_of(batch))
  claim waiting_of(batch) == word.count_ones() <= ticks
  claim every rank in 0..word.count_ones() { whole.time_of(rank) > @told.now }

  parts_of_batch(batch, @batch_size, ticks)
  @told.batch_is_recorded(@earlier_word, word, ticks)
}

// No bee leaves the window during a batch, whether it's in the histogram or in the batch.
proof fn Past.batch_is_ready(self, batch: Batch) {
  spec ticks = @ticks_of(batch)
  spec word = @word_of(batch)
  spec moved = @told.after_silence(ticks)
  spec whole = moved.with_bees(word)
  spec limit = @told.now + @safe_ticks - @histogram.layout.window

  require @is_valid(batch)

  claim @histogram.is_valid(moved) and moved.is_possible() and whole.is_possible()
  claim @time +% u64(ticks) == u64.wrap(moved.now)
  claim @histogram.bees == 0 or @histogram.oldest_time(moved) > limit
  claim word == 0 or whole.time_of(word.count_ones() - 1) > limit

  @batch_is_recorded(batch)
  @histogram.only_times_matter(@told, moved)
  @told.silence_is_recorded(@earlier_word, ticks)
  prove word == 0 or word.count_ones() > 0
}

proof fn batch_is_added(past: Past, after: Past, batch: Batch) {
  spec word = past.word_of(batch)
  spec whole = past.history(batch)
  spec added = after.histogram
  spec limit = past.told.now + past.safe_ticks - past.histogram.layout.window

  require past.is_valid(batch), added.layout == past.histogram.layout
  require if word == 0 {
    added == past.histogram
  } else {
    added.bees == past.histogram.bees + word.count_ones()
      and added.is_valid(whole)
      and added.oldest_time(whole) > limit
  }

  claim whole.is_possible() and whole.ends_with(past.latest_of(batch))
  claim added.is_valid(whole) and added.is_complete_at(whole, whole.now)
  claim added.lasts_until(whole, past.told.now + past.safe_ticks)

  past.batch_is_recorded(batch)
  if word == 0 { prove whole.times == past.told.times }
}

proof fn Past.tick_fits(self, batch: Batch, bee: Bool) {
  spec next = u64(batch * 2 + u64(bee))

  require @has_batch(batch), batch < no_batch

  claim @has_batch(next) and @history(next) == @history(batch).after_tick(bee)
  claim waiting_of(next) == waiting_of(batch) + Int(bee) by { history.ones_split(next, 1) }

  ticks = @ticks_of(batch)
  word = @word_of(batch)
  prove batch.leading_zeros() >= 1 and next == (batch <<% 1) | u64(bee) by bits
  shifting_batch(batch, @batch_size, ticks, 1, bee)
  next_word = (word <<% 1) | u64(bee)
  prove next_word >> 1 == word and (next_word & 1 == 1) == bee by bits
}

proof fn Past.silence_fits(self, batch: Batch, silence: Int) {
  spec next = batch <<% silence

  require @has_batch(batch), 0 <= silence <= batch.leading_zeros()

  claim next == batch << silence
  claim @has_batch(next) and @history(next) == @history(batch).after_silence(silence)
  claim waiting_of(next) == waiting_of(batch) by {
    history.ones_split(next, silence)
    prove next >> silence == batch and next & history.low_bits(silence) == 0
  }

  ticks = @ticks_of(batch)
  parts_of_batch(batch, @batch_size, ticks)
  shifting_batch(batch, @batch_size, ticks, silence, false)
  @told.batch_takes_silence(@word_of(batch), ticks, silence)
}

// No bee that's in a span has been dropped.
pub proof fn Past.span_is_in_buckets(self, batch: Batch, span: Int) {
  require @is_valid(batch), 0 <= span <= @histogram.layout.window

  claim @history(batch).bees_in(span) <= span
  claim 0 <= @history(batch).bees_in(span) <= @bees(batch)

  @batch_is_recorded(batch)
  @history(batch).span_has_newest(span)
}

// The count that an estimate finds ends in the same bucket as the true count does.
proof fn Past.edge_is_found(self, batch: Batch, span: Int, found: Int) {
  spec plan = @histogram.layout
  spec whole = @history(batch)
  spec waiting = waiting_of(batch)
  spec stored = found - waiting

  require @is_valid(batch), max_batch < span <= plan.window, 0 <= stored <= @histogram.bees
  require if span == plan.window {
    stored == @histogram.bees
  } else {
    stored == 0 or @told.time_of(stored - 1) > whole.now - span
  }

  require every rank in stored..@histogram.bees {
    if plan.is_head(rank, @histogram.bees) { @told.time_of(rank) <= whole.now - span }
  }

  claim plan.is_in_one_bucket(found, whole.bees_in(span), @bees(batch))

  exact = whole.bees_in(span)
  bees = @bees(batch)
  @batch_is_recorded(batch)
  @span_is_in_buckets(batch, span)
  whole.span_has_newest(span)
  prove waiting <= exact by {
    if waiting > 0 { prove whole.times[waiting - 1] > @told.now }
  }

  prove every rank in min(found, exact)..max(found, exact) { not plan.is_head(rank, bees) } by {
    plan.heads_were_heads(rank, bees, waiting, @histogram.bees)
    @histogram.head_is_stored(@told, rank - waiting)
  }
}

proof fn latest_ends_with_batch(last: u64, batch: Batch, ticks: Int, span: Int) {
  spec latest = (last <<% ticks) | (batch & history.low_bits(ticks))

  require 0 <= span <= ticks < 64

  claim latest & history.low_bits(span) == batch & history.low_bits(span) by bits
}

// The batch's bits say which spans reach back to one of its bees.
proof fn Past.batch_reaches(self, batch: Batch, rank: Int, span: Int) {
  spec ticks = @ticks_of(batch)
  spec whole = @history(batch)
  spec age = whole.now - whole.time_of(rank)

  require @is_valid(batch), 0 <= rank < waiting_of(batch), 0 <= span <= ticks

  claim ((batch & history.low_bits(span)).count_ones() > rank) == (span > age)

  @batch_is_recorded(batch)
  latest_ends_with_batch(@earlier_word, batch, ticks, span)
  whole.span_has_newest(span)
}

// A head is in the window, and is either in the batch or one of the histogram's heads.
proof fn Past.head_is_in_window(self, batch: Batch, rank: Int) {
  spec plan = @histogram.layout
  spec whole = @history(batch)
  spec waiting = waiting_of(batch)

  require @is_valid(batch), 0 <= rank < @bees(batch)
  require plan.is_head(rank, @bees(batch))

  claim rank <= whole.now - whole.time_of(rank) < plan.window
  claim rank < waiting or plan.is_head(rank - waiting, @histogram.bees)
  claim rank < waiting or whole.time_of(rank) == @told.time_of(rank - waiting)

  @batch_is_recorded(batch)
  if rank >= waiting {
    plan.heads_were_heads(rank, @bees(batch), waiting, @histogram.bees)
    @histogram.head_is_stored(@told, rank - waiting)
  }
}

// The buckets fit in the layout, and have each of the history's bees that's still in the window.
pub proof fn Past.bees_match_history(self, batch: Batch) {
  spec plan = @histogram.layout
  spec whole = @history(batch)
  spec bees = @bees(batch)

  require @is_valid(batch)

  claim whole.is_possible() and bees <= min(whole.times.size, plan.most_bees())
  claim bees == whole.times.size or whole.time_of(bees) <= whole.now - plan.window

  @batch_is_recorded(batch)
  if @histogram.bees > 0 {
    plan.head_of_bucket(@histogram.bees - 1, @histogram.bees)
    plan.bucket_fits(@histogram.bees - 1, @histogram.bees)
    @histogram.head_is_stored(@told, plan.head(@histogram.bees - 1, @histogram.bees))
  }
}

// The latest ticks that go in a save's header are the history's.
proof fn Past.recent_matches_history(self, batch: Batch) {
  spec whole = @history(batch)
  spec latest = @latest_of(batch)
  spec recent = latest & history.low_bits(saves.recent_ticks)

  require @is_valid(batch)

  claim recent >> saves.recent_ticks == 0 by bits
  claim every span in 0..64 {
    (recent & history.low_bits(span)).count_ones() == whole.bees_in(span)
  } by {
    prove recent & history.low_bits(span) == latest & history.low_bits(span) by bits
  }

  @batch_is_recorded(batch)
}

// No bucket leaves in the ticks that the batch has room for.
proof fn Past.none_leave(self, batch: Batch, ticks: Int) {
  spec plan = @histogram.layout
  spec bees = @bees(batch)
  spec waiting = waiting_of(batch)

  require @is_valid(batch), 0 <= ticks <= batch.leading_zeros()

  claim @bees_after(batch, ticks) == bees

  @batch_is_recorded(batch)
  if bees > 0 {
    head = plan.head(bees - 1, bees)
    plan.head_of_bucket(bees - 1, bees)
    @head_is_in_window(batch, head)
    if head >= waiting { @histogram.head_is_stored(@told, head - waiting) }
  }
}
