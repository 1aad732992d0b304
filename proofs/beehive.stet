// The lemmas behind proved.stet's laws about two counters.

part of beehive

// Two counters that are alike drop the same buckets in a silence, and their histories stay alike.
internal proof fn Counter.loses_the_same_bees(self, other: Counter, ticks: Int) {
  spec plan = @past.histogram.layout
  spec later = @history().after_silence(ticks)
  spec other_later = other.history().after_silence(ticks)

  require @is_like(other)

  claim @bees_after(ticks) == other.bees_after(ticks)
  claim other_later == later.dated(other_later.now)

  layout.settings_fix_layout(plan, other.past.histogram.layout)
  @past.bees_match_history(@batch)
  prove other_later == later.dated(other_later.now)
  histogram.bees_left_by_any_clock(plan, later, other_later.now, @bees())
}

// Two counters that are alike have the same layout and true counts, and so the same estimates.
internal proof fn Counter.has_the_same_counts(self, other: Counter, span: Int) {
  require @is_like(other)

  claim @history().bees_in(span) == other.history().bees_in(span)
  claim @past.histogram.layout == other.past.histogram.layout

  layout.settings_fix_layout(@past.histogram.layout, other.past.histogram.layout)
}

// The same buckets leave in a silence when the history is dated by a save's reading.
internal proof fn Counter.loses_the_same_bees_by_any_clock(self, reading: Int, ticks: Int) {
  spec plan = @past.histogram.layout
  spec dated = @history().dated(reading).after_silence(ticks)

  claim @bees_after(ticks) == histogram.bees_left(plan, dated, @bees())

  @past.bees_match_history(@batch)
  prove dated == @history().after_silence(ticks).dated(reading + ticks)
  histogram.bees_left_by_any_clock(plan, @history().after_silence(ticks), reading + ticks, @bees())
}

// Whether this counter has what its window keeps of another's buckets, after some silent ticks.
internal spec fn Counter.follows(self, cut: Counter, ticks: Int) -> Bool {
  plan = @past.histogram.layout
  @one_in() == cut.one_in()
    and @history() == cut.history().after_silence(ticks).dated(@history().now)
    and @bees() == plan.fitted(histogram.bees_left(plan, @history(), cut.bees()))
}

// A counter that follows `cut` in another window reads as `steady` does, which is `cut` after
// skipping the same ticks. The exception is a swarm, whose oldest bucket a shorter window may
// halve.
internal proof fn Counter.reads_like(self, steady: Counter, cut: Counter, ticks: Int, span: Int) {
  spec plan = @past.histogram.layout
  spec saved_plan = cut.past.histogram.layout
  spec exact = @history().bees_in(span)

  require @follows(cut, ticks), 0 <= span <= min(@window(), cut.window())
  require steady.window() == cut.window(), steady.one_in() == cut.one_in()
  require steady.history() == cut.history().after_silence(ticks)
  require steady.bees() == cut.bees_after(ticks)

  claim @estimate(span) == steady.estimate(span) or @window() < cut.window() and @has_swarm_in(span)

  layout.settings_fix_layout(saved_plan, steady.past.histogram.layout)
  cut.past.bees_match_history(cut.batch)
  steady.past.bees_match_history(steady.batch)
  @past.bees_match_history(@batch)
  steady.past.span_is_in_buckets(steady.batch, span)
  @past.span_is_in_buckets(@batch, span)
  steady.history().dating_keeps_counts(@history().now, span)
  histogram.guess_is_kept(saved_plan, steady.history(), cut.bees(), exact)
  histogram.guess_is_kept(plan, @history(), cut.bees(), exact)
  if cut.window() <= @window() { layout.longer_windows_hold_more(saved_plan, plan) }
}
