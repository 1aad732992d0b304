// The lemmas behind proved.stet's laws about two counters that are alike.

part of beehive

internal proof fn Counter.loses_the_same_bees(self, other: Counter, ticks: Int) {
  spec plan = @past.histogram.layout
  spec later = @history().after_silence(ticks)
  spec other_later = other.history().after_silence(ticks)

  require @is_like(other)

  claim @bees_after(ticks) == other.bees_after(ticks)
  claim other_later == later.dated(other_later.now)

  layout.settings_fix_layout(plan, other.past.histogram.layout)
  @past.header_is_true(@batch)
  prove other_later == later.dated(other_later.now)
  histogram.bees_left_by_any_clock(plan, later, other_later.now, @bees())
}

internal proof fn Counter.has_the_same_counts(self, other: Counter, span: Int) {
  require @is_like(other)

  claim @history().bees_in(span) == other.history().bees_in(span)
  claim @past.histogram.layout == other.past.histogram.layout

  layout.settings_fix_layout(@past.histogram.layout, other.past.histogram.layout)
}

internal proof fn Counter.loses_the_same_bees_by_any_clock(self, reading: Int, ticks: Int) {
  spec plan = @past.histogram.layout
  spec dated = @history().dated(reading).after_silence(ticks)

  claim @bees_after(ticks) == histogram.bees_left(plan, dated, @bees())

  @past.header_is_true(@batch)
  prove dated == @history().after_silence(ticks).dated(reading + ticks)
  histogram.bees_left_by_any_clock(plan, @history().after_silence(ticks), reading + ticks, @bees())
}
