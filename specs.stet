// The terms that a counter's claims are written in. They're only for proofs, and never run.

part of beehive

// Every tick that a counter has been given. It's never stored.
pub type History = history.History

// The claims of `new`, `tick` and `skip` say what this is, and `estimate` is judged against it.
pub spec fn Counter.history(self) -> History { @past.history(@batch) }

// The bees in all of its buckets. This and its history decide every estimate.
pub spec fn Counter.bees(self) -> Int { @past.bees(@batch) }

// How many of those would be left after some silent ticks.
pub spec fn Counter.bees_after(self, ticks: Int) -> Int { @past.bees_after(@batch, ticks) }

// Whether two counters have the same settings, the same bees at the same ages, and the same
// buckets.
pub spec fn Counter.is_like(self, other: Counter) -> Bool {
  @window() == other.window()
    and @one_in() == other.one_in()
    and @bees() == other.bees()
    and other.history() == @history().dated(other.history().now)
}

// Whether a span has more bees than k of every k + 1 ticks of the whole window, at an error of 1 in
// k.
pub spec fn Counter.has_swarm_in(self, span: Int) -> Bool {
  @history().bees_in(span) * (@one_in() + 1) > @window() * @one_in()
}

// An estimate may be off by one bee in this many.
pub spec fn Counter.one_in(self) -> Int { @past.histogram.layout.one_in }

// The size of the one array that a counter allocates.
pub spec fn Counter.bytes(self) -> Int { @past.histogram.bytes() }

pub spec fn Counter.save_size(self) -> Int { saves.size_for(@past.histogram.layout) }

// Whether the bytes begin with a save of this counter, which is right for its history.
pub spec fn Counter.is_saved_in(self, bytes: [u8], reading: Int) -> Bool {
  header = @past.header(@batch, reading)
  header.is_written_in(bytes) and header.records(bytes, @history())
}

// Whether it has a save's history, and then silence up to this reading, with the buckets that its
// window keeps. In the save's own window, the only buckets to go are those that left in the
// silence.
internal spec fn Counter.goes_on_from(self, header: Header, saved: History, reading: Int) -> Bool {
  plan = @past.histogram.layout
  @history() == saved.dated(header.reading).after_silence(reading - header.reading)
    and @bees() == plan.fitted(histogram.bees_left(plan, @history(), header.bees))
    and (header.plan.window != @window()
      or @bees() == histogram.bees_left(header.plan, @history(), header.bees))
}

// Whether its save is sure to be sound. Every counter has an allowed k. That's proved of one from
// `with_one_in`, but only tested of one that's made from an error (see `one_in_for`).
pub spec fn Counter.can_be_restored(self) -> Bool {
  @past.histogram.layout.has_allowed_one_in() and @history().times.size < 1 << 62
}
