import beehive { Counter }

pub fn after_swarm(window: Int, error: F64, bees: Int) -> Counter {
  var counter = Counter(window, error)
  for _ in 0..bees { counter.tick(true) }
  counter
}

// Returns a save with nothing after it.
pub fn save_of(counter: Counter, reading: Int) -> List<u8> {
  var bytes = List<u8>()
  counter.save(edit bytes, reading) catch e { bytes.grow_to(e.needed, 0xee) }
  counter.save(edit bytes, reading)
  bytes
}

// Many tests begin with this counter, or with its save, which they call A.
pub fn three_bees() -> Counter { after_swarm(60, 0.1, bees: 3) }
pub fn save_a() -> List<u8> { save_of(three_bees(), 1000) }
