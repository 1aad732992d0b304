// Compares the counter with a plain exponential histogram, written from the spec's words. That has
// one list of buckets and whole timestamps, so nothing in it is packed, cached or wrapped.
import beehive { Counter }

data Bucket { bees: Int, newest: i128 }

// The oldest bucket is first.
data Plain { window: Int, one_in: Int, now: i128 = 0, buckets: List<Bucket> = [] }

fn Plain.skip(edit self, ticks: Int) {
  @now += ticks
  cutoff = @now - @window
  @buckets.retain(bucket => bucket.newest > cutoff)
}

fn Plain.add_bee(edit self) {
  @skip(1)
  @buckets.push(Bucket { bees: 1, newest: @now })
  var size = 1
  while @buckets.count(bucket => bucket.bees == size) > @most_of(size) {
    oldest = @buckets.find_where(bucket => bucket.bees == size) else panic("there are too many")
    _ = @buckets.remove(oldest)
    size *= 2
    @buckets[oldest].bees = size
  }
}

fn Plain.most_of(self, size: Int) -> Int {
  if size == 1 { @one_in + 1 } else { @one_in.ceil_div(2) + 1 }
}

fn Plain.estimate(self, span: Int) -> Int {
  inside = @buckets.filter(bucket => bucket.newest > @now - span)
  oldest = inside.first() else return 0
  inside.sum(bucket => bucket.bees) - oldest.bees / 2
}

// A silence is measured in 256ths of the window, so that buckets leave a long window too.
type Step = swarm(u8) | pause(u8) | night(u8)
type Steps = List<Step> where it.size <= 24
type WindowBits = Int where 1 <= it <= 63
type OneIn = Int where 2 <= it <= 12

test "it agrees with a plain histogram at every stamp width" (
  bits: WindowBits,
  shorter: u8,
  one_in: OneIn,
  steps: Steps,
) {
  window = max((Int.max_value() >> (63 - bits)) - shorter, 1)
  var counter = Counter(window, 1.001 / F64(one_in))
  var plain = Plain { window, one_in }
  for step in steps {
    (bees, silence) = match step {
      :swarm(bees) => (Int(bees), 0)
      :pause(ticks) => (1, Int(ticks))
      :night(part) => (1, window / 256 * part)
    }

    for _ in 0..bees {
      counter.tick(true)
      plain.add_bee()
    }

    counter.skip(silence)
    plain.skip(silence)

    // An estimate only changes where a span takes in another bucket.
    expect counter.estimate(window) == plain.estimate(window)
    for bucket in plain.buckets {
      age = Int(plain.now - bucket.newest)
      for span in [age, age + 1] { expect counter.estimate(span) == plain.estimate(span) }
    }
  }
}
