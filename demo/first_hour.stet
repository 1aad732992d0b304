import beehive { Counter }

fn main() {
  // Spans of up to a day of one-second ticks, within 5%.
  var counter = Counter(window: 86_400, error: 0.05)

  for second in 0..3600 { counter.tick(second % 3 == 0) }  // An hour, with 1,200 bees.
  counter.skip(600)                                        // Ten silent minutes.

  Console.print("last minute: {counter.estimate(60)}")
  Console.print("last day: {counter.estimate(86_400)}")
}
