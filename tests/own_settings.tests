// Makes counters from what a save says of its settings.
import beehive { Counter, describe_save }
import ./helpers { estimates, save_of }

fn restored_as_saved(bytes: [u8]) -> Counter {
  info = describe_save(bytes)
  var counter = Counter(info.window, 1.0 / F64(info.one_in))
  counter.restore(bytes, info.reading)
  counter
}

test "a save at 3% is accepted by a counter with its own settings" {
  var counter = Counter(86_400, 0.03)
  for tick in 1..=86_400 { counter.tick(tick % 3 == 0) }
  bytes = save_of(counter, 86_400)
  expect describe_save(bytes).one_in == 34
  expect estimates(restored_as_saved(bytes), [60, 900, 3600, 86_400]) == [20, 296, 1184, 28_288]
}

test "an error of 1.0 / 34.0 is still 1 in 35" {
  expect describe_save(save_of(Counter(86_400, 1.0 / 34.0), 0)).one_in == 35
}
