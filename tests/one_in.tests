// Checks which 1 in k an error gives, and makes counters from a k, as a save gives it.
import beehive { Counter, SaveInfo, bytes_needed, describe_save }
import sim
import ./helpers { after_swarm, error_for, estimates, save_of }

type AnyWindow = Int where it >= 1
type SmallOneIn = Int where 2 <= it <= 3000

fn one_in_of(counter: Counter) -> Int { describe_save(save_of(counter, 0)).one_in }

fn restored_as_saved(bytes: [u8]) -> Counter {
  info = describe_save(bytes)
  var counter = Counter.with_one_in(info.window, info.one_in)
  counter.restore(bytes, info.reading)
  counter
}

test "a save at 3% is accepted by a counter with its own settings" {
  var counter = Counter(86_400, 0.03)
  for tick in 1..=86_400 { counter.tick(tick % 3 == 0) }
  bytes = save_of(counter, 86_400)
  expect describe_save(bytes).one_in == 34
  expect estimates(restored_as_saved(bytes), [60, 900, 3600, 86_400]) == [20, 296, 1184, 28_288]
}

test "an error of 1.0 / 34.0 is still 1 in 35" {
  expect one_in_of(Counter(86_400, 1.0 / 34.0)) == 35
}

// The errors from 1 in k up to 1 in k - 1 all give k. Division may round either of those ends the
// wrong way, so this tries the next float inside each.
fn expect_errors_give(window: Int, one_in: Int) {
  finest = F64.from_bits((1.0 / F64(one_in)).bits() + 1)
  roughest = F64.from_bits((1.0 / F64(one_in - 1)).bits() - 1)
  for error in [finest, error_for(one_in), roughest] {
    expect one_in_of(Counter(window, error)) == min(one_in, window)
  }
}

test "an error gives the least k that's within it, or else the window" {
  window = each(1, 2, 12, 600, 86_400, 1 << 40)
  for one_in in 2..=100 { expect_errors_give(window, one_in) }
}

test "an error gives that k in any window" (window: AnyWindow, one_in: SmallOneIn) {
  expect_errors_give(window, one_in)
}

fn expect_comes_back(window: Int, one_in: Int) {
  error = if one_in == window { 0.0 } else { error_for(one_in) }
  bytes = save_of(after_swarm(window, error, bees: 200), 7)
  expect describe_save(bytes) == SaveInfo { window, one_in, reading: 7 }
  expect save_of(restored_as_saved(bytes), 7) == bytes
}

test "every k from 2 to 100 comes back, and so do exact counters" {
  for one_in in 2..=100 { expect_comes_back(86_400, one_in) }
  for window in [1, 2, 60] { expect_comes_back(window, window) }
}

test "any save comes back in a counter with its own settings" (
  window: AnyWindow,
  one_in: SmallOneIn,
) {
  expect_comes_back(window, min(one_in, window))
}

test "a 1 in k is refused or tightened as its error would be" {
  expect Counter.with_one_in(each(0, Int.min_value()), 20) fails :bad_window(_)
  expect Counter.with_one_in(60, 1) fails :bad_error(_)
  expect Counter.with_one_in(each(1, 60), each(0, -20, Int.min_value())) fails :bad_error(_)
  expect Counter.with_one_in(1 << 40, (1 << 32) - 1) fails :too_precise
  expect one_in_of(Counter.with_one_in(60, each(61, Int.max_value()))) == 60
}

fn refusal_of(window: Int, one_in: Int) -> Text {
  _ = Counter.with_one_in(window, one_in) catch e { return "{e}" }
  panic("it wasn't refused")
}

test refusal_of {
  60, 1   => "the error has to be at least 0 and below 1 (0.05 is 5%), but it's 1"
  60, -20 => "the error has to be at least 0 and below 1 (0.05 is 5%), but it's -0.05"
  0, 1    => "the window has to be at least 1 tick, but it's 0"
}

test "a 1 in k allocates what its error would" {
  expect sim.bytes_allocated(() => { _ = Counter.with_one_in(86_400, 34) })
    == bytes_needed(86_400, 0.03)
}
