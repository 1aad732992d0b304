// Invents the traffic at a hive's entrance, with one tick for each second from midnight.
import math { pi }
import random

pub const minute = 60
pub const hour = 60 * minute
pub const day = 24 * hour

const dawn = 6 * hour
const dusk = 20 * hour

// Returns whether a bee passed in each tick. Nights are silent, and each day has its own weather.
pub fn invent(days: Size, seed: Int) -> List<Bool> {
  var rng = random.new(seed), bits = List<Bool>()
  for date in 0..days {
    peak = 0.05 + 0.6 * rng.float()
    for second in 0..day { bits.push(rng.chance(chance_of_bee(date, second, peak))) }
  }

  bits
}

fn chance_of_bee(date: Int, second: Int, peak: F64) -> F64 {
  is_swarming = date % 9 == 1 and 11 * hour <= second < 12 * hour + 20 * minute
  is_stormy = date % 30 >= 27  // Nobody flies for three days, which is longer than a day's window.
  if is_stormy or second < dawn or second >= dusk { return 0.0 }
  if is_swarming { return 1.0 }
  peak * (pi * F64(second - dawn) / F64(dusk - dawn)).sin()
}
