// Random traffic, for the tests that generate their inputs.
import random

pub type Eighths = Int where 0 <= it <= 8

// A stretch of ticks, in each of which a bee passes with the same chance.
pub data Spell { ticks: u8, chance: Eighths }

pub fn Spell.bits(self, edit rng: random.Rng) -> List<Bool> {
  random_bits(@ticks, @chance, edit rng)
}

// Returns whether a bee passed in each tick.
pub fn random_bits(ticks: Size, chance: Eighths, edit rng: random.Rng) -> List<Bool> {
  List.filled_by(ticks, _ => rng.below(8) < chance)
}
