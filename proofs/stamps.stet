// The lemmas behind stamps.stet's claims, and those about wrapping.

part of stamps

// A stamp shows its true age until it has wrapped.
pub proof fn Stamps.age_is_exact(self, slot: Int, time: Int, now: Int) {
  require @has(slot, time), 0 <= now - time < @period()

  claim @shown_age(slot, u64.wrap(now)) == now - time
}

proof fn table_is_right(byte: Int, k: Int) {
  spec bit = set_bits[byte][k]

  require 0 <= byte < 256, 0 <= k < byte.count_ones(), k < 8

  claim bit < 8 and (byte >> bit) & 1 == 1 and (byte >> bit).count_ones() == k + 1

  cases byte
}

// Counts a word's set bits from the top, down to a bit of the byte at `shift`.
proof fn counting_a_byte(word: u64, shift: Int, bit: Int) {
  spec byte = Int((word >> shift) & 255)
  spec above = if shift == 56 { 0 } else { (word >> (shift + 8)).count_ones() }

  require 0 <= shift <= 56, 0 <= bit < 8

  claim (word >> (shift + bit)).count_ones() == above + (byte >> bit).count_ones()
  claim (word >> (shift + bit)) & 1 == (byte >> bit) & 1
  claim (word >> shift).count_ones() <= word.count_ones() and byte.count_ones() <= 8

  spec rest = word >> shift
  prove word >> (shift + bit) == rest >> bit by bits
  prove above == (rest >> 8).count_ones()

  history.ones_split(rest >> bit, 8 - bit)
  prove (rest >> bit) >> (8 - bit) == rest >> 8 by bits
  prove Int((rest >> bit) & history.low_bits(8 - bit)) == byte >> bit by bits
}
