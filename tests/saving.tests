// Checks the bytes that a save writes, and how many there are.
import beehive { ShortBuffer, save_size }
import codec
import ./helpers { after_swarm, three_bee_save, three_bees }

// These bytes were made by another program, with zlib's CRC-32. A device may hold them for years.
test "a save's bytes never change" {
  fields: List<Text> = [
    "424545",            // BEE
    "01",                // The version.
    "0a000000",          // 1 in 10.
    "3c00000000000000",  // The window.
    "e803000000000000",  // The reading.
    "0300000000000000",  // The bees.
    "0700000000000000",  // The latest ticks.
    "f9cf7933",          // The ages' check.
    "cc82c07f",          // The header's check.
    "000001000200",      // The ages.
    "0000".repeat(23),
  ]

  expect codec.hex(three_bee_save()) == fields.join("")
}

test save_size {
  60, 0.1      => 100
  86_400, 0.05 => 664
  86_400, 0.01 => 2428
  86_400, 0.0  => 345_648
  65_536, 0.05 => 344
  65_537, 0.05 => 644
}

test "a save's size is refused for the same settings as a counter" {
  expect save_size(0, 0.1) fails :bad_window(0)
  expect save_size(60, 1.0) fails :bad_error(_)
  expect save_size(1 << 40, 1e-10) fails :too_precise
}

test "a short buffer is refused and left as it was" {
  size = each(0, 48, 99)
  counter = three_bees()
  var buffer = List.filled(size, u8(0xee))
  expect counter.save(edit buffer, 1000) fails ShortBuffer { size, needed: 100 }
  expect buffer == List.filled(size, u8(0xee))
  expect counter.estimate(60) == 3
}

test "a short buffer's message names the size that's needed" {
  expect "{ShortBuffer { size: 99, needed: 100 }}"
    == "a save needs 100 bytes, but the buffer has 99"
}

test "a long buffer keeps its end, and nothing else of what it held" {
  filler = each(u8(0), 0x5a, 255)
  counter = three_bees()
  var buffer = List.filled(110, filler)
  counter.save(edit buffer, 1000)
  expect buffer == three_bee_save() + List.filled(10, filler)
  expect counter.estimate(60) == 3
}

test "a day at 5% fits in 700 bytes" {
  var buffer = List.filled(700, u8(0))
  expect after_swarm(86_400, 0.05, bees: 86_400).save(edit buffer, 86_400) succeeds
}
