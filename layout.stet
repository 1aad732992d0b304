// Works out how many buckets of each size a counter needs, and which slots they go in.
//
// Level j holds the buckets of 2^j bees. A level only merges when it has more buckets than it has
// to keep, so a bucket of any size always has enough newer bees to make its own doubt small.

import ./stamps { Width }

pub type Window = Int where it >= 1

// A level's positions are stored as u32s, and it has up to one more bucket than this.
pub const max_one_in = (1 << 32) - 2

// An estimate may be off by one bee in this many.
pub type OneIn = Int where 1 <= it <= max_one_in

// A window is less than 2^63 ticks, so no bucket has that many bees.
pub type Level = Int where 0 <= it <= 62

pub type Layout {
  pub readonly window: Window,
  pub readonly one_in: OneIn,
  pub readonly levels: Size,
  pub readonly slots: Size,
}

// Adds levels until one of them can't overflow, even with a bee in every tick.
pub fn Layout.new(window: Window, one_in: OneIn) -> Layout {
  // The ticks that are left for this level, after the bees that the levels below have to keep.
  var room = window, slots = 0, level = 0
  loop {
    decreases room

    kept = buckets_kept(level, one_in)

    // Only the newest bee of the oldest bucket has to be in the window.
    most = room.ceil_div(1 << level)
    if most <= kept + 1 {
      return Layout { window, one_in, levels: level + 1, slots: slots + most }
    }

    slots += kept + 1
    room -= kept << level
    level += 1
  }
}

// Returns how many buckets a level has just after a merge. Each level but the highest one in use
// has this many, or one more.
pub inline fn buckets_kept(level: Level, one_in: OneIn) -> Int {
  if level == 0 { one_in } else { (one_in + 1) / 2 }
}

// The levels lie one after another, starting with the smallest buckets.
pub inline fn Layout.first_slot(self, level: Level) -> Size {
  if level == 0 { return 0 }
  buckets_kept(0, @one_in) + 1 + (level - 1) * (buckets_kept(level, @one_in) + 1)
}

// The last level is cut short, to the buckets that can be in the window at once.
pub inline fn Layout.capacity(self, level: Level) -> Size {
  min(buckets_kept(level, @one_in) + 1, @slots - @first_slot(level))
}

// A stamp has to tell the ages in the window apart, and those run from 0 to window - 1.
pub fn Layout.stamp_width(self) -> Width { max((@window - 1).bit_width(), 1) }

// Turns a relative error into the nearest "one in n" that's at least as strict. One in a whole
// window is already exact, so it goes no further. Returns none if n would be over `max_one_in`.
pub fn one_in_for(error: F64, window: Window) -> OneIn? {
  require 0.0 <= error < 1.0

  if error * F64(window) <= 1.0 { return OneIn.of(window) }
  nearest = try (1.0 / error).ceil().to_int(1, max_one_in)

  // The division may have rounded down to a whole number. A fused multiply-add has the exact sign.
  OneIn.of(if F64(nearest).mul_add(error, -1.0) < 0.0 { nearest + 1 } else { nearest })
}
