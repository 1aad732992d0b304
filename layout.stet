// Works out how many buckets of each size a counter needs, and which slots they go in.
//
// Level j holds the buckets of 2^j bees. A level only merges when it has more buckets than it has
// to keep, so a bucket of any size always has enough newer bees to make its own doubt small.
//
// Each level but the highest in use has the buckets that it keeps, or one more, as a binary number
// has a 0 or a 1. So the number of bees alone says what all the buckets are, and nothing else about
// them has to be stored. A bee's *rank* is how many bees are newer, and a slot's *depth* is how
// many slots are for newer buckets.

part proofs/layout

import ./buckets

pub type Window = Int where it >= 1

// A level has up to one more bucket than this, which is fewer than 2^32.
pub const max_one_in = (1 << 32) - 2

// An estimate may be off by one bee in this many.
pub type OneIn = Int where 1 <= it <= max_one_in

pub type Level = buckets.Level

pub type Count = Int where it >= 0

// `newer` is the rank of the bucket's newest bee.
pub data Bucket { newer: Int, size: Int }

pub type Layout {
  pub readonly window: Window,
  pub readonly one_in: OneIn,
  pub readonly levels: Size,
  pub readonly slots: Size,

  // The rest follow from `one_in`, and are stored because each estimate needs them. `kept` is for
  // the levels above 0, and level 0 keeps twice as many, less `shortfall`.
  pub readonly kept: Kept,
  kept_bits: KeptBits,
  pub readonly shortfall: Bit,

  // For dividing by `kept + 1` with a multiplication and a shift.
  reciprocal: u64,
}
  claim @one_in + @shortfall == 2 * @kept
  claim 1 << (@kept_bits - 1) <= @kept < 1 << @kept_bits
  claim 0 < @reciprocal * (@kept + 1) - (1 << (63 + @kept_bits)) <= @kept + 1
  claim is_sized(@window, @one_in, @levels, @slots)

// The last slot is for the oldest head that can be in the window, and no fewer levels would do.
pub spec fn is_sized(window: Window, one_in: OneIn, levels: Int, slots: Int) -> Bool {
  kept = (one_in + 1) / 2
  shortfall = 2 * kept - one_in
  oldest = window - 1 + shortfall
  top = levels - 1
  0 <= top <= 62
    and oldest >> top <= 2 * kept
    and (top == 0 or oldest >> (top - 1) > 2 * kept)
    and slots - 1 + shortfall == top * (kept + 1) + (oldest >> top)
}

// Whether a counter may have these settings. This is apart from `is_allowed_one_in`, which it
// checks.
pub spec fn Layout.has_allowed_one_in(self) -> Bool { min(2, @window) <= @one_in <= @window }

// The oldest bucket's head is in the window, though its other bees may not be.
pub spec fn Layout.most_bees(self) -> Int { @window - 1 + (1 << (@levels - 1)) }

// How many of some bees are kept, if their oldest bucket's head is in the window.
pub spec fn Layout.fitted(self, bees: Int) -> Int {
  if bees <= @most_bees() { bees } else { bees - (1 << (@levels - 1)) }
}

// These are the definitions in buckets.stet, for ranks and depths.
pub spec fn Layout.head(self, rank: Int, bees: Int) -> Int {
  buckets.head_of(@kept, rank + @shortfall, bees + @shortfall) - @shortfall
}

pub spec fn Layout.level(self, rank: Int, bees: Int) -> Int {
  buckets.level_of(@kept, rank + @shortfall, bees + @shortfall)
}

pub spec fn Layout.depth(self, rank: Int, bees: Int) -> Int {
  buckets.slot_of(@kept, rank + @shortfall, bees + @shortfall) - @shortfall
}

pub spec fn Layout.head_at(self, depth: Int, bees: Int) -> Int {
  buckets.head_at(@kept, depth + @shortfall, bees + @shortfall) - @shortfall
}

// The rank of the bee in a slot of the array, whose levels were laid out for `merged` bees, and
// which has `unmerged` more after them.
pub spec fn Layout.rank_in(self, slot: Int, merged: Int, unmerged: Int) -> Int {
  @head_at(@slots - 1 - slot, merged) + unmerged
}

pub spec fn Layout.is_head(self, rank: Int, bees: Int) -> Bool { @head(rank, bees) == rank }

// Whether two counts of the newest bees end in the same bucket, or are both zero.
pub spec fn Layout.is_in_one_bucket(self, count: Int, other: Int, bees: Int) -> Bool {
  0 <= min(count, other)
    and max(count, other) <= bees
    and every rank in min(count, other)..max(count, other) { not @is_head(rank, bees) }
}

type Kept = u32 where 1 <= it < 1 << 31
type KeptBits = u8 where 1 <= it <= 31
type Bit = u8 where it <= 1

// Adds levels until one of them can't overflow, even with a bee in every tick.
pub fn Layout.new(window: Window, one_in: OneIn) -> Layout {
  claim result.window == window and result.one_in == one_in

  // The ticks that are left for this level, after the bees that the levels below have to keep.
  var room = window, slots = 0, level = 0
  loop {
    decreases room

    spec half = (one_in + 1) / 2
    spec shortfall = 2 * half - one_in

    invariant if level == 0 { room == window and slots == 0 }
    invariant if level > 0 { room == window + shortfall - (half << level) }
    invariant if level > 0 { slots + shortfall == level * (half + 1) + half }

    kept = buckets_kept(level, one_in)

    // Only the newest bee of the oldest bucket has to be in the window.
    most = room.ceil_div(1 << level)
    proof level_has_room(level, room, half, most)
    if most <= kept + 1 { return layout_with(window, one_in, level + 1, slots + most) }

    slots += kept + 1
    room -= kept << level
    level += 1
  }
}

fn layout_with(window: Window, one_in: OneIn, levels: Size, slots: Size) -> Layout {
  proved require is_sized(window, one_in, levels, slots)
  claim result.window == window and result.one_in == one_in

  kept = buckets_kept(1, one_in)
  (quotient, _) = (u64(1) << (kept.bit_width() - 1)).div_wide(0, u64(kept + 1))
  Layout {
    window,
    one_in,
    levels,
    slots,
    kept: u32(kept),
    kept_bits: u8(kept.bit_width()),
    shortfall: u8(2 * kept - one_in),
    reciprocal: quotient + 1,
  }
}

// Returns how many buckets a level has just after a merge. Each level but the highest one in use
// has this many, or one more.
pub inline fn buckets_kept(level: Level, one_in: OneIn) -> Int {
  if level == 0 { one_in } else { (one_in + 1) / 2 }
}

// The levels lie one after another, starting with the smallest buckets.
pub inline fn Layout.first_depth(self, level: Level) -> Size {
  if level == 0 { return 0 }
  buckets_kept(0, @one_in) + 1 + (level - 1) * (buckets_kept(level, @one_in) + 1)
}

// The last level is cut short, to the buckets that can be in the window at once.
pub inline fn Layout.capacity(self, level: Level) -> Size {
  proved require level < @levels
  claim if level == 0 { result == min(@one_in + 1, @slots) }

  proof @level_has_slots(level)
  min(buckets_kept(level, @one_in) + 1, @slots - @first_depth(level))
}

// Returns the bucket that holds the bee of this rank, when there are `bees` in all.
pub inline fn Layout.bucket_of(self, rank: Count, bees: Count) -> Bucket {
  proved require rank < bees
  claim result.newer == @head(rank, bees) and result.size == 1 << @level(rank, bees)
  claim result.newer <= rank < result.newer + result.size <= bees

  if rank < @one_in { return Bucket { newer: rank, size: 1 } }
  level = @level_of(rank, bees)
  size = 1 << level
  proof head_by_masking(level, rank + @shortfall, bees + @shortfall)

  // The buckets that are older than this one hold a multiple of its size.
  Bucket { newer: rank - ((rank - bees) & (size - 1)), size }
}

// Returns the depth of the bucket that holds the bee of this rank. A negative rank is its own
// depth.
pub inline fn Layout.depth_of(self, rank: Int, bees: Count) -> Int {
  proved require rank < bees
  claim result == @depth(rank, bees)

  if rank < @one_in { return rank }
  level = @level_of(rank, bees)
  steps = (rank + @shortfall - @extra_bees_below(level, bees)) >> level
  level * (@kept + 1) + steps - @shortfall
}

// Returns the rank of the newest bee in the bucket at this depth. If a level has no extra bucket,
// its last slot stands for the first bucket of the next level. A negative depth is its own rank.
pub inline fn Layout.rank_at(self, depth: Int, bees: Count) -> Int {
  proved require -(1 << 56) <= depth < @slots and @head_at(depth, bees) < bees
  claim result == @head_at(depth, bees)

  place = depth + @shortfall
  proof division_is_exact(self, max(place - @kept, 0))
  prove max(place - @kept, 0) / (@kept + 1) < @levels
  level: Level = Int(u64(max(place - @kept, 0)).mul_high(@reciprocal) >> (@kept_bits - 1))
  steps = place - level * (@kept + 1)
  proof buckets.slot_in_level(@kept, level, steps, bees + @shortfall)
  (steps << level) + @extra_bees_below(level, bees) - @shortfall
}

// Returns how many slots there are down to the oldest bucket's. The deeper ones stand for no bee.
pub fn Layout.slots_in_use(self, bees: Count) -> Int {
  proved require bees <= @most_bees()
  claim 0 <= result <= @slots
  claim every depth in 0..@slots { (depth < result) == (@head_at(depth, bees) < bees) } by {
    @slot_is_in_use(depth, bees)
  }

  proof @bucket_fits(bees - 1, bees)
  if bees == 0 { 0 } else { @depth_of(bees - 1, bees) + 1 }
}

// Whether the slots have room for this many bees. The largest bucket is taken off the bees, and not
// added to the window as in `most_bees`, since that sum can overflow in the longest windows.
pub inline fn Layout.can_hold(self, bees: Count) -> Bool {
  claim result == (bees <= @most_bees())

  bees - @largest_bucket() < @window
}

// Returns how many of a save's bees this layout keeps. If the save is from a longer window, its
// oldest bucket may be twice the size of any that there's room for here. The older half of such a
// bucket is already outside this window, so only the newer half is kept.
pub fn Layout.fit(self, bees: Count) -> Count {
  claim result == @fitted(bees)

  if @can_hold(bees) { bees } else { bees - @largest_bucket() }
}

inline fn Layout.largest_bucket(self) -> Int { 1 << (@levels - 1) }

// Returns 1 if a level has one more bucket than it keeps, and otherwise 0.
pub inline fn Layout.extra_buckets(self, level: Level, bees: Count) -> Int {
  claim result == ((bees + @shortfall) >> level) & 1

  Int(((u64(bees) + @shortfall) >> level) & 1)
}

// Returns how many bees are in the extra buckets of the levels below this one.
pub inline fn Layout.extra_bees_below(self, level: Level, bees: Count) -> Int {
  claim result == buckets.extra_below(level, bees + @shortfall)

  Int((u64(bees) + @shortfall) & ((u64(1) << level) - 1))
}

// Returns the level of a rank that's at least `one_in`.
//
// Counting the shortfall, the levels below j keep `kept << j` bees, and have fewer than 2^j extra.
// That sum has j more bits than `kept`, so a rank's width gives its level, or the one above.
inline fn Layout.level_of(self, rank: Count, bees: Count) -> Level {
  spec step = buckets.step_of(result, rank + @shortfall, bees + @shortfall)

  proved require @one_in <= rank < bees
  claim result == @level(rank, bees)
  claim @head(rank, bees) + @shortfall == buckets.place_of(result, step, bees + @shortfall)
  claim @depth(rank, bees) + @shortfall == result * (@kept + 1) + step
  claim @kept <= step <= 2 * @kept

  place = rank + @shortfall
  level: Level = place.bit_width() - @kept_bits
  proof width_gives_level(@kept, @kept_bits, place, bees + @shortfall, level)
  level - Int((place - @extra_bees_below(level, bees)) >> level < @kept)
}

// 1 in the window is already exact, so no counter is finer. 1 in 1 would be an error of 100%, so
// it's only for a window of one tick.
pub fn is_allowed_one_in(one_in: Int, window: Window) -> Bool { min(2, window) <= one_in <= window }

// Turns a relative error into the nearest "one in n" that's at least as strict. One in a whole
// window is already exact, so it goes no further. Returns none if n would be over `max_one_in`.
pub fn one_in_for(error: F64, window: Window) -> OneIn? {
  require 0.0 <= error < 1.0

  // n * error is at least 1. A fused multiply-add rounds only once, so its sign is exact.
  claim if result is some(n) { n == window or F64(n).mul_add(error, -1.0) >= 0.0 }
  claim if window <= 4_000_000_000 or error >= 1e-9 { result is not none }

  // A save of any other is refused. This needs `ceil` to be exact, which the prover doesn't know.
  tested claim if result is some(n) { min(2, window) <= n <= window }

  // It's hardly stricter than it has to be. The prover's worst case of rounding needs the slack.
  claim if result is some(n) { F64(n - 2) * error < 1.0 }

  if error * F64(window) <= 1.0 { return OneIn.of(window) }
  prove if window <= 4_000_000_000 or error >= 1e-9 { error >= 2.4e-10 }
  nearest = try (1.0 / error).ceil().to_int(1, max_one_in)

  // The division may have rounded down to a whole number. A fused multiply-add has the exact sign.
  OneIn.of(if F64(nearest).mul_add(error, -1.0) < 0.0 { nearest + 1 } else { nearest })
}
