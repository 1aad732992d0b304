// The bytes of a save: a header, and then an age for each slot of the layout, with the newest
// first. docs/save-format.md describes them for other programs.
//
// They say what the buckets are once every waiting bee is merged, so two counters that have been
// given the same ticks write the same bytes.

part proofs/saves

import crc
import ./beehive { BadSave }
import ./history { History }
import ./layout { Count, Layout, OneIn, Window, is_allowed_one_in }
import ./stamps { stamp_bytes }

const magic: [u8; 3] = ['B', 'E', 'E']
pub const version: u8 = 1

// Where each of the header's fields begins.
const version_at = 3
const one_in_at = 4
const window_at = 8
const reading_at = 16
const bees_at = 24
const recent_at = 32

// The header says where the ages end, so it needs a check of its own to be sure of catching a
// changed byte. That covers the ages' check too, which ties a header to its ages in a half-written
// page.
const ages_check_at = 40
const header_check_at = 44

pub const header_size = 48

// A restored counter has to have room for centuries more bees.
const max_saved_bees = (1 << 62) - 1

pub const recent_ticks = 63

// `recent` has a bit for each of the latest `recent_ticks`, with the latest lowest.
pub data Header { plan: Layout, reading: Int, bees: Count, recent: u64 }

// Whether the bytes begin with this header and its ages, and both checks are right.
pub spec fn Header.is_written_in(self, bytes: [u8]) -> Bool {
  bytes.size >= size_for(@plan)
    and @has_fields_in(bytes)
    and bytes.load_le32(ages_check_at) == crc.crc32_of(0, bytes[header_size..size_for(@plan)])
}

spec fn Header.has_fields_in(self, bytes: [u8]) -> Bool {
  bytes.size >= header_size
    and bytes[0] == 'B'
    and bytes[1] == 'E'
    and bytes[2] == 'E'
    and bytes[version_at] == version
    and bytes.load_le32(one_in_at) == @plan.one_in
    and bytes.load_le64(window_at) == @plan.window
    and bytes.load_le64(reading_at) == u64.wrap(@reading)
    and bytes.load_le64(bees_at) == @bees
    and bytes.load_le64(recent_at) == @recent
    and bytes.load_le32(header_check_at) == crc.crc32_of(0, bytes[..header_check_at])
}

// Whether the header and the ages are right for a counter that has been given these ticks.
pub spec fn Header.records(self, bytes: [u8], told: History) -> Bool {
  told.is_possible()
    and told.ends_with(@recent)
    and @recent >> recent_ticks == 0
    and @bees <= min(told.times.size, @plan.most_bees())
    and (@bees == told.times.size or told.time_of(@bees) <= told.now - @plan.window)
    and every depth in 0..@plan.slots { @records_slot(bytes, depth, told) }
}

pub spec fn Header.records_slot(self, bytes: [u8], depth: Int, told: History) -> Bool {
  rank = @plan.head_at(depth, @bees)
  age = age_in(bytes, @plan, depth)
  age < @plan.window and age == if rank < @bees { told.now - told.time_of(rank) } else { 0 }
}

// Whether a counter with this layout can go on from the save, after some silent ticks.
pub spec fn Header.suits(self, plan: Layout, downtime: Int) -> Bool {
  @plan.one_in == plan.one_in and @plan.window + downtime >= plan.window
}

// Whether the bytes begin with a sound save that has this header.
pub spec fn Header.is_sound_in(self, bytes: [u8]) -> Bool {
  @is_written_in(bytes)
    and @plan.has_allowed_one_in()
    and @bees <= max_saved_bees
    and @is_possible_in(bytes)
}

// The rules that docs/save-format.md lists. proofs/saves.stet shows that they hold exactly if the
// save records some history.
pub spec fn Header.is_possible_in(self, bytes: [u8]) -> Bool {
  @bees_are_possible() and every depth in 0..@plan.slots { @slot_is_possible(bytes, depth) }
}

spec fn Header.bees_are_possible(self) -> Bool {
  @recent >> recent_ticks == 0
    and @recent_in(min(@plan.window, recent_ticks)) <= @bees <= @plan.most_bees()
}

spec fn Header.slot_is_possible(self, bytes: [u8], depth: Int) -> Bool {
  (rank, age) = (@plan.head_at(depth, @bees), age_in(bytes, @plan, depth))
  if rank >= @bees { return age == 0 }
  bees_between = rank - @plan.head_at(depth - 1, @bees)
  ticks_between = age - age_in(bytes, @plan, depth - 1)
  age < @plan.window
    and @recent_allows(rank, age)
    and (depth == 0 or bees_between <= ticks_between and (bees_between != 0 or ticks_between == 0))
}

spec fn Header.recent_allows(self, rank: Int, age: Int) -> Bool {
  if age < recent_ticks {
    return @recent_in(age) == rank and rank < @recent_in(age + 1)
  }

  0 <= rank - @recent_in(recent_ticks) <= age - recent_ticks
}

spec fn Header.recent_in(self, span: Int) -> Int {
  if 0 <= span <= recent_ticks { (@recent & history.low_bits(span)).count_ones() } else { 0 }
}

// The age in a slot. It means nothing if there's no such slot.
pub spec fn age_in(bytes: [u8], plan: Layout, depth: Int) -> Int {
  claim result >= 0

  if not (0 <= depth < plan.slots and size_for(plan) <= bytes.size) { return 0 }
  match stamp_bytes(plan.window) {
    2 => Int(bytes.load_le16(header_size + 2 * depth))
    4 => Int(bytes.load_le32(header_size + 4 * depth))
    else => Int(bytes.load_le64(header_size + 8 * depth))
  }
}

pub fn size_for(plan: Layout) -> Size { header_size + plan.slots * stamp_bytes(plan.window) }

pub fn write_age(edit bytes: [u8], plan: Layout, depth: Size, age: Int) {
  proved require bytes.size >= size_for(plan), depth < plan.slots, 0 <= age < plan.window
  claim age_in(bytes, plan, depth) == age
  claim every newer in 0..depth { age_in(bytes, plan, newer) == age_in(old bytes, plan, newer) }
  claim every at in size_for(plan)..bytes.size { bytes[at] == (old bytes)[at] }

  match stamp_bytes(plan.window) {
    2 => bytes.store_le16(header_size + 2 * depth, u16(age))
    4 => bytes.store_le32(header_size + 4 * depth, u32(age))
    else => bytes.store_le64(header_size + 8 * depth, u64(age))
  }
}

// This has to come after the ages, since it includes their check.
pub fn write_header(edit bytes: [u8], header: Header) {
  spec plan = header.plan

  proved require bytes.size >= size_for(plan)
  claim header.is_written_in(bytes)
  claim every depth in 0..plan.slots {
    age_in(bytes, plan, depth) == age_in(old bytes, plan, depth)
  }

  claim every at in header_size..bytes.size { bytes[at] == (old bytes)[at] }

  for at, letter in magic { bytes[at] = letter }
  bytes[version_at] = version
  bytes.store_le32(one_in_at, u32(header.plan.one_in))
  bytes.store_le64(window_at, u64(header.plan.window))
  bytes.store_le64(reading_at, u64.wrap(header.reading))
  bytes.store_le64(bees_at, u64(header.bees))
  bytes.store_le64(recent_at, header.recent)
  bytes.store_le32(ages_check_at, crc.crc32(0, bytes[header_size..size_for(header.plan)]))
  bytes.store_le32(header_check_at, crc.crc32(0, bytes[..header_check_at]))
}

// Returns the header of the save that the bytes begin with, if all of that save is sound.
pub fn read(bytes: [u8]) -> Header fails BadSave {
  claim if succeeds { result.is_sound_in(bytes) }
  claim every sound: Header {
    if sound.is_sound_in(bytes) { succeeds and result == sound }
  }

  header = read_header(bytes)
  if bytes.size < size_for(header.plan) { fail :cut_short }
  if bytes.load_le32(ages_check_at) != crc.crc32(0, bytes[header_size..size_for(header.plan)]) {
    fail :damaged
  }

  if not (header.has_possible_bees() and header.has_possible_ages(bytes)) { fail :impossible }
  header
}

fn read_header(bytes: [u8]) -> Header fails BadSave {
  claim if succeeds {
    result.has_fields_in(bytes) and result.plan.has_allowed_one_in()
  }

  claim every written: Header {
    if written.has_fields_in(bytes) and written.plan.has_allowed_one_in() {
      succeeds and result == written
    }
  } by {
    if succeeds { layout.settings_fix_layout(result.plan, written.plan) }
  }

  start = bytes.first_items(header_size)
  if start.all(byte => byte == 0) or start.all(byte => byte == 255) { fail :blank }
  if bytes.size <= version_at { fail :cut_short }
  if not bytes.starts_with(magic) { fail :damaged }

  // Another version may have another header, so this comes before the header's check.
  if bytes[version_at] != version { fail :unknown_version(bytes[version_at]) }
  if bytes.size < header_size { fail :cut_short }
  if bytes.load_le32(header_check_at) != crc.crc32(0, bytes[..header_check_at]) { fail :damaged }

  window = Window.of(Int.wrap(bytes.load_le64(window_at))) else fail :impossible
  one_in = OneIn.of(bytes.load_le32(one_in_at)) else fail :impossible
  if not is_allowed_one_in(one_in, window) { fail :impossible }
  Header {
    plan: Layout(window, one_in),
    reading: Int.wrap(bytes.load_le64(reading_at)),
    bees: Count.of(Int.wrap(bytes.load_le64(bees_at))) else fail :impossible,
    recent: bytes.load_le64(recent_at),
  }
}

pub fn read_age(bytes: [u8], plan: Layout, depth: Size) -> u64 {
  proved require bytes.size >= size_for(plan), depth < plan.slots
  claim result == age_in(bytes, plan, depth)

  match stamp_bytes(plan.window) {
    2 => bytes.load_le16(header_size + 2 * depth)
    4 => bytes.load_le32(header_size + 4 * depth)
    else => bytes.load_le64(header_size + 8 * depth)
  }
}

// Whether the buckets can hold the bees, and include each recent one that's still in the window.
fn Header.has_possible_bees(self) -> Bool {
  claim result == (@bees_are_possible() and @bees <= max_saved_bees)

  @recent >> recent_ticks == 0
    and @recent_bees(min(@plan.window, recent_ticks)) <= @bees
    and @bees <= max_saved_bees
    and @plan.can_hold(@bees)
}

// Whether the bees could have passed one to a tick, with each bucket's head at its age.
fn Header.has_possible_ages(self, bytes: [u8]) -> Bool {
  proved require bytes.size >= size_for(@plan), @bees <= @plan.most_bees()
  claim result == every depth in 0..@plan.slots { @slot_is_possible(bytes, depth) }

  in_use = @plan.slots_in_use(@bees)
  var newer_rank = -1, newer_age = -1
  for depth in 0..in_use {
    // The slots so far have passed, and the last of them is kept to compare with this one.
    invariant every newer in 0..depth { @slot_is_possible(bytes, newer) }
    invariant newer_rank == @plan.head_at(depth - 1, @bees) and newer_rank >= -1
    invariant newer_age == if depth == 0 { -1 } else { age_in(bytes, @plan, depth - 1) }

    spec is_possible = @slot_is_possible(bytes, depth)
    stored = read_age(bytes, @plan, depth)
    if stored >= @plan.window { return false }
    (rank, age) = (@plan.rank_at(depth, @bees), Int(stored))

    // Two slots can stand for the same bucket. Otherwise the newer one's bees need a tick each.
    if rank == newer_rank and age != newer_age { return false }
    if age - rank < newer_age - newer_rank or not @agrees_with_recent(rank, age) { return false }
    (newer_rank, newer_age) = (rank, age)
  }

  for depth in in_use..@plan.slots {
    if read_age(bytes, @plan, depth) != 0 { return false }
  }

  true
}

// Whether the latest ticks allow the bee of this rank to have this age.
fn Header.agrees_with_recent(self, rank: Count, age: Count) -> Bool {
  claim result == @recent_allows(rank, age)

  if age < recent_ticks {
    return @recent_bees(age) == rank and @recent_bees(age + 1) > rank
  }

  0 <= rank - @recent_bees(recent_ticks) <= age - recent_ticks
}

fn Header.recent_bees(self, span: Int) -> Int {
  proved require 0 <= span <= recent_ticks
  claim result == @recent_in(span)

  (@recent & ((u64(1) << span) - 1)).count_ones()
}
