// The bytes of a save: a header, and then an age for each slot of the layout, with the newest
// first. README.md describes them for other programs.
//
// They say what the buckets are once every waiting bee is merged, so two counters that have been
// given the same ticks write the same bytes.

import crc
import ./layout { Count, Layout }
import ./stamps { stamp_bytes }

const magic: [u8; 3] = ['B', 'E', 'E']
const version: u8 = 1

// Where each of the header's fields begins.
const version_at = 3
const one_in_at = 4
const window_at = 8
const reading_at = 16
const bees_at = 24
const recent_at = 32

// The header says where the ages end, so it needs a check of its own to be sure of catching a
// changed byte. That covers the ages' check too, which ties a header to its ages in a half-written
// page.
const ages_check_at = 40
const header_check_at = 44

pub const header_size = 48

// `recent` has a bit for each of the latest 63 ticks, with the latest lowest.
pub data Header { plan: Layout, reading: Int, bees: Count, recent: u64 }

pub fn size_for(plan: Layout) -> Size { header_size + plan.slots * stamp_bytes(plan.window) }

pub fn write_age(edit bytes: [u8], plan: Layout, depth: Size, age: Int) {
  match stamp_bytes(plan.window) {
    2 => bytes.store_le16(header_size + 2 * depth, u16(age))
    4 => bytes.store_le32(header_size + 4 * depth, u32(age))
    else => bytes.store_le64(header_size + 8 * depth, u64(age))
  }
}

// This has to come after the ages, since it includes their check.
pub fn write_header(edit bytes: [u8], header: Header) {
  for at, letter in magic { bytes[at] = letter }
  bytes[version_at] = version
  bytes.store_le32(one_in_at, u32(header.plan.one_in))
  bytes.store_le64(window_at, u64(header.plan.window))
  bytes.store_le64(reading_at, u64.wrap(header.reading))
  bytes.store_le64(bees_at, u64(header.bees))
  bytes.store_le64(recent_at, header.recent)
  bytes.store_le32(ages_check_at, crc.crc32(0, bytes[header_size..size_for(header.plan)]))
  bytes.store_le32(header_check_at, crc.crc32(0, bytes[..header_check_at]))
}
