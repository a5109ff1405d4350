// Where everything is in the memory. Each field is one word, and each part starts a cache line.
//
//     header   magic, sector size, sectors, writers
//     logs     a line for each writer: sector, incoming block, spare block, leader
//     map      a word for each sector, which is the number of its block
//     blocks   one for each sector, and one more for each writer

import ./errors { Error }
import ./memory { Memory, word_size }

pub const line_size = 64
pub const header_size = 4 * word_size
pub const log_size = 4 * word_size

pub const magic_at = 0
const sector_size_at = word_size
const sectors_at = 2 * word_size
const writers_at = 3 * word_size

// In memory this reads "UNTEAR01", where the digits are the format's version.
pub const magic: u64 = 0x3130_5241_4554_4e55

// A group's first writer is its leader, and the others are its followers. A follower's commit adds
// this to its log's spare, to say that it only counts if the leader commits too. A log's leader
// means nothing without it, since a format leaves that word as it finds it. The mark is a "G" above
// any block's number, and has several bits so that one flipped bit can't make it.
pub const follower_mark: u64 = 0x47 << 56

// The shape of a device, which is fixed when it's formatted. A sector's size is in bytes, and has
// to be a multiple of 8.
pub data Geometry { sector_size: Int, sectors: Int, writers: Int }

// How many physical blocks there are.
pub fn Geometry.blocks(self) -> Int fails Error {
  claim never panics
  claim if is_possible(self) {
    succeeds and result == @sectors + @writers
  } else {
    fails :bad_geometry
  }

  Layout(self).blocks()
}

// How many bytes of memory the device needs.
pub fn Geometry.memory_size(self) -> Size fails Error {
  claim never panics
  claim if is_possible(self) { succeeds } else { fails :bad_geometry }

  Layout(self).size
}

pub type Layout {
  pub readonly geometry: Geometry,
  pub readonly map_at: Size,
  pub readonly blocks_at: Size,
  pub readonly size: Size,
}
  claim @geometry.sectors >= 1, @geometry.writers >= 1
  claim @geometry.sector_size >= 1, @geometry.sector_size % word_size == 0
  claim @map_at == line_size + @geometry.writers * line_size
  claim 0 <= @blocks_at - (@map_at + @geometry.sectors * word_size) < line_size
  claim @blocks_at % line_size == 0
  claim @size == @blocks_at + (@geometry.sectors + @geometry.writers) * @geometry.sector_size

spec fn is_possible(geometry: Geometry) -> Bool {
  Geometry { sector_size, sectors, writers } = geometry
  lines = 1 + writers + (sectors + 7) / 8
  sector_size >= 8
    and sector_size % 8 == 0
    and sectors >= 1
    and writers >= 1
    and 64 * lines + (sectors + writers) * sector_size <= 1 << 56
}

pub fn Layout.new(geometry: Geometry) -> Layout fails Error {
  claim succeeds == is_possible(geometry)
  claim if succeeds { result.geometry == geometry }

  Geometry { sector_size, sectors, writers } = geometry
  if sector_size < 1 or sector_size % word_size != 0 { fail :bad_geometry }
  if sectors < 1 or writers < 1 { fail :bad_geometry }

  map_at = end_of(line_size, writers, line_size)
  blocks_at = end_of(map_at, sectors, word_size).round_up(line_size)
  Layout { geometry, map_at, blocks_at, size: end_of(blocks_at, sectors + writers, sector_size) }
}

fn end_of(start: Size, count: Int, item_size: Int) -> Size fails Error {
  Size.of(i128(start) + i128(count) * i128(item_size)) else fail :bad_geometry
}

// A log is `log_size` bytes from its first field.
pub fn log_sector_at(writer: Int) -> Int { line_size + writer * line_size }
pub fn log_incoming_at(writer: Int) -> Int { log_sector_at(writer) + word_size }
pub fn log_spare_at(writer: Int) -> Int { log_sector_at(writer) + 2 * word_size }
pub fn log_leader_at(writer: Int) -> Int { log_sector_at(writer) + 3 * word_size }

pub fn Layout.blocks(self) -> Int { @geometry.sectors + @geometry.writers }
pub fn Layout.entry_at(self, sector: Int) -> Int { @map_at + sector * word_size }
pub fn Layout.block_at(self, block: Int) -> Int { @blocks_at + block * @geometry.sector_size }

// Stores all of the header but its magic, which has to be saved last.
pub fn Layout.store_geometry<M: Memory>(self, edit memory: M) {
  memory.store(sector_size_at, u64(@geometry.sector_size))
  memory.store(sectors_at, u64(@geometry.sectors))
  memory.store(writers_at, u64(@geometry.writers))
}

// Whether a format of this memory has finished, and no other has begun.
pub fn is_formatted<M: Memory>(memory: M) -> Bool {
  memory.size() >= header_size and memory.load(magic_at) == magic
}

pub fn Layout.load<M: Memory>(memory: M) -> Layout fails Error {
  if not is_formatted(memory) { fail :not_formatted }
  geometry = Geometry {
    sector_size: Int.of(memory.load(sector_size_at)) else fail :damaged,
    sectors: Int.of(memory.load(sectors_at)) else fail :damaged,
    writers: Int.of(memory.load(writers_at)) else fail :damaged,
  }

  layout = Layout(geometry) catch _ { fail :damaged }
  if layout.size > memory.size() { fail :too_small(layout.size) }
  layout
}
