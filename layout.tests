import ./simulated { SimulatedMemory }

const small = Geometry { sector_size: 16, sectors: 3, writers: 2 }

fn with_header(geometry: Geometry, size: Size) -> SimulatedMemory {
  var memory = SimulatedMemory(size)
  Layout(geometry).store_geometry(edit memory)
  memory.store(magic_at, magic)
  memory
}

test "the parts are where the format says" {
  layout = Layout(small)
  expect magic.le_bytes()[..] == "UNTEAR01".bytes
  expect [log_sector_at(1), log_incoming_at(1), log_spare_at(1)] == [128, 136, 144]
  expect layout.entry_at(0) == 192 and layout.entry_at(2) == 208
  expect layout.block_at(0) == 256 and layout.block_at(4) == 320
  expect small.memory_size() == 336
}

test "no two parts overlap" (words: u8, sectors: u16, writers: u8) {
  geometry = Geometry {
    sector_size: (Int(words) + 1) * 8,
    sectors: Int(sectors) + 1,
    writers: Int(writers) + 1,
  }

  layout = Layout(geometry)
  expect header_size <= log_sector_at(0)
  expect log_sector_at(geometry.writers - 1) + log_size <= layout.entry_at(0)
  expect layout.entry_at(geometry.sectors) <= layout.block_at(0)
  expect layout.block_at(geometry.blocks()) == layout.size
}

test "an impossible geometry is refused" {
  huge = Int.max_value() - 7
  expect Layout(Geometry { ..small, sector_size: each(-8, 0, 12, huge) }) fails :bad_geometry
  expect Layout(Geometry { ..small, sectors: each(-1, 0, 1 << 53, huge) }) fails :bad_geometry
  expect Layout(Geometry { ..small, writers: each(-1, 0, 1 << 50, huge) }) fails :bad_geometry
}

test "any numbers give a layout or a refusal" (geometry: Geometry) {
  size = geometry.memory_size() catch e {
    expect e == :bad_geometry
    return
  }

  expect size > geometry.sectors * geometry.sector_size
}

test "a header reads back" {
  expect Layout.load(with_header(small, 336)).geometry == small
  expect Layout.load(with_header(small, 328)) fails :too_small(336)
  expect Layout.load(SimulatedMemory(each(0, 8, 336))) fails :not_formatted
}

test "a header with an impossible field is damaged" {
  var memory = with_header(small, 336)
  memory.store(each(sector_size_at, sectors_at, writers_at), each(0, 1 << 60, u64.max_value()))
  expect Layout.load(memory) fails :damaged
}

test "a geometry's blocks are counted only if it's possible" {
  expect Geometry { sector_size: 512, sectors: 1000, writers: 2 }.blocks() == 1002

  (sector_size, sectors, writers) =
    each((8, Int.max_value(), 1), (8, Int.min_value(), -1), (8, 0, 1), (12, 4, 2))
  expect Geometry { sector_size, sectors, writers }.blocks() fails :bad_geometry
}

test "a device takes from 208 bytes up to exactly 2^56" {
  smallest = Geometry { sector_size: 8, sectors: 1, writers: 1 }
  expect smallest.memory_size() == 208

  largest = Geometry { ..smallest, sector_size: (1 << 55) - 96 }
  expect largest.memory_size() == 1 << 56 and largest.blocks() == 2

  too_large = Geometry { ..largest, sector_size: largest.sector_size + 8 }
  expect too_large.memory_size() fails :bad_geometry
  expect too_large.blocks() fails :bad_geometry
}
