part of device

// What `format` makes of a memory, whatever that held. Positions here count words.

spec fn holds_for_good(memory: FlatModel, position: Int, value: Int) -> Bool {
  0 <= position < memory.words.size
    and memory.words[position].value == value
    and memory.words[position].earlier.is_empty()
}

spec fn holds(memory: FlatModel, position: Int, value: Int) -> Bool {
  0 <= position < memory.words.size and memory.words[position].value == value
}

spec fn is_saved_between(memory: FlatModel, start: Int, end: Int) -> Bool {
  0 <= start
    and end <= memory.words.size
    and every i in start..end { memory.words[i].earlier.is_empty() }
}

// The header has the geometry, and the first `count` logs give their writers the last blocks.
spec fn has_new_logs(memory: FlatModel, geometry: Geometry, count: Int) -> Bool {
  holds(memory, 1, geometry.sector_size)
    and holds(memory, 2, geometry.sectors)
    and holds(memory, 3, geometry.writers)
    and every w in 0..count {
      holds(memory, 8 * w + 8, 0)
        and holds(memory, 8 * w + 9, geometry.sectors + w)
        and holds(memory, 8 * w + 10, geometry.sectors + w)
    }
}

// Everything but the magic is as in a new device, up to the word `end`.
spec fn is_new_up_to(memory: FlatModel, layout: Layout, end: Int) -> Bool {
  map = layout.map_at / 8
  layout.size <= 8 * memory.words.size
    and end <= memory.words.size
    and has_new_logs(memory, layout.geometry, layout.geometry.writers)
    and (every i in map..min(end, map + layout.geometry.sectors) {
      memory.words[i].value == i - map
    })
    and every i in layout.blocks_at / 8..end { memory.words[i].value == 0 }
}

spec fn is_saved_up_to(memory: FlatModel, layout: Layout, end: Int) -> Bool {
  is_saved_between(memory, 1, min(end, layout.map_at / 8 + layout.geometry.sectors))
    and is_saved_between(memory, layout.blocks_at / 8, end)
}

spec fn lacks_only_magic(memory: FlatModel, layout: Layout) -> Bool {
  is_new_up_to(memory, layout, layout.size / 8) and is_saved_up_to(memory, layout, layout.size / 8)
}

spec fn is_new_memory(memory: FlatModel, layout: Layout) -> Bool {
  holds_for_good(memory, 0, Int(magic)) and lacks_only_magic(memory, layout)
}

spec fn is_new_device(device: Device<FlatModel>) -> Bool {
  geometry = device.layout.geometry
  is_new_memory(device.memory, device.layout)
    and device.readers.is_empty()
    and device.writers.size == geometry.writers
    and every w in 0..geometry.writers { is_fresh(device.writers[w], geometry.sectors + w) }
}

// Only the magic has been touched, or it's gone for good, or all the rest is finished and saved.
spec fn is_partly_formatted(start: FlatModel, now: FlatModel, layout: Layout) -> Bool {
  is_losing_its_magic(start, now) or holds_for_good(now, 0, 0) or lacks_only_magic(now, layout)
}

spec fn is_losing_its_magic(start: FlatModel, now: FlatModel) -> Bool {
  now.words.size == start.words.size and every i in 0..start.words.size {
    before = start.words[i]
    after = now.words[i]
    (after.value == before.value and after.earlier == before.earlier)
      or (i == 0 and after.value == 0 and after.earlier == before.earlier + [before.value])
  }
}

// The real `format` has all of the next function's claims, as `write` does in whole_writes.stet.
pub fn formatting(start: FlatModel, geometry: Geometry) -> Device<FlatModel> {
  claim same as format_on_the_model

  Device.format(start, geometry)
}

pub fn format_on_the_model(start: FlatModel, geometry: Geometry) -> Device<FlatModel> fails Error {
  claim never panics
  claim terminates
  claim succeeds == (geometry.memory_size() returns size and size <= start.size())
  claim if succeeds { result.layout.geometry == geometry and is_new_device(result) }

  // This is all that a cut or a crash in the middle can find.
  claim before FlatModel.store(now, _, _) { is_partly_formatted(start, now, Layout(geometry)) }
  claim before FlatModel.write(now, _, _) { is_partly_formatted(start, now, Layout(geometry)) }
  claim before FlatModel.flush(now, _, _) { is_partly_formatted(start, now, Layout(geometry)) }
  claim before FlatModel.fence(now) { is_partly_formatted(start, now, Layout(geometry)) }

  var memory = copy start
  layout = Layout(geometry)
  if layout.size > memory.size() { fail :too_small(layout.size) }
  proof a_layout_is_whole_words(layout)

  memory.store(magic_at, 0)
  save(edit memory, magic_at, word_size)

  prove memory.words.size == start.words.size, memory.size() >= 128
  layout.store_geometry(edit memory)
  for writer in 0..geometry.writers {
    invariant memory.words.size == start.words.size, holds_for_good(memory, 0, 0)
    invariant has_new_logs(memory, geometry, writer)

    spare = u64(geometry.sectors + writer)
    memory.store(log_sector_at(writer), 0)
    memory.store(log_incoming_at(writer), spare)
    memory.store(log_spare_at(writer), spare)
  }

  save(edit memory, 0, layout.entry_at(0))

  for first in 0..geometry.sectors by page_size / word_size {
    invariant memory.words.size == start.words.size, holds_for_good(memory, 0, 0)
    invariant is_new_up_to(memory, layout, layout.map_at / 8 + first)
    invariant is_saved_up_to(memory, layout, layout.map_at / 8 + first)

    end = min(first + page_size / word_size, geometry.sectors)
    for sector in first..end {
      invariant memory.words.size == start.words.size, holds_for_good(memory, 0, 0)
      invariant is_new_up_to(memory, layout, layout.map_at / 8 + sector)
      invariant is_saved_up_to(memory, layout, layout.map_at / 8 + first)

      memory.store(layout.entry_at(sector), u64(sector))
    }

    save(edit memory, layout.entry_at(first), (end - first) * word_size)
  }

  for at in layout.block_at(0)..layout.size by page_size {
    invariant memory.words.size == start.words.size, holds_for_good(memory, 0, 0)
    invariant at % 8 == 0,
      is_new_up_to(memory, layout, at / 8),
      is_saved_up_to(memory, layout, at / 8)

    size = min(page_size, layout.size - at)
    prove size % 8 == 0
    memory.write(at, zeros[..size])
    save(edit memory, at, size)
  }

  prove lacks_only_magic(memory, layout)
  memory.store(magic_at, magic)
  save(edit memory, magic_at, word_size)
  opening_a_flat_device(memory, layout)
}

// The `recover` that ends a format, which finds nothing to do.
fn opening_a_flat_device(start: FlatModel, layout: Layout) -> Device<FlatModel> {
  proved require is_new_memory(start, layout)
  claim never panics
  claim terminates
  claim succeeds and identical(result.layout, layout) and is_new_device(result)
  claim FlatModel.store never called, FlatModel.write never called
  claim before FlatModel.flush(now, _, _) { is_new_memory(now, layout) }
  claim before FlatModel.fence(now) { is_new_memory(now, layout) }

  var memory = copy start
  proof a_layout_is_whole_words(layout)
  loaded = Layout.load(memory)
  prove identical(loaded, layout)
  logs = loading_new_logs(memory, loaded)

  save(edit memory, 0, loaded.entry_at(0))

  var writers = List<WriterState>()
  for writer in 0..logs.size {
    invariant is_new_memory(memory, layout), writers.size == writer
    invariant every w in 0..writer { is_fresh(writers[w], layout.geometry.sectors + w) }

    writers.push(WriterState { spare: settling_no_swap(edit memory, loaded, logs, writer) })
  }

  memory.fence()
  Device { memory, layout: loaded, writers }
}

fn loading_new_logs(memory: FlatModel, layout: Layout) -> List<SwapLog> {
  proved require is_new_memory(memory, layout)
  claim never panics
  claim terminates
  claim succeeds and result.size == layout.geometry.writers
  claim succeeds
    and every w, log in result { log.sector == 0 and log.spare == layout.geometry.sectors + w }

  load_logs(memory, layout)
}

fn settling_no_swap(edit memory: FlatModel, layout: Layout, logs: [SwapLog], writer: Size) -> Size {
  proved require is_new_memory(memory, layout), writer < logs.size
  proved require logs[writer].sector == 0, logs[writer].spare != 0
  claim never panics
  claim is_new_memory(memory, layout), result == logs[writer].spare

  settle_swap(edit memory, layout, logs, writer)
}

proof fn a_layout_is_whole_words(layout: Layout) {
  claim layout.size % 8 == 0, layout.size > layout.blocks_at
}

// Whether a flat memory holds just what a Model does, address by address, with all of it saved.
spec fn is_saved_copy_of(flat: FlatModel, model: Model) -> Bool {
  layout = model.layout
  model.has_shape()
    and (every i in 0..4 { holds_for_good(flat, i, Int(model.load(8 * i))) })
    and (every w, log in model.logs {
      holds_for_good(flat, 8 * w + 8, Int(log.sector.value))
        and holds_for_good(flat, 8 * w + 9, Int(log.incoming.value))
        and holds_for_good(flat, 8 * w + 10, Int(log.spare.value))
        and holds_for_good(flat, 8 * w + 11, Int(log.leader.value))
    })
    and (every s, entry in model.map {
      holds_for_good(flat, layout.map_at / 8 + s, Int(entry.value))
    })
    and every b, block in model.blocks {
      every i, byte in block.bytes {
        has_saved_byte(flat, layout.blocks_at + b * layout.geometry.sector_size + i, byte)
      }
    }
}

spec fn has_saved_byte(memory: FlatModel, at: Int, byte: u8) -> Bool {
  0 <= at
    and memory.words.get(at / 8) is some(word)
    and word.earlier.is_empty()
    and word.value.le_bytes()[at % 8] == byte
}

// Where the other proofs start. What `format` leaves is `Model.formatted`, and on that its device
// is sound, with every sector zero.
pub proof fn a_new_device_is_sound(made: Device<FlatModel>, leftovers: [u64], device: Modeled) {
  require is_new_device(made), leftovers.size == made.writers.size
  require every w, word in leftovers { holds(made.memory, 8 * w + 11, Int(word)) }
  require identical(device.memory, Model.formatted(made.layout, leftovers))
  require identical(device.layout, made.layout),
    device.writers == made.writers,
    device.readers == made.readers
  claim is_saved_copy_of(made.memory, device.memory)
  claim is_sound(device)
  claim every s in 0..device.memory.map.size {
    every byte in contents(device, s) { byte == 0 }
  }

  a_layout_is_whole_words(made.layout)
}

// A cut during a format leaves a memory that isn't formatted, or one that a cut just before the
// format could have left, or the new device.
pub proof fn a_cut_never_leaves_half_a_device(
  start: FlatModel,
  now: FlatModel,
  cut: FlatModel,
  layout: Layout,
) {
  require is_partly_formatted(start, now, layout), now.could_become(cut)
  claim not is_formatted(cut) or start.could_become(cut) or is_new_memory(cut, layout)
}
