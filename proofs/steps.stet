part of device

// Each function here makes one real call on any sound device, and claims what it does. All of them
// leave the device sound, so the claims hold for any number of writers and readers, in any order.
// A writer's move only keeps it consistent, and group_steps.stet builds whole steps from those.

pub fn beginning_a_write(edit device: Modeled, writer: Size, sector: Size, bytes: [u8]) {
  proved require is_sound(device), writer < device.writers.size, sector < device.memory.map.size
  claim never panics
  claim is_sound(device)
  claim succeeds
    == (is_free(old device.writers[writer]) and bytes.size == device.layout.geometry.sector_size)
  claim if fails { identical(device, old device) }
  claim if succeeds {
    device.writers[writer].stage == :copy_bytes
      and device.writers[writer].sector == sector
      and new_bytes(device, writer) == bytes
  }

  claim keeps_sectors(old device, device, none),
    keeps_writes(old device, device, writer),
    keeps_reads(old device, device)

  claim identical(device.memory, old device.memory)

  device.begin_write(Writer(writer), sector, bytes)
}

// A single write's step is one of these, and a group's step is one or more.
pub fn a_writers_move(edit device: Modeled, writer: Size, max_bytes: StepSize) -> Progress {
  proved require is_consistent(device), writer < device.writers.size, has_its_turn(device, writer)
  proved require device.writers[writer].stage != :canceled
  spec before = old device.writers[writer]
  claim never panics
  claim is_consistent(device)
  claim device.writers[writer].followers == before.followers,
    device.writers[writer].ready == before.ready,
    device.writers[writer].sector == before.sector

  // Only a flip changes a sector, and it changes all of it.
  claim keeps_sectors(
    old device,
    device,
    if before.stage == :flip { some(before.sector) } else { none },
  )
  claim if before.stage == :flip {
    contents(device, before.sector) == new_bytes(old device, writer)
  }

  claim keeps_writes(old device, device, writer), keeps_reads(old device, device)

  // No stage is skipped, so a write isn't done until it has been flipped and saved.
  claim succeeds and match before.stage {
    :idle | :save_flip => result == :done and device.writers[writer].stage == :idle
    else => result != :done and 0 <= Int(device.writers[writer].stage) - Int(before.stage) <= 1
  }

  // It waits just when it's held up, and then does nothing. Any other move brings it nearer its
  // end.
  claim succeeds and (result == :waiting) == is_held_up(old device, writer)
  claim succeeds
    and if result == :waiting or before.stage == :idle {
      identical(device, old device)
    } else {
      moves_left(device.writers[writer]) < moves_left(before)
        and work_left(device) < work_left(old device)
    }

  claim if before.stage == :copy_bytes and not is_held_up(old device, writer) {
    device.writers[writer].copied == min(before.copied + max_bytes, before.bytes.size)
  }

  claim Model.write.calls.size <= if before.stage == :copy_bytes { 1 } else { 0 }
  claim before Model.write(_, _, bytes) { bytes.size <= max_bytes }

  progress = device.advance(writer, max_bytes)
  prove is_in_range(device)
  prove owns_blocks_once(device)
  prove swaps_are_apart(device)
  prove logs_are_right(device)
  prove needed_things_are_saved(device)
  prove copies_are_faithful(device)
  prove commits_are_ordered(device)
  progress
}

// `write` begins with this, and `write_group` with one for each part.
pub fn copying_to_a_spare(edit device: Modeled, writer: Size, sector: Size, bytes: [u8]) {
  proved require is_sound(device), writer < device.writers.size, sector < device.memory.map.size
  proved require can_write_at_once(device, writer, sector, bytes)
  claim never panics
  claim is_sound(device)
  claim device.writers[writer].stage == :note_swap,
    device.writers[writer].sector == sector,
    new_bytes(device, writer) == bytes

  claim keeps_sectors(old device, device, none),
    keeps_writes(old device, device, writer),
    keeps_reads(old device, device)

  // It's a single operation, so no cut can fall between two.
  claim Model.write.calls.size <= 1
  claim Model.store never called, Model.flush never called, Model.fence never called

  device.copy_to_spare(Writer(writer), sector, bytes)
}

pub fn reading_at_once(device: Modeled, sector: Size, edit into: [u8]) {
  proved require is_sound(device), sector < device.memory.map.size
  claim never panics
  claim succeeds == (into.size == device.layout.geometry.sector_size)
  claim if succeeds { into == contents(device, sector) }

  device.read(sector, edit into)
}

// A call for one reader changes nothing but that reader.
spec fn changes_only_reader(before: Modeled, after: Modeled, reader: Int) -> Bool {
  identical(after.memory, before.memory)
    and after.writers == before.writers
    and after.readers.size == max(before.readers.size, reader + 1)
    and every r in 0..before.readers.size { r == reader or after.readers[r] == before.readers[r] }
}

pub fn adding_a_reader(edit device: Modeled) -> Reader {
  proved require is_sound(device)
  claim never panics
  claim is_sound(device), changes_only_reader(old device, device, Int(result))
  claim Int(result) == old device.readers.size, device.readers.size == Int(result) + 1
  claim device.readers[Int(result)].stage == :idle, work_left(device) == work_left(old device)

  device.add_reader()
}

pub fn beginning_a_read(edit device: Modeled, reader: Size, sector: Size) {
  proved require is_sound(device), reader < device.readers.size, sector < device.memory.map.size
  claim never panics
  claim is_sound(device), changes_only_reader(old device, device, reader)
  claim succeeds == (old device.readers[reader].stage != :copying)
  claim if succeeds {
    state = device.readers[reader]
    state.stage == :copying
      and state.block == device.memory.map[sector].value
      and device.memory.blocks[state.block].bytes == contents(device, sector)
  } else {
    device.readers == old device.readers
  }

  device.begin_read(Reader(reader), sector)
}

pub fn a_readers_step(edit device: Modeled, reader: Size, max_bytes: StepSize) -> Progress {
  proved require is_sound(device), reader < device.readers.size
  spec before = old device.readers[reader]
  claim never panics
  claim is_sound(device), changes_only_reader(old device, device, reader)
  claim succeeds
    and if before.stage != :copying {
      device.readers[reader] == before
    } else if result == :done {
      device.bytes_read(Reader(reader)) == device.memory.blocks[before.block].bytes
    } else {
      state = device.readers[reader]
      state.stage == :copying and state.block == before.block and state.copied > before.copied
    }

  // It never waits, and copies as much as it may.
  claim succeeds
    and result == if device.readers[reader].stage == :copying { :working } else { :done }
  claim if before.stage == :copying {
    bytes_left(device.readers[reader]) == max(bytes_left(before) - max_bytes, 0)
      and work_left(device) < work_left(old device)
  }

  device.step_reader(Reader(reader), max_bytes)
}

// A reader's bytes are never shown while they're only part of a sector.
pub fn asking_for_the_bytes(device: Modeled, reader: Size) -> [u8] {
  proved require reader < device.readers.size
  claim never panics
  claim if device.readers[reader].stage == :finished {
    succeeds and result == device.readers[reader].bytes
  } else {
    fails :not_read_yet
  }

  device.bytes_read(Reader(reader))
}

pub fn canceling_a_read(edit device: Modeled, reader: Size) {
  proved require is_sound(device), reader < device.readers.size
  claim never panics
  claim is_sound(device), changes_only_reader(old device, device, reader)
  claim succeeds and device.readers[reader].stage == :idle
  claim device.bytes_read(Reader(reader)) fails :not_read_yet
  claim work_left(device) <= work_left(old device)

  // The block is let go: one stays pinned only if another reader is copying it.
  claim every block in 0..device.memory.blocks.size {
    is_pinned(device, block) == any r, state in old device.readers {
      r != reader and state.stage == :copying and state.block == block
    }
  }

  device.cancel_read(Reader(reader))
}
