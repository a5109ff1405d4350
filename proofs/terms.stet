part of device

// The words that the other files use for a device, its writers and their logs. They're written
// apart from the code's own helpers, so that one slip can't change both.

pub type Modeled = Device<Model>

spec fn has_writer(device: Modeled, writer: Int) -> Bool { 0 <= writer < device.writers.size }
spec fn has_reader(device: Modeled, reader: Int) -> Bool { 0 <= reader < device.readers.size }
spec fn has_sector(device: Modeled, sector: Int) -> Bool { 0 <= sector < device.memory.map.size }

// What a sector holds.
spec fn contents(device: Modeled, sector: Int) -> [u8] {
  require is_in_range(device), 0 <= sector < device.memory.map.size

  device.memory.blocks[Int(device.memory.map[sector].value)].bytes
}

// What a writer is writing.
spec fn new_bytes(device: Modeled, writer: Int) -> [u8] {
  require is_in_range(device), 0 <= writer < device.writers.size

  state = device.writers[writer]
  if state.stage == :copy_bytes { state.bytes } else { device.memory.blocks[state.spare].bytes }
}

// The block that a writer has and the map doesn't.
spec fn owned(state: WriterState) -> Int {
  if state.stage == :save_flip { state.outgoing } else { state.spare }
}

spec fn is_free(state: WriterState) -> Bool { state.stage is :idle | :canceled }

spec fn is_committed(state: WriterState) -> Bool {
  state.stage is :save_commit | :flip | :save_flip
}

spec fn is_preparing(state: WriterState) -> Bool {
  state.stage is :copy_bytes | :note_swap | :save_block
}

// The leader of a writer's group. A writer that's in none counts as a group of one.
spec fn leader_of(device: Modeled, writer: Int) -> Int {
  require 0 <= writer < device.writers.size

  if device.writers[writer].leader is some(leader) { leader } else { writer }
}

// A writer as recovery makes it.
spec fn is_fresh(state: WriterState, spare: Int) -> Bool {
  state.stage == :idle
    and state.sector == 0
    and state.outgoing == 0
    and state.bytes.is_empty()
    and state.leader is none
    and state.followers.is_empty()
    and state.ready == 0
    and state.spare == spare
}

// Whether a reader is copying a block.
spec fn is_pinned(device: Modeled, block: Int) -> Bool {
  any r in 0..device.readers.size {
    device.readers[r].stage == :copying and device.readers[r].block == block
  }
}

// Whether a write to a sector has been committed, and isn't done.
spec fn is_locked(device: Modeled, sector: Int) -> Bool {
  any w in 0..device.writers.size {
    is_committed(device.writers[w]) and device.writers[w].sector == sector
  }
}

spec fn is_at_rest(device: Modeled) -> Bool {
  (every state in device.writers { is_free(state) })
    and every state in device.readers { state.stage != :copying }
}

spec fn can_write_at_once(device: Modeled, writer: Int, sector: Int, bytes: [u8]) -> Bool {
  require 0 <= writer < device.writers.size

  is_free(device.writers[writer])
    and bytes.size == device.layout.geometry.sector_size
    and not is_pinned(device, device.writers[writer].spare)
    and not is_locked(device, sector)
}

spec fn is_marked(word: u64) -> Bool { word >= follower_mark }

spec fn unmarked(word: u64) -> Int {
  if is_marked(word) { word - follower_mark } else { word }
}

spec fn spare_in(log: LogWords) -> Int { unmarked(log.spare.value) }

spec fn is_note_saved(log: LogWords) -> Bool {
  log.sector.is_saved and log.incoming.is_saved and log.leader.is_saved
}

spec fn stays_below(word: Word, limit: Int) -> Bool {
  word.value < limit and (word.is_saved or (word.fallback is some(value) and value < limit))
}
