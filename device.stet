// A translation table from sectors to physical blocks. A write goes to its writer's spare block,
// which is then swapped with the sector's block, so that the old one is the next spare.

part canceling, groups, reading, recovery, waiting, writing
part proofs/cancel_stops, proofs/cancels, proofs/formatting, proofs/group_starts, proofs/group_steps
part proofs/owners, proofs/progress, proofs/recovering, proofs/refusals, proofs/soundness
part proofs/steps, proofs/stops, proofs/terms, proofs/unchanged, proofs/whole_groups
part proofs/whole_writes

import ./errors { Error }
import ./layout { Geometry, Layout, header_size, log_incoming_at, log_sector_at, log_spare_at }
import ./layout { follower_mark, is_formatted, line_size, log_leader_at, log_size, magic, magic_at }
import ./memory { Memory, word_size }
import ./proofs/flat_model { FlatModel }
import ./proofs/model { LogWords, Model, Word, could_leave }

// A format saves this much at a time, so that a simulated memory has few changes to remember.
const page_size = 4096
const zeros = [u8(0); page_size]

// Writers are numbered from 0.
pub type Writer = distinct Int

// Readers come from `add_reader`, and last only as long as their Device. One that's kept past a
// recovery may name someone else's reader.
pub type Reader = distinct Int

// What a step did. One that's `waiting` did nothing, since another has to move first.
pub type Progress = working | waiting | done

// The most bytes that one step may copy.
pub type StepSize = Int where it >= 1

pub type Device<M: Memory> {
  pub readonly memory: M,
  layout: Layout,
  writers: List<WriterState>,
  readers: List<ReaderState> = [],
}

// Makes a device whose sectors are all zeros, in place of any earlier one. It doesn't wipe the
// bytes that the new device has no use for. A power cut during this leaves what was there before,
// or the new device, or a memory that isn't formatted.
pub fn Device.format(take memory: M, geometry: Geometry) -> Device<M> fails Error {
  layout = Layout(geometry)
  if layout.size > memory.size() { fail :too_small(layout.size) }

  memory.store(magic_at, 0)
  save(edit memory, magic_at, word_size)

  layout.store_geometry(edit memory)
  for writer in 0..geometry.writers {
    spare = u64(geometry.sectors + writer)
    memory.store(log_sector_at(writer), 0)
    memory.store(log_incoming_at(writer), spare)
    memory.store(log_spare_at(writer), spare)
  }

  save(edit memory, 0, layout.entry_at(0))

  for first in 0..geometry.sectors by page_size / word_size {
    end = min(first + page_size / word_size, geometry.sectors)
    for sector in first..end { memory.store(layout.entry_at(sector), u64(sector)) }
    save(edit memory, layout.entry_at(first), (end - first) * word_size)
  }

  for at in layout.block_at(0)..layout.size by page_size {
    size = min(page_size, layout.size - at)
    memory.write(at, zeros[..size])
    save(edit memory, at, size)
  }

  memory.store(magic_at, magic)
  save(edit memory, magic_at, word_size)
  Device.recover(memory)
}

// Gives the memory back as it is. `recover` deals with any write that's under way.
pub fn Device.into_memory(take self) -> M { take @memory }

pub fn Device.geometry(self) -> Geometry { @layout.geometry }

// The physical block that a sector is mapped to.
pub fn Device.block_of(self, sector: Int) -> Size fails Error {
  if not 0 <= sector < @layout.geometry.sectors { fail :no_such_sector }
  load_entry(@memory, @layout, sector)
}

fn load_entry<M: Memory>(memory: M, layout: Layout, sector: Int) -> Size fails Error {
  load_below(memory, layout.entry_at(sector), layout.blocks())
}

// Loads the number of a sector, a block or a writer, which mustn't be trusted to make an address.
fn load_below<M: Memory>(memory: M, at: Int, limit: Int) -> Size fails Error {
  check_below(memory.load(at), limit)
}

fn check_below(word: u64, limit: Int) -> Size fails Error {
  if word >= u64(limit) { fail :damaged }
  Size(word)
}

fn save<M: Memory>(edit memory: M, at: Int, size: Size) {
  memory.flush(at, size)
  memory.fence()
}
