// Drives a device, and judges it by the rules alone. It knows nothing of stages or logs, and sees
// only what a user can.

import untearable { Device, Geometry, Part, Reader, SimulatedMemory, Writer }
import ./helpers { TestDevice, all_contents, contents, formatted, owns_each_block_once }

// A write takes effect at one of its own steps, and is `shown` from then on. `group` has the
// writers of all the parts that it's one with, which for a single write is just its own.
data Write { sector: Int, bytes: List<u8>, group: List<Int>, is_shown: Bool = false }
data Read { block: Int, bytes: List<u8> }

pub type Referee {
  pub readonly device: TestDevice,
  sectors: List<List<u8>>,
  writes: List<Write?>,
  reads: List<Read?>,
  is_canceled: List<Bool>,  // Whether each writer's last write was.
}

pub fn Referee.new(geometry: Geometry, readers: Size) -> Referee {
  var device = formatted(geometry)
  for _ in 0..readers { _ = device.add_reader() }
  Referee {
    device,
    sectors: List.filled(geometry.sectors, List.filled(geometry.sector_size, u8(0))),
    writes: List.filled(geometry.writers, none),
    reads: List.filled(readers, none),
    is_canceled: List.filled(geometry.writers, false),
  }
}

pub fn Referee.is_writing(self, writer: Int) -> Bool { @writes[writer] is not none }
pub fn Referee.is_reading(self, reader: Int) -> Bool { @reads[reader] is not none }

pub fn Referee.begin_write(edit self, writer: Int, sector: Int, bytes: [u8]) {
  @device.begin_write(Writer(writer), sector, bytes)
  @writes[writer] = Write { sector, bytes, group: [writer] }
  @is_canceled[writer] = false
  @check_sectors()
}

pub fn Referee.begin_group(edit self, parts: [Part]) {
  @device.begin_group(parts)
  group = parts.map(part => Int(part.writer))
  for part in parts {
    @writes[Int(part.writer)] = Write { sector: part.sector, bytes: part.bytes, group }
    @is_canceled[Int(part.writer)] = false
  }

  @check_sectors()
}

// Returns false if the writer had to wait.
pub fn Referee.step_writer(edit self, writer: Int, max_bytes: Int) -> Bool {
  before = copy @device
  progress = @device.step_writer(Writer(writer), max_bytes)
  stepped = copy @writes[writer] else panic("the writer is idle")
  if progress == :waiting {
    expect @device == before and stepped.group.any(n => @may_wait(n))
  }

  // If any part shows, they all have to.
  is_showing = not stepped.is_shown and contents(@device, stepped.sector) == stepped.bytes
  for member in stepped.group {
    edit write = @writes[member] else panic("a group was split")
    if is_showing {
      write.is_shown = true
      @sectors[write.sector] = write.bytes
    }

    if progress == :done {
      expect write.is_shown
      @writes[member] = none
    } else {
      expect @device.begin_write(Writer(member), write.sector, write.bytes) fails :busy
    }
  }

  @check_sectors()
  progress != :waiting
}

// Whether a reader has the writer's spare, or another write is under way to its sector.
fn Referee.may_wait(self, writer: Int) -> Bool {
  spare = @device.spare_of(Writer(writer))
  @reads.any(read => read?.block == spare)
    or @writes.count(write => write?.sector == @writes[writer]?.sector) > 1
}

pub fn Referee.write(edit self, writer: Int, sector: Int, bytes: [u8]) {
  @device.write(Writer(writer), sector, bytes) catch :would_wait {
    @check_refusal()
    return
  }

  @sectors[sector] = bytes
  @is_canceled[writer] = false
  @check_sectors()
}

pub fn Referee.write_group(edit self, parts: [Part]) {
  @device.write_group(parts) catch :would_wait {
    @check_refusal()
    return
  }

  for part in parts {
    @sectors[part.sector] = part.bytes
    @is_canceled[Int(part.writer)] = false
  }

  @check_sectors()
}

fn Referee.check_refusal(self) {
  expect @writes.any(write => write is not none) or @reads.any(read => read is not none)
  @check_sectors()
}

// A canceled write is forgotten, so `check_sectors` and `restart` will refuse any sign of it.
pub fn Referee.cancel_write(edit self, writer: Int) {
  before = copy @device
  group: List<Int> = if @writes[writer] is some(write) and not write.is_shown {
    write.group
  } else {
    []
  }

  expect @device.cancel_write(Writer(writer)) == not group.is_empty()
  expect not group.is_empty() or @device == before
  for member in group {
    expect @device.spare_of(Writer(member)) == before.spare_of(Writer(member))
    @writes[member] = none
    @is_canceled[member] = true
  }

  @check_sectors()
  @check_free_writers()
}

pub fn Referee.check_free_writers(edit self) {
  for writer in 0..@writes.size {
    if @is_canceled[writer] {
      expect @device.step_writer(Writer(writer)) fails :canceled
    } else if not @is_writing(writer) {
      expect @device.step_writer(Writer(writer)) == :done
    }
  }
}

pub fn Referee.begin_read(edit self, reader: Int, sector: Int) {
  @device.begin_read(Reader(reader), sector)
  @reads[reader] = Read { block: @device.block_of(sector), bytes: @sectors[sector] }
}

pub fn Referee.step_reader(edit self, reader: Int, max_bytes: Int) {
  progress = @device.step_reader(Reader(reader), max_bytes)
  expect progress != :waiting
  if progress == :done {
    expect @device.bytes_read(Reader(reader)) == @reads[reader]?.bytes
    @reads[reader] = none
  }
}

pub fn Referee.cancel_read(edit self, reader: Int) {
  @device.cancel_read(Reader(reader))
  @reads[reader] = none
}

// Recovers from what a power cut has left of the device's memory.
pub fn Referee.restart(edit self, take memory: SimulatedMemory) {
  @device = Device.recover(memory)
  for sector, bytes in all_contents(@device) {
    is_new = @writes.any(write => {
      write is some(w) and not w.is_shown and w.sector == sector and w.bytes == bytes
    })

    expect bytes == @sectors[sector] or is_new
    @sectors[sector] = bytes
  }

  // A group that hadn't shown has happened in all of its sectors, or in none.
  for slot in @writes {
    write = slot else continue
    expect write.is_shown or write.group.all(n => @has_happened(n) == @has_happened(write.group[0]))
  }

  expect owns_each_block_once(@device)
  for edit write in @writes { write = none }
  @is_canceled.fill(false)
  for edit read in @reads {
    read = none
    _ = @device.add_reader()
  }
}

fn Referee.has_happened(self, writer: Int) -> Bool {
  @writes[writer] is some(write) and @sectors[write.sector] == write.bytes
}

fn Referee.check_sectors(self) {
  expect all_contents(@device) == @sectors
  expect owns_each_block_once(@device)

  // The blocks come last in the memory. One that's being read still holds what it did.
  geometry = @device.geometry()
  for slot in @reads {
    read = slot else continue
    var bytes = List.filled(geometry.sector_size, u8(0))
    from_end = (geometry.blocks() - read.block) * geometry.sector_size
    @device.memory.read(geometry.memory_size() - from_end, edit bytes)
    expect bytes == read.bytes
  }
}
