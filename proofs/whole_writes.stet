part of device

// `write` fills a spare, and then takes its writer's steps while nobody else moves.

// Whether `now` is a point on the way through such a write, from the device `start`.
spec fn is_on_the_way(start: Modeled, now: Modeled, writer: Int, sector: Int, bytes: [u8]) -> Bool {
  is_sound(now)
    and 0 <= writer < now.writers.size
    and 0 <= sector < now.memory.map.size
    and keeps_sectors(start, now, some(sector))
    and keeps_writes(start, now, writer)
    and keeps_reads(start, now)
    and is_free(start.writers[writer])
    and not is_locked(start, sector)
    and now.writers[writer].stage is not :canceled | :copy_bytes
    and now.writers[writer].leader is none
    and now.writers[writer].followers.is_empty()
    and (now.writers[writer].stage == :idle or now.writers[writer].sector == sector)
    and if now.writers[writer].stage is :save_flip | :idle {
      contents(now, sector) == bytes
    } else {
      contents(now, sector) == contents(start, sector) and new_bytes(now, writer) == bytes
    }
}

// The real `write` has all of the next function's claims, since it gives the same answer and leaves
// the same device, down to the history of its memory.
pub fn writing_at_once(edit device: Modeled, writer: Size, sector: Size, bytes: [u8]) {
  proved require is_sound(device), writer < device.writers.size, sector < device.memory.map.size
  claim same as write_on_the_model

  device.write(Writer(writer), sector, bytes)
}

// `write` is generic in its memory, so its own loop can't have these invariants.
pub fn write_on_the_model(edit device: Modeled, writer: Size, sector: Size, bytes: [u8]) {
  proved require is_sound(device), writer < device.writers.size, sector < device.memory.map.size
  claim never panics
  claim terminates
  claim is_sound(device)
  claim succeeds == can_write_at_once(old device, writer, sector, bytes)
  claim if fails { identical(device, old device) }
  claim keeps_sectors(old device, device, some(sector)),
    keeps_writes(old device, device, writer),
    keeps_reads(old device, device)

  // A write that returns is finished and saved.
  claim if succeeds {
    entry = device.memory.map[sector]
    device.writers[writer].stage == :idle
      and contents(device, sector) == bytes
      and entry.is_saved
      and device.memory.blocks[Int(entry.value)].is_saved
      and not is_locked(device, sector)
  }

  // A cut in the middle finds a sound device, whose sector is old or new.
  claim before a_writers_move(now, _, _) { is_on_the_way(old device, now, writer, sector, bytes) }

  device.check_write(Writer(writer), sector, bytes)
  if device.would_write_ever_wait(Writer(writer), sector) { fail Error.would_wait }
  copying_to_a_spare(edit device, writer, sector, bytes)
  loop {
    invariant is_on_the_way(old device, device, writer, sector, bytes)
    invariant device.writers[writer].stage != :idle
    decreases moves_left(device.writers[writer])

    match a_writers_move(edit device, writer, line_size) {
      :working => {}
      :waiting => panic("this is proved not to happen")
      :done => return
    }
  }
}

// No power cut can take back a `write` that has returned.
pub fn cutting_after_a_write(
  edit device: Modeled,
  writer: Size,
  sector: Size,
  bytes: [u8],
  cut: Model,
) {
  proved require is_sound(device), writer < device.writers.size, sector < device.memory.map.size
  claim if succeeds and could_leave(device.memory, cut) {
    contents(recovering_from_a_stop(device, cut), sector) == bytes
  }

  write_on_the_model(edit device, writer, sector, bytes)
  proof if could_leave(device.memory, cut) { a_cut_is_recoverable(device, device.memory, cut) }
}
