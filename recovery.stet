part of device

// A writer's log. `spare` is always right. The other two only matter while the map still gives that
// block to `sector`, which is from a write's commit until its flip.
type SwapLog { sector: Size, incoming: Size, spare: Size }

// Opens the device that a memory holds, however it was left, and finishes the writes that had been
// committed. It reads only the header, the logs and the one map entry that each log names. If the
// power is cut during this, call it again.
pub fn Device.recover(take memory: M) -> Device<M> fails Error {
  layout = Layout.load(memory)
  logs = load_logs(memory, layout.geometry)

  // If the program died and the power stayed on, what it had stored may not be saved yet.
  save(edit memory, 0, layout.entry_at(0))
  finish_swaps(edit memory, layout, logs)
  memory.fence()

  writers = logs.map(log => WriterState { spare: log.spare })
  Device { memory, layout, writers }
}

fn load_logs<M: Memory>(memory: M, geometry: Geometry) -> List<SwapLog> fails Error {
  var logs = List<SwapLog>(), spares = Set<Int>()
  for writer in 0..geometry.writers {
    invariant logs.size == writer
    invariant every spare in spares {
      any log in logs { log.spare == spare }
    }

    invariant every w in 0..writer {
      logs[w].sector == memory.load(log_sector_at(w))
        and logs[w].incoming == memory.load(log_incoming_at(w))
        and logs[w].spare == memory.load(log_spare_at(w))
    }

    log = SwapLog {
      sector: load_below(memory, log_sector_at(writer), geometry.sectors),
      incoming: load_below(memory, log_incoming_at(writer), geometry.blocks()),
      spare: load_below(memory, log_spare_at(writer), geometry.blocks()),
    }

    if spares.has(log.spare) { fail :damaged }
    spares.add(log.spare)
    logs.push(log)
  }

  logs
}

fn finish_swaps<M: Memory>(edit memory: M, layout: Layout, logs: [SwapLog]) {
  for log in logs { finish_swap(edit memory, layout, log) }
}

// A log may be far older than its sector's last write. But only its own writer can map its spare,
// so the entry names that block only if this very swap was committed and hasn't been flipped.
fn finish_swap<M: Memory>(edit memory: M, layout: Layout, log: SwapLog) {
  entry_at = layout.entry_at(log.sector)
  if memory.load(entry_at) == u64(log.spare) { memory.store(entry_at, u64(log.incoming)) }
  memory.flush(entry_at, word_size)
}
