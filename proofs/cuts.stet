part of device

// Whether a power cut could turn one memory into the other. This is assumed, like the model.
spec fn could_leave(before: Model, after: Model) -> Bool {
  before.has_shape()
    and after.has_shape()
    and identical(before.layout, after.layout)
    and (every w in 0..before.logs.size {
      could_leave_word(before.logs[w].sector, after.logs[w].sector)
        and could_leave_word(before.logs[w].incoming, after.logs[w].incoming)
        and could_leave_word(before.logs[w].spare, after.logs[w].spare)
    })
    and (every s in 0..before.map.size { could_leave_word(before.map[s], after.map[s]) })
    and every b in 0..before.blocks.size {
      after.blocks[b].is_saved
        and (not before.blocks[b].is_saved or after.blocks[b].bytes == before.blocks[b].bytes)
    }
}

spec fn could_leave_word(before: Word, after: Word) -> Bool {
  after.is_saved
    and (after.value == before.value
      or (not before.is_saved and (before.fallback is none or before.fallback == after.value)))
}

// Whether a writer's log is committed, and its flip is missing.
spec fn is_pending(memory: Model, writer: Int) -> Bool {
  require 0 <= writer < memory.logs.size, memory.logs[writer].sector.value < memory.map.size

  log = memory.logs[writer]
  memory.map[Int(log.sector.value)].value == log.spare.value
}

spec fn is_settled(memory: Model) -> Bool {
  memory.has_shape()
    and (every s in 0..memory.map.size {
      memory.map[s].is_saved and memory.map[s].value < memory.blocks.size
    })
    and (every b in 0..memory.blocks.size { memory.blocks[b].is_saved })
    and every w in 0..memory.logs.size {
      log = memory.logs[w]
      log.sector.is_saved
        and log.incoming.is_saved
        and log.spare.is_saved
        and log.sector.value < memory.map.size
        and log.incoming.value < memory.blocks.size
        and log.spare.value < memory.blocks.size
    }
}

// What recovery needs of a memory. No block is claimed twice, except by a pending swap.
spec fn is_recoverable(memory: Model) -> Bool {
  map = memory.map
  logs = memory.logs
  is_settled(memory)
    and (every s in 0..map.size {
      every t in 0..map.size { s == t or map[s].value != map[t].value }
    })
    and (every w in 0..logs.size {
      every s in 0..map.size {
        (map[s].value != logs[w].spare.value or logs[w].sector.value == s)
          and (not is_pending(memory, w) or map[s].value != logs[w].incoming.value)
      }
    })
    and every w in 0..logs.size {
      every v in 0..logs.size {
        (w == v or logs[w].spare.value != logs[v].spare.value)
          and (not is_pending(memory, w) or logs[w].incoming.value != logs[v].spare.value)
          and (w == v
            or not is_pending(memory, w)
            or not is_pending(memory, v)
            or logs[w].incoming.value != logs[v].incoming.value)
      }
    }
}

pub proof fn a_cut_is_recoverable(device: Modeled, cut: Model) {
  require is_sound(device), could_leave(device.memory, cut)
  claim is_recoverable(cut)
}

spec fn are_logs_of(logs: [SwapLog], memory: Model) -> Bool {
  logs.size == memory.logs.size and every w in 0..logs.size {
    logs[w].sector == memory.logs[w].sector.value
      and logs[w].incoming == memory.logs[w].incoming.value
      and logs[w].spare == memory.logs[w].spare.value
  }
}

// The next three are the parts of `recover`, as functions that a claim can call.

fn loaded_logs(memory: Model) -> List<SwapLog> {
  proved require is_recoverable(memory)
  claim succeeds and are_logs_of(result, memory)

  load_logs(memory, memory.layout.geometry)
}

fn with_logs_saved(memory: Model) -> Model {
  var after = copy memory
  save(edit after, 0, memory.layout.entry_at(0))
  after
}

fn with_swaps_finished(memory: Model, layout: Layout, logs: [SwapLog]) -> Model {
  proved require is_recoverable(memory), are_logs_of(logs, memory), identical(layout, memory.layout)
  claim identical(result.layout, layout)
  claim result.blocks == memory.blocks
  claim result.logs.size == logs.size, result.map.size == memory.map.size
  claim are_logs_of(logs, result)
  claim every log in result.logs {
    log.sector.is_saved and log.incoming.is_saved and log.spare.is_saved
  }

  claim every s in 0..result.map.size { result.map[s].is_saved or result.map[s].is_flushed }
  claim every s in 0..result.map.size {
    result.map[s].value == memory.map[s].value or any w in 0..logs.size {
      logs[w].sector == s
        and logs[w].spare == memory.map[s].value
        and logs[w].incoming == result.map[s].value
    }
  }

  claim every log in logs { result.map[log.sector].value != log.spare }

  var after = copy memory
  finish_swaps(edit after, layout, logs)
  after
}

// Whether a device is what a memory holds, with just its pending swaps flipped and all of it saved.
spec fn is_recovered_from(device: Modeled, cut: Model) -> Bool {
  memory = device.memory
  is_recoverable(cut)
    and identical(device.layout, cut.layout)
    and identical(memory.layout, cut.layout)
    and is_settled(memory)
    and device.readers.is_empty()
    and device.writers.size == cut.logs.size
    and (every b in 0..cut.blocks.size { memory.blocks[b].bytes == cut.blocks[b].bytes })
    and (every w in 0..cut.logs.size {
      state = device.writers[w]
      state.stage == :idle
        and state.sector == 0
        and state.outgoing == 0
        and state.bytes.size == cut.layout.geometry.sector_size
        and state.spare == cut.logs[w].spare.value
        and memory.logs[w].spare.value == state.spare
        and memory.map[Int(cut.logs[w].sector.value)].value != state.spare
    })
    and every s in 0..cut.map.size {
      memory.map[s].value == cut.map[s].value or any w in 0..cut.logs.size {
        cut.logs[w].sector.value == s
          and is_pending(cut, w)
          and memory.map[s].value == cut.logs[w].incoming.value
      }
    }
}

fn recovering(cut: Model) -> Modeled {
  proved require is_recoverable(cut)
  claim succeeds and is_recovered_from(result, cut)

  layout = Layout.load(cut)
  logs = loaded_logs(cut)
  saved = with_logs_saved(cut)
  var finished = with_swaps_finished(saved, layout, logs)
  finished.fence()
  prove is_settled(finished)
  device = Device.recover(cut)
  prove identical(device.memory, finished)
  device
}

proof fn a_recovered_device_is_sound(device: Modeled, cut: Model) {
  require is_recovered_from(device, cut)
  claim is_sound(device)
}

// The main theorem. Whenever the power is cut, and whichever words are lost, recovery succeeds.
pub fn recovering_from_a_cut(device: Modeled, cut: Model) -> Modeled {
  proved require is_sound(device), could_leave(device.memory, cut)
  claim succeeds and is_sound(result) and identical(result.layout, device.layout)

  // Each sector is entirely as it was, or entirely what a writer had committed to it.
  claim succeeds and every s in 0..device.memory.map.size {
    contents(result, s) == contents(device, s) or any w in 0..device.writers.size {
      device.writers[w].stage is :save_commit | :flip
        and device.writers[w].sector == s
        and contents(result, s) == new_bytes(device, w)
    }
  }

  proof a_cut_is_recoverable(device, cut)
  recovered = recovering(cut)
  proof a_recovered_device_is_sound(recovered, cut)
  recovered
}

// Recovery examines only the header, the logs, and the map entries that the logs name.
pub fn watching_recovery(cut: Model) -> Modeled {
  proved require is_recoverable(cut)
  claim before Model.load(_, at) {
    at < cut.layout.map_at or any log in cut.logs { at == cut.layout.map_at + 8 * log.sector.value }
  }

  claim Model.store.calls.size <= cut.layout.geometry.writers
  claim Model.read never called, Model.write never called

  Device.recover(cut)
}

// Where it all starts: a new device is sound.
pub fn opening_a_new_device(layout: Layout) -> Modeled {
  claim succeeds and is_sound(result)

  memory = Model.formatted(layout)
  device = recovering(memory)
  device
}
