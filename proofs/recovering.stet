part of device

// What recovery needs of a memory, and what it makes of one. The memory may have unsaved words, as
// it does if the program died and the power stayed on.

spec fn is_recoverable(memory: Model) -> Bool {
  has_words_in_range(memory) and claims_blocks_once(memory) and has_enough_saved(memory)
}

spec fn has_words_in_range(memory: Model) -> Bool {
  memory.has_shape()
    and (every s in 0..memory.map.size { memory.map[s].value < memory.blocks.size })
    and every w in 0..memory.logs.size {
      log = memory.logs[w]
      log.sector.value < memory.map.size
        and log.incoming.value < memory.blocks.size
        and log.spare.value < memory.blocks.size
    }
}

// Whether a writer's log is committed, and its flip is missing.
spec fn is_pending(memory: Model, writer: Int) -> Bool {
  require 0 <= writer < memory.logs.size, memory.logs[writer].sector.value < memory.map.size

  log = memory.logs[writer]
  memory.map[Int(log.sector.value)].value == log.spare.value
}

// No block is claimed twice, except by a pending swap.
spec fn claims_blocks_once(memory: Model) -> Bool {
  require has_words_in_range(memory)

  map = memory.map
  logs = memory.logs
  (every s in 0..map.size {
    every t in 0..map.size { s == t or map[s].value != map[t].value }
  })
    and (every w in 0..logs.size {
      every s in 0..map.size {
        (map[s].value != logs[w].spare.value or logs[w].sector.value == s)
          and (not is_pending(memory, w) or map[s].value != logs[w].incoming.value)
      }
    })
    and every w in 0..logs.size {
      every v in 0..logs.size {
        (w == v or logs[w].spare.value != logs[v].spare.value)
          and (not is_pending(memory, w) or logs[w].incoming.value != logs[v].spare.value)
          and (w == v
            or not is_pending(memory, w)
            or not is_pending(memory, v)
            or logs[w].incoming.value != logs[v].incoming.value)
      }
    }
}

// The blocks that matter are saved, and a map entry that isn't is the flip that some log describes.
spec fn has_enough_saved(memory: Model) -> Bool {
  require has_words_in_range(memory)

  map = memory.map
  logs = memory.logs
  (every s in 0..map.size { memory.blocks[Int(map[s].value)].is_saved })
    and (every w in 0..logs.size {
      if is_pending(memory, w) {
        memory.blocks[Int(logs[w].incoming.value)].is_saved
          and map[Int(logs[w].sector.value)].is_saved
      }
    })
    and every s in 0..map.size {
      map[s].is_saved or any w in 0..logs.size { is_flip_of(logs[w], s, map[s]) }
    }
}

spec fn is_flip_of(log: LogWords, sector: Int, entry: Word) -> Bool {
  log.sector.value == sector
    and entry.value == log.incoming.value
    and entry.fallback == log.spare.value
}

// Whether this is the block that recovery should give a sector: a pending swap's, or else its own.
spec fn is_due(memory: Model, sector: Int, block: Int) -> Bool {
  require 0 <= sector < memory.map.size

  entry = memory.map[sector].value
  logs = memory.logs
  (block == entry and every w in 0..logs.size { logs[w].spare.value != entry })
    or any w in 0..logs.size {
      logs[w].spare.value == entry and logs[w].incoming.value == block
    }
}

spec fn is_log_saved(log: LogWords) -> Bool {
  log.sector.is_saved and log.incoming.is_saved and log.spare.is_saved
}

// The word hasn't been stored to, though it may have been flushed or saved.
spec fn keeps_word(before: Word, after: Word) -> Bool {
  after.value == before.value
    and after.fallback == before.fallback
    and (after.is_saved or not before.is_saved)
}

spec fn keeps_log(before: LogWords, after: LogWords) -> Bool {
  keeps_word(before.sector, after.sector)
    and keeps_word(before.incoming, after.incoming)
    and keeps_word(before.spare, after.spare)
}

spec fn keeps_blocks(before: Model, after: Model) -> Bool {
  before.has_shape()
    and after.has_shape()
    and identical(before.layout, after.layout)
    and every b in 0..before.blocks.size {
      after.blocks[b].bytes == before.blocks[b].bytes
        and (after.blocks[b].is_saved or not before.blocks[b].is_saved)
    }
}

// Nothing has been stored but the flips of some pending swaps, and those only once the logs were
// saved.
spec fn is_partly_recovered(start: Model, now: Model) -> Bool {
  has_words_in_range(start)
    and keeps_blocks(start, now)
    and (every w in 0..start.logs.size { keeps_log(start.logs[w], now.logs[w]) })
    and every s in 0..start.map.size {
      keeps_word(start.map[s], now.map[s])
        or (are_logs_saved(now) and any w in 0..start.logs.size {
          is_pending(start, w) and is_flip_of(start.logs[w], s, now.map[s])
        })
    }
}

spec fn are_logs_saved(memory: Model) -> Bool {
  every w in 0..memory.logs.size { is_log_saved(memory.logs[w]) }
}

// Whether a device is what a memory holds, with all its pending swaps flipped, and its table saved.
spec fn is_recovered_from(device: Modeled, start: Model) -> Bool {
  memory = device.memory
  is_partly_recovered(start, memory)
    and identical(device.layout, start.layout)
    and are_logs_saved(memory)
    and (every s in 0..memory.map.size { memory.map[s].is_saved })
    and device.readers.is_empty()
    and device.writers.size == start.logs.size
    and every w in 0..start.logs.size {
      state = device.writers[w]
      state.stage == :idle
        and state.sector == 0
        and state.outgoing == 0
        and state.bytes.is_empty()
        and state.spare == start.logs[w].spare.value
        and memory.map[Int(start.logs[w].sector.value)].value != state.spare
    }
}

spec fn are_logs_of(logs: [SwapLog], memory: Model) -> Bool {
  logs.size == memory.logs.size and every w in 0..logs.size {
    logs[w].sector == memory.logs[w].sector.value
      and logs[w].incoming == memory.logs[w].incoming.value
      and logs[w].spare == memory.logs[w].spare.value
  }
}

// The real `recover` has all of the next function's claims, as `write` does in whole_writes.stet.
pub fn recovering(start: Model) -> Modeled {
  proved require is_recoverable(start)
  claim same as recover_on_the_model

  Device.recover(start)
}

pub fn recover_on_the_model(start: Model) -> Modeled {
  proved require is_recoverable(start)
  claim never panics
  claim terminates
  claim succeeds and is_recovered_from(result, start)

  // This is all that a cut or a crash in the middle can find.
  claim before Model.store(now, _, _) { is_partly_recovered(start, now) }
  claim before Model.flush(now, _, _) { is_partly_recovered(start, now) }
  claim before Model.fence(now) { is_partly_recovered(start, now) }

  var memory = copy start
  layout = Layout.load(memory)
  prove identical(layout, start.layout)
  logs = loading_logs(memory)

  save(edit memory, 0, layout.entry_at(0))
  prove are_logs_saved(memory)
  for done, log in logs {
    invariant is_partly_recovered(start, memory), are_logs_saved(memory)
    invariant every w in 0..done { is_finished(logs[w], memory) }

    finishing_a_swap(edit memory, log, start, done)
  }

  prove every s in 0..memory.map.size { memory.map[s].is_saved or memory.map[s].is_flushed }
  memory.fence()

  writers = logs.map(log => WriterState { spare: log.spare })
  Device { memory, layout, writers }
}

fn loading_logs(memory: Model) -> List<SwapLog> {
  proved require is_recoverable(memory)
  claim never panics
  claim terminates
  claim succeeds and are_logs_of(result, memory)

  load_logs(memory, memory.layout.geometry)
}

// The log's swap isn't pending, and the next fence will save its map entry.
spec fn is_finished(log: SwapLog, memory: Model) -> Bool {
  log.sector < memory.map.size
    and memory.map[log.sector].value != log.spare
    and memory.map[log.sector].is_flushed
}

fn finishing_a_swap(edit memory: Model, log: SwapLog, start: Model, writer: Size) {
  proved require is_recoverable(start), is_partly_recovered(start, memory), are_logs_saved(memory)
  proved require writer < start.logs.size,
    log.sector == start.logs[writer].sector.value,
    log.incoming == start.logs[writer].incoming.value,
    log.spare == start.logs[writer].spare.value
  claim never panics
  claim is_partly_recovered(start, memory), are_logs_saved(memory), is_finished(log, memory)
  claim every s in 0..memory.map.size {
    before = (old memory).map[s]
    (memory.map[s].is_flushed or not before.is_flushed)
      and (memory.map[s].value == before.value
        or every w in 0..start.logs.size { memory.map[s].value != start.logs[w].spare.value })
  }

  layout = memory.layout
  _ = settle_swap(edit memory, layout, loading_logs(start), writer)
}

proof fn a_recovered_device_is_sound(device: Modeled, start: Model) {
  require is_recoverable(start), is_recovered_from(device, start)
  claim is_sound(device)
  claim every s in 0..start.map.size { is_due(start, s, Int(device.memory.map[s].value)) }
}

// The address of the map entry that a log names.
spec fn named_entry_at(memory: Model, log: LogWords) -> Int {
  memory.layout.map_at + 8 * log.sector.value
}

// Recovery touches only the header, the logs, and the map entries that the logs name.
pub fn watching_recovery(start: Model) -> Modeled {
  proved require is_recoverable(start)
  spec writers = start.logs.size
  spec logs_end = 64 + 64 * writers
  claim before Model.load(_, at) {
    at < logs_end or any log in start.logs { at == named_entry_at(start, log) }
  }

  claim before Model.flush(_, at, size) {
    at + size <= logs_end
      or (size == 8 and any log in start.logs { at == named_entry_at(start, log) })
  }

  // It saves the header too, which a format that crashed at its very end may not have.
  claim before Model.fence(_) {
    any Model.flush(_, at, size) returned _ { at == 0 and size == logs_end }
  }

  // Each store turns such an entry from the log's spare to its incoming block.
  claim before Model.store(now, at, word) {
    any log in start.logs {
      at == named_entry_at(start, log)
        and now.map.get(Int(log.sector.value))?.value == log.spare.value
        and word == log.incoming.value
    }
  }

  claim Model.read never called, Model.write never called

  // What it saves grows with the number of writers, and not with the device's size.
  claim Model.store.calls.size <= writers
  claim Model.flush.calls.size <= 1 + writers
  claim Model.fence.calls.size <= 2

  proof unfold load_logs
  proof unfold Layout.load
  Device.recover(start)
}
