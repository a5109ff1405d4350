part of device

// What recovery needs of a memory, and what it makes of one. The memory may have unsaved words, as
// it does if the program died and the power stayed on.

spec fn is_recoverable(memory: Model) -> Bool {
  has_words_in_range(memory) and claims_blocks_once(memory) and has_enough_saved(memory)
}

spec fn has_words_in_range(memory: Model) -> Bool {
  memory.has_shape()
    and (every s in 0..memory.map.size { memory.map[s].value < memory.blocks.size })
    and every w in 0..memory.logs.size {
      log = memory.logs[w]
      log.sector.value < memory.map.size
        and log.incoming.value < memory.blocks.size
        and spare_in(log) < memory.blocks.size
        and (not is_marked(log.spare.value) or log.leader.value < memory.logs.size)
    }
}

// Whether a writer's log is committed, and its flip is missing.
spec fn is_pending(memory: Model, writer: Int) -> Bool {
  require 0 <= writer < memory.logs.size, memory.logs[writer].sector.value < memory.map.size

  log = memory.logs[writer]
  memory.map[Int(log.sector.value)].value == spare_in(log)
}

// Whether a writer's commit counts, because it's no follower's or because its leader has committed.
spec fn is_backed(memory: Model, writer: Int) -> Bool {
  require 0 <= writer < memory.logs.size

  log = memory.logs[writer]
  not is_marked(log.spare.value)
    or (log.leader.value < memory.logs.size
      and is_leaders_commit(memory.logs[Int(log.leader.value)]))
}

spec fn is_leaders_commit(log: LogWords) -> Bool {
  not is_marked(log.spare.value) and log.spare.value != log.incoming.value
}

// No block is claimed twice, except by a pending swap.
spec fn claims_blocks_once(memory: Model) -> Bool {
  require has_words_in_range(memory)

  map = memory.map
  logs = memory.logs
  (every s in 0..map.size {
    every t in 0..map.size { s == t or map[s].value != map[t].value }
  })
    and (every w in 0..logs.size {
      every s in 0..map.size {
        (map[s].value != spare_in(logs[w]) or logs[w].sector.value == s)
          and (not is_pending(memory, w) or map[s].value != logs[w].incoming.value)
      }
    })
    and every w in 0..logs.size {
      every v in 0..logs.size {
        (w == v or spare_in(logs[w]) != spare_in(logs[v]))
          and (not is_pending(memory, w) or logs[w].incoming.value != spare_in(logs[v]))
          and (w == v
            or not is_pending(memory, w)
            or not is_pending(memory, v)
            or logs[w].incoming.value != logs[v].incoming.value)
      }
    }
}

// The blocks that matter are saved, and a map entry that isn't is the flip that some log describes.
spec fn has_enough_saved(memory: Model) -> Bool {
  require has_words_in_range(memory)

  map = memory.map
  logs = memory.logs
  (every s in 0..map.size { memory.blocks[Int(map[s].value)].is_saved })
    and (every w in 0..logs.size {
      if is_pending(memory, w) {
        memory.blocks[Int(logs[w].incoming.value)].is_saved
          and map[Int(logs[w].sector.value)].is_saved
      }
    })
    and every s in 0..map.size {
      map[s].is_saved
        or any w in 0..logs.size { is_flip_of(logs[w], s, map[s]) and is_backed(memory, w) }
    }
}

spec fn is_flip_of(log: LogWords, sector: Int, entry: Word) -> Bool {
  log.sector.value == sector
    and entry.value == log.incoming.value
    and entry.fallback is some(before)
    and before == spare_in(log)
}

// Whether this is the block that recovery should give a sector: that of a pending swap that's
// backed, or else its own.
spec fn is_due(memory: Model, sector: Int, block: Int) -> Bool {
  require 0 <= sector < memory.map.size

  entry = memory.map[sector].value
  logs = memory.logs
  (block == entry
      and every w in 0..logs.size { spare_in(logs[w]) != entry or not is_backed(memory, w) })
    or any w in 0..logs.size {
      spare_in(logs[w]) == entry and is_backed(memory, w) and logs[w].incoming.value == block
    }
}

// Nothing is stored until the logs have been saved.
spec fn is_partly_recovered(start: Model, now: Model) -> Bool {
  is_untouched(start, now) or is_partly_settled(start, now)
}

spec fn is_untouched(start: Model, now: Model) -> Bool {
  keeps_blocks(start, now)
    and (every s in 0..start.map.size { keeps_word(start.map[s], now.map[s]) })
    and every w in 0..start.logs.size { keeps_log(start.logs[w], now.logs[w]) }
}

// The logs have been saved. Since then, some pending swaps have been flipped if they're backed, or
// had their commits taken back if they aren't.
spec fn is_partly_settled(start: Model, now: Model) -> Bool {
  has_words_in_range(start)
    and keeps_blocks(start, now)
    and (every w in 0..start.logs.size {
      before = start.logs[w]
      after = now.logs[w]
      keeps_note(before, after)
        and is_note_saved(after)
        and ((keeps_word(before.spare, after.spare) and after.spare.is_saved)
          or (is_pending(start, w)
            and not is_backed(start, w)
            and after.spare.value == before.incoming.value
            and after.spare.fallback == before.spare.value))
    })
    and every s in 0..start.map.size {
      keeps_word(start.map[s], now.map[s]) or any w in 0..start.logs.size {
        is_pending(start, w) and is_backed(start, w) and is_flip_of(start.logs[w], s, now.map[s])
      }
    }
}

// Whether a device is what a memory holds, with no swap left pending, and its table saved.
spec fn is_recovered_from(device: Modeled, start: Model) -> Bool {
  memory = device.memory
  is_partly_settled(start, memory)
    and identical(device.layout, start.layout)
    and (every s in 0..memory.map.size { memory.map[s].is_saved })
    and device.readers.is_empty()
    and device.writers.size == start.logs.size
    and every w in 0..start.logs.size {
      is_fresh(device.writers[w], spare_in(memory.logs[w]))
        and memory.logs[w].spare.is_saved
        and not is_pending(memory, w)
    }
}

spec fn are_logs_of(logs: [SwapLog], memory: Model) -> Bool {
  logs.size == memory.logs.size and every w in 0..logs.size {
    words = memory.logs[w]
    logs[w].sector == words.sector.value
      and logs[w].incoming == words.incoming.value
      and logs[w].spare == spare_in(words)
      and if logs[w].leader is some(leader) {
        is_marked(words.spare.value) and leader == words.leader.value
      } else {
        not is_marked(words.spare.value)
      }
  }
}

// The real `recover` has all of the next function's claims, as `write` does in whole_writes.stet.
pub fn recovering(start: Model) -> Modeled {
  proved require is_recoverable(start)
  claim same as recover_on_the_model

  Device.recover(start)
}

pub fn recover_on_the_model(start: Model) -> Modeled {
  proved require is_recoverable(start)
  claim never panics
  claim terminates
  claim succeeds and is_recovered_from(result, start)

  // This is all that a cut or a crash in the middle can find.
  claim before Model.store(now, _, _) { is_partly_recovered(start, now) }
  claim before Model.flush(now, _, _) { is_partly_recovered(start, now) }
  claim before Model.fence(now) { is_partly_recovered(start, now) }

  var memory = copy start
  layout = Layout.load(memory)
  prove identical(layout, start.layout)
  logs = loading_logs(memory)

  save(edit memory, 0, layout.entry_at(0))

  var writers = List<WriterState>()
  for writer in 0..logs.size {
    invariant is_partly_settled(start, memory), writers.size == writer
    invariant every w in 0..writer {
      is_settled(memory, w) and is_fresh(writers[w], spare_in(memory.logs[w]))
    }

    invariant every w in writer..logs.size {
      memory.logs[w].spare.value == start.logs[w].spare.value
    }

    writers.push(WriterState { spare: settling_a_swap(edit memory, logs, writer, start) })
  }

  prove every s in 0..memory.map.size { will_be_saved(memory.map[s]) }
  memory.fence()
  Device { memory, layout, writers }
}

fn loading_logs(memory: Model) -> List<SwapLog> {
  proved require is_recoverable(memory)
  claim never panics
  claim terminates
  claim succeeds and are_logs_of(result, memory)

  load_logs(memory, memory.layout)
}

spec fn will_be_saved(word: Word) -> Bool { word.is_saved or word.is_flushed }

// The writer's swap isn't pending, and the next fence will save its spare and its map entry.
spec fn is_settled(memory: Model, writer: Int) -> Bool {
  require 0 <= writer < memory.logs.size

  log = memory.logs[writer]
  log.sector.value < memory.map.size
    and not is_pending(memory, writer)
    and will_be_saved(log.spare)
    and will_be_saved(memory.map[Int(log.sector.value)])
}

fn settling_a_swap(edit memory: Model, logs: [SwapLog], writer: Size, start: Model) -> Size {
  proved require is_recoverable(start), is_partly_settled(start, memory), are_logs_of(logs, start)
  proved require writer < logs.size,
    memory.logs[writer].spare.value == start.logs[writer].spare.value
  claim never panics
  claim is_partly_settled(start, memory)
  claim is_settled(memory, writer), result == spare_in(memory.logs[writer])
  claim every w in 0..logs.size {
    w == writer
      or (memory.logs[w].spare.value == (old memory).logs[w].spare.value
        and (is_settled(memory, w) or not is_settled(old memory, w)))
  }

  layout = memory.layout
  settle_swap(edit memory, layout, logs, writer)
}

proof fn a_recovered_device_is_sound(device: Modeled, start: Model) {
  require is_recoverable(start), is_recovered_from(device, start)
  claim is_sound(device)
  claim every s in 0..start.map.size { is_due(start, s, Int(device.memory.map[s].value)) }
}

// The address of the map entry that a log names.
spec fn named_entry_at(memory: Model, log: LogWords) -> Int {
  memory.layout.map_at + 8 * log.sector.value
}

// Recovery touches only the header, the logs, and the map entries that the logs name.
pub fn watching_recovery(start: Model) -> Modeled {
  proved require is_recoverable(start)
  spec writers = start.logs.size
  spec logs_end = 64 + 64 * writers
  claim before Model.load(_, at) {
    at < logs_end or any log in start.logs { at == named_entry_at(start, log) }
  }

  claim before Model.flush(_, at, size) {
    at + size <= logs_end
      or (size == 8 and any log in start.logs { at == named_entry_at(start, log) })
  }

  // It saves the header too, which a format that crashed at its very end may not have.
  claim before Model.fence(_) {
    any Model.flush(_, at, size) returned _ { at == 0 and size == logs_end }
  }

  // Each store turns such an entry from the log's spare to its incoming block, or takes back a
  // follower's commit in its own log.
  claim before Model.store(now, at, word) {
    any w, log in start.logs {
      word == log.incoming.value
        and now.map.get(Int(log.sector.value)) is some(entry)
        and entry.value == spare_in(log)
        and at == if is_backed(start, w) { named_entry_at(start, log) } else { 80 + 64 * w }
    }
  }

  claim Model.read never called, Model.write never called

  // What it saves grows with the number of writers, and not with the device's size.
  claim Model.store.calls.size <= writers
  claim Model.flush.calls.size <= 1 + writers
  claim Model.fence.calls.size <= 2

  proof unfold load_logs
  proof unfold Layout.load
  Device.recover(start)
}
