part of device

// A writer's log. Its swap is *pending* while the map still gives `spare` to `sector`, which is
// from a write's commit until its flip. At any other time `spare` is right, and the rest may be
// stale.
type SwapLog { sector: Size, incoming: Size, spare: Size, leader: Size? }

// Whether the swap that's noted has been committed, and not as a follower's.
fn SwapLog.has_own_commit(self) -> Bool { @leader is none and @spare != @incoming }

// Opens the device that a memory holds, however it was left. It finishes the writes and groups that
// had been committed, and drops the others. It reads only the header, the logs and the one map
// entry that each log names. If the power is cut during this, call it again.
pub fn Device.recover(take memory: M) -> Device<M> fails Error {
  layout = Layout.load(memory)
  logs = load_logs(memory, layout)

  // If the program died and the power stayed on, what it had stored may not be saved yet.
  save(edit memory, 0, layout.entry_at(0))

  var writers = List<WriterState>()
  for writer in 0..logs.size {
    writers.push(WriterState { spare: settle_swap(edit memory, layout, logs, writer) })
  }

  memory.fence()
  Device { memory, layout, writers }
}

fn load_logs<M: Memory>(memory: M, layout: Layout) -> List<SwapLog> fails Error {
  var logs = List<SwapLog>(), spares = Set<Int>()
  for writer in 0..layout.geometry.writers {
    invariant logs.size == writer
    invariant every spare in spares {
      any log in logs { log.spare == spare }
    }

    invariant every w in 0..writer { load_log(memory, layout, w) returns log and logs[w] == log }

    log = load_log(memory, layout, writer)
    if spares.has(log.spare) { fail :damaged }
    spares.add(log.spare)
    logs.push(log)
  }

  logs
}

fn load_log<M: Memory>(memory: M, layout: Layout, writer: Size) -> SwapLog fails Error {
  spare = memory.load(log_spare_at(writer))
  is_follower = spare >= follower_mark
  SwapLog {
    sector: load_below(memory, log_sector_at(writer), layout.geometry.sectors),
    incoming: load_below(memory, log_incoming_at(writer), layout.blocks()),
    spare: check_below(if is_follower { spare - follower_mark } else { spare }, layout.blocks()),
    leader: if is_follower {
      load_below(memory, log_leader_at(writer), layout.geometry.writers)
    } else {
      none
    },
  }
}

// Finishes or drops a writer's swap if it's pending, and returns the spare that this leaves it.
//
// A log may be far older than its sector's last write. But only its own writer can map its spare,
// so the entry names that block only if this very swap was committed and hasn't been flipped. Its
// leader's log is then about the same group, since a leader is busy until every flip is saved.
fn settle_swap<M: Memory>(edit memory: M, layout: Layout, logs: [SwapLog], writer: Size) -> Size {
  log = logs[writer]
  entry_at = layout.entry_at(log.sector)
  if memory.load(entry_at) == u64(log.spare) {
    if log.leader is some(leader) and not logs[leader].has_own_commit() {
      // The commit is taken back for good, or the leader's next one would revive it.
      memory.store(log_spare_at(writer), u64(log.incoming))
      memory.flush(log_spare_at(writer), word_size)
      return log.incoming
    }

    memory.store(entry_at, u64(log.incoming))
  }

  memory.flush(entry_at, word_size)
  log.spare
}
