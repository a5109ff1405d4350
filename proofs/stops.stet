part of device

// What a power cut or a crash can leave, and that recovery then gives each sector whole.

// Whether a write has been committed, along with any group that it's in, and hasn't been flipped.
spec fn may_happen(device: Modeled, writer: Int) -> Bool {
  require is_in_range(device), 0 <= writer < device.writers.size

  device.writers[writer].stage is :save_commit | :flip
    and device.writers[leader_of(device, writer)].stage is :save_commit | :flip
}

// The same, once that commit has been saved.
spec fn must_happen(device: Modeled, writer: Int) -> Bool {
  require is_in_range(device), 0 <= writer < device.writers.size

  device.writers[writer].stage == :flip and device.writers[leader_of(device, writer)].stage == :flip
}

// What a sector may hold after a device has stopped. It's entirely as it was, or entirely what a
// writer had committed to it, and has to be that if the commit was saved.
spec fn may_hold(device: Modeled, sector: Int, bytes: [u8]) -> Bool {
  require is_in_range(device), 0 <= sector < device.memory.map.size

  writers = device.writers
  (bytes == contents(device, sector)
      and every w in 0..writers.size { not must_happen(device, w) or writers[w].sector != sector })
    or any w in 0..writers.size {
      may_happen(device, w) and writers[w].sector == sector and bytes == new_bytes(device, w)
    }
}

// Whether recovering a memory would give all of a group's sectors their new bytes, or all their
// old.
spec fn decides(memory: Model, device: Modeled, leader: Int, is_new: Bool) -> Bool {
  require is_in_range(device), memory.map.size == device.memory.map.size

  every w in 0..device.writers.size {
    sector = device.writers[w].sector
    every b in 0..memory.blocks.size {
      if leader_of(device, w) == leader and is_due(memory, sector, b) {
        memory.blocks[b].bytes
          == if is_new { new_bytes(device, w) } else { contents(device, sector) }
      }
    }
  }
}

// Whether recovering a memory would give each of a device's sectors something that it may hold, and
// settle each commit that's in doubt for its whole group.
spec fn preserves(memory: Model, device: Modeled) -> Bool {
  is_in_range(device)
    and is_recoverable(memory)
    and identical(memory.layout, device.layout)
    and (every s in 0..memory.map.size {
      every b in 0..memory.blocks.size {
        if is_due(memory, s, b) { may_hold(device, s, memory.blocks[b].bytes) }
      }
    })
    and every l in 0..device.writers.size {
      if device.writers[l].stage == :save_commit {
        decides(memory, device, l, true) or decides(memory, device, l, false)
      }
    }
}

// Whether `now` is a device's memory, or what the next move makes of it before its last operation.
// By then it may have flushed anything, or noted its leader and its sector but not its block.
spec fn is_within_a_move(device: Modeled, now: Model) -> Bool {
  memory = device.memory
  is_in_range(device)
    and keeps_blocks(memory, now)
    and (every s in 0..memory.map.size { keeps_word(memory.map[s], now.map[s]) })
    and every w in 0..memory.logs.size {
      keeps_word(memory.logs[w].incoming, now.logs[w].incoming)
        and keeps_word(memory.logs[w].spare, now.logs[w].spare)
        and (keeps_word(memory.logs[w].sector, now.logs[w].sector)
          or (device.writers[w].stage == :note_swap
            and stays_below(now.logs[w].sector, now.map.size)))
        and (keeps_word(memory.logs[w].leader, now.logs[w].leader)
          or (device.writers[w].stage == :note_swap
            and now.logs[w].leader.value < now.logs.size
            and now.logs[w].leader.fallback == memory.logs[w].leader.value))
    }
}

pub fn watching_a_move(edit device: Modeled, writer: Size, max_bytes: StepSize) -> Progress {
  proved require is_consistent(device), writer < device.writers.size
  claim before Model.store(now, _, _) { is_within_a_move(old device, now) }
  claim before Model.write(now, _, _) { is_within_a_move(old device, now) }
  claim before Model.flush(now, _, _) { is_within_a_move(old device, now) }
  claim before Model.fence(now) { is_within_a_move(old device, now) }

  device.advance(writer, max_bytes)
}

pub proof fn a_cut_is_recoverable(device: Modeled, now: Model, cut: Model) {
  require is_consistent(device), is_within_a_move(device, now), could_leave(now, cut)
  claim is_recoverable(cut), preserves(cut, device)

  prove is_recoverable(cut)

  // Recovery finishes every write that must happen, and only those that may or whose flip was lost.
  prove every w in 0..device.writers.size {
    if is_pending(cut, w) and is_backed(cut, w) {
      may_happen(device, w) or device.writers[w].stage == :save_flip
    } else {
      not must_happen(device, w)
    }
  }

  // A commit that's in doubt is settled by the leader's word.
  prove every l in 0..device.writers.size {
    if device.writers[l].stage == :save_commit { decides(cut, device, l, is_pending(cut, l)) }
  }
}

// The program may die while the power stays on.
pub proof fn a_crash_is_recoverable(device: Modeled, now: Model) {
  require is_consistent(device), is_within_a_move(device, now)
  claim is_recoverable(now), preserves(now, device)
}

// Whether a memory preserves a device as it is, and would after any power cut. The next three
// lemmas say that a device's memory starts out so, and stays so through any number of cuts and of
// recoveries that are stopped partway.
spec fn is_safe(memory: Model, device: Modeled) -> Bool {
  preserves(memory, device) and every cut: Model {
    if could_leave(memory, cut) { preserves(cut, device) }
  }
}

pub proof fn stopping_is_safe(device: Modeled, now: Model) {
  require is_consistent(device), identical(now, device.memory) or is_within_a_move(device, now)
  claim is_safe(now, device)

  a_crash_is_recoverable(device, now)
  prove every cut: Model {
    if could_leave(now, cut) { preserves(cut, device) }
  } by {
    a_cut_is_recoverable(device, now, cut)
  }
}

pub proof fn another_cut_is_safe(device: Modeled, memory: Model, cut: Model) {
  require is_safe(memory, device), could_leave(memory, cut)
  claim is_safe(cut, device)

  // Two cuts can leave nothing that one couldn't.
  prove every next: Model {
    if could_leave(cut, next) { could_leave(memory, next) }
  }
}

pub proof fn part_of_a_recovery_is_safe(device: Modeled, start: Model, now: Model) {
  require is_safe(start, device), is_partly_recovered(start, now)
  claim is_safe(now, device)

  settling_changes_no_outcome(start, now)
  the_outcome_is_all_that_matters(device, start, now)
  prove every cut: Model {
    if could_leave(now, cut) { preserves(cut, device) }
  } by {
    if is_partly_settled(start, now) {
      saved_logs_decide_the_outcome(start, now, cut)
      the_outcome_is_all_that_matters(device, start, cut)  // A lost store will just be made again.
    } else {
      prove could_leave(start, cut)
    }
  }
}

// Recovery would give each sector the same block from either memory, with the same bytes.
spec fn has_same_outcome(before: Model, after: Model) -> Bool {
  is_recoverable(before)
    and is_recoverable(after)
    and identical(before.layout, after.layout)
    and every s in 0..before.map.size {
      every b in 0..before.blocks.size {
        if is_due(after, s, b) {
          is_due(before, s, b) and after.blocks[b].bytes == before.blocks[b].bytes
        }
      }
    }
}

proof fn settling_changes_no_outcome(start: Model, now: Model) {
  require is_recoverable(start), is_partly_recovered(start, now)
  claim has_same_outcome(start, now)
}

proof fn saved_logs_decide_the_outcome(start: Model, now: Model, cut: Model) {
  require is_recoverable(start), is_partly_settled(start, now), could_leave(now, cut)
  claim has_same_outcome(start, cut)
}

proof fn the_outcome_is_all_that_matters(device: Modeled, before: Model, after: Model) {
  require preserves(before, device), has_same_outcome(before, after)
  claim preserves(after, device)
}

// The main theorem. However a device was stopped, and whichever words were lost, recovery succeeds.
pub fn recovering_from_a_stop(device: Modeled, left: Model) -> Modeled {
  proved require preserves(left, device)
  claim never panics
  claim terminates
  claim succeeds
    and is_sound(result)
    and identical(result.layout, device.layout)
    and is_at_rest(result)
    and every state in result.writers { state.stage == :idle }
  claim succeeds
    and every s in 0..device.memory.map.size { may_hold(device, s, contents(result, s)) }

  recovered = recover_on_the_model(left)
  proof a_recovered_device_is_sound(recovered, left)
  recovered
}

// A new device is sound when it's opened again, too.
pub fn opening_a_new_device(layout: Layout, leftovers: [u64]) -> Modeled {
  proved require leftovers.size == layout.geometry.writers
  claim succeeds and is_sound(result)

  recover_on_the_model(Model.formatted(layout, leftovers))
}
