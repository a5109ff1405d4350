part of device

// A group happens whole or not at all, whether it's stepped or written in one call.

// Each of a group's sectors holds the bytes that the group gave it.
spec fn has_happened(before: Modeled, after: Modeled, leader: Int) -> Bool {
  require is_in_range(before), is_in_range(after), identical(before.layout, after.layout)

  every w, state in before.writers {
    if leader_of(before, w) == leader { contents(after, state.sector) == new_bytes(before, w) }
  }
}

// Each holds what it did, or what a writer outside the group had committed to it.
spec fn has_not_happened(before: Modeled, after: Modeled, leader: Int) -> Bool {
  require is_in_range(before), is_in_range(after), identical(before.layout, after.layout)

  every w, state in before.writers {
    if leader_of(before, w) == leader {
      contents(after, state.sector) == contents(before, state.sector)
        or any v, other in before.writers {
          leader_of(before, v) != leader
            and is_committed(other)
            and other.sector == state.sector
            and contents(after, state.sector) == new_bytes(before, v)
        }
    }
  }
}

// However a device was stopped, a group that was under way has happened in all of its sectors or in
// none. It has happened if its commit was saved, which comes before any of it can be read.
pub fn recovering_a_group(device: Modeled, left: Model, leader: Size) -> Modeled {
  proved require is_sound(device), preserves(left, device), leader < device.writers.size
  proved require device.writers[leader].leader is none, not is_free(device.writers[leader])
  claim succeeds and is_sound(result) and identical(result.layout, device.layout)
  claim succeeds and match device.writers[leader].stage {
    :save_commit => has_happened(device, result, leader) or has_not_happened(device, result, leader)
    :flip | :save_flip => has_happened(device, result, leader)
    else => has_not_happened(device, result, leader)
  }

  recovered = recover_on_the_model(left)
  proof a_recovered_device_is_sound(recovered, left)
  recovered
}

// The parts' sectors hold their bytes, and the others are as they were.
spec fn holds_parts(start: Modeled, now: Modeled, parts: [Part]) -> Bool {
  require is_in_range(start), is_in_range(now), identical(start.layout, now.layout)

  (every part in parts {
    has_sector(now, part.sector) and contents(now, part.sector) == part.bytes
  })
    and every s in 0..now.memory.map.size {
      contents(now, s) == contents(start, s) or any part in parts { part.sector == s }
    }
}

// Whether `now` is a point on the way through `write_group`, from the device `start`.
spec fn is_group_on_the_way(start: Modeled, now: Modeled, parts: [Part]) -> Bool {
  is_sound(now)
    and keeps_others(start, now, parts)
    and can_write_group_at_once(start, parts)
    and (every part in parts {
      w = Int(part.writer)
      now.writers[w].stage is not :idle | :canceled | :copy_bytes
        and now.writers[w].sector == part.sector
        and new_bytes(now, w) == part.bytes
        and leader_of(now, w) == Int(parts[0].writer)
    })
    and if now.writers[Int(parts[0].writer)].stage == :save_flip {
      holds_parts(start, now, parts)
    } else {
      keeps_sectors(start, now, none)
    }
}

// The group is finished. Its sectors are saved, since nobody is swapping them.
spec fn has_written(start: Modeled, now: Modeled, parts: [Part]) -> Bool {
  keeps_others(start, now, parts)
    and is_faultless(start, parts)
    and holds_parts(start, now, parts)
    and every part in parts {
      now.writers[Int(part.writer)].stage == :idle and not is_locked(now, part.sector)
    }
}

// The real `write_group` has all of the next function's claims, as `write` does in
// whole_writes.stet.
pub fn writing_a_group_at_once(edit device: Modeled, parts: [Part]) {
  proved require is_sound(device)
  claim same as write_group_on_the_model

  device.write_group(parts)
}

pub fn write_group_on_the_model(edit device: Modeled, parts: [Part]) {
  proved require is_sound(device)
  claim never panics
  claim terminates
  claim is_sound(device)
  claim succeeds == can_write_group_at_once(old device, parts)
  claim if fails error {
    is_refusal(old device, parts, error) and identical(device, old device)
  }

  claim if succeeds { has_written(old device, device, parts) }

  // A cut in the middle finds a sound device, in which the parts are one group.
  claim before a_groups_step(now, _, _) { is_group_on_the_way(old device, now, parts) }

  start = copy device
  filling_spares(edit device, parts)
  loop {
    // Nobody else moves, so the group never comes to wait.
    invariant is_group_on_the_way(start, device, parts)
    decreases work_left(device)

    match a_step_on_the_way(edit device, parts, start) {
      :working => {}
      :waiting => panic("nobody was in the way, and nobody else has moved")
      :done => return
    }
  }
}

fn a_step_on_the_way(edit device: Modeled, parts: [Part], start: Modeled) -> Progress {
  proved require is_sound(start), is_group_on_the_way(start, device, parts)
  claim never panics
  claim terminates
  claim is_sound(device), 0 <= work_left(device) < work_left(old device)
  claim succeeds and result != :waiting
  claim succeeds
    and if result == :done {
      has_written(start, device, parts)
    } else {
      is_group_on_the_way(start, device, parts)
    }

  leader = Int(parts[0].writer)
  spec before = device
  prove every w in 0..device.writers.size {
    (leader_of(device, w) == leader) == any part in parts { Int(part.writer) == w }
  }

  prove every w in 0..device.writers.size {
    if leader_of(device, w) == leader { not is_held_up(device, w) }
  }

  progress = a_groups_step(edit device, leader, line_size)
  prove keeps_others(start, device, parts)
  prove if before.writers[leader].stage is :flip | :save_flip {
    holds_parts(start, device, parts)
  } else {
    keeps_sectors(start, device, none)
  }

  prove every part in parts { device.writers[Int(part.writer)].stage != :copy_bytes }
  progress
}

// No power cut can take back a `write_group` that has returned.
pub fn cutting_after_a_group(edit device: Modeled, parts: [Part], cut: Model) {
  proved require is_sound(device)
  claim if succeeds and could_leave(device.memory, cut) {
    every part in parts {
      contents(recovering_from_a_stop(device, cut), part.sector) == part.bytes
    }
  }

  write_group_on_the_model(edit device, parts)
  proof if could_leave(device.memory, cut) { a_cut_is_recoverable(device, device.memory, cut) }
}
