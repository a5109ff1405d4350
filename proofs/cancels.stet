part of device

// What `cancel_write` does. cancel_stops.stet has what a stop can leave during it or after it.

// Whether a writer has a write under way, whose sectors don't yet read as new.
spec fn can_cancel(device: Modeled, writer: Int) -> Bool {
  has_writer(device, writer)
    and not is_free(device.writers[writer])
    and device.writers[writer].stage != :save_flip
}

// No block's bytes, no map entry and no reader has changed.
spec fn keeps_data(before: Modeled, after: Modeled) -> Bool {
  is_in_range(before)
    and is_in_range(after)
    and keeps_blocks(before.memory, after.memory)
    and after.readers == before.readers
    and every s in 0..before.memory.map.size {
      keeps_word(before.memory.map[s], after.memory.map[s])
    }
}

// One group's writers are canceled and have the spares that they had. The others are as they were.
spec fn cancels_only_group(before: Modeled, after: Modeled, leader: Int) -> Bool {
  after.writers.size == before.writers.size and every w in 0..before.writers.size {
    if leader_of(before, w) == leader {
      after.writers[w].stage == :canceled and owned(after.writers[w]) == owned(before.writers[w])
    } else {
      after.writers[w] == before.writers[w]
    }
  }
}

// The real `cancel_write` has all of the next function's claims, as `write` does in
// whole_writes.stet.
pub fn canceling_a_write(edit device: Modeled, writer: Size) -> Bool {
  proved require is_sound(device), writer < device.writers.size
  claim same as cancel_on_the_model

  device.cancel_write(Writer(writer))
}

pub fn cancel_on_the_model(edit device: Modeled, writer: Size) -> Bool {
  proved require is_sound(device), writer < device.writers.size
  claim never panics
  claim terminates
  claim is_sound(device)
  claim succeeds and result == can_cancel(old device, writer)
  claim succeeds
    and if result {
      cancels_only_group(old device, device, leader_of(old device, writer))
    } else {
      identical(device, old device)
    }

  // It disturbs no sector, no read and no other write's bytes.
  claim keeps_data(old device, device)
  claim keeps_sectors(old device, device, none), keeps_reads(old device, device)
  claim work_left(device) <= work_left(old device)

  // This is all that a cut or a crash in the middle can find.
  spec group = leader_of(old device, writer)
  claim before Model.store(now, _, _) { is_within_a_cancel(old device, now, group) }
  claim before Model.flush(now, _, _) { is_within_a_cancel(old device, now, group) }
  claim before Model.fence(now) { is_within_a_cancel(old device, now, group) }
  claim Model.write never called

  leader = device.find_leader(Writer(writer))
  if device.writers[leader].is_free() { return false }
  if device.writers[leader].stage == :save_flip { return false }

  start = copy device
  spec followers = start.writers[leader].followers
  rolling_back(edit device, leader, start, leader)
  for at in 1..device.group_size(leader) {
    invariant is_partly_rolled_back(start, device, leader), is_rolled_back(device, leader)
    invariant every i in 0..followers.size {
      if i + 1 < at {
        is_rolled_back(device, followers[i])
      } else {
        keeps_log(start.memory.logs[followers[i]], device.memory.logs[followers[i]])
      }
    }

    rolling_back(edit device, device.member(leader, at), start, leader)
  }

  giving_up(edit device, leader, start)
  true
}

// A writer's log is saved, and has no commit.
spec fn is_rolled_back(device: Modeled, writer: Int) -> Bool {
  require is_in_range(device), has_writer(device, writer)

  log = device.memory.logs[writer]
  is_note_saved(log) and log.spare.is_saved and spare_in(log) == device.writers[writer].spare
}

// Some of a group's writers have had their commits taken back, and nothing else has changed.
spec fn is_partly_rolled_back(start: Modeled, now: Modeled, leader: Int) -> Bool {
  keeps_data(start, now)
    and is_within_a_cancel(start, now.memory, leader)
    and identical(now.writers, start.writers)
}

fn rolling_back(edit device: Modeled, writer: Size, start: Modeled, leader: Size) {
  proved require is_sound(start),
    can_cancel(start, leader),
    is_partly_rolled_back(start, device, leader)
  proved require writer < start.writers.size, leader_of(start, writer) == leader
  proved require writer == leader or is_rolled_back(device, leader)
  proved require keeps_log(start.memory.logs[writer], device.memory.logs[writer])
  claim never panics
  claim is_partly_rolled_back(start, device, leader), is_rolled_back(device, writer)
  claim every w in 0..device.writers.size {
    w == writer or keeps_log((old device).memory.logs[w], device.memory.logs[w])
  }

  claim before Model.store(now, _, _) { is_within_a_cancel(start, now, leader) }
  claim before Model.flush(now, _, _) { is_within_a_cancel(start, now, leader) }
  claim before Model.fence(now) { is_within_a_cancel(start, now, leader) }

  proof a_block_is_at_its_address(device.layout, device.writers[writer].spare)
  device.roll_back(writer)
  prove is_in_range(device)
  prove keeps_data(old device, device)
}

proof fn a_block_is_at_its_address(layout: Layout, block: Size) {
  require block < layout.geometry.sectors + layout.geometry.writers

  spec at = layout.blocks_at + block * layout.geometry.sector_size
  claim layout.blocks_at <= at <= layout.size - layout.geometry.sector_size
  claim (at - layout.blocks_at) / layout.geometry.sector_size == block
}

spec fn as_canceled(state: WriterState) -> WriterState {
  WriterState { ..state, stage: :canceled, leader: none }
}

fn giving_up(edit device: Modeled, leader: Size, start: Modeled) {
  proved require is_sound(start),
    is_partly_rolled_back(start, device, leader),
    device.writers[leader].leader is none
  proved require every w in 0..device.writers.size {
    if leader_of(device, w) == leader { is_rolled_back(device, w) }
  }

  claim never panics
  claim terminates
  claim is_sound(device), cancels_only_group(old device, device, leader)
  claim identical(device, Device { ..old device, writers: device.writers })

  spec followers = start.writers[leader].followers
  for at in 0..device.group_size(leader) {
    invariant device.writers.size == start.writers.size
    invariant at == 0 or device.writers[leader] == as_canceled(start.writers[leader])
    invariant every i in 0..at - 1 {
      device.writers[followers[i]] == as_canceled(start.writers[followers[i]])
    }

    invariant every w in 0..start.writers.size {
      device.writers[w] == start.writers[w]
        or (leader_of(start, w) == leader and device.writers[w] == as_canceled(start.writers[w]))
    }

    member = device.member(leader, at)
    device.writers[member].stage = :canceled
    device.writers[member].leader = none
  }

  device.disband(leader)
  prove is_in_range(device)
  prove owns_blocks_once(device)
  prove swaps_are_apart(device)
  prove logs_are_right(device)
  prove needed_things_are_saved(device)
  prove copies_are_faithful(device)
  prove commits_are_ordered(device)
}
