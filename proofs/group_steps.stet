part of device

// `step_writer` makes one move of a writer that's alone, and one or more for a group.

// Only one group's writers have moved, and only its sectors have changed, by their flips. Each
// write that's still under way has the same bytes, sector and leader.
spec fn moves_only_group(before: Modeled, after: Modeled, leader: Int) -> Bool {
  writers = before.writers
  keeps_reads(before, after)
    and 0 <= leader < writers.size
    and (every w in 0..writers.size {
      leader_of(before, w) == leader or after.writers[w] == writers[w]
    })
    and (every w in 0..writers.size {
      if not is_free(after.writers[w]) {
        not is_free(writers[w])
          and after.writers[w].sector == writers[w].sector
          and after.writers[w].leader == writers[w].leader
          and new_bytes(after, w) == new_bytes(before, w)
      }
    })
    and every s in 0..before.memory.map.size {
      contents(after, s) == contents(before, s) or any w in 0..writers.size {
        leader_of(before, w) == leader
          and writers[leader].stage == :flip
          and writers[w].sector == s
          and after.writers[w].stage == :save_flip
      }
    }
}

// Whether `now` is what a group's step has made of the device `start` before one of its moves. The
// leader moves last.
spec fn is_partway(start: Modeled, now: Modeled, leader: Int) -> Bool {
  is_consistent(now)
    and moves_only_group(start, now, leader)
    and now.writers[leader].stage == start.writers[leader].stage
    and every w in 0..now.writers.size {
      now.writers[w].stage == start.writers[w].stage
        or (start.writers[w].leader is some(l)
          and l == leader
          and match start.writers[leader].stage {
            :commit => now.writers[w].stage is :save_commit | :flip
            :flip => now.writers[w].stage == :save_flip
            :save_flip => now.writers[w].stage == :idle
            else => false
          })
    }
}

// So a stop between two of a step's moves, or within one, leaves nothing that a stop just before
// the step couldn't.
pub proof fn stopping_partway_is_safe(start: Modeled, now: Modeled, leader: Size, memory: Model) {
  require is_sound(start), is_partway(start, now, leader), is_safe(memory, now)
  claim is_safe(memory, start)

  moves_allow_nothing_more(start, now, leader, memory)

  prove every cut: Model {
    if could_leave(memory, cut) { preserves(cut, start) }
  } by {
    // The same goes for whatever a cut makes of that memory.
    moves_allow_nothing_more(start, now, leader, cut)
  }
}

proof fn moves_allow_nothing_more(start: Modeled, now: Modeled, leader: Size, memory: Model) {
  require is_sound(start), is_partway(start, now, leader), preserves(memory, now)
  claim preserves(memory, start)
}

// The real `step_writer` has all of the next function's claims, as `write` does in
// whole_writes.stet. So it has those of `a_writers_move` or `a_groups_step` too.
pub fn a_writers_step(edit device: Modeled, writer: Size, max_bytes: StepSize) -> Progress {
  proved require is_sound(device), writer < device.writers.size
  proved require device.writers[writer].stage != :canceled  // refusals.stet has that case.
  claim same as step_on_the_model

  device.step_writer(Writer(writer), max_bytes)
}

pub fn step_on_the_model(edit device: Modeled, writer: Size, max_bytes: StepSize) -> Progress {
  proved require is_sound(device), writer < device.writers.size
  proved require device.writers[writer].stage != :canceled
  claim never panics
  claim terminates
  claim is_sound(device)
  claim succeeds and (result == :done) == (device.writers[writer].stage == :idle)
  claim succeeds
    and (result != :waiting or is_group_held_up(old device, leader_of(old device, writer)))
  claim succeeds
    and if result == :waiting or old device.writers[writer].stage == :idle {
      identical(device, old device)
    } else {
      work_left(device) < work_left(old device)
    }

  leader = device.find_leader(Writer(writer))
  if device.writers[leader].followers.is_empty() {
    return a_writers_move(edit device, writer, max_bytes)
  }

  a_groups_step(edit device, leader, max_bytes)
}

pub fn a_groups_step(edit device: Modeled, leader: Size, max_bytes: StepSize) -> Progress {
  proved require is_sound(device), leader < device.writers.size
  proved require device.writers[leader].leader is none, not is_free(device.writers[leader])
  spec stage = (old device).writers[leader].stage
  claim never panics
  claim terminates
  claim is_sound(device)

  // Only a flip changes a sector, and it changes all of every sector of its group.
  claim moves_only_group(old device, device, leader)
  claim every w, state in old device.writers {
    if leader_of(old device, w) == leader and stage == :flip {
      contents(device, state.sector) == new_bytes(old device, w)
    }
  }

  // No stage is skipped, so a group isn't done until it has been flipped and saved. Its writers are
  // all busy until then, and are freed together.
  claim succeeds and match stage {
    :save_flip => result == :done
    else => result != :done and 0 <= Int(device.writers[leader].stage) - Int(stage) <= 1
  }

  claim succeeds and every w in 0..device.writers.size {
    if leader_of(old device, w) == leader {
      if result == :done {
        device.writers[w].stage == :idle
      } else {
        not is_free(device.writers[w])
          and Int(device.writers[w].stage) >= Int((old device).writers[w].stage)
      }
    }
  }

  // It waits only when one of its writers is held up, and then does nothing. Any other step brings
  // it nearer its end.
  claim succeeds and (result != :waiting or is_group_held_up(old device, leader))
  claim succeeds
    and if result == :waiting {
      identical(device, old device)
    } else {
      work_left(device) < work_left(old device)
    }

  // It copies no more than it may.
  claim Model.write.calls.size <= 1
  claim before Model.write(_, _, bytes) { bytes.size <= max_bytes }

  // This is all that a cut or a crash in the middle can find.
  claim before a_writers_move(now, _, _) { is_partway(old device, now, leader) }
  claim never uses Model.store except [a_writers_move]
  claim never uses Model.write except [a_writers_move]
  claim never uses Model.flush except [a_writers_move]
  claim never uses Model.fence except [a_writers_move]

  if device.writers[leader].followers.get(device.writers[leader].ready) is some(follower) {
    if device.writers[follower].stage == :save_block { counting_a_follower(edit device, leader) }
    return a_writers_move(edit device, follower, max_bytes)
  }

  start = copy device
  match device.writers[leader].stage {
    :commit => {
      if device.must_wait_to_commit_group(leader) { return :waiting }
      device.check_entries(leader) catch e {
        device.give_up(leader, :failed)
        fail e
      }

      moving_followers(edit device, leader, start, :commit)
      moving_followers(edit device, leader, start, :save_commit)
    }
    :flip => moving_followers(edit device, leader, start, :flip)
    :save_flip => {
      moving_followers(edit device, leader, start, :save_flip)
      disbanding(edit device, leader, start)
    }
    else => {}
  }

  progress = a_writers_move(edit device, leader, max_bytes)
  proof if progress != :waiting { groups_stay_in_step(start, device, leader) }
  progress
}

proof fn groups_stay_in_step(start: Modeled, now: Modeled, leader: Size) {
  require is_sound(start), is_consistent(now), moves_only_group(start, now, leader)
  require start.writers[leader].leader is none

  spec before = start.writers[leader]
  spec after = now.writers[leader]

  require every w in 0..start.writers.size {
    w == leader
      or (now.writers[w].followers == start.writers[w].followers
        and now.writers[w].ready == start.writers[w].ready)
  }

  require if after.stage == :idle {
    after.followers.is_empty() and after.ready == 0 and has_followers_at(start, now, leader, :idle)
  } else {
    after.followers == before.followers
      and after.ready == before.followers.size
      and has_followers_at(start, now, leader, stage_beside(after))
  }

  claim groups_are_in_step(now)

  prove is_in_step(now, leader)
  prove every l in 0..now.writers.size { l == leader or is_in_step(now, l) }
}

spec fn keeps_lists(before: Modeled, after: Modeled) -> Bool {
  after.writers.size == before.writers.size and every w in 0..before.writers.size {
    after.writers[w].followers == before.writers[w].followers
      and after.writers[w].ready == before.writers[w].ready
  }
}

spec fn has_followers_at(start: Modeled, now: Modeled, leader: Int, stage: Stage) -> Bool {
  now.writers.size == start.writers.size and every w in 0..start.writers.size {
    if start.writers[w].leader is some(l) and l == leader { now.writers[w].stage == stage }
  }
}

spec fn stage_after(stage: Stage) -> Stage {
  match stage {
    :commit => :save_commit
    :save_commit => :flip
    :flip => :save_flip
    else => :idle
  }
}

fn moving_followers(edit device: Modeled, leader: Size, start: Modeled, stage: Stage) {
  proved require is_sound(start), is_partway(start, device, leader), keeps_lists(start, device)
  proved require has_followers_at(start, device, leader, stage)
  proved require match start.writers[leader].stage {
    :commit => stage is :commit | :save_commit and not is_group_held_up(start, leader)
    :flip | :save_flip => stage == start.writers[leader].stage
    else => false
  }

  claim never panics
  claim terminates
  claim succeeds and is_partway(start, device, leader) and keeps_lists(start, device)
  claim has_followers_at(start, device, leader, stage_after(stage))
  claim work_left(device) <= work_left(old device)
  claim before a_writers_move(now, _, _) { is_partway(start, now, leader) }
  claim Model.write never called

  spec followers = start.writers[leader].followers
  for at in 1..device.group_size(leader) {
    invariant is_partway(start, device, leader), keeps_lists(start, device)
    invariant every i in 0..followers.size {
      device.writers[followers[i]].stage == if i + 1 < at { stage_after(stage) } else { stage }
    }

    invariant work_left(device) <= work_left(old device)

    _ = a_writers_move(edit device, device.member(leader, at), line_size)
  }
}

// A leader's list is nothing to the memory.
spec fn changes_only_list(before: Modeled, after: Modeled, leader: Int) -> Bool {
  identical(after.memory, before.memory)
    and identical(after.layout, before.layout)
    and after.readers == before.readers
    and after.writers.size == before.writers.size
    and every w in 0..before.writers.size {
      (a, b) = (after.writers[w], before.writers[w])
      if w == leader {
        a == WriterState { ..b, followers: a.followers, ready: a.ready }
      } else {
        a == b
      }
    }
}

fn counting_a_follower(edit device: Modeled, leader: Size) {
  proved require is_consistent(device), leader < device.writers.size
  proved require device.writers[leader].ready < device.writers[leader].followers.size
  claim never panics
  claim is_consistent(device), changes_only_list(old device, device, leader)
  claim device.writers[leader].ready == (old device).writers[leader].ready + 1
  claim device.writers[leader].followers == (old device).writers[leader].followers
  claim work_left(device) == work_left(old device)

  device.writers[leader].ready += 1
}

fn disbanding(edit device: Modeled, leader: Size, start: Modeled) {
  proved require is_partway(start, device, leader), start.writers[leader].leader is none
  claim never panics
  claim is_partway(start, device, leader), changes_only_list(old device, device, leader)
  claim device.writers[leader].ready == 0, device.writers[leader].followers.is_empty()
  claim work_left(device) == work_left(old device)

  device.disband(leader)
}
