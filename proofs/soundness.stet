part of device

// What's true of a device between any two steps.

spec fn is_sound(device: Modeled) -> Bool { is_consistent(device) and groups_are_in_step(device) }

// This much is also true between the moves that make up a group's step.
spec fn is_consistent(device: Modeled) -> Bool {
  is_in_range(device)
    and owns_blocks_once(device)
    and swaps_are_apart(device)
    and logs_are_right(device)
    and needed_things_are_saved(device)
    and copies_are_faithful(device)
    and commits_are_ordered(device)
}

spec fn is_in_range(device: Modeled) -> Bool {
  memory = device.memory
  size = memory.layout.geometry.sector_size
  memory.has_shape()
    and identical(device.layout, memory.layout)
    and device.writers.size == memory.logs.size
    and (every s in 0..memory.map.size { memory.map[s].value < memory.blocks.size })
    and (every w in 0..device.writers.size {
      state = device.writers[w]
      state.sector < memory.map.size
        and state.spare < memory.blocks.size
        and state.outgoing < memory.blocks.size
        and leader_of(device, w) < device.writers.size
        and (state.stage != :copy_bytes or (state.bytes.size == size and state.copied < size))
    })
    and every r in 0..device.readers.size {
      state = device.readers[r]
      state.block < memory.blocks.size
        and state.bytes.size == size
        and (state.stage != :copying or state.copied < size)
    }
}

spec fn owns_blocks_once(device: Modeled) -> Bool {
  map = device.memory.map
  writers = device.writers
  (every s in 0..map.size {
    every t in 0..map.size { s == t or map[s].value != map[t].value }
  })
    and (every w in 0..writers.size {
      every s in 0..map.size { map[s].value != owned(writers[w]) }
    })
    and every w in 0..writers.size {
      every v in 0..writers.size { w == v or owned(writers[w]) != owned(writers[v]) }
    }
}

spec fn swaps_are_apart(device: Modeled) -> Bool {
  require is_in_range(device)

  writers = device.writers
  (every w in 0..writers.size {
    state = writers[w]
    entry = device.memory.map[state.sector]
    match state.stage {
      :save_commit | :flip => entry.value == state.outgoing
      :save_flip =>
        entry.value == state.spare and (entry.is_saved or entry.fallback == u64(state.outgoing))
      else => true
    }
  })
    and every w in 0..writers.size {
      every v in 0..writers.size {
        if w != v and is_committed(writers[w]) and is_committed(writers[v]) {
          writers[w].sector != writers[v].sector
        }
      }
    }
}

spec fn is_log_right(log: LogWords, state: WriterState) -> Bool {
  is_noted = log.sector.value == state.sector
    and log.incoming.value == state.spare
    and if state.leader is some(leader) { log.leader.value == leader } else { true }
  is_uncommitted = spare_in(log) == state.spare and log.spare.is_saved
  has_commit =
    spare_in(log) == state.outgoing and is_marked(log.spare.value) == (state.leader is not none)
  match state.stage {
    :idle | :canceled | :copy_bytes | :note_swap => is_note_saved(log) and is_uncommitted
    :save_block => is_noted and is_uncommitted
    :commit => is_noted and is_note_saved(log) and is_uncommitted
    :save_commit => is_noted
      and is_note_saved(log)
      and has_commit
      and (log.spare.is_saved
        or (log.spare.fallback is some(word) and unmarked(word) == state.spare))
    :flip | :save_flip => is_noted and is_note_saved(log) and has_commit and log.spare.is_saved
    :failed => false  // Only damage gets a writer here.
  }
}

spec fn may_be_marked(word: Word) -> Bool {
  is_marked(word.value) or (not word.is_saved and word.fallback is some(value) and is_marked(value))
}

spec fn logs_are_right(device: Modeled) -> Bool {
  require is_in_range(device)

  memory = device.memory
  every w in 0..device.writers.size {
    log = memory.logs[w]
    is_log_right(log, device.writers[w])
      and stays_below(log.sector, memory.map.size)
      and stays_below(log.incoming, memory.blocks.size)
      and (not may_be_marked(log.spare) or stays_below(log.leader, memory.logs.size))
  }
}

spec fn needed_things_are_saved(device: Modeled) -> Bool {
  require is_in_range(device)

  memory = device.memory
  writers = device.writers
  (every s in 0..memory.map.size { memory.blocks[Int(memory.map[s].value)].is_saved })
    and (every w in 0..writers.size {
      if writers[w].stage is :commit | :save_commit | :flip {
        memory.blocks[writers[w].spare].is_saved
      }
    })
    and every s in 0..memory.map.size {
      memory.map[s].is_saved
        or any w in 0..writers.size { writers[w].stage == :save_flip and writers[w].sector == s }
    }
}

spec fn copies_are_faithful(device: Modeled) -> Bool {
  require is_in_range(device)

  blocks = device.memory.blocks
  writers = device.writers
  readers = device.readers
  (every w in 0..writers.size {
    state = writers[w]
    if state.stage == :copy_bytes {
      blocks[state.spare].bytes[..state.copied] == state.bytes[..state.copied]
    }
  })
    and (every r in 0..readers.size {
      state = readers[r]
      if state.stage == :copying {
        blocks[state.block].bytes[..state.copied] == state.bytes[..state.copied]
      }
    })
    and every w in 0..writers.size {
      every r in 0..readers.size {
        if writers[w].stage == :copy_bytes
            and writers[w].copied > 0
            and readers[r].stage == :copying {
          writers[w].spare != readers[r].block
        }
      }
    }
}

// A leader commits after its followers' commits are saved. They flip once its commit is saved, and
// it's the last to be freed.
spec fn commits_are_ordered(device: Modeled) -> Bool {
  require is_in_range(device)

  writers = device.writers
  every w in 0..writers.size {
    if writers[w].leader is some(l) {
      writers[l].leader is none and match writers[w].stage {
        :copy_bytes | :note_swap | :save_block | :commit =>
          is_preparing(writers[l]) or writers[l].stage == :commit
        :save_commit => writers[l].stage == :commit
        :flip => writers[l].stage is :commit | :save_commit | :flip
        :save_flip => writers[l].stage is :flip | :save_flip
        :idle | :failed | :canceled => false
      }
    }
  }
}

// Whether a writer's next move would keep that order.
spec fn has_its_turn(device: Modeled, writer: Int) -> Bool {
  require is_in_range(device), 0 <= writer < device.writers.size

  writers = device.writers
  stage = writers[writer].stage
  if writers[writer].leader is some(l) {
    stage is not :commit | :flip or writers[l].stage == stage
  } else {
    every w in 0..writers.size {
      if writers[w].leader is some(l) and l == writer {
        match stage {
          :commit => writers[w].stage == :flip
          :flip => writers[w].stage == :save_flip
          :save_flip => false
          else => true
        }
      }
    }
  }
}

// The stage that a follower that's ready is at between steps.
spec fn stage_beside(leader: WriterState) -> Stage {
  match leader.stage {
    :save_commit | :flip => :flip
    :save_flip => :save_flip
    else => :commit
  }
}

// A leader lists each of its followers once, and no two of a group have the same sector.
spec fn is_listed(device: Modeled, leader: Int) -> Bool {
  require 0 <= leader < device.writers.size

  writers = device.writers
  followers = writers[leader].followers
  (every i in 0..followers.size {
    followers[i] < writers.size
      and writers[followers[i]].leader is some(l)
      and l == leader
      and writers[followers[i]].sector != writers[leader].sector
  })
    and (every i in 0..followers.size {
      every j in 0..i { writers[followers[i]].sector != writers[followers[j]].sector }
    })
    and every w in 0..writers.size {
      if writers[w].leader is some(l) and l == leader {
        any i in 0..followers.size { followers[i] == w }
      }
    }
}

spec fn is_in_step(device: Modeled, leader: Int) -> Bool {
  require 0 <= leader < device.writers.size

  state = device.writers[leader]
  is_listed(device, leader)
    and state.ready <= state.followers.size
    and every i in 0..state.followers.size {
      follower = device.writers[state.followers[i]]
      if i < state.ready { follower.stage == stage_beside(state) } else { is_preparing(follower) }
    }
}

spec fn groups_are_in_step(device: Modeled) -> Bool {
  every l in 0..device.writers.size { is_in_step(device, l) }
}
