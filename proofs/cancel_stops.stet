part of device

// What a power cut or a crash can leave after a cancel, or in the middle of one.

// No stop can bring back any part of a write that was reported canceled.
pub fn stopping_after_a_cancel(edit device: Modeled, writer: Size, left: Model) -> Bool {
  proved require is_sound(device), writer < device.writers.size
  claim if succeeds and result and preserves(left, device) {
    has_not_happened(
      old device,
      recovering_from_a_stop(device, left),
      leader_of(old device, writer),
    )
  }

  cancel_on_the_model(edit device, writer)
}

// Whether a writer's log has been given its own spare back, in place of its commit.
spec fn is_taken_back(start: Modeled, now: Model, writer: Int) -> Bool {
  require is_in_range(start), has_writer(start, writer), writer < now.logs.size

  word = now.logs[writer].spare
  is_committed(start.writers[writer])
    and word.value == start.writers[writer].spare
    and word.fallback == start.memory.logs[writer].spare.value
}

// Whether `now` is what a cancel has made of a device's memory so far. It only takes back its own
// group's commits, and a follower's only once the leader's is gone for good.
spec fn is_within_a_cancel(start: Modeled, now: Model, leader: Int) -> Bool {
  memory = start.memory
  is_in_range(start)
    and can_cancel(start, leader)
    and keeps_blocks(memory, now)
    and (every s in 0..memory.map.size { keeps_word(memory.map[s], now.map[s]) })
    and every w in 0..memory.logs.size {
      keeps_note(memory.logs[w], now.logs[w])
        and (keeps_word(memory.logs[w].spare, now.logs[w].spare)
          or (leader_of(start, w) == leader
            and is_taken_back(start, now, w)
            and is_taken_back(start, now, leader)
            and (w == leader or now.logs[leader].spare.is_saved)))
    }
}

// The same device, as if a leader's commit had been stored but not yet saved. So its group may
// happen whole or not at all, and every other write is as binding as it was.
spec fn with_commit_in_doubt(device: Modeled, leader: Int) -> Modeled {
  Device {
    ..device,
    writers: List.filled_by(device.writers.size, w => {
      state = device.writers[w]
      if w == leader and state.stage == :flip {
        WriterState { ..state, stage: :save_commit }
      } else {
        state
      }
    }),
  }
}

// So `recovering_from_a_stop` and `recovering_a_group` say what a stop in the middle leaves.
pub proof fn stopping_within_a_cancel_is_safe(start: Modeled, now: Model, leader: Size) {
  require is_sound(start),
    is_within_a_cancel(start, now, leader),
    start.writers[leader].leader is none

  spec device = with_commit_in_doubt(start, leader)
  claim is_sound(device), is_safe(now, device)

  doubt_keeps_a_device_sound(start, leader)
  prove is_within_a_cancel(device, now, leader)
  a_crash_in_a_cancel_is_recoverable(device, now, leader)
  prove every cut: Model {
    if could_leave(now, cut) { preserves(cut, device) }
  } by {
    a_cut_in_a_cancel_is_recoverable(device, now, leader, cut)
  }
}

proof fn doubt_keeps_a_device_sound(device: Modeled, leader: Size) {
  require is_sound(device), has_writer(device, leader), device.writers[leader].leader is none
  claim is_sound(with_commit_in_doubt(device, leader))
}

proof fn a_crash_in_a_cancel_is_recoverable(device: Modeled, now: Model, leader: Size) {
  require is_consistent(device), is_within_a_cancel(device, now, leader)
  require device.writers[leader].stage != :flip
  claim is_recoverable(now), preserves(now, device)
}

proof fn a_cut_in_a_cancel_is_recoverable(device: Modeled, now: Model, leader: Size, cut: Model) {
  require is_consistent(device), is_within_a_cancel(device, now, leader), could_leave(now, cut)
  require device.writers[leader].stage != :flip
  claim is_recoverable(cut), preserves(cut, device)
}
