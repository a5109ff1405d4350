part of device

// When a writer may wait, and why nobody waits forever.

// The only two reasons to wait.
spec fn is_held_up(device: Modeled, writer: Int) -> Bool {
  require 0 <= writer < device.writers.size

  state = device.writers[writer]
  (state.stage == :copy_bytes and is_pinned(device, state.spare))
    or (state.stage == :commit and is_locked(device, state.sector))
}

spec fn is_group_held_up(device: Modeled, leader: Int) -> Bool {
  any w in 0..device.writers.size { leader_of(device, w) == leader and is_held_up(device, w) }
}

// The most moves that a write can still take, apart from those that wait.
spec fn moves_left(state: WriterState) -> Int {
  match state.stage {
    :copy_bytes => 6 + state.bytes.size - state.copied
    :note_swap => 6
    :save_block => 5
    :commit => 4
    :save_commit => 3
    :flip => 2
    :save_flip => 1
    :idle | :failed | :canceled => 0
  }
}

spec fn bytes_left(state: ReaderState) -> Int {
  if state.stage == :copying { state.bytes.size - state.copied } else { 0 }
}

// The same, for all the writes and reads that are under way. Only beginning another adds to it.
spec fn work_left(device: Modeled) -> Int {
  device.writers.sum(state => moves_left(state)) + device.readers.sum(state => bytes_left(state))
}

// Until everyone has finished, there's work left, and someone whose next step won't wait.
// steps.stet and group_steps.stet claim that each such step leaves less work, so they all finish,
// in whatever order they step.
pub proof fn there_is_no_deadlock(device: Modeled) {
  require is_sound(device), not is_at_rest(device)
  claim work_left(device) > 0
  claim (any state in device.readers { state.stage == :copying })
    or any w in 0..device.writers.size {
      not is_free(device.writers[w]) and not is_group_held_up(device, leader_of(device, w))
    }

  prove every w in 0..device.writers.size {
    if is_committed(device.writers[w]) { not is_group_held_up(device, leader_of(device, w)) }
  } by {
    a_waiting_group_holds_no_sector(device, w)
  }
}

// So it makes no other writer wait.
pub proof fn a_waiting_group_holds_no_sector(device: Modeled, writer: Size) {
  require is_sound(device), writer < device.writers.size
  claim not (is_group_held_up(device, leader_of(device, writer))
    and is_committed(device.writers[writer]))
}
