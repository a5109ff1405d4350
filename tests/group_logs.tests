// Recovers logs that are written by hand, which pins down how a group is stored.

import untearable { Device, SimulatedMemory, Writer }
import ./helpers { after_each_cut, all, all_contents, formatted, four, holding }
import ./helpers { owns_each_block_once, save_word }

const mark: u64 = 0x4700_0000_0000_0000

// Writer 0 leads with 70 for sector 0, and writer 1 follows with 80 for sector 1. Only the follower
// has committed.
fn with_a_followers_commit() -> SimulatedMemory {
  var memory = formatted(four).into_memory()
  memory.write(448, all(70) + all(80))  // These are blocks 4 and 5.
  memory.flush(448, 32)
  save_word(edit memory, 128, 1)
  save_word(edit memory, 152, 0)
  save_word(edit memory, 144, mark + 1)
  memory
}

test "a follower's commit counts if its leader has committed, whichever flips were saved" {
  var memory = with_a_followers_commit()
  save_word(edit memory, 80, 0)
  if each(false, true) { save_word(edit memory, 320, 4) }
  if each(false, true) { save_word(edit memory, 328, 5) }

  device = Device.recover(memory)
  expect all_contents(device) == holding([70, 80, 0, 0]) and owns_each_block_once(device)
}

test "a follower's commit is dropped if its leader hasn't committed, and stays dropped" {
  var device = Device.recover(with_a_followers_commit())
  expect all_contents(device) == holding([0, 0, 0, 0]) and device.spare_of(Writer(1)) == 5
  expect device.memory.changes_at_risk() == 0

  device.write(Writer(0), 3, all(5))
  for memory in after_each_cut(device.memory) {
    recovered = Device.recover(memory)
    expect all_contents(recovered) == holding([0, 0, 0, 5]) and owns_each_block_once(recovered)
  }
}

test "a log's leader is ignored without the mark" {
  var memory = with_a_followers_commit()
  save_word(edit memory, 144, 1)
  save_word(edit memory, 152, each(0, 1, 4, u64.max_value()))
  expect all_contents(Device.recover(memory)) == holding([0, 80, 0, 0])
}

test "a follower's log that's impossible is reported" {
  var memory = with_a_followers_commit()

  // These are its leader and its spare. The last gives it writer 2's spare.
  (at, word) = each((152, 4), (152, u64.max_value()), (144, mark + 8), (144, mark + 6))
  save_word(edit memory, at, word)
  expect Device.recover(memory) fails :damaged
}

test "one flipped bit neither makes nor hides the mark" {
  var memory = with_a_followers_commit()
  save_word(edit memory, 144, each(1, mark + 1) ^ (u64(1) << each(3..64)))
  expect Device.recover(memory) fails :damaged
}
