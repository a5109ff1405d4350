import untearable { Device, Error, Geometry, Writer }
import ./helpers { TestDevice, all, all_contents, ann, bo, contents, formatted, four }
import ./helpers { owns_each_block_once, run_writer, save_word, steps_in_a_write, write_in_steps }

test "each write swaps the writer's spare with the sector's block" {
  var device = formatted()
  expect device.spare_of(ann) == 3 and device.spare_of(bo) == 4

  write_in_steps(edit device, ann, 1, all(7))
  expect device.block_of(1) == 3 and device.spare_of(ann) == 1

  write_in_steps(edit device, ann, 2, all(8))
  expect device.block_of(2) == 1 and device.spare_of(ann) == 2
  expect all_contents(device) == [all(0), all(7), all(8)] and device.spare_of(bo) == 4
}

test "a write that's done has nothing left for a power cut to take" {
  var device = formatted()
  write_in_steps(edit device, bo, 0, all(7))
  expect device.step_writer(bo) == :done and device.memory.changes_at_risk() == 0

  device = Device.recover(device.into_memory())
  expect contents(device, 0) == all(7) and device.spare_of(bo) == 0
}

test "a sector reads as old until its flip, in steps of any size" {
  (max_bytes, copy_steps) = each((1, 16), (3, 6), (8, 2), (16, 1), (Int.max_value(), 1))
  bytes = List.filled_by(16, i => u8(i + 1))
  var device = formatted()
  device.begin_write(ann, 0, bytes)
  steps = steps_in_a_write + copy_steps - 1
  for _ in 1..steps {
    expect contents(device, 0) == all(0)
    expect device.step_writer(ann, max_bytes) == :working and owns_each_block_once(device)
  }

  expect contents(device, 0) == bytes and device.step_writer(ann, max_bytes) == :done
}

test "two writers of one sector copy side by side, and swap in turn" {
  var device = formatted()
  device.begin_write(ann, 0, all(1))
  device.begin_write(bo, 0, all(2))
  for _ in 0..3 {
    expect device.step_writer(ann) == :working and device.step_writer(bo) == :working
  }

  for _ in 0..3 {
    expect device.step_writer(ann) == :working and device.step_writer(bo) == :waiting
  }

  expect device.step_writer(ann) == :done and contents(device, 0) == all(1)
  expect run_writer(edit device, bo) == :done and contents(device, 0) == all(2)
  expect owns_each_block_once(device)
}

test "writers of different sectors never wait" {
  var device = formatted()
  device.begin_write(ann, 0, all(1))
  device.begin_write(bo, 1, all(2))
  for _ in 0..6 {
    expect device.step_writer(ann) == :working and device.step_writer(bo) == :working
  }

  expect device.step_writer(ann) == :done and device.step_writer(bo) == :done
  expect all_contents(device) == [all(1), all(2), all(0)]
}

test "a write that's refused doesn't disturb the one under way" {
  var device = formatted()
  device.begin_write(ann, 0, all(1))
  expect device.begin_write(ann, 1, all(2)) fails :busy
  expect device.begin_write(bo, each(-1, 3), all(2)) fails :no_such_sector
  expect device.begin_write(bo, 1, all(2)[1..]) fails :wrong_size

  stranger = Writer(each(-1, 2))
  expect device.begin_write(stranger, 1, all(2)) fails :no_such_writer
  expect device.step_writer(stranger) fails :no_such_writer
  expect device.spare_of(stranger) fails :no_such_writer

  expect run_writer(edit device, ann) == :done and device.step_writer(bo) == :done
  expect all_contents(device) == [all(1), all(0), all(0)]
}

fn expect_refusal(edit device: TestDevice, writer: Writer, sector: Int, size: Size, error: Error) {
  var refusals = List<Error>()
  device.write(writer, sector, all(2)[..size]) catch e { refusals.push(e) }
  device.begin_write(writer, sector, all(2)[..size]) catch e { refusals.push(e) }
  expect refusals == [error, error]
}

test "a write is refused for its writer, then its sector, then its size, and then as busy" {
  var device = formatted(four)
  device.begin_write(ann, 0, all(1))
  expect_refusal(edit device, Writer(4), sector: 4, size: 15, error: :no_such_writer)
  expect_refusal(edit device, ann, sector: 4, size: 15, error: :no_such_sector)
  expect_refusal(edit device, ann, sector: 1, size: 15, error: :wrong_size)
  expect_refusal(edit device, ann, sector: 1, size: 16, error: :busy)
}

test "a damaged map entry fails its own sector, and the writer carries on" {
  var memory = formatted().into_memory()
  save_word(edit memory, 200, each(5, u64.max_value()))  // This is sector 1's entry.
  var device = Device.recover(memory), bytes = all(0)
  expect device.read(1, edit bytes) fails :damaged

  expect device.begin_write(ann, 1, all(1)) fails :damaged
  expect device.write(ann, 1, all(1)) fails :damaged
  write_in_steps(edit device, ann, 2, all(2))
  expect contents(device, 2) == all(2) and contents(device, 0) == all(0)
}
