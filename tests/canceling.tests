import untearable { Device, Part, Writer }
import ./helpers { TestDevice, after_each_cut, after_each_stop, all, all_contents, contents }
import ./helpers { formatted, four, holding, owns_each_block_once, payment, run_writer }
import ./helpers { spare_blocks, steps_to_commit, write_in_steps }

// The sectors hold these bytes now. A recovery from any stop keeps them, and the writers' spares.
fn expect_to_last(device: TestDevice, bytes: [u8]) {
  for after in after_each_stop(device.memory).map(memory => Device.recover(memory)) + [device] {
    expect all_contents(after) == holding(bytes) and owns_each_block_once(after)
    expect spare_blocks(after) == spare_blocks(device)
  }
}

fn expect_canceled(edit device: TestDevice, writers: [Int]) {
  for number in writers { expect device.step_writer(Writer(number)) fails :canceled }
}

fn expect_nothing_to_cancel(edit device: TestDevice, writer: Int) {
  before = copy device
  expect not device.cancel_write(Writer(writer)) and device == before
}

test "a canceled write leaves its sector and its spare, and its writer can write again" {
  var device = formatted(four)
  device.write(Writer(0), 1, all(9))
  device.begin_write(Writer(0), 1, all(7))
  _ = device.step_writer(Writer(0), max_bytes: 8)
  expect device.cancel_write(Writer(0))
  expect contents(device, 1) == all(9)
  expect device.block_of(1) == 4 and device.spare_of(Writer(0)) == 1
  expect_canceled(edit device, [0, 0])

  write_in_steps(edit device, Writer(0), 2, all(5))
  expect_to_last(device, [0, 9, 5, 0])
}

test "a group that waits for a reader is canceled, and each writer fails until it writes again" {
  var device = formatted(four)
  reader = device.add_reader()
  device.begin_read(reader, 2)
  device.write(Writer(1), 2, all(3))
  device.begin_group(payment())
  expect run_writer(edit device, Writer(0)) == :waiting
  expect device.cancel_write(Writer(1))
  expect_canceled(edit device, [0, 1])

  device.write(Writer(0), 3, all(4))
  expect device.step_writer(Writer(0)) == :done
  expect device.write(Writer(1), 1, all(4)) fails :would_wait
  expect_canceled(edit device, [1, 1])

  expect device.step_reader(reader) == :done and device.bytes_read(reader) == all(0)
  expect_to_last(device, [0, 0, 3, 4])
}

test "the writers of a group that's canceled before its first step can change places" {
  var device = formatted(four)
  device.begin_group(payment())
  expect device.cancel_write(Writer(0))

  six = all(6)
  device.write_group([
    Part { writer: Writer(1), sector: 2, bytes: six },
    Part { writer: Writer(0), sector: 3, bytes: six },
  ])
  expect_to_last(device, [0, 0, 6, 6])
}

test "canceling a write that waits for a swap doesn't disturb that swap" {
  var device = formatted(four)
  device.begin_write(Writer(2), 0, all(1))
  for _ in 0..steps_to_commit { _ = device.step_writer(Writer(2), max_bytes: 16) }
  device.begin_write(Writer(3), 0, all(2))
  expect run_writer(edit device, Writer(3)) == :waiting
  expect device.cancel_write(Writer(3))

  for _ in 0..2 { expect device.step_writer(Writer(2)) == :working }
  expect device.step_writer(Writer(2)) == :done
  expect device.spare_of(Writer(3)) == 7
  expect_to_last(device, [1, 0, 0, 0])
}

test "a writer with nothing to do has nothing to cancel, and one that doesn't exist is refused" {
  var device = formatted(four)
  expect_nothing_to_cancel(edit device, 2)
  expect device.step_writer(Writer(2)) == :done

  write_in_steps(edit device, Writer(2), 0, all(8))
  expect_nothing_to_cancel(edit device, 2)
  expect contents(device, 0) == all(8)
  expect device.cancel_write(Writer(each(4, -1))) fails :no_such_writer
}

test "a group is canceled only once, and a recovery forgets that it was" {
  var device = formatted(four)
  device.begin_group(payment())
  _ = device.step_writer(Writer(0))
  expect device.cancel_write(Writer(0))
  for writer in 0..2 { expect_nothing_to_cancel(edit device, writer) }
  expect_canceled(edit device, [0, 1])

  for memory in after_each_cut(device.memory) {
    var recovered = Device.recover(memory)
    expect all_contents(recovered) == holding([0, 0, 0, 0])
    for writer in 0..2 { expect recovered.step_writer(Writer(writer)) == :done }
  }
}

test "a refused group leaves its writers' steps failing as canceled" {
  var device = formatted(four)
  device.begin_group(payment())
  expect device.cancel_write(Writer(1))
  expect device.begin_group(payment() + payment()) fails :repeated_writer
  expect device.write_group(payment() + payment()) fails :repeated_writer
  expect_canceled(edit device, [0, 1])
}

test "a write can be canceled at any step until it can be read, and is then one step from done" {
  (parts, named) = each((1, 0), (2, 0), (2, 1))
  var device = formatted(four)
  device.begin_group(payment()[..parts])
  while contents(device, 0) == all(0) {
    var canceled = copy device
    expect canceled.cancel_write(Writer(named)) and canceled.memory.changes_at_risk() == 0
    expect_to_last(canceled, [0, 0, 0, 0])

    // The leader's next commit mustn't revive a follower's.
    canceled.write(Writer(0), 3, all(5))
    expect_to_last(canceled, [0, 0, 0, 5])
    expect device.step_writer(Writer(0), max_bytes: 8) == :working
  }

  expect_nothing_to_cancel(edit device, named)
  expect device.step_writer(Writer(named)) == :done
  expect_to_last(device, [70, if parts == 2 { 80 } else { 0 }, 0, 0])
}
