// These damage the map of a device that's running, which only its own module can do.

import random
import ./tests/helpers { all, ann, bo, expect_working, formatted, four, holding, payment }
import ./tests/helpers { run_writer, small, steps_in_a_write, steps_to_commit }
import ./tests/helpers { steps_to_commit_payment, take_steps, write_in_steps }

test "a write whose map entry is damaged partway is never reported done" {
  var device = formatted(Geometry { ..small, writers: 1 })
  device.begin_write(ann, 1, all(1))
  device.memory.store(device.layout.entry_at(1), 4)
  expect_working(edit device, ann, steps_to_commit - 1)
  for _ in 0..3 { expect device.step_writer(ann) fails :damaged }

  // A write that's refused doesn't make it forget that.
  expect device.write(ann, 2, [u8(2); 8]) fails :wrong_size
  expect device.step_writer(ann) fails :damaged
}

test "a writer that met a damaged map entry can still write other sectors" {
  var device = formatted(Geometry { ..small, writers: 1 })
  device.begin_write(ann, 1, all(1))
  device.memory.store(device.layout.entry_at(1), 4)
  expect_working(edit device, ann, steps_to_commit - 1)
  expect device.step_writer(ann) fails :damaged

  device.write(ann, 2, all(2))
  expect helpers.contents(device, 2) == all(2)
}

test "whenever a map entry is damaged, every writer can still write the others" (seed: u64) {
  var rng = random.new(seed)
  geometry = Geometry { sector_size: 16, sectors: rng.between(2, 4), writers: rng.between(1, 3) }
  var device = formatted(geometry)
  for number in 0..geometry.writers {
    device.begin_write(Writer(number), rng.below(geometry.sectors), rng.bytes(16))
    take_steps(edit device, Writer(number), rng.between(0, steps_in_a_write))
  }

  damaged = rng.below(geometry.sectors)
  device.memory.store(device.layout.entry_at(damaged), u64(geometry.blocks() + rng.below(3)))

  // This is enough for the writes to end one after another, each by being done or by failing.
  for _ in 0..steps_in_a_write * geometry.writers {
    for number in 0..geometry.writers {
      _ = device.step_writer(Writer(number)) catch :damaged { continue }
    }
  }

  var written = Map<Int, List<u8>>()
  for number in 0..geometry.writers {
    sector = (damaged + rng.between(1, geometry.sectors - 1)) % geometry.sectors
    bytes = rng.bytes(16)
    if rng.below(2) == 0 {
      device.write(Writer(number), sector, bytes)
    } else {
      write_in_steps(edit device, Writer(number), sector, bytes)
    }

    written[sector] = bytes
  }

  var memory = device.into_memory()
  memory.cut_power(rng.next())
  recovered = Device.recover(memory)
  for sector, bytes in written { expect helpers.contents(recovered, sector) == bytes }
}

test "a group whose commit finds a damaged map entry is given up whole" (seed: u64) {
  var device = formatted(four)
  six = all(6)
  device.begin_group(payment())

  (damaged, steps_before) = (each(1, 0), each(0, steps_to_commit_payment - 1))
  expect_working(edit device, ann, steps_before)
  device.memory.store(device.layout.entry_at(damaged), 8)
  expect_working(edit device, ann, steps_to_commit_payment - 1 - steps_before)

  for number in [1, 0, 1, 0] { expect device.step_writer(Writer(number)) fails :damaged }
  expect helpers.contents(device, 1 - damaged) == all(0)

  // One writer's next write is its own, which its saved commit decides, and the other still fails.
  var other = copy device
  other.begin_write(Writer(damaged), 2, six)
  expect_working(edit other, Writer(damaged), steps_to_commit + 1)
  expect other.step_writer(Writer(1 - damaged)) fails :damaged
  expect helpers.contents(Device.recover(other.into_memory()), 2) == six

  device.begin_group([
    Part { writer: ann, sector: 2, bytes: six },
    Part { writer: bo, sector: 3, bytes: six },
  ])
  expect run_writer(edit device, bo) == :done

  var memory = device.into_memory()
  memory.cut_power(seed)
  recovered = Device.recover(memory)
  expect [1 - damaged, 2, 3].map(sector => helpers.contents(recovered, sector))
    == holding([0, 6, 6])
}

test "a group with a damaged map entry can be canceled until it has been given up" {
  var device = formatted(four)
  device.begin_group(payment())

  device.memory.store(device.layout.entry_at(1), 8)
  expect_working(edit device, ann, steps_to_commit_payment - 1)
  var in_time = copy device
  expect in_time.cancel_write(ann)
  for number in 0..2 { expect in_time.step_writer(Writer(number)) fails :canceled }

  expect device.step_writer(ann) fails :damaged
  before = copy device
  for number in 0..2 {
    expect not device.cancel_write(Writer(number)) and device == before
  }

  for number in 0..2 { expect device.step_writer(Writer(number)) fails :damaged }
}
