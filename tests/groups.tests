import random
import untearable { Device, Error, Geometry, Part, Writer }
import ./helpers { TestDevice, after_each_cut, all, all_contents, expect_working, formatted, four }
import ./helpers { holding, mapped_blocks, owns_each_block_once, payment, run_writer, save_word }
import ./helpers { seventy, spare_blocks, steps_in_a_write, steps_to_commit, take_steps }

fn part(writer: Int, sector: Int, size: Size = 16) -> Part {
  Part { writer: Writer(writer), sector, bytes: seventy[..size] }
}

test "a group that's written in one call outlasts any cut, and later writes win over it" {
  var device = formatted(four)
  device.write_group(payment())
  expect all_contents(device) == holding([70, 80, 0, 0]) and device.memory.changes_at_risk() == 0
  for memory in after_each_cut(device.memory) {
    recovered = Device.recover(memory)
    expect all_contents(recovered) == holding([70, 80, 0, 0])
    expect recovered.block_of(0) == 4 and recovered.block_of(1) == 5
    expect spare_blocks(recovered) == [0, 1, 6, 7]
  }

  device.write(Writer(2), 1, all(9))
  device.write(Writer(0), 3, all(5))
  for memory in after_each_cut(device.memory) {
    expect all_contents(Device.recover(memory)) == holding([70, 9, 0, 5])
  }
}

test "a group's sectors change in one step, and its writers are busy until it's done" {
  var device = formatted(four), seen = List<List<List<u8>>>()
  device.write(Writer(2), 0, all(100))
  device.write(Writer(3), 1, all(50))
  device.begin_group(payment())
  stepped = Writer(each(0, 1))
  loop {
    for writer in 0..2 { expect device.write(Writer(writer), 3, all(5)) fails :busy }
    progress = device.step_writer(stepped, max_bytes: 8)
    seen.push(all_contents(device))
    expect owns_each_block_once(device)
    if progress != :working { break }
  }

  seen.dedup()
  expect seen == [holding([100, 50, 0, 0]), holding([70, 80, 0, 0])]
  expect device.memory.changes_at_risk() == 0
  for writer in 0..2 {
    expect device.step_writer(Writer(writer)) == :done
    device.write(Writer(writer), 2 + writer, all(5))
  }

  expect all_contents(device) == holding([70, 80, 5, 5])
}

test "a group's step copies no more than it's allowed, from the device's own copy" {
  var device = formatted(four), bytes = all(1), spares = [u8(0); 64], copied = 0
  device.begin_group(List.filled_by(4, n => Part { writer: Writer(n), sector: 3 - n, bytes }))
  bytes = all(2)

  max_bytes = each(1, 3, 8, 16, 17, Int.max_value())
  while device.step_writer(Writer(copied % 4), max_bytes) == :working {
    device.memory.read(448, edit spares)  // These are blocks 4 to 7.
    expect spares.count(byte => byte == 1) - copied <= max_bytes
    copied = spares.count(byte => byte == 1)
  }

  expect copied == 64 and all_contents(device) == holding([1, 1, 1, 1]) and bytes == all(2)
}

// Neither its writers nor its sectors are in order.
fn with_a_group_of_three() -> TestDevice {
  var device = formatted(four)
  device.begin_group([
    Part { writer: Writer(2), sector: 3, bytes: all(1) },
    Part { writer: Writer(0), sector: 1, bytes: all(2) },
    Part { writer: Writer(1), sector: 0, bytes: all(3) },
  ])

  device
}

test "a group of three shows in its twelfth step, and is done in its thirteenth" {
  var device = with_a_group_of_three()
  for step in 1..=13 {
    expect device.step_writer(Writer(1)) == if step < 13 { :working } else { :done }
    expect all_contents(device) == holding(if step < 12 { [0, 0, 0, 0] } else { [3, 2, 0, 1] })
  }

  expect mapped_blocks(device) == [5, 4, 2, 6] and spare_blocks(device) == [1, 0, 3, 7]
}

test "a write that waits for a committed group goes on once that's canceled" {
  var device = with_a_group_of_three()
  expect_working(edit device, Writer(1), steps: 11)
  device.begin_write(Writer(3), 1, all(9))
  expect_working(edit device, Writer(3), steps: 3)
  expect device.step_writer(Writer(3)) == :waiting

  expect device.cancel_write(Writer(1))
  expect_working(edit device, Writer(3), steps: 3)
  expect device.step_writer(Writer(3)) == :done and device.memory.changes_at_risk() == 0
  for after in [device, Device.recover(device.memory)] {
    expect all_contents(after) == holding([0, 9, 0, 0]) and spare_blocks(after) == [4, 5, 6, 1]
  }
}

test "a group of one part is a single write" {
  var grouped = formatted(four), single = formatted(four)
  grouped.begin_group([part(2, 1)])
  single.begin_write(Writer(2), 1, seventy)
  for _ in 0..7 {
    expect grouped.step_writer(Writer(2)) == single.step_writer(Writer(2)) and grouped == single
  }

  expect all_contents(grouped) == holding([0, 70, 0, 0])
}

// The payment in one call would have to wait, but a fault in a later part is reported first.
fn expect_to_wait(edit device: TestDevice) {
  before = copy device
  expect device.write_group(payment()) fails :would_wait
  expect device.write_group([part(0, 0), part(1, 1), part(3, 1)]) fails :repeated_sector
  expect device == before
}

test "a group that waits for a reader holds nobody up, and wins a sector by committing last" {
  var device = formatted(four)
  reader = device.add_reader()
  device.begin_read(reader, 2)
  device.write(Writer(each(1, 0)), 2, all(3))
  expect_to_wait(edit device)

  device.begin_group(payment())
  expect run_writer(edit device, Writer(0)) == :waiting
  expect all_contents(device) == holding([0, 0, 3, 0])
  before = copy device
  expect device.step_writer(Writer(1)) == :waiting and device == before

  device.write(Writer(2), 0, all(4))
  expect device.step_reader(reader) == :done and device.bytes_read(reader) == all(0)
  expect run_writer(edit device, Writer(0)) == :done
  expect all_contents(device) == holding([70, 80, 3, 0])
}

test "a group that waits for one sector's swap leaves its other sector free" {
  swapped = each(0, 1)
  var device = formatted(four)
  device.begin_write(Writer(2), swapped, all(3))
  take_steps(edit device, Writer(2), each(steps_to_commit..steps_in_a_write))
  expect_to_wait(edit device)

  device.begin_group(payment())
  expect run_writer(edit device, Writer(0)) == :waiting
  before = copy device
  expect device.step_writer(Writer(1)) == :waiting and device == before

  device.write(Writer(3), 1 - swapped, all(4))
  expect run_writer(edit device, Writer(2)) == :done and run_writer(edit device, Writer(1)) == :done
  expect all_contents(device) == holding([70, 80, 0, 0]) and owns_each_block_once(device)
}

fn expect_refusal(edit device: TestDevice, parts: [Part], error: Error) {
  before = copy device
  var refusals = List<Error>()
  device.begin_group(parts) catch e { refusals.push(e) }
  device.write_group(parts) catch e { refusals.push(e) }
  expect refusals == [error, error] and device == before
}

test "a faulty group is refused, and changes nothing" {
  var device = formatted(four)
  expect_refusal(edit device, [], :empty_group)
  expect_refusal(edit device, [part(0, 0), part(0, 1)], :repeated_writer)
  expect_refusal(edit device, [part(0, 0), part(0, 0)], :repeated_writer)
  expect_refusal(edit device, [part(0, 0), part(1, 0)], :repeated_sector)
  expect_refusal(edit device, [part(0, 0), part(0, 4)], :no_such_sector)
  expect_refusal(edit device, [part(0, 0), part(1, 1, size: 15)], :wrong_size)
  expect_refusal(edit device, [part(0, 0), part(each(-1, 4), 0)], :no_such_writer)

  expect all_contents(device) == holding([0, 0, 0, 0])
  device.begin_write(Writer(0), 0, all(1))
}

test "the first fault of the first faulty part is the one that's reported" {
  var memory = formatted(four).into_memory()
  save_word(edit memory, 344, 8)  // This is sector 3's entry.
  var device = Device.recover(memory)
  device.begin_write(Writer(3), 2, all(1))

  expect_refusal(edit device, [part(0, 0), part(3, 0)], :busy)
  expect_refusal(edit device, [part(0, 0), part(0, 3)], :damaged)
  expect_refusal(edit device, [part(0, 0), part(1, 0), part(0, 4)], :repeated_sector)
  expect_refusal(edit device, [part(0, 0), part(1, 1), part(0, 1), part(4, 2)], :repeated_writer)
}

test "two groups that cross both finish, and their sectors always agree" (seed: u64) {
  var rng = random.new(seed), device = formatted(four), is_done = [false, false]
  for number, bytes in holding([1, 2]) {
    device.begin_group([
      Part { writer: Writer(2 * number), sector: number, bytes },
      Part { writer: Writer(2 * number + 1), sector: 1 - number, bytes },
    ])
  }

  while is_done.has(false) {
    writer = rng.below(4)
    is_done[writer / 2] = device.step_writer(Writer(writer), max_bytes: 8) == :done
    for memory in after_each_cut(device.memory) {
      sectors = all_contents(Device.recover(memory))
      expect sectors[0] == sectors[1] and holding([0, 1, 2]).has(sectors[0])
    }
  }

  expect [holding([1, 1, 0, 0]), holding([2, 2, 0, 0])].has(all_contents(device))
}

test "a group can have every writer, and a cut at any step leaves all of it or none" (seed: u64) {
  var rng = random.new(seed)
  writers = rng.between(3, 24)
  var device = formatted(Geometry { sector_size: 16, sectors: writers, writers })
  var sectors = List.filled_by(writers, sector => sector)
  rng.shuffle(edit sectors)
  (before, after) = (all_contents(device), List.filled_by(writers, sector => all(u8(sector + 1))))
  device.begin_group(List.filled_by(writers, at => Part {
    writer: Writer(writers - 1 - at),
    sector: sectors[at],
    bytes: after[sectors[at]],
  }))

  while device.step_writer(Writer(rng.below(writers))) == :working {
    var memory = copy device.memory
    memory.cut_power(rng.next())
    recovered = Device.recover(memory)
    expect [all_contents(device), after].has(all_contents(recovered))
    expect [before, after].has(all_contents(device)) and owns_each_block_once(recovered)
  }

  expect all_contents(device) == after
}

test "a group of any size waits just while one of its sectors is being swapped" (seed: u64) {
  var rng = random.new(seed)
  count = rng.between(1, 40)
  var device = formatted(Geometry { sector_size: 16, sectors: 2 * count + 1, writers: count + 3 })
  var sectors = List.filled_by(2 * count + 1, sector => sector), is_held_up = false
  rng.shuffle(edit sectors)
  for other in 0..3 {
    steps = rng.between(0, steps_in_a_write)
    device.begin_write(Writer(count + other), sectors[other], all(3))
    take_steps(edit device, Writer(count + other), steps)
    if steps_to_commit <= steps < steps_in_a_write and sectors[other] < count { is_held_up = true }
  }

  var parts = List.filled_by(count, at => part(at, at)), at_once = copy device
  rng.shuffle(edit parts)
  if is_held_up {
    expect at_once.write_group(parts) fails :would_wait
    expect at_once == device
  } else {
    expect at_once.write_group(parts) succeeds
  }

  device.begin_group(parts)
  expect run_writer(edit device, Writer(0)) == if is_held_up { :waiting } else { :done }
}
