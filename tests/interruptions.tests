// Stops a call after each of its operations, both by a power cut and with the power still on.

import random
import untearable { Device, Geometry, Memory, SimulatedMemory, Writer, is_formatted }
import ./helpers { after_each_cut, after_each_stop, all, all_contents, ann, bo, formatted, four }
import ./helpers { holding, owns_each_block_once, payment, save_word, small, steps_in_a_write }
import ./helpers { steps_to_commit, steps_to_commit_payment, take_steps }

// Keeps a copy of the memory from before each operation.
type Recorder { now: SimulatedMemory, earlier: List<SimulatedMemory> = [], fences: Int = 0 }

Recorder is Memory {
  fn size(self) -> Size { @now.size() }
  fn load(self, at: Int) -> u64 { @now.load(at) }
  fn read(self, at: Int, edit into: [u8]) { @now.read(at, edit into) }

  fn store(edit self, at: Int, word: u64) {
    @earlier.push(@now)
    @now.store(at, word)
  }

  fn write(edit self, at: Int, bytes: [u8]) {
    @earlier.push(@now)
    @now.write(at, bytes)
  }

  fn flush(edit self, at: Int, size: Size) {
    @earlier.push(@now)
    @now.flush(at, size)
  }

  fn fence(edit self) {
    @earlier.push(@now)
    @now.fence()
    @fences += 1
  }
}

// Each memory that a crash or a cut could have left, at any point from an operation on.
fn Recorder.stops(self, first_operation: Size = 0) -> List<SimulatedMemory> {
  points = @earlier[first_operation..] + [@now]
  Set.of(points.flat_map(after_each_stop)).keys()
}

fn recover_recording(take memory: SimulatedMemory) -> Device<Recorder> {
  Device.recover(Recorder { now: memory })
}

// Recovers a memory, and checks that no later cut can take back the sectors that it shows.
fn lasting_contents(memory: SimulatedMemory) -> List<List<u8>> {
  device = Device.recover(memory)
  expect owns_each_block_once(device)
  for cut in after_each_cut(device.memory) {
    expect all_contents(Device.recover(cut)) == all_contents(device)
  }

  all_contents(device)
}

test "a format that's stopped leaves no device, or one that lasts" {
  recorder =
    Device.format(Recorder { now: SimulatedMemory(small.memory_size()) }, small).into_memory()
  devices = recorder.stops().filter(memory => is_formatted(memory))
  for memory in devices { expect lasting_contents(memory) == [all(0), all(0), all(0)] }

  // If the program died between storing the magic and saving it, recovery has to save it.
  expect devices.any(memory => memory.changes_at_risk() > 0)
}

test "formats that are stopped one after another never mix two devices" (seed: u64) {
  var rng = random.new(seed), memory = SimulatedMemory(1024)
  var allowed = List<(Geometry, List<List<u8>>)>()
  for _ in 0..12 {
    geometry = Geometry {
      sector_size: 8 * rng.between(1, 4),
      sectors: rng.between(1, 10),
      writers: rng.between(1, 3),
    }

    formatting = Device.format(Recorder { now: memory }, geometry)
    if formatting.memory.earlier.get(rng.below(50)) is some(stopped) {
      memory = stopped
    } else {
      memory = formatting.memory.now
      allowed.clear()
    }

    allowed.push((geometry, all_contents(formatted(geometry))))
    if rng.below(2) == 0 { memory.cut_power(rng.next()) }
    if not is_formatted(memory) or rng.below(2) == 0 { continue }

    var device = Device.recover(memory)
    expect allowed.has((device.geometry(), all_contents(device))) and owns_each_block_once(device)
    device.write(ann, 0, rng.bytes(device.geometry().sector_size))
    allowed = [(device.geometry(), all_contents(device))]
    memory = device.into_memory()
  }
}

test "a write that's stopped leaves the old sector or the new one, and that lasts" {
  var start = formatted()
  start.write(ann, 1, all(1))
  var device = recover_recording(start.into_memory())
  device.write(ann, 1, all(2))

  outcomes = Set.of(device.memory.stops().map(memory => lasting_contents(memory))).keys()
  expect outcomes.sorted() == [[all(0), all(1), all(0)], [all(0), all(2), all(0)]]
}

test "a recovery that's stopped doesn't tear the writes of two writers who crashed" {
  var device = formatted()
  steps = [
    each(steps_to_commit - 1..=steps_in_a_write),
    each(steps_to_commit - 1..=steps_in_a_write),
  ]
  for sector, writer in [ann, bo] {
    device.begin_write(writer, sector, all(1))
    take_steps(edit device, writer, steps[sector])
  }

  for memory in recover_recording(device.into_memory()).memory.stops() {
    sectors = lasting_contents(memory)
    expect sectors[2] == all(0)
    for sector, taken in steps {
      // A commit that's been stored but not saved may go either way.
      expect (sectors[sector] == all(0) and taken <= steps_to_commit)
        or (sectors[sector] == all(1) and taken >= steps_to_commit)
    }
  }
}

test "a single write takes three fences, and a group takes three for each part" {
  var device = recover_recording(formatted(four).into_memory())
  at_first = device.memory.fences
  device.write_group(payment())
  expect device.memory.fences == at_first + 6
  device.write(bo, 0, all(1))
  expect device.memory.fences == at_first + 9
}

test "a cancel takes a fence for each part, or two once it has committed" {
  commit = steps_to_commit_payment
  (steps, fences) = each((0, 2), (commit - 1, 2), (commit, 4), (commit + 1, 4))
  var device = recover_recording(formatted(four).into_memory())
  device.begin_group(payment())
  take_steps(edit device, ann, steps)
  at_first = device.memory.fences
  expect device.cancel_write(ann) and device.memory.fences == at_first + fences
}

// Makes the payment on a device whose first two sectors hold 100 and 50, and whose third holds
// `third`. It's stopped after each operation, and so is each recovery from that.
fn stop_the_payment(take start: SimulatedMemory, third: u8, in_one_call: Bool) {
  (unpaid, paid) = (holding([100, 50, third, 0]), holding([70, 80, third, 0]))
  var device = recover_recording(start)

  // Once the payment has been read, no stop from then on may lose it.
  var shown_at = Int.max_value()
  if in_one_call {
    device.write_group(payment())
    shown_at = device.memory.earlier.size
  } else {
    device.begin_group(payment())
    var bytes = all(0)
    while device.step_writer(bo, max_bytes: 8) != :done {
      device.read(0, edit bytes)
      if bytes == all(70) { shown_at = min(shown_at, device.memory.earlier.size) }
    }
  }

  var outcomes = Set<List<List<u8>>>()
  for operations, crash in device.memory.earlier + [device.memory.now] {
    for stop in after_each_stop(crash) {
      for again in recover_recording(stop).memory.stops() {
        sectors = lasting_contents(again)
        expect sectors == paid or (sectors == unpaid and operations < shown_at)
        expect_next_write_to_leave(sectors, again)
        outcomes.add(sectors)
      }
    }
  }

  expect outcomes.size == 2 and shown_at <= device.memory.earlier.size
}

// Neither writer's next write revives a payment that was dropped, or undoes one that was finished.
fn expect_next_write_to_leave(sectors: [List<u8>], memory: SimulatedMemory) {
  for writer in [ann, bo] {
    var device = Device.recover(memory)
    device.write(writer, 3, all(5))
    for cut in after_each_cut(device.memory) {
      expect lasting_contents(cut) == sectors[..3] + [all(5)]
    }
  }
}

fn with_balances(take memory: SimulatedMemory) -> SimulatedMemory {
  var device = Device.recover(memory)
  device.write(Writer(2), 0, all(100))
  device.write(Writer(3), 1, all(50))
  device.into_memory()
}

test "a group that's stopped is whole or absent, even if its recovery is stopped" {
  stop_the_payment(with_balances(formatted(four).into_memory()), 0, in_one_call: each(false, true))
}

test "a cancel that's stopped leaves a write whole or absent, and absent once it has returned" {
  (parts, commit) = each((1, steps_to_commit), (2, steps_to_commit_payment))
  (unpaid, paid) = (holding([100, 50, 0, 0]), holding([70, if parts == 2 { 80 } else { 50 }, 0, 0]))
  var start = formatted(four)

  // This leaves a follower's mark in the log of the writer who leads next.
  if each(false, true) { start.write_group(payment().reversed()) }

  var device = recover_recording(with_balances(start.into_memory()))
  device.begin_group(payment()[..parts])
  take_steps(edit device, ann, each(0..=commit + 1))
  operations = device.memory.earlier.size
  expect device.cancel_write(ann)

  for stop in device.memory.stops(first_operation: operations) {
    for again in recover_recording(stop).memory.stops() {
      sectors = lasting_contents(again)
      expect sectors == paid or sectors == unpaid
      expect_next_write_to_leave(sectors, again)
    }
  }

  for stop in after_each_stop(device.memory.now) { expect lasting_contents(stop) == unpaid }
}

// The version before groups formatted a memory of 255s. It lost power once the commit of writer 1's
// write of 7 to sector 2 was saved, before its flip. These are the words that it left.
fn left_by_the_version_before_groups() -> SimulatedMemory {
  unused = u64.max_value()
  sevens: u64 = 0x0707_0707_0707_0707
  lines: List<[u64; 8]> = [
    [0x3130_5241_4554_4e55, 16, 4, 4, unused, unused, unused, unused],
    [0, 4, 4, unused, unused, unused, unused, unused],
    [2, 5, 2, unused, unused, unused, unused, unused],
    [0, 6, 6, unused, unused, unused, unused, unused],
    [0, 7, 7, unused, unused, unused, unused, unused],
    [0, 1, 2, 3, unused, unused, unused, unused],
    [0, 0, 0, 0, 0, 0, 0, 0],
    [0, 0, sevens, sevens, 0, 0, 0, 0],
  ]

  var memory = SimulatedMemory(512)
  for at in 0..512 by 8 { save_word(edit memory, at, lines[at / 64][at % 64 / 8]) }
  memory
}

test "a device from before groups opens, and takes them" {
  memory = left_by_the_version_before_groups()
  expect lasting_contents(memory) == holding([0, 0, 7, 0])
  stop_the_payment(with_balances(memory), 7, in_one_call: each(false, true))
}
