// Stops a call after each of its operations, both by a power cut and with the power still on.

import random
import untearable { Device, Geometry, Memory, SimulatedMemory, Writer, is_formatted }
import ./helpers { after_each_cut, all, all_contents, formatted, owns_each_block_once, small }

const ann = Writer(0)
const bo = Writer(1)

// Keeps a copy of the memory from before each operation.
type Recorder { now: SimulatedMemory, earlier: List<SimulatedMemory> = [] }

Recorder is Memory {
  fn size(self) -> Size { @now.size() }
  fn load(self, at: Int) -> u64 { @now.load(at) }
  fn read(self, at: Int, edit into: [u8]) { @now.read(at, edit into) }

  fn store(edit self, at: Int, word: u64) {
    @earlier.push(@now)
    @now.store(at, word)
  }

  fn write(edit self, at: Int, bytes: [u8]) {
    @earlier.push(@now)
    @now.write(at, bytes)
  }

  fn flush(edit self, at: Int, size: Size) {
    @earlier.push(@now)
    @now.flush(at, size)
  }

  fn fence(edit self) {
    @earlier.push(@now)
    @now.fence()
  }
}

// Each memory that a crash or a cut could have left, at any point of the recording.
fn after_each_stop(recorder: Recorder) -> List<SimulatedMemory> {
  crashes = recorder.earlier + [recorder.now]
  Set.of(crashes + crashes.flat_map(after_each_cut)).keys()
}

// Recovers a memory, and checks that no later cut can take back the sectors that it shows.
fn lasting_contents(memory: SimulatedMemory) -> List<List<u8>> {
  device = Device.recover(memory)
  expect owns_each_block_once(device)
  for cut in after_each_cut(device.memory) {
    expect all_contents(Device.recover(cut)) == all_contents(device)
  }

  all_contents(device)
}

test "a format that's stopped leaves no device, or one that lasts" {
  recorder =
    Device.format(Recorder { now: SimulatedMemory(small.memory_size()) }, small).into_memory()
  devices = after_each_stop(recorder).filter(memory => is_formatted(memory))
  for memory in devices { expect lasting_contents(memory) == [all(0), all(0), all(0)] }

  // If the program died between storing the magic and saving it, recovery has to save it.
  expect devices.any(memory => memory.changes_at_risk() > 0)
}

test "formats that are stopped one after another never mix two devices" (seed: u64) {
  var rng = random.new(seed), memory = SimulatedMemory(1024)
  var allowed = List<(Geometry, List<List<u8>>)>()
  for _ in 0..12 {
    geometry = Geometry {
      sector_size: 8 * rng.between(1, 4),
      sectors: rng.between(1, 10),
      writers: rng.between(1, 3),
    }

    formatting = Device.format(Recorder { now: memory }, geometry)
    if formatting.memory.earlier.get(rng.below(50)) is some(stopped) {
      memory = stopped
    } else {
      memory = formatting.memory.now
      allowed.clear()
    }

    allowed.push((geometry, all_contents(formatted(geometry))))
    if rng.below(2) == 0 { memory.cut_power(rng.next()) }
    if not is_formatted(memory) or rng.below(2) == 0 { continue }

    var device = Device.recover(memory)
    expect allowed.has((device.geometry(), all_contents(device))) and owns_each_block_once(device)
    device.write(ann, 0, rng.bytes(device.geometry().sector_size))
    allowed = [(device.geometry(), all_contents(device))]
    memory = device.into_memory()
  }
}

test "a write that's stopped leaves the old sector or the new one, and that lasts" {
  var start = formatted()
  start.write(ann, 1, all(1))
  var device = Device.recover(Recorder { now: start.into_memory() })
  device.write(ann, 1, all(2))

  outcomes = Set.of(after_each_stop(device.memory).map(memory => lasting_contents(memory))).keys()
  expect outcomes.sorted() == [[all(0), all(1), all(0)], [all(0), all(2), all(0)]]
}

test "a recovery that's stopped doesn't tear the writes of two writers who crashed" {
  var device = formatted()
  steps = [each(3..=7), each(3..=7)]
  for sector, writer in [ann, bo] {
    device.begin_write(writer, sector, all(1))
    for _ in 0..steps[sector] { _ = device.step_writer(writer) }
  }

  for memory in after_each_stop(Device.recover(Recorder { now: device.into_memory() }).memory) {
    sectors = lasting_contents(memory)
    expect sectors[2] == all(0)
    for sector, taken in steps {
      // The fourth step stores the commit, and the fifth saves it.
      expect (sectors[sector] == all(0) and taken <= 4)
        or (sectors[sector] == all(1) and taken >= 4)
    }
  }
}
