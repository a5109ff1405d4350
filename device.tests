import random
import ./simulated { SimulatedMemory }

test "a write whose map entry is damaged partway is never reported done" {
  geometry = Geometry { sector_size: 16, sectors: 3, writers: 1 }
  var device = Device.format(SimulatedMemory(geometry.memory_size()), geometry)
  device.begin_write(Writer(0), 1, [u8(1); 16])
  device.memory.store(device.layout.entry_at(1), 4)
  for _ in 0..3 { expect device.step_writer(Writer(0)) == :working }
  for _ in 0..3 { expect device.step_writer(Writer(0)) fails :damaged }

  // A write that's refused doesn't make it forget that.
  expect device.write(Writer(0), 2, [u8(2); 8]) fails :wrong_size
  expect device.step_writer(Writer(0)) fails :damaged
}

test "a writer that met a damaged map entry can still write other sectors" {
  geometry = Geometry { sector_size: 16, sectors: 3, writers: 1 }
  var device = Device.format(SimulatedMemory(geometry.memory_size()), geometry)
  device.begin_write(Writer(0), 1, [u8(1); 16])
  device.memory.store(device.layout.entry_at(1), 4)
  for _ in 0..3 { expect device.step_writer(Writer(0)) == :working }
  expect device.step_writer(Writer(0)) fails :damaged

  var bytes = [u8(0); 16]
  device.write(Writer(0), 2, [u8(2); 16])
  device.read(2, edit bytes)
  expect bytes == [u8(2); 16]
}

test "whenever a map entry is damaged, every writer can still write the others" (seed: u64) {
  var rng = random.new(seed)
  geometry = Geometry { sector_size: 16, sectors: rng.between(2, 4), writers: rng.between(1, 3) }
  var device = Device.format(SimulatedMemory(geometry.memory_size()), geometry)
  for number in 0..geometry.writers {
    device.begin_write(Writer(number), rng.below(geometry.sectors), rng.bytes(16))
    for _ in 0..rng.below(8) { _ = device.step_writer(Writer(number)) }
  }

  damaged = rng.below(geometry.sectors)
  device.memory.store(device.layout.entry_at(damaged), u64(geometry.blocks() + rng.below(3)))

  // This is enough for the writes to end one after another, each by being done or by failing.
  for _ in 0..7 * geometry.writers {
    for number in 0..geometry.writers {
      _ = device.step_writer(Writer(number)) catch :damaged { continue }
    }
  }

  var written = Map<Int, List<u8>>()
  for number in 0..geometry.writers {
    sector = (damaged + rng.between(1, geometry.sectors - 1)) % geometry.sectors
    bytes = rng.bytes(16)
    if rng.below(2) == 0 {
      device.write(Writer(number), sector, bytes)
    } else {
      device.begin_write(Writer(number), sector, bytes)
      while device.step_writer(Writer(number)) == :working {}
    }

    written[sector] = bytes
  }

  var memory = device.into_memory(), found = [u8(0); 16]
  memory.cut_power(rng.next())
  recovered = Device.recover(memory)
  for sector, bytes in written {
    recovered.read(sector, edit found)
    expect found[..] == bytes
  }
}

fn sectors_of(device: Device<SimulatedMemory>, sectors: [Int]) -> List<List<u8>> {
  sectors.map(sector => {
    var bytes = List.filled(16, u8(0))
    device.read(sector, edit bytes)
    bytes
  })
}

test "a group whose commit finds a damaged map entry is given up whole" (seed: u64) {
  geometry = Geometry { sector_size: 16, sectors: 4, writers: 4 }
  var device = Device.format(SimulatedMemory(geometry.memory_size()), geometry)
  (zero, six) = (List.filled(16, u8(0)), List.filled(16, u8(6)))
  device.begin_group([
    Part { writer: Writer(0), sector: 0, bytes: [u8(70); 16] },
    Part { writer: Writer(1), sector: 1, bytes: [u8(80); 16] },
  ])

  (damaged, steps_before) = (each(1, 0), each(0, 6))
  for step in 0..=6 {
    if step == steps_before { device.memory.store(device.layout.entry_at(damaged), 8) }
    if step < 6 { expect device.step_writer(Writer(0)) == :working }
  }

  for number in [1, 0, 1, 0] { expect device.step_writer(Writer(number)) fails :damaged }
  expect sectors_of(device, [1 - damaged]) == [zero]

  // One writer's next write is its own, which its saved commit decides, and the other still fails.
  var other = copy device
  other.begin_write(Writer(damaged), 2, six)
  for _ in 0..5 { expect other.step_writer(Writer(damaged)) == :working }
  expect other.step_writer(Writer(1 - damaged)) fails :damaged
  expect sectors_of(Device.recover(other.into_memory()), [2]) == [six]

  device.begin_group([
    Part { writer: Writer(0), sector: 2, bytes: six },
    Part { writer: Writer(1), sector: 3, bytes: six },
  ])
  while device.step_writer(Writer(1)) == :working {}

  var memory = device.into_memory()
  memory.cut_power(seed)
  expect sectors_of(Device.recover(memory), [1 - damaged, 2, 3]) == [zero, six, six]
}

test "a group with a damaged map entry can be canceled until it has been given up" {
  geometry = Geometry { sector_size: 16, sectors: 4, writers: 4 }
  var device = Device.format(SimulatedMemory(geometry.memory_size()), geometry)
  device.begin_group([
    Part { writer: Writer(0), sector: 0, bytes: [u8(70); 16] },
    Part { writer: Writer(1), sector: 1, bytes: [u8(80); 16] },
  ])

  device.memory.store(device.layout.entry_at(1), 8)
  for _ in 0..6 { expect device.step_writer(Writer(0)) == :working }
  var in_time = copy device
  expect in_time.cancel_write(Writer(0))
  for number in 0..2 { expect in_time.step_writer(Writer(number)) fails :canceled }

  expect device.step_writer(Writer(0)) fails :damaged
  before = copy device
  for number in 0..2 {
    expect not device.cancel_write(Writer(number)) and device == before
  }

  for number in 0..2 { expect device.step_writer(Writer(number)) fails :damaged }
}
