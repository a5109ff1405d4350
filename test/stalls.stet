// Checks that large jobs give the right answers without stalling. Each is timed against an easy way
// to do the same work, so the limit doesn't depend on the machine.

import random
import untearable { Device, Geometry, Memory, Part, SimulatedMemory, Writer }
import ../bench/ram { Ram }

// This leaves room for noise. At these sizes a stall is many times worse.
const max_slowdown = 10

fn confirm(is_true: Bool, what: Str) {
  if not is_true { panic("expected that {what}") }
}

// A busy machine can spoil a timing, so a job has several tries.
fn compare<E>(name: Str, easy: fn() -> Duration fails E, hard: fn() -> Duration fails E) fails E {
  for _ in 0..5 {
    (easy_time, hard_time) = (easy(), hard())
    Console.print("{name}: {hard_time}, against {easy_time}")
    if hard_time <= easy_time * max_slowdown + 5ms { return }
    if hard_time > 5s { break }
  }

  panic("{name} stalls")
}

fn time<E>(work: fn() fails E) -> Duration fails E {
  start = Clock.monotonic()
  work()
  Clock.monotonic() - start
}

fn confirm_sectors<M: Memory>(device: Device<M>, byte_of: fn(Int) -> u8) {
  var bytes = List.filled(device.geometry().sector_size, u8(0))
  for sector in 0..device.geometry().sectors {
    device.read(sector, edit bytes)
    expected = byte_of(sector)
    confirm(bytes.all(byte => byte == expected), "sector {sector} holds {expected}")
  }
}

// Steps the writers in turn until they're all done, and counts the steps that waited.
fn take_turns(edit device: Device<Ram>) -> Int {
  var waits = 0, is_busy = true
  while is_busy {
    is_busy = false
    for writer in 0..device.geometry().writers {
      progress = device.step_writer(Writer(writer))
      if progress == :waiting { waits += 1 }
      if progress != :done { is_busy = true }
    }
  }

  waits
}

// A group of 4,096 parts commits just after a single write does. The last sector isn't in it.
fn time_group_behind_write(single_sector: Int) -> Duration {
  (count, sevens) = (4096, [u8(7); 512])
  geometry = Geometry { sector_size: 512, sectors: count + 1, writers: count + 1 }
  var device = Device.format(Ram(geometry.memory_size()), geometry), waits = 0
  device.begin_write(Writer(0), single_sector, [u8(9); 512])
  _ = device.step_writer(Writer(0))

  parts = List.filled_by(count, at => Part { writer: Writer(at + 1), sector: at, bytes: sevens })
  elapsed = time(() => {
    device.begin_group(parts)
    waits = take_turns(edit device)
  })

  confirm(waits == 8192, "8,192 steps wait, and not {waits}")
  confirm_sectors(device, sector => if sector < count { 7 } else { 0 })
  elapsed
}

type Obstacle = reader | single_write | large_group

// Repeats a step of a group that's held up at one part. The seed chooses that part, and which
// writers and sectors everyone has.
fn time_waiting(obstacle: Obstacle, count: Size, steps: Size, seed: u64) -> Duration {
  geometry = Geometry { sector_size: 8, sectors: 2 * count, writers: 2 * count }
  var device = Device.format(Ram(geometry.memory_size()), geometry), rng = random.new(seed)
  var sectors = List.filled_by(2 * count, sector => sector)
  rng.shuffle(edit sectors)

  bytes = rng.bytes(8)
  var group = List.filled_by(2 * count, n => Part { writer: Writer(n), sector: sectors[n], bytes })
  rng.shuffle(edit group)
  var others = group.split_off(count)
  held_up = group[rng.below(count)]
  if obstacle == :reader {
    reader = device.add_reader()
    device.begin_read(reader, held_up.sector)
    device.write(held_up.writer, held_up.sector, bytes)
  } else {
    if obstacle == :single_write { others.truncate(1) }
    others[rng.below(others.size)].sector = held_up.sector
    device.begin_group(others)
    old_block = device.block_of(held_up.sector)
    while device.block_of(held_up.sector) == old_block { _ = device.step_writer(others[0].writer) }
  }

  device.begin_group(group)
  while device.step_writer(held_up.writer) == :working {}
  time(() => {
    for _ in 0..steps {
      confirm(device.step_writer(group[rng.below(count)].writer) == :waiting, "the group waits")
    }
  })
}

fn time_plain_writes(count: Size) -> Duration {
  geometry = Geometry { sector_size: 8, sectors: 64, writers: 1 }
  var device = Device.format(Ram(geometry.memory_size()), geometry)
  elapsed = time(() => {
    for n in 0..count { device.write(Writer(0), n % geometry.sectors, [u8(7); 8]) }
  })

  confirm_sectors(device, _ => 7)
  elapsed
}

fn check_waiting() {
  // Whatever a group waits for, a step that waits costs no more than a small write for each part.
  for obstacle in Obstacle.all {
    for seed in 0..3 {
      compare(
        "waiting for a {obstacle.name}, with seed {seed}",
        easy: () => time_plain_writes(16_384 * 20),
        hard: () => time_waiting(obstacle, count: 16_384, steps: 20, seed: u64(seed)),
      )
    }
  }

  for sector in [0, 2048, 4095] {
    compare(
      "a group that waits for its sector {sector}",
      easy: () => time_plain_writes(1_000_000),
      hard: () => time_group_behind_write(sector),
    )
  }
}

type Simulated = Device<SimulatedMemory>

// A device that has a writer for each sector.
fn simulated(sectors: Int, sector_size: Int) -> Simulated {
  geometry = Geometry { sector_size, sectors, writers: sectors }
  Device.format(SimulatedMemory(geometry.memory_size()), geometry)
}

// The sectors hold this byte now, and after a cut that loses all that it can.
fn confirm_saved(take device: Simulated, byte: u8) {
  confirm_sectors(device, _ => byte)
  var memory = device.into_memory()
  memory.cut_power_keeping(_ => false)
  confirm_sectors(Device.recover(memory), _ => byte)
}

type Stop = cut | crash

// Stops a device when each of its writers has taken one step.
fn stop_partway(take device: Simulated, step_size: Int, stop: Stop) -> SimulatedMemory {
  ones = List.filled(device.geometry().sector_size, u8(1))
  for n in 0..device.geometry().writers {
    device.begin_write(Writer(n), n, ones)
    _ = device.step_writer(Writer(n), step_size)
  }

  var memory = device.into_memory()
  if stop == :cut { memory.cut_power(seed: 1) }
  memory
}

// Writer 0 fills all of the sectors with 2, then with 3, and so on by turns.
fn write_passes(edit device: Simulated, passes: Int) {
  Geometry { sector_size, sectors, .. } = device.geometry()
  for pass in 0..passes {
    bytes = List.filled(sector_size, u8(2 + pass % 2))
    for sector in 0..sectors { device.write(Writer(0), sector, bytes) }
  }
}

fn time_writes_after(stop: Stop) -> Duration {
  var device = Device.recover(stop_partway(simulated(64, 4096), step_size: 4096, stop: stop))
  at_first = device.memory.changes_at_risk()
  elapsed = time(() => write_passes(edit device, 1600))
  if stop == :crash {
    confirm(at_first == 32_768, "a crash saves nothing")
    confirm(device.memory.changes_at_risk() == 32_256, "the other spares are still at risk")
  }

  confirm_saved(device, 3)
  elapsed
}

fn time_recovery_after(stop: Stop) -> Duration {
  memory = stop_partway(simulated(1024, 4096), step_size: 4096, stop: stop)
  start = Clock.monotonic()
  device = Device.recover(memory)
  elapsed = Clock.monotonic() - start
  confirm_saved(device, 0)
  elapsed
}

type Way = group_in_steps | group_at_once

// Writes 7 to every sector, each by its own writer.
fn time_filling(take device: Simulated, way: Way) -> Duration {
  Geometry { sector_size, sectors, .. } = device.geometry()
  bytes = List.filled(sector_size, u8(7))
  parts = List.filled_by(sectors, n => Part { writer: Writer(n), sector: n, bytes })
  elapsed = time(() => match way {
    :group_in_steps => {
      device.begin_group(parts)
      while device.step_writer(Writer(0), sector_size) == :working {}
    }
    :group_at_once => device.write_group(parts)
  })

  confirm(device.memory.changes_at_risk() == 0, "no change is at risk")
  confirm_saved(device, 7)
  elapsed
}

// Saves writes in the first halves of 1,024 slots, after leaving unflushed changes in some of their
// second halves. The seed chooses the sizes, the places, and whether stores or writes left those.
fn time_saving(unflushed_slots: Size, seed: u64) -> Duration {
  var rng = random.new(seed)
  half = 64 << rng.below(7)
  var memory = SimulatedMemory(1024 * 2 * half)
  (left, is_stored) = (rng.bytes(rng.between(8, half)), rng.below(2) == 0)
  for slot in 0..unflushed_slots {
    at = (2 * slot + 1) * half
    if is_stored {
      for word in 0..left.size / 8 { memory.store(at + 8 * word, 1) }
    } else {
      memory.write(at, left)
    }
  }

  (at_risk, size) = (memory.changes_at_risk(), rng.between(1, half))
  versions = List.filled_by(16, _ => rng.bytes(size))
  elapsed = time(() => {
    for n in 0..50_000 {
      at = 2 * rng.below(1024) * half
      memory.write(at, versions[n % versions.size])
      memory.flush(at, size)
      memory.fence()
    }
  })

  confirm(memory.changes_at_risk() == at_risk, "just what was flushed is saved")
  elapsed
}

fn check_simulated_memory() {
  // Saving costs about the same, whatever is unflushed elsewhere.
  for seed in 0..12 {
    compare(
      "saving among unflushed changes, with seed {seed}",
      easy: () => time_saving(unflushed_slots: 0, seed: u64(seed)),
      hard: () => time_saving(unflushed_slots: 1024, seed: u64(seed)),
    )
  }

  compare(
    "writing after a crash",
    easy: () => time_writes_after(:cut),
    hard: () => time_writes_after(:crash),
  )

  compare(
    "recovering from a crash",
    easy: () => time_recovery_after(:cut),
    hard: () => time_recovery_after(:crash),
  )

  compare(
    "a large group in one call",
    easy: () => time_filling(simulated(4096, 4096), :group_in_steps),
    hard: () => time_filling(simulated(4096, 4096), :group_at_once),
  )
}

fn main() {
  check_waiting()
  check_simulated_memory()
}
