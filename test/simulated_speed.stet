// Checks that SimulatedMemory gives the right answers without stalling, with many changes at risk.

import random
import untearable { Device, Geometry, Part, SimulatedMemory, Writer }
import ./timing { compare, confirm, confirm_sectors, time }

type Simulated = Device<SimulatedMemory>

// A device that has a writer for each sector.
fn simulated(sectors: Int, sector_size: Int) -> Simulated {
  geometry = Geometry { sector_size, sectors, writers: sectors }
  Device.format(SimulatedMemory(geometry.memory_size()), geometry)
}

// The sectors hold this byte now, and after a cut that loses all that it can.
fn confirm_saved(take device: Simulated, byte: u8) {
  confirm_sectors(device, _ => byte)
  var memory = device.into_memory()
  memory.cut_power_keeping(_ => false)
  confirm_sectors(Device.recover(memory), _ => byte)
}

type Stop = cut | crash

// Stops a device when each of its writers has taken one step.
fn stop_partway(take device: Simulated, step_size: Int, stop: Stop) -> SimulatedMemory {
  ones = List.filled(device.geometry().sector_size, u8(1))
  for n in 0..device.geometry().writers {
    device.begin_write(Writer(n), n, ones)
    _ = device.step_writer(Writer(n), step_size)
  }

  var memory = device.into_memory()
  if stop == :cut { memory.cut_power(seed: 1) }
  memory
}

// Writer 0 fills all of the sectors with 2, then with 3, and so on by turns.
fn write_passes(edit device: Simulated, passes: Int) {
  Geometry { sector_size, sectors, .. } = device.geometry()
  for pass in 0..passes {
    bytes = List.filled(sector_size, u8(2 + pass % 2))
    for sector in 0..sectors { device.write(Writer(0), sector, bytes) }
  }
}

fn time_writes_after(stop: Stop) -> Duration {
  var device = Device.recover(stop_partway(simulated(64, 4096), step_size: 4096, stop: stop))
  at_first = device.memory.changes_at_risk()
  elapsed = time(() => write_passes(edit device, 1600))
  if stop == :crash {
    confirm(at_first == 32_768, "a crash saves nothing")
    confirm(device.memory.changes_at_risk() == 32_256, "the other spares are still at risk")
  }

  confirm_saved(device, 3)
  elapsed
}

fn time_recovery_after(stop: Stop) -> Duration {
  memory = stop_partway(simulated(1024, 4096), step_size: 4096, stop: stop)
  start = Clock.monotonic()
  device = Device.recover(memory)
  elapsed = Clock.monotonic() - start
  confirm_saved(device, 0)
  elapsed
}

type Way = group_in_steps | group_at_once

// Writes 7 to every sector, each by its own writer.
fn time_filling(take device: Simulated, way: Way) -> Duration {
  Geometry { sector_size, sectors, .. } = device.geometry()
  bytes = List.filled(sector_size, u8(7))
  parts = List.filled_by(sectors, n => Part { writer: Writer(n), sector: n, bytes })
  elapsed = time(() => match way {
    :group_in_steps => {
      device.begin_group(parts)
      while device.step_writer(Writer(0), sector_size) == :working {}
    }
    :group_at_once => device.write_group(parts)
  })

  confirm(device.memory.changes_at_risk() == 0, "no change is at risk")
  confirm_saved(device, 7)
  elapsed
}

// Saves writes in the first halves of 1,024 slots, after leaving unflushed changes in some of their
// second halves. The seed chooses the sizes, the places, and whether stores or writes left those.
fn time_saving(unflushed_slots: Size, seed: u64) -> Duration {
  var rng = random.new(seed)
  half = 64 << rng.below(7)
  var memory = SimulatedMemory(1024 * 2 * half)
  (left, is_stored) = (rng.bytes(rng.between(8, half)), rng.below(2) == 0)
  for slot in 0..unflushed_slots {
    at = (2 * slot + 1) * half
    if is_stored {
      for word in 0..left.size / 8 { memory.store(at + 8 * word, 1) }
    } else {
      memory.write(at, left)
    }
  }

  (at_risk, size) = (memory.changes_at_risk(), rng.between(1, half))
  versions = List.filled_by(16, _ => rng.bytes(size))
  elapsed = time(() => {
    for n in 0..50_000 {
      at = 2 * rng.below(1024) * half
      memory.write(at, versions[n % versions.size])
      memory.flush(at, size)
      memory.fence()
    }
  })

  confirm(memory.changes_at_risk() == at_risk, "just what was flushed is saved")
  elapsed
}

fn main() {
  // Saving costs about the same, whatever is unflushed elsewhere.
  for seed in 0..12 {
    compare(
      "saving among unflushed changes, with seed {seed}",
      easy: () => time_saving(unflushed_slots: 0, seed: u64(seed)),
      hard: () => time_saving(unflushed_slots: 1024, seed: u64(seed)),
    )
  }

  compare(
    "writing after a crash",
    easy: () => time_writes_after(:cut),
    hard: () => time_writes_after(:crash),
  )

  compare(
    "recovering from a crash",
    easy: () => time_recovery_after(:cut),
    hard: () => time_recovery_after(:crash),
  )

  compare(
    "a large group in one call",
    easy: () => time_filling(simulated(4096, 4096), :group_in_steps),
    hard: () => time_filling(simulated(4096, 4096), :group_at_once),
  )
}
