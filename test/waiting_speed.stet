// Checks that a large group gives the right answers without stalling, whatever it waits for.

import random
import untearable { Device, Geometry, Part, Writer }
import ../bench/ram { Ram }
import ./timing { compare, confirm, confirm_sectors, time }

// Steps the writers in turn until they're all done, and counts the steps that waited.
fn take_turns(edit device: Device<Ram>) -> Int {
  var waits = 0, is_busy = true
  while is_busy {
    is_busy = false
    for writer in 0..device.geometry().writers {
      progress = device.step_writer(Writer(writer))
      if progress == :waiting { waits += 1 }
      if progress != :done { is_busy = true }
    }
  }

  waits
}

// A group of 4,096 parts commits just after a single write does. The last sector isn't in it.
fn time_group_behind_write(single_sector: Int) -> Duration {
  (count, sevens) = (4096, [u8(7); 512])
  geometry = Geometry { sector_size: 512, sectors: count + 1, writers: count + 1 }
  var device = Device.format(Ram(geometry.memory_size()), geometry), waits = 0
  device.begin_write(Writer(0), single_sector, [u8(9); 512])
  _ = device.step_writer(Writer(0))

  parts = List.filled_by(count, at => Part { writer: Writer(at + 1), sector: at, bytes: sevens })
  elapsed = time(() => {
    device.begin_group(parts)
    waits = take_turns(edit device)
  })

  confirm(waits == 8192, "8,192 steps wait, and not {waits}")
  confirm_sectors(device, sector => if sector < count { 7 } else { 0 })
  elapsed
}

type Obstacle = reader | single_write | large_group

// Repeats a step of a group that's held up at one part. The seed chooses that part, and which
// writers and sectors everyone has.
fn time_waiting(obstacle: Obstacle, count: Size, steps: Size, seed: u64) -> Duration {
  geometry = Geometry { sector_size: 8, sectors: 2 * count, writers: 2 * count }
  var device = Device.format(Ram(geometry.memory_size()), geometry), rng = random.new(seed)
  var sectors = List.filled_by(2 * count, sector => sector)
  rng.shuffle(edit sectors)

  bytes = rng.bytes(8)
  var group = List.filled_by(2 * count, n => Part { writer: Writer(n), sector: sectors[n], bytes })
  rng.shuffle(edit group)
  var others = group.split_off(count)
  held_up = group[rng.below(count)]
  if obstacle == :reader {
    reader = device.add_reader()
    device.begin_read(reader, held_up.sector)
    device.write(held_up.writer, held_up.sector, bytes)
  } else {
    if obstacle == :single_write { others.truncate(1) }
    others[rng.below(others.size)].sector = held_up.sector
    device.begin_group(others)
    old_block = device.block_of(held_up.sector)
    while device.block_of(held_up.sector) == old_block { _ = device.step_writer(others[0].writer) }
  }

  device.begin_group(group)
  while device.step_writer(held_up.writer) == :working {}
  time(() => {
    for _ in 0..steps {
      confirm(device.step_writer(group[rng.below(count)].writer) == :waiting, "the group waits")
    }
  })
}

fn time_plain_writes(count: Size) -> Duration {
  geometry = Geometry { sector_size: 8, sectors: 64, writers: 1 }
  var device = Device.format(Ram(geometry.memory_size()), geometry)
  elapsed = time(() => {
    for n in 0..count { device.write(Writer(0), n % geometry.sectors, [u8(7); 8]) }
  })

  confirm_sectors(device, _ => 7)
  elapsed
}

fn main() {
  // Whatever a group waits for, a step that waits costs no more than a small write for each part.
  for obstacle in Obstacle.all {
    for seed in 0..3 {
      compare(
        "waiting for a {obstacle.name}, with seed {seed}",
        easy: () => time_plain_writes(16_384 * 20),
        hard: () => time_waiting(obstacle, count: 16_384, steps: 20, seed: u64(seed)),
      )
    }
  }

  for sector in [0, 2048, 4095] {
    compare(
      "a group that waits for its sector {sector}",
      easy: () => time_plain_writes(1_000_000),
      hard: () => time_group_behind_write(sector),
    )
  }
}
