// Checks that large jobs give the right answers without stalling. Each is timed against an easy way
// to do the same work, so the limit doesn't depend on the machine.

import untearable { Device, Geometry, Memory, Part, Writer }
import ../bench/ram { Ram }

// This leaves room for noise. At these sizes a stall is a hundred times slower, or more.
const max_slowdown = 10

fn confirm(is_true: Bool, what: Str) {
  if not is_true { panic("expected that {what}") }
}

// A busy machine can spoil a timing, so a job has several tries.
fn compare<E>(name: Str, easy: fn() -> Duration fails E, hard: fn() -> Duration fails E) fails E {
  for _ in 0..5 {
    (easy_time, hard_time) = (easy(), hard())
    Console.print("{name}: {hard_time}, against {easy_time}")
    if hard_time <= easy_time * max_slowdown + 5ms { return }
    if hard_time > 5s { break }
  }

  panic("{name} stalls")
}

fn time<E>(work: fn() fails E) -> Duration fails E {
  start = Clock.monotonic()
  work()
  Clock.monotonic() - start
}

fn confirm_sectors<M: Memory>(device: Device<M>, byte_of: fn(Int) -> u8) {
  var bytes = List.filled(device.geometry().sector_size, u8(0))
  for sector in 0..device.geometry().sectors {
    device.read(sector, edit bytes)
    expected = byte_of(sector)
    confirm(bytes.all(byte => byte == expected), "sector {sector} holds {expected}")
  }
}

// Steps the writers in turn until they're all done, and counts the steps that waited.
fn take_turns(edit device: Device<Ram>) -> Int {
  var waits = 0, is_busy = true
  while is_busy {
    is_busy = false
    for writer in 0..device.geometry().writers {
      progress = device.step_writer(Writer(writer))
      if progress == :waiting { waits += 1 }
      if progress != :done { is_busy = true }
    }
  }

  waits
}

// A group of 4,096 parts commits just after a single write does. The last sector isn't in it.
fn time_group_behind_write(single_sector: Int) -> Duration {
  (count, sevens) = (4096, [u8(7); 512])
  geometry = Geometry { sector_size: 512, sectors: count + 1, writers: count + 1 }
  var device = Device.format(Ram(geometry.memory_size()), geometry), waits = 0
  device.begin_write(Writer(0), single_sector, [u8(9); 512])
  _ = device.step_writer(Writer(0))

  parts = List.filled_by(count, at => Part { writer: Writer(at + 1), sector: at, bytes: sevens })
  elapsed = time(() => {
    device.begin_group(parts)
    waits = take_turns(edit device)
  })

  confirm(waits == 8192, "8,192 steps wait, and not {waits}")
  confirm_sectors(device, sector => if sector < count { 7 } else { 0 })
  elapsed
}

fn main() {
  for sector in [2048, 4095] {
    compare(
      "a group that waits for its sector {sector}",
      easy: () => time_group_behind_write(0),
      hard: () => time_group_behind_write(sector),
    )
  }
}
