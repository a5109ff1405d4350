// What the scripts in this folder share. They run by `stet test --scripts`, on the real clock,
// which the tests in tests/ don't have. Each times a large job against an easy way to do the same
// work, so the limit doesn't depend on the machine.

import untearable { Device, Memory }

// This leaves room for noise. At these sizes a stall is many times worse.
const max_slowdown = 10

pub fn confirm(is_true: Bool, what: Str) {
  if not is_true { panic("expected that {what}") }
}

// A busy machine can spoil a timing, so a job has several tries.
pub fn compare<E>(name: Str, easy: fn() -> Duration fails E, hard: fn() -> Duration fails E)
    fails E {
  for _ in 0..5 {
    (easy_time, hard_time) = (easy(), hard())
    Console.print("{name}: {hard_time}, against {easy_time}")
    if hard_time <= easy_time * max_slowdown + 5ms { return }
    if hard_time > 5s { break }
  }

  panic("{name} stalls")
}

pub fn time<E>(work: fn() fails E) -> Duration fails E {
  start = Clock.monotonic()
  work()
  Clock.monotonic() - start
}

pub fn confirm_sectors<M: Memory>(device: Device<M>, byte_of: fn(Int) -> u8) {
  var bytes = List.filled(device.geometry().sector_size, u8(0))
  for sector in 0..device.geometry().sectors {
    device.read(sector, edit bytes)
    expected = byte_of(sector)
    confirm(bytes.all(byte => byte == expected), "sector {sector} holds {expected}")
  }
}
