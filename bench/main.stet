// Times a device of 1 GiB on plain RAM, where saving is free, so that what's left is the table's
// own cost. The baseline is a copy that could tear.

import random
import untearable { Device, Geometry, Memory, Part, Reader, SimulatedMemory, Writer }
import ./ram { Ram }

const device_size = 1 << 30
const operations = 1_000_000

fn time<E>(name: Str, count: Int, work: fn() fails E) fails E {
  start = Clock.monotonic()
  work()
  nanoseconds = (Clock.monotonic() - start).micros() * 1000 / count
  Console.print("  {name.pad_end(24)}{nanoseconds.with_commas().pad_start(14)} ns")
}

// Every writer and as many readers take turns, and each copies a whole sector in one step.
fn take_turns<M: Memory>(edit device: Device<M>, sectors: [Int], bytes: [u8]) {
  writers = device.geometry().writers
  for _ in 0..writers { _ = device.add_reader() }

  var next = 0
  while next < sectors.size {
    for number in 0..writers {
      if next < sectors.size and device.step_writer(Writer(number), bytes.size) == :done {
        device.begin_write(Writer(number), sectors[next], bytes)
        _ = device.step_reader(Reader(number), bytes.size)
        device.begin_read(Reader(number), sectors[sectors.size - 1 - next])
        next += 1
      }
    }
  }
}

fn measure<M: Memory>(take memory: M, geometry: Geometry) {
  var rng = random.new(1)
  sectors = List.filled_by(operations, _ => rng.below(geometry.sectors))
  var bytes = rng.bytes(geometry.sector_size)
  var device = Device.format(memory, geometry)

  time("write", operations, () => {
    for sector in sectors { device.write(Writer(0), sector, bytes) }
  })

  time("a group of two", operations, () => {
    for sector in sectors {
      device.write_group([
        Part { writer: Writer(0), sector, bytes },
        Part { writer: Writer(1), sector: geometry.sectors - 1 - sector, bytes },
      ])
    }
  })

  time("read", operations, () => {
    for sector in sectors { device.read(sector, edit bytes) }
  })

  time("write and read in steps", operations, () => take_turns(edit device, sectors, bytes))

  start = Clock.monotonic()
  recovered = Device.recover(device.into_memory())
  Console.print("  recovery took {Clock.monotonic() - start}")
  recovered.read(sectors[0], edit bytes)
  if bytes.all(byte => byte == 0) { panic("a write was lost") }
}

fn main() {
  for (sector_size, writers) in [(4096, 4), (512, 4), (512, 64), (512, 1024)] {
    geometry = Geometry { sector_size, sectors: device_size / sector_size, writers }
    Console.print("Sectors of {sector_size} bytes, {writers} writers")

    var ram = Ram(geometry.memory_size()), rng = random.new(1)
    bytes = rng.bytes(sector_size)
    time("a copy that could tear", operations, () => {
      for _ in 0..operations { ram.write(rng.below(geometry.sectors) * sector_size, bytes) }
    })

    measure(ram, geometry)
  }

  geometry = Geometry { sector_size: 4096, sectors: device_size / 4096, writers: 4 }
  Console.print("The simulated memory, with sectors of 4096 bytes and 4 writers")
  measure(SimulatedMemory(geometry.memory_size()), geometry)
}
