import untearable { Device, Geometry, SimulatedMemory, is_formatted }
import ./helpers { all_contents, contents, formatted, save_word, small }

fn full_of_junk(size: Size) -> SimulatedMemory {
  var memory = SimulatedMemory(size)
  for at in 0..size by 8 { save_word(edit memory, at, 0xdead_beef_dead_beef) }
  memory
}

test "a new device is all zeros, whatever the memory held, and outlasts a power cut" {
  // The map and the blocks each end partway through a page.
  geometry = Geometry { sector_size: 24, sectors: 700, writers: 3 }
  var memory = Device.format(full_of_junk(geometry.memory_size()), geometry).into_memory()
  memory.cut_power_keeping(_ => false)

  device = Device.recover(memory)
  expect device.geometry() == geometry
  for sector in 0..700 {
    expect device.block_of(sector) == sector and contents(device, sector) == List.filled(24, u8(0))
  }
}

test "a format leaves the memory beyond its device alone" {
  memory = Device.format(full_of_junk(8192), small).into_memory()
  for at in small.memory_size()..8192 by 8 { expect memory.load(at) == 0xdead_beef_dead_beef }
}

test "a power cut during a format never leaves half a device" (seed: u64) {
  earlier = Geometry { sector_size: 16, sectors: 4, writers: 1 }
  var used = formatted(earlier).into_memory()
  save_word(edit used, 192, 7)  // This is in its sector 0.
  earlier_contents = all_contents(Device.recover(used))
  geometry = Geometry { ..earlier, sector_size: 8, sectors: 2, writers: 1 }

  var operations = 0
  loop {
    var memory = copy used
    memory.lose_power_after(operations)
    memory = Device.format(memory, geometry).into_memory()
    if memory.has_power { break }
    operations += 1

    memory.cut_power(seed)
    device = Device.recover(memory) catch :not_formatted { continue }
    if device.geometry() == earlier {
      expect all_contents(device) == earlier_contents
    } else {
      expect device.geometry() == geometry
      expect all_contents(device) == List.filled(2, List.filled(8, u8(0)))
    }
  }

  expect operations > 10
}

test "a memory that can't hold the device is refused" {
  expect Device.format(SimulatedMemory(328), small) fails :too_small(336)
  expect Device.format(SimulatedMemory(336), Geometry { ..small, writers: 0 }) fails :bad_geometry
  expect Device.recover(full_of_junk(336)) fails :not_formatted
}

test "a caller can ask whether a memory is formatted" {
  expect is_formatted(formatted().memory)
  expect not is_formatted(full_of_junk(each(0, 8, 336)))
}
