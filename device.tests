import ./simulated { SimulatedMemory }

test "a write whose map entry is damaged partway is never reported done" {
  geometry = Geometry { sector_size: 16, sectors: 3, writers: 1 }
  var device = Device.format(SimulatedMemory(geometry.memory_size()), geometry)
  device.begin_write(Writer(0), 1, [u8(1); 16])
  device.memory.store(device.layout.entry_at(1), 4)
  for _ in 0..3 { expect device.step_writer(Writer(0)) == :working }
  for _ in 0..3 { expect device.step_writer(Writer(0)) fails :damaged }
}

test "a writer that met a damaged map entry can still write other sectors" {
  geometry = Geometry { sector_size: 16, sectors: 3, writers: 1 }
  var device = Device.format(SimulatedMemory(geometry.memory_size()), geometry)
  device.begin_write(Writer(0), 1, [u8(1); 16])
  device.memory.store(device.layout.entry_at(1), 4)
  for _ in 0..3 { expect device.step_writer(Writer(0)) == :working }
  expect device.step_writer(Writer(0)) fails :damaged

  var bytes = [u8(0); 16]
  device.write(Writer(0), 2, [u8(2); 16])
  device.read(2, edit bytes)
  expect bytes == [u8(2); 16]
}
