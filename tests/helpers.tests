import untearable { Device, Geometry, SimulatedMemory }

pub type TestDevice = Device<SimulatedMemory>

// A sector of two words is the smallest that can tear.
pub const small = Geometry { sector_size: 16, sectors: 3, writers: 2 }

pub fn formatted(geometry: Geometry = small) -> TestDevice {
  Device.format(SimulatedMemory(geometry.memory_size()), geometry)
}

pub fn contents(device: TestDevice, sector: Int) -> List<u8> {
  var bytes = List.filled(device.geometry().sector_size, u8(0xee))
  device.read(sector, edit bytes)
  bytes
}

pub fn all_contents(device: TestDevice) -> List<List<u8>> {
  List.filled_by(device.geometry().sectors, sector => contents(device, sector))
}

// A small sector that's filled with one byte.
pub fn all(byte: u8) -> List<u8> { List.filled(small.sector_size, byte) }

pub fn save_word(edit memory: SimulatedMemory, at: Int, word: u64) {
  memory.store(at, word)
  memory.flush(at, 8)
  memory.fence()
}
