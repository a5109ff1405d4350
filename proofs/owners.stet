part of device

// The map's entries and the writers' spares, between them, name each block exactly once.
pub proof fn every_block_has_one_owner(device: Modeled, block: Size) {
  require is_sound(device), block < device.layout.geometry.sectors + device.layout.geometry.writers

  spec owners =
    device.memory.map.map(entry => Int(entry.value)) + device.writers.map(state => owned(state))
  claim owners.count_of(block) == 1

  pigeonhole_in_range(owners, b => b, 0, owners.size)
}

// `block_of` and `spare_of` report just that, and refuse only a number that's out of range.

pub fn asking_for_a_block(device: Modeled, sector: Int) -> Size {
  proved require is_sound(device)
  claim never panics
  claim if 0 <= sector < device.memory.map.size {
    succeeds and result == device.memory.map[sector].value
  } else {
    fails :no_such_sector
  }

  device.block_of(sector)
}

pub fn asking_for_a_spare(device: Modeled, writer: Int) -> Size {
  proved require is_sound(device)
  claim never panics
  claim if 0 <= writer < device.writers.size {
    succeeds and result == owned(device.writers[writer])
  } else {
    fails :no_such_writer
  }

  device.spare_of(Writer(writer))
}
