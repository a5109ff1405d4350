part of device

// The map's entries and the writers' spares, between them, name each block exactly once.
pub proof fn every_block_has_one_owner(device: Modeled, block: Size) {
  require is_sound(device), block < device.layout.geometry.sectors + device.layout.geometry.writers

  spec owners =
    device.memory.map.map(entry => Int(entry.value)) + device.writers.map(state => owned(state))
  claim owners.count_of(block) == 1

  pigeonhole_in_range(owners, b => b, 0, owners.size)
}

// `block_of` and `spare_of` report just that, and refuse only a number that's out of range.
pub proof fn a_caller_sees_the_owners(device: Modeled, number: Int) {
  require is_sound(device)
  claim if 0 <= number < device.geometry().sectors {
    device.block_of(number) == device.memory.map[number].value
  } else {
    device.block_of(number) fails :no_such_sector
  }

  claim if 0 <= number < device.geometry().writers {
    device.spare_of(Writer(number)) == owned(device.writers[number])
  } else {
    device.spare_of(Writer(number)) fails :no_such_writer
  }
}
