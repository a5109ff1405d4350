import random
import untearable { Device, Geometry, Memory, SimulatedMemory, Writer }
import ./helpers { TestDevice, after_each_cut, all, all_contents, ann, bo, contents, formatted }
import ./helpers { owns_each_block_once, save_word, steps_in_a_write, steps_to_commit, take_steps }
import ./helpers { write_in_steps }

// Ann is partway through changing sector 1 from ones to twos, in a spare that held nines.
fn partway(steps: Int) -> TestDevice {
  var device = formatted()
  write_in_steps(edit device, ann, 2, all(9))
  write_in_steps(edit device, bo, 1, all(1))
  write_in_steps(edit device, ann, 2, all(3))
  device.begin_write(ann, 1, all(2))
  take_steps(edit device, ann, steps)
  device
}

test "a cut leaves the old sector until the commit, and the new one once that's saved" {
  steps = each(0..=steps_in_a_write)
  var seen = List<List<u8>>()
  for memory in after_each_cut(partway(steps).memory) {
    device = Device.recover(memory)
    expect owns_each_block_once(device) and device.memory.changes_at_risk() == 0
    expect contents(device, 0) == all(0) and contents(device, 2) == all(3)
    seen.push_unique(contents(device, 1))
  }

  if steps < steps_to_commit {
    expect seen == [all(1)]
  } else if steps == steps_to_commit {
    expect seen == [all(1), all(2)]
  } else {
    expect seen == [all(2)]
  }
}

test "a second cut, anywhere in recovery, doesn't change the outcome" {
  operations = each(0..7)
  for memory in after_each_cut(partway(each(0..=steps_in_a_write)).memory) {
    expected = all_contents(Device.recover(memory))
    var interrupted = copy memory
    interrupted.lose_power_after(operations)
    for again in after_each_cut(Device.recover(interrupted).memory) {
      device = Device.recover(again)
      expect all_contents(device) == expected and owns_each_block_once(device)
    }
  }
}

test "what recovery shows after a mere crash of the program outlasts a later cut" {
  restarted = Device.recover(partway(each(0..=steps_in_a_write)).into_memory())
  for memory in after_each_cut(restarted.memory) {
    device = Device.recover(memory)
    expect all_contents(device) == all_contents(restarted) and owns_each_block_once(device)
  }
}

test "an old log doesn't undo a later write by someone else" {
  var device = partway(each(0..=steps_in_a_write))
  for byte in 4..8 {
    var memory = device.into_memory()
    memory.cut_power(u64(byte))
    device = Device.recover(memory)
    expect owns_each_block_once(device)
    if byte > 4 { expect contents(device, 1) == all(u8(byte - 1)) }
    write_in_steps(edit device, bo, 1, all(u8(byte)))
  }
}

test "a log that's impossible is reported" {
  var memory = formatted().into_memory()

  // These are Bo's sector, incoming block and spare. The last gives him Ann's spare.
  (at, word) = each((128, 3), (136, 5), (144, 5), (144, u64.max_value()), (144, 3))
  save_word(edit memory, at, word)
  expect Device.recover(memory) fails :damaged
}

// A memory that has only a few words, and panics if any other is touched.
type SparseMemory { size_in_bytes: Size, words: Map<Int, u64> }

SparseMemory is Memory {
  fn size(self) -> Size { @size_in_bytes }
  fn load(self, at: Int) -> u64 { @words.get(at) else panic("loaded from {at}") }

  fn store(edit self, at: Int, word: u64) {
    if not @words.has(at) { panic("stored at {at}") }
    @words[at] = word
  }

  fn read(self, _at: Int, edit _into: [u8]) { panic("read a block") }
  fn write(edit self, _at: Int, _bytes: [u8]) { panic("wrote a block") }

  fn flush(edit self, _at: Int, size: Size) {
    writers = Int(@load(24))
    if size > 64 + 64 * writers { panic("flushed {size} bytes") }
  }

  fn fence(edit self) {}
}

test "recovering 32 petabytes takes the header, two logs and two map entries" {
  sectors = 1 << 43
  geometry = Geometry { sector_size: 4096, sectors, writers: 2 }
  last = sectors - 1
  words = [
    (0, formatted().memory.load(0)),
    (8, 4096),
    (16, u64(sectors)),
    (24, 2),
    // Ann committed, but her flip was lost.
    (64, u64(last)),
    (72, u64(sectors)),
    (80, u64(last)),
    // Bo hadn't committed.
    (128, 5),
    (136, u64(sectors + 1)),
    (144, u64(sectors + 1)),
    (192 + 8 * 5, 5),
    (192 + 8 * last, u64(last)),
  ]

  device = Device.recover(SparseMemory {
    size_in_bytes: geometry.memory_size(),
    words: Map.of_pairs(words),
  })

  expect device.block_of(last) == sectors and device.spare_of(ann) == last
  expect device.block_of(5) == 5 and device.spare_of(bo) == sectors + 1
}

test "recovering sectors of a terabyte takes no room for a sector" {
  geometry = Geometry { sector_size: 1 << 40, sectors: 1, writers: 1 }
  header = [(0, formatted().memory.load(0)), (8, 1 << 40), (16, 1), (24, 1)]
  device = Device.recover(SparseMemory {
    size_in_bytes: geometry.memory_size(),
    words: Map.of_pairs(header + [(64, 0), (72, 1), (80, 1), (128, 0)]),
  })

  expect device.block_of(0) == 0 and device.spare_of(ann) == 1
}

// Any work or room that grew with either the number of sectors or their size would run out here.
test "recovering a device of any shape takes only its logs" (seed: u64) {
  var rng = random.new(seed)
  size_bits = rng.between(3, 48)
  geometry = Geometry {
    sector_size: 1 << size_bits,
    sectors: 1 << (52 - size_bits),
    writers: rng.between(1, 8),
  }

  Geometry { sector_size, sectors, writers } = geometry
  var words = Map.of_pairs([
    (0, formatted().memory.load(0)),
    (8, u64(sector_size)),
    (16, u64(sectors)),
    (24, u64(writers)),
  ])

  // Each writer committed a write to one of the last sectors, and its flip may have been lost.
  for writer in 0..writers {
    sector = sectors - 1 - writer
    words[64 + 64 * writer] = u64(sector)
    words[72 + 64 * writer] = u64(sectors + writer)
    words[80 + 64 * writer] = u64(sector)
    words[64 + 64 * writers + 8 * sector] =
      u64(if rng.below(2) == 0 { sector } else { sectors + writer })
  }

  device = Device.recover(SparseMemory { size_in_bytes: geometry.memory_size(), words })
  for writer in 0..writers {
    sector = sectors - 1 - writer
    expect device.block_of(sector) == sectors + writer and device.spare_of(Writer(writer)) == sector
  }
}
