// Every pair of values that a power cut could leave in the first two words.
fn outcomes(memory: SimulatedMemory) -> List<(u64, u64)> {
  var found = List<(u64, u64)>()
  for kept in 0..1 << memory.changes_at_risk() {
    var after = copy memory
    after.cut_power_keeping(number => ((kept >> number) & 1) == 1)
    found.push_unique((after.load(0), after.load(8)))
  }

  found.sorted()
}

test "a write tears between words, in either order, but never inside one" {
  var memory = SimulatedMemory(16)
  memory.write(0, [u8(0xff); 16])
  ones = u64.max_value()
  expect outcomes(memory) == [(0, 0), (0, ones), (ones, 0), (ones, ones)]
}

test "a word may be left with any value that it has held since it was saved" {
  var memory = SimulatedMemory(16)
  memory.store(0, 1)
  memory.flush(0, 8)
  memory.store(0, 2)
  expect outcomes(memory) == [(0, 0), (1, 0), (2, 0)]
  memory.fence()
  expect outcomes(memory) == [(1, 0), (2, 0)]
}

test "a fence saves only what was flushed" {
  var memory = SimulatedMemory(16)
  memory.store(0, 1)
  memory.store(8, 2)
  memory.flush(3, 0)
  memory.flush(8, 8)
  memory.fence()
  expect outcomes(memory) == [(0, 2), (1, 2)]
}

test "nothing that's done after the power has gone survives" {
  var memory = SimulatedMemory(16)
  memory.lose_power_after(2)
  memory.store(0, 1)
  memory.flush(0, 8)
  expect memory.has_power
  memory.fence()
  memory.store(0, 3)
  memory.store(8, 2)
  memory.flush(0, 16)
  memory.fence()
  expect not memory.has_power and memory.load(0) == 3
  expect outcomes(memory) == [(0, 0), (1, 0)]

  memory.cut_power(0)
  memory.store(8, 4)
  expect memory.has_power and memory.changes_at_risk() == 1
}

test "a seeded cut keeps some words and loses others, the same ones each time" {
  var memory = SimulatedMemory(512)
  memory.write(0, [u8(1); 512])
  var twin = copy memory
  memory.cut_power(7)
  twin.cut_power(7)
  expect memory.bytes == twin.bytes and memory.bytes.has(0) and memory.bytes.has(1)
}

test "writes at any address read back, and last once they're saved" (writes: List<(u8, List<u8>)>) {
  var memory = SimulatedMemory(512), model = List.filled(512, u8(0))
  for (at, whole) in writes {
    bytes = whole.first_items(256)
    memory.write(at, bytes)
    memory.flush(at, bytes.size)
    model[Int(at)..Int(at) + bytes.size].copy_from(bytes)
  }

  memory.fence()
  memory.cut_power_keeping(_ => false)
  var seen = [u8(0); 512]
  memory.read(0, edit seen)
  expect seen[..] == model
}

test "a cut numbers the flushed changes first, and then the others as they were made" {
  var memory = SimulatedMemory(128)
  for (at, word) in [(64, 1), (0, 2), (64, 3), (8, 4)] { memory.store(at, u64(word)) }
  memory.flush(8, 8)
  expect memory.changes_at_risk() == 4

  var unfenced = copy memory
  unfenced.cut_power_keeping(number => number <= 1)
  expect [0, 8, 64].map(at => unfenced.load(at)) == [0, 4, 1]

  memory.fence()
  expect memory.changes_at_risk() == 3
  memory.cut_power_keeping(_ => false)
  expect [0, 8, 64].map(at => memory.load(at)) == [0, 4, 0]
}

test "sizes, changes and flushes all go by whole words" {
  var memory = SimulatedMemory(13)
  expect memory.size() == 16
  memory.store(0, 0)
  expect memory.changes_at_risk() == 0
  memory.write(7, [1, 2])
  expect memory.changes_at_risk() == 2

  memory.flush(15, 1)
  memory.fence()
  expect memory.changes_at_risk() == 1
  memory.cut_power_keeping(_ => false)
  expect memory.load(0) == 0 and memory.load(8) == 2
}
