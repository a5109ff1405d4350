// Compares SimulatedMemory with a slow, plain version of it.

import random
import untearable { SimulatedMemory }

// Each change is a word's address and its new value.
type PlainMemory {
  visible: List<u8>,
  saved: List<u8>,
  flushed: List<(Int, u64)> = [],
  unflushed: List<(Int, u64)> = [],
  operations_left: Int = Int.max_value(),
}

fn PlainMemory.new(bytes: [u8]) -> PlainMemory { PlainMemory { visible: bytes, saved: bytes } }

// Counts an operation, and says whether the power is still on for it.
fn PlainMemory.draw_power(edit self) -> Bool {
  @operations_left -= 1
  @operations_left >= 0
}

fn PlainMemory.write(edit self, at: Int, bytes: [u8]) {
  first = at / 8 * 8
  before = copy @visible[first..(at + bytes.size).round_up(8)]
  @visible[at..at + bytes.size].copy_from(bytes)
  if not @draw_power() { return }
  for offset in 0..before.size by 8 {
    word = @visible.load_le64(first + offset)
    if word != before.load_le64(offset) { @unflushed.push((first + offset, word)) }
  }
}

fn touches(at: Int, size: Int, word_at: Int) -> Bool {
  max(at, word_at) < min(at + size, word_at + 8)
}

fn PlainMemory.flush(edit self, at: Int, size: Int) {
  if not @draw_power() { return }
  @flushed += @unflushed.filter(change => touches(at, size, change.0))
  @unflushed.retain(change => not touches(at, size, change.0))
}

fn PlainMemory.fence(edit self) {
  if not @draw_power() { return }
  for (at, word) in @flushed.take() { @saved.store_le64(at, word) }
}

fn PlainMemory.after_cut(self, seed: u64) -> List<u8> {
  var bytes = copy @saved, rng = random.new(seed)
  for (at, word) in @flushed + @unflushed {
    if rng.below(2) == 0 { bytes.store_le64(at, word) }
  }

  bytes
}

fn bytes_of(memory: SimulatedMemory) -> List<u8> {
  var bytes = List.filled(memory.size(), u8(0))
  memory.read(0, edit bytes)
  bytes
}

// Most are short, so that changes are left unflushed for a long time.
fn random_range(edit rng: random.Rng, memory_size: Int) -> (Int, Int) {
  size = rng.between(0, if rng.below(50) == 0 { memory_size } else { 24 })
  (rng.between(0, memory_size - size), size)
}

fn compare(memory_size: Size, operations: Size, seed: u64) {
  var rng = random.new(seed), memory = SimulatedMemory(memory_size)
  var plain = PlainMemory(List.filled(memory_size, u8(0)))
  for count in 1..=operations {
    (at, size) = random_range(edit rng, memory_size)
    match rng.below(1000) {
      0..=199 => {
        (word_at, word) = (8 * rng.below(memory_size / 8), u64(rng.below(4)))
        memory.store(word_at, word)
        plain.write(word_at, word.le_bytes())
      }
      200..=499 => {
        bytes = rng.bytes(size)
        memory.write(at, bytes)
        plain.write(at, bytes)
      }
      500..=949 => {
        memory.flush(at, size)
        plain.flush(at, size)
      }
      950..=997 => {
        memory.fence()
        plain.fence()
      }
      998 if memory.has_power => {
        memory.lose_power_after(size)
        plain.operations_left = size
      }
      else => {
        memory.cut_power(seed)
        plain = PlainMemory(plain.after_cut(seed))
      }
    }

    expect memory.changes_at_risk() == plain.flushed.size + plain.unflushed.size
    expect memory.has_power == (plain.operations_left >= 0)
    if count % 20 == 0 {
      var cut = copy memory
      cut.cut_power(u64(count))
      expect bytes_of(memory) == plain.visible and bytes_of(cut) == plain.after_cut(u64(count))
    }
  }
}

test "the same changes are at risk as in a plain memory, and in the same order" (seed: u64) {
  compare(memory_size: each(136, 1024, 4104), operations: 1500, seed: seed)
}

test "a cut matches a plain memory's, after a write of a whole megabyte and then another" {
  size = (1 << 20) + 64
  var rng = random.new(1), memory = SimulatedMemory(size), plain = PlainMemory(bytes_of(memory))
  for bytes in [rng.bytes(size), rng.bytes(100)] {
    memory.write(0, bytes)
    plain.write(0, bytes)
  }

  memory.flush(50, 100)
  plain.flush(50, 100)
  memory.cut_power(2)
  expect bytes_of(memory) == plain.after_cut(2)
}

test "a simulated memory matches a plain one with tens of thousands of changes at risk" {
  set_time_limit(120s)
  compare(memory_size: 400_000, operations: 1500, seed: each(1, 2, 3))
}
