// Persistent memory in RAM, whose power can be cut. It promises no more than Memory does.

pub module

import random
import ./backlog { Change }
import ./memory { Memory, word_size }
import ./unsaved { Unsaved }

// The bytes have every change, and a power cut takes back the ones that it loses.
pub type SimulatedMemory {
  bytes: List<u8>,
  unsaved: Unsaved = Unsaved(),
  doomed: List<Change> = [],  // These were made after the power had gone.
  operations_left: Size? = none,
  pub readonly has_power: Bool = true,
}

// Makes a memory of zeros, whose size is rounded up to a whole word.
pub fn SimulatedMemory.new(size: Size) -> SimulatedMemory {
  SimulatedMemory { bytes: List.filled(size.round_up(word_size), u8(0)) }
}

pub SimulatedMemory is Memory {
  fn size(self) -> Size { @bytes.size }

  fn load(self, at: Int) -> u64 { @bytes.load_le64(at) }

  fn store(edit self, at: Int, word: u64) {
    @count_operation()
    @change_word(at, word)
  }

  fn read(self, at: Int, edit into: [u8]) { into.copy_from(@bytes[at..at + into.size]) }

  fn write(edit self, at: Int, bytes: [u8]) {
    @count_operation()
    @unsaved.tune_before_write()

    end = at + bytes.size
    for word_at in word_start(at)..end by word_size {
      word = if at <= word_at and word_at + word_size <= end {
        bytes.load_le64(word_at - at)
      } else {
        var mixed = @bytes.load_le64(word_at).le_bytes()
        for i in max(at, word_at)..min(end, word_at + word_size) {
          mixed[i - word_at] = bytes[i - at]
        }

        mixed.load_le64(0)
      }

      @change_word(word_at, word)
    }
  }

  fn flush(edit self, at: Int, size: Size) {
    @count_operation()
    if not @has_power or size == 0 { return }
    @unsaved.flush(word_start(at), at + size)
  }

  fn fence(edit self) {
    @count_operation()
    if @has_power { @unsaved.forget_flushed() }
  }
}

// Has the power go after this many more stores, writes, flushes and fences, which may be in the
// middle of a device's call. Later operations seem to work, but `has_power` is false, and
// `cut_power` takes them all back.
pub fn SimulatedMemory.lose_power_after(edit self, operations: Size) {
  @operations_left = operations
}

// How many changes of a word a power cut could now either keep or lose.
pub fn SimulatedMemory.changes_at_risk(self) -> Size { @unsaved.size() }

// Cuts the power and restores it. The seed decides which of the changes at risk survive.
pub fn SimulatedMemory.cut_power(edit self, seed: u64) {
  var rng = random.new(seed)
  @cut_power_keeping(_ => rng.below(2) == 0)
}

// The same, but asks whether to keep each change, by a number below `changes_at_risk()`.
pub fn SimulatedMemory.cut_power_keeping(edit self, keeps: fn(Int) -> Bool) {
  at_risk = @unsaved.take_all()
  for change in reverse @doomed { @bytes.store_le64(change.at, change.before) }
  for change in reverse at_risk { @bytes.store_le64(change.at, change.before) }
  for number, change in at_risk {
    if keeps(number) { @bytes.store_le64(change.at, change.after) }
  }

  @doomed.clear()
  @operations_left = none
  @has_power = true
}

fn SimulatedMemory.count_operation(edit self) {
  left = @operations_left else return
  if left == 0 { @has_power = false } else { @operations_left = left - 1 }
}

fn SimulatedMemory.change_word(edit self, at: Int, word: u64) {
  change = Change { at, before: @bytes.load_le64(at), after: word }
  if change.before == word { return }
  if @has_power { @unsaved.push(change) } else { @doomed.push(change) }
  @bytes.store_le64(at, word)
}

fn word_start(at: Size) -> Size { at - at % word_size }
