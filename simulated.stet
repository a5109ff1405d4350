// Persistent memory in RAM, whose power can be cut. It promises no more than Memory does.

pub module

import random
import ./backlog { Backlog, Change }
import ./memory { Memory, word_size }

// Most changes are flushed soon, and a plain list is fastest for those. But each flush passes over
// all of that list, so its changes go to the backlog once there are too many, or once more than a
// few have been passed over too often.
const max_recent = 1 << 16
const few_recent = 16
const max_passes = 64
const max_passed_over = 1 << 19  // This is in all, so a long list gets fewer passes.

// Of the changes to any one word, those in `flushed` came first, then the unflushed ones in
// `backlog` and `recent`, and then `doomed`.
pub type SimulatedMemory {
  bytes: List<u8>,
  flushed: List<Change> = [],
  backlog: Backlog = Backlog(),
  recent: List<Change> = [],
  passes: Size = 0,           // How many flushes in a row have left more than a few recent changes.
  doomed: List<Change> = [],  // These were made after the power had gone.
  operations_left: Size? = none,
  pub readonly has_power: Bool = true,
}

// Makes a memory of zeros, whose size is rounded up to a whole word.
pub fn SimulatedMemory.new(size: Size) -> SimulatedMemory {
  SimulatedMemory { bytes: List.filled(size.round_up(word_size), u8(0)) }
}

pub SimulatedMemory is Memory {
  fn size(self) -> Size { @bytes.size }

  fn load(self, at: Int) -> u64 { @bytes.load_le64(at) }

  fn store(edit self, at: Int, word: u64) {
    @count_operation()
    @change_word(at, word)
  }

  fn read(self, at: Int, edit into: [u8]) { into.copy_from(@bytes[at..at + into.size]) }

  fn write(edit self, at: Int, bytes: [u8]) {
    @count_operation()
    if @recent.size > max_recent { @move_to_backlog() }

    end = at + bytes.size
    for word_at in word_start(at)..end by word_size {
      if at <= word_at and word_at + word_size <= end {
        @change_word(word_at, bytes.load_le64(word_at - at))
      } else {
        var word = @bytes.load_le64(word_at).le_bytes()
        for i in max(at, word_at)..min(end, word_at + word_size) {
          word[i - word_at] = bytes[i - at]
        }

        @change_word(word_at, word.load_le64(0))
      }
    }
  }

  fn flush(edit self, at: Int, size: Size) {
    @count_operation()
    if not @has_power or size == 0 { return }

    start = word_start(at)
    if @backlog.size > 0 { @backlog.move_range(start, at + size, edit @flushed) }

    var kept = 0
    for i in 0..@recent.size {
      change = @recent[i]
      if start <= change.at < at + size {
        @flushed.push(change)
      } else {
        @recent[kept] = change
        kept += 1
      }
    }

    @recent.truncate(kept)
    @passes = if kept > few_recent { @passes + 1 } else { 0 }
    if @passes > max_passes or @passes * kept > max_passed_over { @move_to_backlog() }
  }

  fn fence(edit self) {
    @count_operation()
    if @has_power { @flushed.clear() }
  }
}

// Has the power go after this many more stores, writes, flushes and fences, which may be in the
// middle of a device's call. Later operations seem to work, but `has_power` is false, and
// `cut_power` takes them all back.
pub fn SimulatedMemory.lose_power_after(edit self, operations: Size) {
  @operations_left = operations
}

// How many changes of a word a power cut could now either keep or lose.
pub fn SimulatedMemory.changes_at_risk(self) -> Size {
  @flushed.size + @backlog.size + @recent.size
}

// Cuts the power and restores it. The seed decides which of the changes at risk survive.
pub fn SimulatedMemory.cut_power(edit self, seed: u64) {
  var rng = random.new(seed)
  @cut_power_keeping(_ => rng.below(2) == 0)
}

// The same, but asks whether to keep each change, by a number below `changes_at_risk()`.
pub fn SimulatedMemory.cut_power_keeping(edit self, keeps: fn(Int) -> Bool) {
  at_risk = @flushed + @backlog.changes() + @recent
  for change in reverse @doomed { @bytes.store_le64(change.at, change.before) }
  for change in reverse at_risk { @bytes.store_le64(change.at, change.before) }
  for number, change in at_risk {
    if keeps(number) { @bytes.store_le64(change.at, change.after) }
  }

  @flushed.clear()
  @backlog = Backlog()
  @recent.clear()
  @passes = 0
  @doomed.clear()
  @operations_left = none
  @has_power = true
}

fn SimulatedMemory.count_operation(edit self) {
  left = @operations_left else return
  if left == 0 { @has_power = false } else { @operations_left = left - 1 }
}

fn SimulatedMemory.change_word(edit self, at: Int, word: u64) {
  change = Change { at, before: @bytes.load_le64(at), after: word }
  if change.before == word { return }
  if @has_power { @recent.push(change) } else { @doomed.push(change) }
  @bytes.store_le64(at, word)
}

fn SimulatedMemory.move_to_backlog(edit self) {
  for change in @recent { @backlog.push(change) }
  @recent.clear()
  @passes = 0
}

fn word_start(at: Int) -> Int { at - at % word_size }
