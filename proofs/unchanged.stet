part of device

// The words that the other files use for what a call leaves alone.

// The word hasn't been stored to, though it may have been flushed or saved.
spec fn keeps_word(before: Word, after: Word) -> Bool {
  after.value == before.value
    and after.fallback == before.fallback
    and (after.is_saved or not before.is_saved)
}

spec fn keeps_note(before: LogWords, after: LogWords) -> Bool {
  keeps_word(before.sector, after.sector)
    and keeps_word(before.incoming, after.incoming)
    and keeps_word(before.leader, after.leader)
}

spec fn keeps_log(before: LogWords, after: LogWords) -> Bool {
  keeps_note(before, after) and keeps_word(before.spare, after.spare)
}

spec fn keeps_blocks(before: Model, after: Model) -> Bool {
  before.has_shape()
    and after.has_shape()
    and identical(before.layout, after.layout)
    and every b in 0..before.blocks.size {
      after.blocks[b].bytes == before.blocks[b].bytes
        and (after.blocks[b].is_saved or not before.blocks[b].is_saved)
    }
}

spec fn keeps_sectors(before: Modeled, after: Modeled, except: Int?) -> Bool {
  is_in_range(before)
    and is_in_range(after)
    and identical(before.layout, after.layout)
    and every s in 0..before.memory.map.size {
      s == except or contents(after, s) == contents(before, s)
    }
}

// Only one writer has moved, and each write that's still under way has the same bytes, sector and
// leader.
spec fn keeps_writes(before: Modeled, after: Modeled, mover: Int) -> Bool {
  is_in_range(before)
    and is_in_range(after)
    and identical(before.layout, after.layout)
    and (every w in 0..before.writers.size { w == mover or after.writers[w] == before.writers[w] })
    and every w in 0..before.writers.size {
      if not is_free(before.writers[w]) and not is_free(after.writers[w]) {
        after.writers[w].sector == before.writers[w].sector
          and after.writers[w].leader == before.writers[w].leader
          and new_bytes(after, w) == new_bytes(before, w)
      }
    }
}

// No reader has been disturbed, and no block that one is copying has changed.
spec fn keeps_reads(before: Modeled, after: Modeled) -> Bool {
  is_in_range(before)
    and is_in_range(after)
    and identical(before.layout, after.layout)
    and after.readers == before.readers
    and every r in 0..before.readers.size {
      state = before.readers[r]
      if state.stage == :copying {
        after.memory.blocks[state.block].bytes == before.memory.blocks[state.block].bytes
      }
    }
}

// No reader has been disturbed, and no writer but the parts'.
spec fn keeps_others(start: Modeled, now: Modeled, parts: [Part]) -> Bool {
  keeps_reads(start, now) and every w in 0..start.writers.size {
    (now.writers[w] == start.writers[w]
        and (is_free(start.writers[w]) or new_bytes(now, w) == new_bytes(start, w)))
      or any part in parts { Int(part.writer) == w }
  }
}
