// A simulated memory's changes that a power cut could keep or lose. They behave as two lists: those
// that have been flushed, and the others. The others are split in two only for speed.
//
// Most changes are flushed soon, and a plain list of the recent ones is fastest for those. But each
// flush passes over all of that list, so changes that linger are moved to an indexed backlog.

import ./backlog { Backlog, Change }

// A list this short costs next to nothing to pass over.
const few_recent = 16

// A longer one moves once this many flushes in a row have passed over it, or sooner if they've
// passed over this many changes in all.
const max_passes = 64
const max_passed_over = 1 << 19

// One that's longer than this also moves before another write adds to it, since the backlog takes
// less room.
const max_recent = 1 << 16

pub type Unsaved {
  flushed: List<Change> = [],
  backlog: Backlog = Backlog(),  // These are all older than the recent ones.
  recent: List<Change> = [],
  passes: Size = 0,  // How many flushes in a row have left more than a few recent changes.
}

pub fn Unsaved.new() -> Unsaved { Unsaved {} }

pub fn Unsaved.size(self) -> Size { @flushed.size + @backlog.size + @recent.size }

pub fn Unsaved.push(edit self, change: Change) { @recent.push(change) }

// Removes all of the changes. The flushed ones come first, and each word's are oldest first.
pub fn Unsaved.take_all(edit self) -> List<Change> {
  changes = @flushed + @backlog.changes() + @recent
  @flushed.clear()
  @backlog = Backlog()
  @recent.clear()
  @passes = 0
  changes
}

// A fence has saved them, so no cut can take them back.
pub fn Unsaved.forget_flushed(edit self) { @flushed.clear() }

// Marks the changes that are in `start..end` as flushed.
pub fn Unsaved.flush(edit self, start: Int, end: Int) {
  if @backlog.size > 0 { @backlog.move_range(start, end, edit @flushed) }
  @flush_recent(start, end)
  @tune_after_flush()
}

fn Unsaved.flush_recent(edit self, start: Int, end: Int) {
  var kept = 0
  for i in 0..@recent.size {
    change = @recent[i]
    if start <= change.at < end {
      @flushed.push(change)
    } else {
      @recent[kept] = change
      kept += 1
    }
  }

  @recent.truncate(kept)
}

fn Unsaved.tune_after_flush(edit self) {
  if @recent.size <= few_recent {
    @passes = 0
    return
  }

  @passes += 1
  if @passes > max_passes or @passes * @recent.size > max_passed_over { @move_to_backlog() }
}

// This isn't part of `push`, so that one large write that's flushed next never pays for the index.
pub fn Unsaved.tune_before_write(edit self) {
  if @recent.size > max_recent { @move_to_backlog() }
}

fn Unsaved.move_to_backlog(edit self) {
  for change in @recent { @backlog.push(change) }
  @recent.clear()
  @passes = 0
}
