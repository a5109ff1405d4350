part of device

// A write waits for just two things. It can't begin copying while a reader has its spare, and it
// can't commit while another write is swapping its sector. A write in steps asks about each when it
// gets there. A write in one call can't wait, so it asks about both before it begins.

// Up to this many parts, it's quicker to look at each writer for each part than to make a Set.
const few_parts = 16

// Whether one writer's next move has to wait.
fn Device.must_wait_to_move(self, state: WriterState) -> Bool {
  match state.stage {
    // No new reader can find a spare, so once it's free it stays free.
    :copy_bytes => state.copied == 0 and @is_being_read(state.spare)
    :commit => @is_being_swapped(state.sector)
    else => false
  }
}

// A group takes all of its sectors or none, so that it holds nobody up while it waits.
fn Device.must_wait_to_commit_group(self, leader: Size) -> Bool {
  followers = @writers[leader].followers
  @is_being_swapped(@writers[leader].sector)
    or @is_any_being_swapped(followers, follower => @writers[follower].sector)
}

// Whether a single write that hasn't begun would wait at any of its steps, if nobody else moved.
fn Device.would_write_ever_wait(self, writer: Writer, sector: Int) -> Bool {
  @is_being_read(@writers[Int(writer)].spare) or @is_being_swapped(sector)
}

// The same, for a group.
fn Device.would_group_ever_wait(self, parts: [Part]) -> Bool {
  parts.any(part => @is_being_read(@writers[Int(part.writer)].spare))
    or @is_any_being_swapped(parts, part => part.sector)
}

fn Device.is_being_read(self, block: Int) -> Bool {
  @readers.any(state => state.block == block and state.stage == :copying)
}

fn Device.is_being_swapped(self, sector: Int) -> Bool {
  @writers.any(state => state.sector == sector and state.is_swapping())
}

// Each step that waits asks this again, so it mustn't look at every writer for each of many parts.
fn Device.is_any_being_swapped<M, T: Any>(self, parts: [T], sector_of: pure fn(T) -> Int) -> Bool {
  if parts.size <= few_parts { return parts.any(part => @is_being_swapped(sector_of(part))) }

  swapped = @sectors_being_swapped()
  parts.any(part => swapped.has(sector_of(part)))
}

fn Device.sectors_being_swapped(self) -> Set<Int> {
  claim every state in @writers { not state.is_swapping() or result.has(state.sector) }
  claim every sector in result {
    any state in @writers { state.is_swapping() and state.sector == sector }
  }

  var sectors = Set<Int>()
  for state in @writers {
    if state.is_swapping() { sectors.add(state.sector) }
  }

  sectors
}
