part of device

// What a writer does in its next move. Each move either stores or saves, and never both. A single
// write's step is one move, and a group's may move each of its writers.
//
// A write is committed by one word, when the log names the sector's old block as the spare. So the
// new block and the rest of the log are saved before that word, and the map is changed after it.
type Stage =
  | idle
  | copy_bytes
  | note_swap
  | save_block
  | commit
  | save_commit
  | flip
  | save_flip
  | failed    // The commit found a damaged entry. The writer is free, but mustn't say `done`.
  | canceled  // The same, after `cancel_write`.

// How a write ends if it's given up.
type Failure = Stage where it is :failed | :canceled

type WriterState {
  stage: Stage = :idle,
  spare: Size,
  sector: Size = 0,
  bytes: List<u8> = [],  // This is empty until `begin_write`, so recovery needs no room for it.
  copied: Size = 0,
  outgoing: Size = 0,  // The sector's old block, from the commit on.

  // While a group is under way, its first writer is the leader and the others are its followers.
  leader: Size? = none,
  followers: List<Size> = [],
  ready: Size = 0,  // How many of the followers have saved their blocks and logs.
}

// Whether the writer has no write under way, and so can begin one.
fn WriterState.is_free(self) -> Bool { @stage is :idle | :failed | :canceled }

// Whether the writer has its sector to itself. Two writers that swapped one sector at the same time
// would both take its old block as their spare.
fn WriterState.is_swapping(self) -> Bool { @stage is :save_commit | :flip | :save_flip }

// Writes a whole sector in one call, without the copy of the bytes that `begin_write` keeps. When
// it returns, the write will outlast any power cut. It can only fail with `would_wait` if someone
// else is partway through their steps.
pub fn Device.write(edit self, writer: Writer, sector: Int, bytes: [u8]) fails Error {
  @fill_spare(writer, sector, bytes)
  loop {
    match @advance(Int(writer), line_size) {
      :working => {}
      :waiting => panic("nobody was in the way, and nobody else has moved")
      :done => return
    }
  }
}

// Begins a write that won't have to wait, and copies all of its bytes.
fn Device.fill_spare(edit self, writer: Writer, sector: Int, bytes: [u8]) fails Error {
  @check_write(writer, sector, bytes)
  if @would_write_ever_wait(writer, sector) { fail :would_wait }
  @copy_to_spare(writer, sector, bytes)
}

fn Device.copy_to_spare(edit self, writer: Writer, sector: Int, bytes: [u8]) {
  edit state = @writers[Int(writer)]
  @memory.write(@layout.block_at(state.spare), bytes)
  state.sector = sector
  state.stage = :note_swap
}

// Starts a write, which `step_writer` carries out. The device keeps its own copy of the bytes.
pub fn Device.begin_write(edit self, writer: Writer, sector: Int, bytes: [u8]) fails Error {
  @check_write(writer, sector, bytes)
  edit state = @writers[Int(writer)]
  state.bytes.clear()
  state.bytes.extend(bytes)
  state.sector = sector
  state.copied = 0
  state.stage = :copy_bytes
}

// Takes the next step of a writer, or of its whole group. Once that says `done`, the write will
// outlast any power cut, and further steps do nothing. If the commit finds a sector's map entry
// damaged, the write is given up, and each step fails until the writer begins another. So does each
// step of a write that was canceled.
pub fn Device.step_writer(edit self, writer: Writer, max_bytes: StepSize = line_size) -> Progress
    fails Error {
  leader = @find_leader(writer)
  if @writers[leader].followers.is_empty() { return @advance(Int(writer), max_bytes) }
  @step_group(leader, max_bytes)
}

// Makes one writer's next move. It's inlined, or a single write would pay for a call at each step.
inline fn Device.advance(edit self, number: Size, max_bytes: StepSize) -> Progress fails Error {
  if @must_wait_to_move(@writers[number]) { return :waiting }

  edit state = @writers[number]
  match state.stage {
    :idle => {}
    :failed => fail :damaged
    :canceled => fail :canceled
    :copy_bytes => {
      end = state.copied + min(max_bytes, state.bytes.size - state.copied)
      @memory.write(@layout.block_at(state.spare) + state.copied, state.bytes[state.copied..end])
      state.copied = end
      if end == state.bytes.size { state.stage = :note_swap }
    }
    :note_swap => {
      if state.leader is some(leader) { @memory.store(log_leader_at(number), u64(leader)) }
      @memory.store(log_sector_at(number), u64(state.sector))
      @memory.store(log_incoming_at(number), u64(state.spare))
      state.stage = :save_block
    }
    :save_block => {
      @memory.flush(@layout.block_at(state.spare), @layout.geometry.sector_size)
      save(edit @memory, log_sector_at(number), log_size)
      state.stage = :commit
    }
    :commit => {
      state.outgoing = load_entry(@memory, @layout, state.sector) catch e {
        state.stage = :failed
        fail e
      }

      mark = if state.leader is none { 0 } else { follower_mark }
      @memory.store(log_spare_at(number), u64(state.outgoing) + mark)
      state.stage = :save_commit
    }
    :save_commit => {
      save(edit @memory, log_spare_at(number), word_size)
      state.stage = :flip
    }
    :flip => {
      @memory.store(@layout.entry_at(state.sector), u64(state.spare))
      state.stage = :save_flip
    }
    :save_flip => {
      save(edit @memory, @layout.entry_at(state.sector), word_size)
      state.spare = state.outgoing
      state.leader = none
      state.stage = :idle
    }
  }

  if state.stage == :idle { :done } else { :working }
}

// The physical block that no sector is mapped to, and that belongs to this writer.
pub fn Device.spare_of(self, writer: Writer) -> Size fails Error {
  state = @writers[@check_writer(writer)]
  if state.stage == :save_flip { state.outgoing } else { state.spare }
}

fn Device.check_writer(self, writer: Writer) -> Size fails Error {
  if not 0 <= Int(writer) < @writers.size { fail :no_such_writer }
  Int(writer)
}

fn Device.check_write(self, writer: Writer, sector: Int, bytes: [u8]) fails Error {
  number = @check_writer(writer)
  _ = @block_of(sector)  // A write to a damaged entry could never finish.
  if bytes.size != @layout.geometry.sector_size { fail :wrong_size }
  if not @writers[number].is_free() { fail :busy }
}
