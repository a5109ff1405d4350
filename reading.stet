part of device

type ReadStage = idle | copying | finished

// While a reader is copying, its block is pinned: a writer whose spare that has become has to wait.
type ReaderState { stage: ReadStage = :idle, block: Size = 0, bytes: List<u8>, copied: Size = 0 }

// Reads a whole sector in one step.
pub fn Device.read(self, sector: Int, edit into: [u8]) fails Error {
  if into.size != @layout.geometry.sector_size { fail :wrong_size }
  @memory.read(@layout.block_at(@block_of(sector)), edit into)
}

// Makes a reader, which can read any number of sectors in steps, one after another. Reuse it, since
// it's never removed, and each write looks at every reader.
pub fn Device.add_reader(edit self) -> Reader {
  @readers.push(ReaderState { bytes: List.filled(@layout.geometry.sector_size, u8(0)) })
  Reader(@readers.size - 1)
}

// Starts a read, which `step_reader` carries out. It gives the sector as it is now, whatever is
// written meanwhile. Finish it or cancel it, since it can hold a writer up.
pub fn Device.begin_read(edit self, reader: Reader, sector: Int) fails Error {
  number = @check_reader(reader)
  block = @block_of(sector)
  edit state = @readers[number]
  if state.stage == :copying { fail :busy }
  state.block = block
  state.copied = 0
  state.stage = :copying
}

// Takes a reader's next step, which never has to wait. Once that says `done`, further steps do
// nothing.
pub fn Device.step_reader(edit self, reader: Reader, max_bytes: StepSize = line_size) -> Progress
    fails Error {
  number = @check_reader(reader)
  edit state = @readers[number]
  if state.stage != :copying { return :done }

  end = state.copied + min(max_bytes, state.bytes.size - state.copied)
  @memory.read(@layout.block_at(state.block) + state.copied, edit state.bytes[state.copied..end])
  state.copied = end
  if end < state.bytes.size { return :working }
  state.stage = :finished
  :done
}

// The sector that a reader has finished. It's there until the reader begins another or is canceled.
pub fn Device.bytes_read(self, reader: Reader) -> [u8] fails Error {
  state = @readers[@check_reader(reader)]
  if state.stage != :finished { fail :not_read_yet }
  state.bytes
}

// Gives up a read, and lets its block be reused.
pub fn Device.cancel_read(edit self, reader: Reader) fails Error {
  number = @check_reader(reader)
  @readers[number].stage = :idle
}

fn Device.check_reader(self, reader: Reader) -> Size fails Error {
  if not 0 <= Int(reader) < @readers.size { fail :no_such_reader }
  Int(reader)
}
