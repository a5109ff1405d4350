import random
import ../device { Device, Part, Progress, Writer }
import ../layout { Geometry, log_incoming_at, log_leader_at, log_sector_at, log_spare_at }
import ../simulated { SimulatedMemory }
import ./flat_model { FlatModel, FlatWord }

fn may_be_anything(word: Word) -> Bool { not word.is_saved and word.fallback is none }

// Compares a word with the simulated memory, both as it is and after a power cut.
fn check_word(word: Word, at: Int, memory: SimulatedMemory, cut: SimulatedMemory) {
  expect memory.load(at) == word.value
  if may_be_anything(word) { return }
  expect cut.load(at) == word.value or (not word.is_saved and word.fallback == cut.load(at))
}

// The model of a simulated memory that has nothing left at risk.
fn model_of(memory: SimulatedMemory, layout: Layout) -> Model {
  leaders = List.filled_by(layout.geometry.writers, writer => memory.load(log_leader_at(writer)))
  var model = Model.formatted(layout, leaders)
  for writer in 0..model.logs.size {
    model.logs[writer].sector.value = memory.load(log_sector_at(writer))
    model.logs[writer].incoming.value = memory.load(log_incoming_at(writer))
    model.logs[writer].spare.value = memory.load(log_spare_at(writer))
  }

  for sector in 0..model.map.size {
    model.map[sector].value = memory.load(layout.entry_at(sector))
  }

  for block in 0..model.blocks.size {
    memory.read(layout.block_at(block), edit model.blocks[block].bytes)
  }

  model
}

fn check_model(model: Model, memory: SimulatedMemory, cut: SimulatedMemory) {
  // The proofs cover only the cuts that this allows.
  left = model_of(cut, model.layout)
  expect could_leave(model, left)

  for at in [0, 8, 16, 24] { expect model.load(at) == cut.load(at) }
  for writer, log in model.logs {
    check_word(log.sector, log_sector_at(writer), memory, cut)
    check_word(log.incoming, log_incoming_at(writer), memory, cut)
    check_word(log.spare, log_spare_at(writer), memory, cut)
    check_word(log.leader, log_leader_at(writer), memory, cut)
  }

  for sector, entry in model.map {
    check_word(entry, model.layout.entry_at(sector), memory, cut)
  }

  for number, block in model.blocks {
    var bytes = List.filled(block.bytes.size, u8(0))
    (if block.is_saved { cut } else { memory }).read(model.layout.block_at(number), edit bytes)
    expect bytes == block.bytes
  }
}

// This is none if the writer's write was canceled.
fn step<M: Memory>(edit device: Device<M>, writer: Writer, max_bytes: Int) -> Progress? {
  some(device.step_writer(writer, max_bytes)) catch :canceled { none }
}

test "the model starts as a real format does, and allows every simulated cut" (seed: u64) {
  var rng = random.new(seed)
  geometry = Geometry {
    sector_size: 8 * rng.between(1, 4),
    sectors: rng.between(1, 9),
    writers: rng.between(1, 3),
  }

  var used = SimulatedMemory(geometry.memory_size())
  leftovers = List.filled_by(geometry.writers, _ => rng.next())
  for writer, word in leftovers { used.store(log_leader_at(writer), word) }

  var modeled = Device.recover(Model.formatted(Layout(geometry), leftovers))
  var simulated = Device.format(used, geometry)
  has_cancels = each(false, true)
  for _ in 0..100 {
    var cut = copy simulated.memory
    cut.cut_power(rng.next())
    check_model(modeled.memory, simulated.memory, cut)

    // A device never stores a word twice without saving it.
    expect not modeled.memory.map.any(may_be_anything)
    for log in modeled.memory.logs {
      expect not [log.sector, log.incoming, log.spare, log.leader].any(may_be_anything)
    }

    writer = Writer(rng.below(geometry.writers))
    max_bytes = rng.between(1, 32)
    if has_cancels and rng.below(8) == 0 {
      expect modeled.cancel_write(writer) == simulated.cancel_write(writer)
      continue
    }

    progress = step(edit simulated, writer, max_bytes)
    expect step(edit modeled, writer, max_bytes) == progress
    if progress is none | some(:done) {
      sector = rng.below(geometry.sectors)
      bytes = rng.bytes(geometry.sector_size)
      other = Part { writer: Writer(rng.below(geometry.writers)), sector: 0, bytes }
      parts = [Part { writer, sector, bytes }, other]
      simulated.begin_group(parts) catch _ { simulated.begin_write(writer, sector, bytes) }
      modeled.begin_group(parts) catch _ { modeled.begin_write(writer, sector, bytes) }
    }
  }
}

// The test above only makes the operations of a correct device. A proof has to fail for a wrong one
// too, so the model mustn't call anything saved that isn't.
test "after any operations, the model allows every simulated cut" (seed: u64) {
  var rng = random.new(seed)
  layout = Layout(Geometry { sector_size: 16, sectors: 2, writers: 2 })
  words = [64, 72, 80, 88, 128, 136, 144, 152, 192, 200]
  var model = Model.formatted(layout, [0, 0])
  var memory = Device.format(SimulatedMemory(layout.size), layout.geometry).into_memory()
  for _ in 0..200 {
    word_at = words[rng.below(words.size)]
    block_at = layout.block_at(rng.below(4))
    offset = rng.below(16)
    operation: Operation = match rng.below(6) {
      0 => :store(word_at, rng.next())
      1 => :write(block_at + offset, rng.bytes(rng.between(1, 16 - offset)))
      2 => :flush(word_at - offset, rng.below(80))
      3 => :flush(block_at, 8 * rng.below(3))
      4 => :flush(block_at - offset, 16)
      else => :fence
    }

    operation.apply(edit model)
    operation.apply(edit memory)
    var cut = copy memory
    cut.cut_power(rng.next())
    check_model(model, memory, cut)
  }
}

test "after any operations, the flat model allows every simulated cut" (seed: u64) {
  var rng = random.new(seed)
  var model = FlatModel { words: List.filled(8, FlatWord { value: 0 }) }
  var memory = SimulatedMemory(64)
  for _ in 0..200 {
    operation: Operation = match rng.below(4) {
      0 => :store(8 * rng.below(8), rng.next())
      1 => :write(8 * rng.below(6), rng.bytes(8 * rng.below(4)))
      2 => :flush(rng.below(33), rng.below(33))
      else => :fence
    }

    operation.apply(edit model)
    operation.apply(edit memory)
    var cut = copy memory
    cut.cut_power(rng.next())
    left = FlatModel { words: List.filled_by(8, i => FlatWord { value: cut.load(8 * i) }) }
    expect model.could_become(left)
    for i, word in model.words {
      expect model.load(8 * i) == memory.load(8 * i)
      expect cut.load(8 * i) == word.value or word.earlier.has(cut.load(8 * i))
    }
  }
}

fn Operation.apply<M: Memory>(self, edit memory: M) {
  match self {
    :store(at, word) => memory.store(at, word)
    :write(at, bytes) => memory.write(at, bytes)
    :flush(at, size) => memory.flush(at, size)
    :fence => memory.fence()
  }
}
