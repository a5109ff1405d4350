import random
import ../device { Device, Writer }
import ../layout { Geometry, log_incoming_at, log_sector_at, log_spare_at }
import ../simulated { SimulatedMemory }

// Compares a word with the simulated memory, both as it is and after a power cut.
fn check_word(word: Word, at: Int, memory: SimulatedMemory, cut: SimulatedMemory) {
  expect memory.load(at) == word.value
  expect cut.load(at) == word.value or (not word.is_saved and word.fallback == cut.load(at))
}

fn check_model(model: Model, memory: SimulatedMemory, cut: SimulatedMemory) {
  for at in [0, 8, 16, 24] { expect model.load(at) == cut.load(at) }
  for writer, log in model.logs {
    check_word(log.sector, log_sector_at(writer), memory, cut)
    check_word(log.incoming, log_incoming_at(writer), memory, cut)
    check_word(log.spare, log_spare_at(writer), memory, cut)
  }

  for sector, entry in model.map {
    check_word(entry, model.layout.entry_at(sector), memory, cut)
  }

  for number, block in model.blocks {
    var bytes = List.filled(block.bytes.size, u8(0))
    (if block.is_saved { cut } else { memory }).read(model.layout.block_at(number), edit bytes)
    expect bytes == block.bytes
  }
}

test "the model starts as a real format does, and allows every simulated cut" (seed: u64) {
  var rng = random.new(seed)
  geometry = Geometry {
    sector_size: 8 * rng.between(1, 4),
    sectors: rng.between(1, 9),
    writers: rng.between(1, 3),
  }

  var modeled = Device.recover(Model.formatted(Layout(geometry)))
  var simulated = Device.format(SimulatedMemory(geometry.memory_size()), geometry)
  for _ in 0..100 {
    var cut = copy simulated.memory
    cut.cut_power(rng.next())
    check_model(modeled.memory, simulated.memory, cut)

    writer = Writer(rng.below(geometry.writers))
    max_bytes = rng.between(1, 32)
    progress = simulated.step_writer(writer, max_bytes)
    expect modeled.step_writer(writer, max_bytes) == progress
    if progress == :done {
      sector = rng.below(geometry.sectors)
      bytes = rng.bytes(geometry.sector_size)
      simulated.begin_write(writer, sector, bytes)
      modeled.begin_write(writer, sector, bytes)
    }
  }
}
