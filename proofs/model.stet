// The memory that the proofs run the device on. Everything here is assumed, so it's kept plain.
//
// It holds a formatted device, with a field for each part of the layout, and panics at an access
// that doesn't fall inside one word or block. It promises less than Memory does: a cut can leave
// anything at all in a block that isn't saved, or in a word that has been stored twice.

import ../layout { Layout, magic }
import ../memory { Memory }

// Until a word is saved, a cut may leave its `fallback` there. If that's none, it may leave
// anything.
pub data Word { value: u64, fallback: u64?, is_saved: Bool, is_flushed: Bool }
pub data Block { bytes: List<u8>, is_saved: Bool, is_flushed: Bool }
pub data LogWords { sector: Word, incoming: Word, spare: Word, leader: Word }
pub type Operation = store(Int, u64) | write(Int, List<u8>) | flush(Int, Size) | fence

// With the history, two calls that leave the same model have passed through the same states too.
pub data Model {
  layout: Layout,
  logs: List<LogWords>,
  map: List<Word>,
  blocks: List<Block>,
  history: ProofOnly<List<Operation>> = proof_only([]),
}

pub fn Model.has_shape(self) -> Bool {
  geometry = @layout.geometry
  @logs.size == geometry.writers
    and @map.size == geometry.sectors
    and @blocks.size == geometry.sectors + geometry.writers
    and every _, block in @blocks { block.bytes.size == geometry.sector_size }
}

// Whether a power cut could turn one memory into the other.
pub fn could_leave(before: Model, after: Model) -> Bool {
  before.has_shape()
    and after.has_shape()
    and before.layout == after.layout
    and (every w in 0..before.logs.size {
      could_leave_word(before.logs[w].sector, after.logs[w].sector)
        and could_leave_word(before.logs[w].incoming, after.logs[w].incoming)
        and could_leave_word(before.logs[w].spare, after.logs[w].spare)
        and could_leave_word(before.logs[w].leader, after.logs[w].leader)
    })
    and (every s in 0..before.map.size { could_leave_word(before.map[s], after.map[s]) })
    and every b in 0..before.blocks.size {
      after.blocks[b].is_saved
        and (not before.blocks[b].is_saved or after.blocks[b].bytes == before.blocks[b].bytes)
    }
}

fn could_leave_word(before: Word, after: Word) -> Bool {
  after.is_saved
    and (after.value == before.value
      or (not before.is_saved and (before.fallback is none or before.fallback == after.value)))
}

pub Model is Memory {
  fn size(self) -> Size { @layout.size }

  fn load(self, at: Int) -> u64 {
    if at >= @layout.map_at { return @map[(at - @layout.map_at) / 8].value }
    match at {
      0 => magic
      8 => u64(@layout.geometry.sector_size)
      16 => u64(@layout.geometry.sectors)
      24 => u64(@layout.geometry.writers)
      else => match at % 64 {
        0 => @logs[at / 64 - 1].sector.value
        8 => @logs[at / 64 - 1].incoming.value
        16 => @logs[at / 64 - 1].spare.value
        24 => @logs[at / 64 - 1].leader.value
        else => panic("that's padding")
      }
    }
  }

  fn store(edit self, at: Int, word: u64) {
    @history = proof_only(@history + [:store(at, word)])
    if at >= @layout.map_at {
      @map[(at - @layout.map_at) / 8].store(word)
    } else {
      match at % 64 {
        0 => @logs[at / 64 - 1].sector.store(word)
        8 => @logs[at / 64 - 1].incoming.store(word)
        16 => @logs[at / 64 - 1].spare.store(word)
        24 => @logs[at / 64 - 1].leader.store(word)
        else => panic("that's padding")
      }
    }
  }

  fn read(self, at: Int, edit into: [u8]) {
    (block, offset) = locate(@layout, at)
    into.copy_from(@blocks[block].bytes[offset..offset + into.size])
  }

  fn write(edit self, at: Int, bytes: [u8]) {
    @history = proof_only(@history + [:write(at, bytes)])
    (block, offset) = locate(@layout, at)
    @blocks[block].bytes[offset..offset + bytes.size].copy_from(bytes)
    @blocks[block].is_saved = false
    @blocks[block].is_flushed = false
  }

  fn flush(edit self, at: Int, size: Size) {
    @history = proof_only(@history + [:flush(at, size)])
    last = at + size - 8  // Only a word that's wholly covered is flushed.
    @logs = List.filled_by(@logs.size, i => LogWords {
      sector: @logs[i].sector.flushed_if(at <= 64 * i + 64 <= last),
      incoming: @logs[i].incoming.flushed_if(at <= 64 * i + 72 <= last),
      spare: @logs[i].spare.flushed_if(at <= 64 * i + 80 <= last),
      leader: @logs[i].leader.flushed_if(at <= 64 * i + 88 <= last),
    })

    @map = List.filled_by(@map.size, i => @map[i].flushed_if(at <= @layout.map_at + 8 * i <= last))
    if at >= @layout.blocks_at and size == @layout.geometry.sector_size {
      (block, offset) = locate(@layout, at)
      if offset == 0 { @blocks[block].is_flushed = true }
    }
  }

  fn fence(edit self) {
    @history = proof_only(@history + [:fence])
    @logs = @logs.map(log => LogWords {
      sector: log.sector.fenced(),
      incoming: log.incoming.fenced(),
      spare: log.spare.fenced(),
      leader: log.leader.fenced(),
    })

    @map = @map.map(word => word.fenced())
    @blocks = @blocks.map(block => Block { ..block, is_saved: block.is_saved or block.is_flushed })
  }
}

// The block that an address is in, and how far into it.
pub fn locate(layout: Layout, at: Int) -> (Int, Int) {
  require at >= layout.blocks_at

  from_start = at - layout.blocks_at
  (from_start / layout.geometry.sector_size, from_start % layout.geometry.sector_size)
}

fn Word.store(edit self, value: u64) {
  self = Word {
    value,
    fallback: if @is_saved { @value } else { none },
    is_saved: false,
    is_flushed: false,
  }
}

fn Word.flushed_if(self, is_covered: Bool) -> Word {
  Word { ..self, is_flushed: @is_flushed or is_covered }
}

fn Word.fenced(self) -> Word { Word { ..self, is_saved: @is_saved or @is_flushed } }

// What a format leaves, as formatting.stet proves. It stores no leaders, so those words keep
// whatever they held, which is `leftovers`.
pub fn Model.formatted(layout: Layout, leftovers: [u64]) -> Model {
  require leftovers.size == layout.geometry.writers

  geometry = layout.geometry
  zeros = List.filled(geometry.sector_size, u8(0))
  Model {
    layout,
    logs: List.filled_by(geometry.writers, writer => {
      spare = saved_word(geometry.sectors + writer)
      leader = Word { ..spare, value: leftovers[writer] }
      LogWords { sector: saved_word(0), incoming: spare, spare, leader }
    }),
    map: List.filled_by(geometry.sectors, sector => saved_word(sector)),
    blocks: List.filled(layout.blocks(), Block { bytes: zeros, is_saved: true, is_flushed: true }),
  }
}

fn saved_word(value: Int) -> Word {
  Word { value: u64(value), fallback: none, is_saved: true, is_flushed: true }
}
