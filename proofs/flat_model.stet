// The memory that the proofs run `format` on, since Model can only hold a finished device. It's a
// row of words, and panics at a write to part of one. Like Model, it's assumed.

import ../memory { Memory }
import ./model { Operation }

// `earlier` has the other values that the word has held since it was saved.
pub data FlatWord { value: u64, earlier: List<u64> = [], is_flushed: Bool = false }

pub data FlatModel { words: List<FlatWord>, history: ProofOnly<List<Operation>> = proof_only([]) }

// Whether a power cut could turn this memory into another.
pub fn FlatModel.could_become(self, after: FlatModel) -> Bool {
  after.words.size == @words.size and every i, word in after.words {
    word.earlier.is_empty() and (word.value == @words[i].value or @words[i].earlier.has(word.value))
  }
}

pub FlatModel is Memory {
  fn size(self) -> Size { 8 * @words.size }

  fn load(self, at: Int) -> u64 { @words[at / 8].value }

  fn store(edit self, at: Int, word: u64) {
    @history = proof_only(@history + [:store(at, word)])
    @words[at / 8] = @words[at / 8].stored(word)
  }

  fn read(self, _at: Int, edit _into: [u8]) { panic("a format reads no block") }

  fn write(edit self, at: Int, bytes: [u8]) {
    if at % 8 != 0 or bytes.size % 8 != 0 { panic("that's part of a word") }
    @history = proof_only(@history + [:write(at, bytes)])
    @words = List.filled_by(@words.size, i => {
      if at <= 8 * i < at + bytes.size {
        @words[i].stored(bytes.load_le64(8 * i - at))
      } else {
        @words[i]
      }
    })
  }

  fn flush(edit self, at: Int, size: Size) {
    @history = proof_only(@history + [:flush(at, size)])
    @words = List.filled_by(@words.size, i => {
      FlatWord { ..@words[i], is_flushed: @words[i].is_flushed or at <= 8 * i <= at + size - 8 }
    })
  }

  fn fence(edit self) {
    @history = proof_only(@history + [:fence])
    @words = @words.map(word => if word.is_flushed { FlatWord { value: word.value } } else { word })
  }
}

fn FlatWord.stored(self, value: u64) -> FlatWord {
  FlatWord { value, earlier: @earlier + [@value] }
}
