// Plain RAM, where saving is free.

import untearable { Memory }

pub unique type Ram { bytes: List<u8> }

// It's filled with ones, so that all of its pages have been touched before anything is timed.
pub fn Ram.new(size: Size) -> Ram { Ram { bytes: List.filled(size, u8(1)) } }

pub Ram is Memory {
  fn size(self) -> Size { @bytes.size }
  fn load(self, at: Int) -> u64 { @bytes.load_le64(at) }
  fn store(edit self, at: Int, word: u64) { @bytes.store_le64(at, word) }
  fn read(self, at: Int, edit into: [u8]) { into.copy_from(@bytes[at..at + into.size]) }
  fn write(edit self, at: Int, bytes: [u8]) { @bytes[at..at + bytes.size].copy_from(bytes) }
  fn flush(edit self, _at: Int, _size: Size) {}
  fn fence(edit self) {}
}
