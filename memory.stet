// What a device needs from the persistent memory under it.

pub module

// The most that the memory writes atomically, in bytes.
pub const word_size = 8

// Addresses count bytes from 0. A change can be read back at once, but it's only sure to outlast a
// power cut once it has been flushed and then fenced. Until then a cut may keep or lose each
// aligned word of it, whatever happens to the others.
//
// A type that refers to real memory should be `unique`, so that two devices can't share it.
pub trait Memory: Owned {
  size(self) -> Size

  // These take an aligned word, whose bytes are in little-endian order.
  load(self, at: Int) -> u64
    require 0 <= at <= @size() - word_size, at % word_size == 0

  store(edit self, at: Int, word: u64)
    require 0 <= at <= @size() - word_size, at % word_size == 0

  // These take any run of bytes.
  read(self, at: Int, edit into: [u8])
    require 0 <= at <= @size() - into.size

  write(edit self, at: Int, bytes: [u8])
    require 0 <= at <= @size() - bytes.size

  // Starts saving the changes that have been made to a run of bytes, as CLWB does on x86.
  flush(edit self, at: Int, size: Size)
    require 0 <= at <= @size() - size

  // Waits until everything that was flushed has been saved, as SFENCE does.
  fence(edit self)
}
