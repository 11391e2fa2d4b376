// Damages a queue's bytes, for the tests of what follows from that.

// Fills the sector at `at` with one byte. The file's last sector may be short.
pub fn overwrite_sector(edit file: [u8], at: Size, byte: u8 = 0) {
  end = min(at + 512, file.size)
  file[at..end].fill(byte)
}
