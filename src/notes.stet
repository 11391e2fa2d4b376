// Notes of which tasks were retried last, so that a running worker needn't look at any others.
//
//   the task's id: 8   the header's count of retries: 4   CRC of those: 4
//
// They fill the header's block after its first sector, and each replaces the oldest. Nothing is
// lost with one: a worker that misses a note looks at every task instead.
import crc
import ./header { block_size }
import ./sector { sector_size }
import ./task { Position }

pub const note_size = 16
pub const capacity = (block_size - sector_size) / note_size

// Where the note goes for the retry that brings the header's count to `number`.
pub fn place_of(number: u32) -> Size { sector_size + Int(number) % capacity * note_size }

pub fn encode(number: u32, id: Position) -> [u8; note_size] {
  claim decode(result, number) == id

  var bytes = [u8(0); note_size]
  bytes.store_le64(0, u64(id))
  bytes.store_le32(8, number)
  bytes.store_le32(12, crc.crc32c(0, bytes[..12]))
  bytes
}

// Returns none unless the bytes are the note with this number.
pub fn decode(bytes: [u8], number: u32) -> Position? {
  require bytes.size == note_size

  is_whole = bytes.load_le32(12) == crc.crc32c(0, bytes[..12])
  if is_whole and bytes.load_le32(8) == number { Position.of(bytes.load_le64(0)) } else { none }
}
