// The notes in the file that tell running workers where to look back.
//
// A worker doesn't read the tasks that it has passed again unless it expects them to be waiting. So
// whoever makes one waiting sooner than that asks for a look back, by counting it in the header.
// That's done:
// - For each task that's retried, with a note of its id.
// - For a task whose failure makes its time earlier, as the clock was set back. It gets a note too.
// - When the limit is raised, with no note, since any task on its last attempt may run again.
//
// A worker that finds a new count reads just the tasks in the new notes. If one of those is
// missing, it looks at every task instead, so nothing is lost with a note.
//
//   the task's id: 8   the header's count of look-backs: 4   CRC of those: 4
//
// The notes fill the header's block after its first sector, and each replaces the oldest.
import crc
import ./header { block_size }
import ./sector { sector_size }
import ./task { Position }

pub const note_size = 16
pub const capacity = (block_size - sector_size) / note_size

// Where the note goes for the look-back that brings the header's count to `number`.
pub fn place_of(number: u32) -> Size { sector_size + Int(number) % capacity * note_size }

pub fn encode(number: u32, id: Position) -> [u8; note_size] {
  claim decode(result, number) == id

  var bytes = [u8(0); note_size]
  bytes.store_le64(0, u64(id))
  bytes.store_le32(8, number)
  bytes.store_le32(12, crc.crc32c(0, bytes[..12]))
  bytes
}

// Returns none unless the bytes are the note with this number.
pub fn decode(bytes: [u8], number: u32) -> Position? {
  require bytes.size == note_size

  is_whole = bytes.load_le32(12) == crc.crc32c(0, bytes[..12])
  if is_whole and bytes.load_le32(8) == number { Position.of(bytes.load_le64(0)) } else { none }
}
