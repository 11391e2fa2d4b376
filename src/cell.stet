// The 16-byte headers that give the file its structure. Numbers are little-endian.
//
//   a task          kind: 1   attempts: 2   size: 5     payload's CRC: 4   check: 4
//   a continuation  kind: 1   owner's position: 7       bytes here: 4      check: 4
//
// The check covers the cell's position too, so a cell that's copied elsewhere isn't valid there.
import crc
import ./task { PayloadSize, Position, Task }

pub const cell_size = 16

const unfinished_kind = 'T'
const done_kind = 'D'
const continuation_kind = '+'

pub type Cell =
  | task(Task)
  | continuation(owner: Position, size: u32)  // More of the payload of the task at `owner`.

pub fn encode(cell: Cell, at: Position) -> [u8; cell_size] {
  (word, detail) = match cell {
    :task(task) => {
      kind: u8 = if task.is_done { done_kind } else { unfinished_kind }
      (u64(kind) | (u64(task.attempts) << 8) | (u64(task.size) << 24), task.checksum)
    }
    :continuation(owner, size) => (u64(u8(continuation_kind)) | (u64(owner) << 8), size)
  }

  var bytes = [u8(0); cell_size]
  bytes.store_le64(0, word)
  bytes.store_le32(8, detail)
  bytes.store_le32(12, check_of(word, detail, at))
  bytes
}

// Returns none if the bytes aren't a cell that was written at this position.
pub fn decode(bytes: [u8], at: Position) -> Cell? {
  require bytes.size >= cell_size

  (word, detail) = (bytes.load_le64(0), bytes.load_le32(8))
  if bytes.load_le32(12) != check_of(word, detail, at) { return none }

  kind = u8.wrap(word)
  if kind == continuation_kind { return :continuation(Position(Int(word >> 8)), detail) }
  if kind != unfinished_kind and kind != done_kind { return none }
  :task(Task(at, PayloadSize(Int(word >> 24)), detail, u16.wrap(word >> 8), kind == done_kind))
}

fn check_of(word: u64, detail: u32, at: Position) -> u32 {
  var bytes = [u8(0); 20]
  bytes.store_le64(0, word)
  bytes.store_le32(8, detail)
  bytes.store_le64(12, u64(at))
  crc.crc32c(0, bytes)
}
