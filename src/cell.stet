// The 16-byte headers that give the file its structure. Numbers are little-endian.
//
//   a task          kind: 1   attempts: 1   size: 6   payload's CRC: 4   check: 4
//   a continuation  kind: 1   owner's position: 7     bytes here: 4      check: 4
//
// The check leaves out a task's first two bytes. So finishing a task or counting an attempt changes
// a single byte, and a write that stops partway can't spoil the cell. The check does cover the
// cell's position, so a cell that's copied elsewhere isn't valid there.
import crc
import ./task { PayloadSize, Position, Task }

pub const cell_size = 16

// These two differ in every bit, so damage is unlikely to turn one into the other.
const unfinished_kind = 0x55
const done_kind = 0xaa

const continuation_kind = 0x0f

pub type Cell =
  | task(Task)
  | continuation(owner: Position, size: u32)  // More of the payload of the task at `owner`.

pub fn encode(cell: Cell, at: Position) -> [u8; cell_size] {
  match cell {
    :task(task) => {
      var bytes = with_check(u64(task.size) << 16, task.checksum, at)
      bytes[0] = if task.is_done { done_kind } else { unfinished_kind }
      bytes[1] = task.attempts
      bytes
    }
    :continuation(owner, size) => with_check((u64(owner) << 8) | continuation_kind, size, at)
  }
}

// Returns none if the bytes aren't a cell that was written at this position.
pub fn decode(bytes: [u8], at: Position) -> Cell? {
  require bytes.size >= cell_size

  (word, detail, check) = (bytes.load_le64(0), bytes.load_le32(8), bytes.load_le32(12))
  kind = bytes[0]
  if kind == continuation_kind and check == check_of(word, detail, at) {
    return :continuation(Position(Int(word >> 8)), detail)
  }

  size = word >> 16
  if kind != unfinished_kind and kind != done_kind { return none }
  if check != check_of(size << 16, detail, at) { return none }
  :task(Task(at, PayloadSize(Int(size)), detail, attempts: bytes[1], is_done: kind == done_kind))
}

fn with_check(word: u64, detail: u32, at: Position) -> [u8; cell_size] {
  var bytes = [u8(0); cell_size]
  bytes.store_le64(0, word)
  bytes.store_le32(8, detail)
  bytes.store_le32(12, check_of(word, detail, at))
  bytes
}

fn check_of(word: u64, detail: u32, at: Position) -> u32 {
  var bytes = [u8(0); 20]
  bytes.store_le64(0, word)
  bytes.store_le32(8, detail)
  bytes.store_le64(12, u64(at))
  crc.crc32c(0, bytes)
}

pub proof fn a_task_reads_back(task: Task) {
  claim decode(encode(:task(task), task.position), task.position) == :task(task)
}
