// How tasks are laid out in the file.
//
// A task is a cell followed by its payload, padded to a whole number of cells. Wherever a payload
// crosses into a new sector, a continuation cell there says whose it is. So every sector starts
// with a cell and can be read by itself, whichever of its neighbors have been punched out, and a
// payload is never mistaken for a cell.
import crc
import ./cell { cell_size }
import ./task { PayloadSize, Position, Task }

// The unit that a disk writes whole or not at all.
pub const sector_size = 512

const bytes_per_continuation = sector_size - cell_size

pub data Sector {
  owner: Position? = none,  // the task from an earlier sector whose payload continues here
  tasks: List<Task> = [],   // the tasks that start here, up to any damage
  is_damaged: Bool = false,
}

spec fn Sector.is_empty(self) -> Bool { @owner is none and @tasks.is_empty() and not @is_damaged }

// The number of payload bytes that fit between a cell at `at` and the end of its sector.
fn room_after(at: Size) -> Size {
  require at % cell_size == 0

  sector_size - at % sector_size - cell_size
}

// Where the next task starts.
pub fn end_of(position: Position, size: PayloadSize) -> Int {
  require position % cell_size == 0
  claim result >= position + cell_size + size and result % cell_size == 0

  continuations = max(size - room_after(position), 0).ceil_div(bytes_per_continuation)
  position + (1 + continuations) * cell_size + size.round_up(cell_size)
}

// Adds the bytes of a new task that starts at `position`.
pub fn lay_out(edit out: List<u8>, position: Position, payload: [u8]) {
  require position % cell_size == 0
  claim out.size == old out.size + end_of(position, payload.size) - position

  task = Task(position, payload.size, crc.crc32c(0, payload))
  var laid = min(payload.size, room_after(position))
  out.extend(cell.encode(:task(task), position))
  out.extend(payload[..laid])

  var at = position + cell_size + laid
  spec var continuations = 0
  while laid < payload.size {
    invariant laid
      == min(payload.size, room_after(position) + continuations * bytes_per_continuation)
    invariant out.size == old out.size + (1 + continuations) * cell_size + laid

    size = min(payload.size - laid, bytes_per_continuation)
    out.extend(cell.encode(:continuation(position, u32(size)), at))
    out.extend(payload[laid..laid + size])
    laid += size
    at += sector_size
    spec continuations += 1
  }

  out.grow_by(payload.size.round_up(cell_size) - payload.size, 0)
}

pub spec fn is_payload_of(task: Task, payload: [u8]) -> Bool {
  payload.size == task.size and crc.crc32c(0, payload) == task.checksum
}

// Takes a task's payload out of the bytes between its position and its end. Returns none if the
// payload has been damaged.
pub fn gather(task: Task, stored: [u8]) -> List<u8>? {
  require task.position % cell_size == 0
  require stored.size == end_of(task.position, task.size) - task.position
  claim if result is some(payload) { is_payload_of(task, payload) }

  var payload = List<u8>(), offset = 0
  payload.reserve(task.size)
  while payload.size < task.size {
    size = min(task.size - payload.size, room_after(task.position + offset))
    payload.extend(stored[offset + cell_size..offset + cell_size + size])
    offset += cell_size + size
  }

  if crc.crc32c(0, payload) == task.checksum { payload } else { none }
}

pub spec fn has_cell(bytes: [u8], at: Int, task: Task) -> Bool {
  at <= task.position <= at + bytes.size - cell_size
    and cell.decode(bytes[task.position - at..], task.position) == :task(task)
}

pub spec fn is_zeros(bytes: [u8]) -> Bool {
  every byte in bytes { byte == 0 }
}

// Reads the sector at `at`. The last one in the queue may be short.
pub fn parse(bytes: [u8], at: Position) -> Sector {
  require at % sector_size == 0, bytes.size <= sector_size, bytes.size % cell_size == 0

  // No bytes pass for a sector with nothing in it. Zeros don't either, since only a whole block can
  // be a hole.
  claim result.is_empty() == bytes.is_empty()
  claim if not bytes.is_empty() and is_zeros(bytes) { result.is_damaged }

  // Each task that's found has its cell at its position.
  claim every task in result.tasks { has_cell(bytes, at, task) }

  var sector = Sector {}, offset = 0
  while offset < bytes.size {
    invariant offset >= 0 and offset % cell_size == 0
    invariant (offset == 0) == sector.is_empty()
    invariant every task in sector.tasks { has_cell(bytes, at, task) }

    size = match cell.decode(bytes[offset..], at + offset) {
      some(:task(task)) => {
        sector.tasks.push(task)
        task.size
      }
      some(:continuation(owner, size)) if offset == 0 and owner < at => {
        sector.owner = owner
        Int(size)
      }
      else => return Sector { ..sector, is_damaged: true }
    }

    offset += cell_size + size.round_up(cell_size)
  }

  sector
}
