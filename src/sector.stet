// How tasks are laid out in the file.
//
// A task is a cell followed by its payload, padded to a whole number of cells. Wherever a payload
// crosses into a new sector, a continuation cell there says whose it is. So every sector starts
// with a cell and can be read by itself, whichever of its neighbors have been punched out, and a
// payload is never mistaken for a cell.
//
// A task's time, if it has one, comes between its cell and its payload. It's always in the same
// sector as the cell, so a power cut can't keep a new count of attempts and lose the wait after it.
import crc
import ./cell { cell_size }
import ./task { PayloadSize, Position, Task, Timer }

// The unit that a disk writes whole or not at all.
pub const sector_size = 512

const bytes_per_continuation = sector_size - cell_size

pub data Sector {
  owner: Position? = none,  // the task from an earlier sector whose payload continues here
  tasks: List<Task> = [],   // the tasks that start here, up to any damage
  is_damaged: Bool = false,
}

spec fn Sector.is_empty(self) -> Bool { @owner is none and @tasks.is_empty() and not @is_damaged }

// The number of payload bytes that fit between a cell at `at` and the end of its sector.
fn room_after(at: Size) -> Size {
  require at % cell_size == 0

  sector_size - at % sector_size - cell_size
}

// The cell that a task's payload follows, which is its time if it has one.
fn last_cell(position: Position, timer: Timer) -> Size {
  position + cell.head_size(timer) - cell_size
}

// Where the next task starts.
pub fn end_of(position: Position, size: PayloadSize, timer: Timer) -> Int {
  require position % cell_size == 0
  claim result >= position + cell.head_size(timer) + size and result % cell_size == 0

  last = last_cell(position, timer)
  continuations = max(size - room_after(last), 0).ceil_div(bytes_per_continuation)
  last + (1 + continuations) * cell_size + size.round_up(cell_size)
}

pub fn end_of_task(task: Task) -> Int { end_of(task.position, task.size, task.timer) }

// Adds padding at `at` if a task with this timer can't start there, and returns where it can.
pub fn make_room(edit out: List<u8>, at: Position, timer: Timer) -> Int {
  require at % cell_size == 0
  claim result >= at and result % cell_size == 0 and out.size == old out.size + result - at
  claim result % sector_size + cell.head_size(timer) <= sector_size

  if timer == :absent or room_after(at) > 0 { return at }
  out.extend(cell.encode(:padding, at))
  at + cell_size
}

// Adds the bytes of a new task that starts at `position`.
pub fn lay_out(edit out: List<u8>, position: Position, payload: [u8], timer: Timer) {
  require position % cell_size == 0
  proved require position % sector_size + cell.head_size(timer) <= sector_size
  claim out.size == old out.size + end_of(position, payload.size, timer) - position

  task = Task(position, payload.size, crc.crc32c(0, payload), timer: timer)
  last = last_cell(position, timer)
  var laid = min(payload.size, room_after(last))
  out.extend(cell.encode(:task(task), position))
  if timer != :absent { out.extend(cell.encode_time(task)) }
  out.extend(payload[..laid])

  var at = last + cell_size + laid
  spec var continuations = 0
  while laid < payload.size {
    invariant laid == min(payload.size, room_after(last) + continuations * bytes_per_continuation)
    invariant out.size == old out.size + cell.head_size(timer) + continuations * cell_size + laid

    size = min(payload.size - laid, bytes_per_continuation)
    out.extend(cell.encode(:continuation(position, u32(size)), at))
    out.extend(payload[laid..laid + size])
    laid += size
    at += sector_size
    spec continuations += 1
  }

  out.grow_by(payload.size.round_up(cell_size) - payload.size, 0)
}

pub spec fn is_payload_of(task: Task, payload: [u8]) -> Bool {
  payload.size == task.size and crc.crc32c(0, payload) == task.checksum
}

// Takes a task's payload out of the bytes between its position and its end. Returns none if the
// payload has been damaged.
pub fn gather(task: Task, stored: [u8]) -> List<u8>? {
  require task.position % cell_size == 0
  require stored.size == end_of_task(task) - task.position
  claim if result is some(payload) { is_payload_of(task, payload) }

  var payload = List<u8>(), offset = cell.head_size(task.timer) - cell_size
  payload.reserve(task.size)
  while payload.size < task.size {
    size = min(task.size - payload.size, room_after(task.position + offset))
    payload.extend(stored[offset + cell_size..offset + cell_size + size])
    offset += cell_size + size
  }

  if crc.crc32c(0, payload) == task.checksum { payload } else { none }
}

pub spec fn has_cell(bytes: [u8], at: Int, task: Task) -> Bool {
  at <= task.position <= at + bytes.size - cell_size
    and cell.decode(bytes[task.position - at..], task.position) == :task(task)
}

pub spec fn is_zeros(bytes: [u8]) -> Bool {
  every byte in bytes { byte == 0 }
}

// Reads the sector at `at`. The last one in the queue may be short.
pub fn parse(bytes: [u8], at: Position) -> Sector {
  require at % sector_size == 0, bytes.size <= sector_size, bytes.size % cell_size == 0

  // No bytes pass for a sector with nothing in it. Zeros don't either, since only a whole block can
  // be a hole.
  claim result.is_empty() == bytes.is_empty()
  claim if not bytes.is_empty() and is_zeros(bytes) { result.is_damaged }

  // Each task that's found has its cell at its position.
  claim every task in result.tasks { has_cell(bytes, at, task) }

  var sector = Sector {}, offset = 0
  while offset < bytes.size {
    invariant offset >= 0 and offset % cell_size == 0
    invariant (offset == 0) == sector.is_empty()
    invariant every task in sector.tasks { has_cell(bytes, at, task) }

    size = match cell.decode(bytes[offset..], at + offset) {
      some(:task(task)) => {
        sector.tasks.push(task)
        cell.head_size(task.timer) - cell_size + task.size
      }
      some(:continuation(owner, size)) if offset == 0 and owner < at => {
        sector.owner = owner
        Int(size)
      }
      some(:padding) if offset == sector_size - cell_size => 0
      else => return Sector { ..sector, is_damaged: true }
    }

    offset += cell_size + size.round_up(cell_size)
  }

  sector
}
