// The 16-byte headers that give the file its structure. Numbers are little-endian.
//
//   a task          kind: 1   attempts: 1   size: 6   payload's CRC: 4   check: 4
//   a continuation  kind: 1   owner's position: 7     bytes here: 4      check: 4
//   padding         kind: 1   zeros: 11                                  check: 4
//   a time          microseconds since 1970: 8        a tag: 4           check: 4
//
// A task with a timer has kinds of its own, and its time is the next cell. That has a separate
// check, so neither damage to it nor a write that stops inside it hides the task.
//
// The check leaves out a task's first two bytes. So finishing a task, keeping it aside or counting
// an attempt changes a single byte, and a write that stops partway can't spoil the cell. The check
// does cover the cell's position, so a cell that's copied elsewhere isn't valid there.
import crc
import ./task { PayloadSize, Position, Task, Timer }

pub const cell_size = 16

// The two of each pair differ in every bit, so damage is unlikely to turn one into the other.
const unfinished_kind = 0x55
const done_kind = 0xaa
const timed_unfinished_kind = 0x33
const timed_done_kind = 0xcc

// A task that's kept aside. Each of these is two bits from unfinished, and so six from done.
const aside_kind = 0x56
const timed_aside_kind = 0x35

const continuation_kind = 0x0f
const padding_kind = 0xf0

// This keeps zeros from passing for a time, wherever they are.
const time_tag: u32 = 0x454d_4954

pub type Cell =
  | task(Task)
  | continuation(owner: Position, size: u32)  // More of the payload of the task at `owner`.
  | padding  // Fills a sector whose last cell leaves no room for a task's time.

// The size of a task's cell, along with its time if it has one.
pub fn head_size(timer: Timer) -> Size {
  if timer == :absent { cell_size } else { 2 * cell_size }
}

// A task's cell, along with its time if it has one.
pub fn encode_head(task: Task) -> List<u8> {
  claim result.size == head_size(task.timer)
  claim decode(result, task.position) == :task(task)

  first = encode(:task(task), task.position)
  if task.timer == :absent { return copy first[..] }
  concat([first, encode_time(task)])
}

pub fn encode(cell: Cell, at: Position) -> [u8; cell_size] {
  match cell {
    :task(task) => {
      is_timed = task.timer != :absent
      var bytes = with_check(fixed_word(u64(task.size), is_timed), task.checksum, at)
      bytes[0] = kind_of(is_timed, task.is_done, task.is_kept_aside)
      bytes[1] = task.attempts
      bytes
    }
    :continuation(owner, size) => with_check((u64(owner) << 8) | continuation_kind, size, at)
    :padding => with_check(padding_kind, 0, at)
  }
}

table kind_of(is_timed: Bool, is_done: Bool, is_kept_aside: Bool) -> u8 {
  false | false | false => unfinished_kind
  false | false | true  => aside_kind
  false | true  | _     => done_kind
  true  | false | false => timed_unfinished_kind
  true  | false | true  => timed_aside_kind
  true  | true  | _     => timed_done_kind
}

// What the check covers of a task's first eight bytes.
fn fixed_word(size: u64, is_timed: Bool) -> u64 {
  (size << 16) | if is_timed { 1 } else { 0 }
}

// A time that was damaged stays so.
pub fn encode_time(task: Task) -> [u8; cell_size] {
  :until(time) = task.timer else return [u8(0); cell_size]
  with_check(u64.wrap(time.micros()), time_tag, task.position)
}

fn decode_time(bytes: [u8], owner: Position) -> Timer {
  (word, tag, check) = (bytes.load_le64(0), bytes.load_le32(8), bytes.load_le32(12))
  if tag != time_tag or check != check_of(word, tag, owner) { return :damaged }
  :until(Moment.checked_from_micros(Int.wrap(word)) else return :damaged)
}

// Returns none if the bytes aren't a cell that was written at this position.
pub fn decode(bytes: [u8], at: Position) -> Cell? {
  require bytes.size >= cell_size

  (word, detail, check) = (bytes.load_le64(0), bytes.load_le32(8), bytes.load_le32(12))
  kind = bytes[0]
  if kind == continuation_kind and check == check_of(word, detail, at) {
    return :continuation(Position(Int(word >> 8)), detail)
  }

  if kind == padding_kind and check == check_of(word, detail, at) { return :padding }

  size = word >> 16
  is_timed = kind == timed_unfinished_kind or kind == timed_done_kind or kind == timed_aside_kind
  is_done = kind == done_kind or kind == timed_done_kind
  is_kept_aside = kind == aside_kind or kind == timed_aside_kind
  if kind != kind_of(is_timed, is_done, is_kept_aside) { return none }
  if check != check_of(fixed_word(size, is_timed), detail, at) { return none }
  if is_timed and bytes.size < 2 * cell_size { return none }

  timer = if is_timed { decode_time(bytes[cell_size..], at) } else { Timer.absent }
  :task(Task(at, PayloadSize(Int(size)), detail, attempts: bytes[1], is_done, timer, is_kept_aside))
}

fn with_check(word: u64, detail: u32, at: Position) -> [u8; cell_size] {
  var bytes = [u8(0); cell_size]
  bytes.store_le64(0, word)
  bytes.store_le32(8, detail)
  bytes.store_le32(12, check_of(word, detail, at))
  bytes
}

fn check_of(word: u64, detail: u32, at: Position) -> u32 {
  var bytes = [u8(0); 20]
  bytes.store_le64(0, word)
  bytes.store_le32(8, detail)
  bytes.store_le64(12, u64(at))
  crc.crc32c(0, bytes)
}
