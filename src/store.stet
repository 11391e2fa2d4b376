// The queue's file. Any number of processes may have it open, and they take turns at it.
import file_details
import io
import system
import ./block { Block }
import ./cell
import ./header { End, FormatError, Header, block_size, first_position, header_size }
import ./holes { Descriptor, Holes }
import ./notes { note_size }
import ./schedule { RetryDelay, Start }
import ./sector { sector_size }
import ./task { MaxAttempts, PayloadSize, Position, Task, Timer }

// A large add is written in pieces of about this size.
const write_size = 1 << 20

// What an add puts in the rest of a damaged sector. More zeros could complete a block of them,
// which would then count as given back.
const filler: u8 = 0xff

pub type Store { path: Path, file: io.File, holes: Descriptor }

// Sole use of the file. Only `Store.with_turn` makes one.
pub type Turn {
  file: read io.File,
  holes: Descriptor,
  pub readonly header: Header,
  pub readonly now: Moment,  // when the turn began
}

// What's at a position.
pub type Found =
  | task(Task)
  | hole     // The whole block is zeros, so only finished tasks were here.
  | nothing  // No task starts here.
  | damage

// Whether this very task has been read from the file.
pub spec fn was_read(task: Task) -> Bool {
  any Turn.look_up returned :task(found) { found == task }
    or any Turn.next_block returned some(block) { block.tasks.has(task) }
}

// Whether each write so far has been followed by a sync, and so is on the disk.
pub spec fn all_is_synced() -> Bool {
  after io.File.write_at(_, _, _) returned _ { io.File.sync returned _ }
}

// The task keeps its place and its payload, and if it's done, it stays done.
pub spec fn may_replace(found: Task, saved: Task) -> Bool {
  (saved.position, saved.size, saved.checksum) == (found.position, found.size, found.checksum)
    and cell.head_size(saved.timer) == cell.head_size(found.timer)
    and (saved.is_done or not found.is_done)
}

// Makes an empty queue. It fails if the name is taken.
pub fn create(path: Path, max_attempts: MaxAttempts, retry_delay: RetryDelay? = none) {
  claim before io.save_new(_, bytes) {
    header.decode(bytes) == Header { max_attempts, retry_delay }
  }

  var block = List.filled(block_size, u8(0))
  block[..header_size].copy_from(header.encode(Header { max_attempts, retry_delay }))
  io.save_new(path, block)
}

pub fn open(path: Path) -> Store {
  claim if succeeds { io.sync_parent(path) returned _ }

  // Holes are only punched in the file that's read and written.
  claim if succeeds {
    any file_details.metadata_of<io.File>(file) returned identity {
      file.name == result.file.name
        and any Holes.open(_, device, inode) returned holes {
          device == identity.device and inode == identity.inode and holes == result.holes
        }
    }
  }

  file = io.open_to_write(path, create: false)

  // Whoever made or renamed the file may have been killed before its name was durable. If `path`
  // is a link, that goes for the name that it leads to as well.
  io.sync_parent(path)
  target = file_details.resolve_link(path)
  if target.display() != path.display() { io.sync_parent(target) }

  identity = file_details.metadata_of(file)
  holes = Holes.open(system.raw_name_bytes(path.display()), identity.device, identity.inode)
  Store { path, file, holes }
}

// Whether the path that it was opened by still leads to this file.
pub fn Store.has_its_name(self) -> Bool {
  // The path was valid then, so if it isn't now, it leads to a loop of links.
  named = file_details.metadata(@path, follow: true) catch io.Error { reason: :invalid, .. } {
    none
  }

  named is some(found) and found.is_same_file(file_details.metadata_of(@file))
}

// Whether this turn has taken the file's lock, and still has it.
pub spec fn holds_lock() -> Bool {
  (any io.File.lock(shared: is_shared) returned _ { not is_shared }) and io.File.unlock never called
}

// Waits until no other process is using the file, and keeps them out while `action` runs.
pub fn Store.with_turn<T: Owned, E>(self, action: fn(edit Turn) -> T fails E) -> T {
  @file.lock()
  outcome = {
    var turn = Turn { file: @file, holes: @holes, header: read_header(@file), now: Clock.now() }
    action(edit turn)
  } catch e {
    @file.unlock()
    fail e
  }

  @file.unlock()
  outcome
}

fn read_header(file: io.File) -> Header {
  claim if succeeds {
    any io.File.read_exact(_, at, _) returned some(bytes) {
      at == 0 and header.decode(bytes) == result
    }
  }

  found = header.decode(file.read_exact(0, header_size) else fail FormatError.not_a_queue)
  if file.size() < found.end { fail FormatError.cut_short }
  found
}

// Makes this turn's writes durable.
//
// The header is written even if it hasn't changed. If another process's sync failed, what we read
// may only be in the kernel's cache, and no later sync saves it unless it's written again.
pub fn Turn.commit(self) {
  claim before io.File.write_at(_, at, bytes) {
    at == 0 and bytes.size == header_size and header.decode(bytes) == @header
  }

  claim if succeeds { io.File.write_at returned _ }
  claim if succeeds { all_is_synced() }

  @file.write_at(0, header.encode(@header))
  @file.sync()
}

// The first commit puts new tasks on the disk before the header says that they're there. It also
// mends a copy of the header that an earlier write spoiled, before we put the other at risk.
fn Turn.change_header(edit self, changed: Header) {
  @commit()
  @header = changed
  @commit()
}

// Tells running workers that these tasks may be waiting sooner than they expect.
pub fn Turn.ask_to_look_back(edit self, ids: [Position]) {
  // The count comes first, so that a kill can't leave a note that passes for a later one.
  before = @header.look_backs
  @change_header(Header { ..@header, look_backs: before +% u32.wrap(ids.size) })
  if ids.size > notes.capacity { return }
  for index, id in ids { @write_note(before +% u32(index + 1), id) }
}

fn Turn.write_note(self, number: u32, id: Position) {
  claim before io.File.write_at(_, at, bytes) {
    at >= sector_size and at + bytes.size <= first_position
  }

  @file.write_at(notes.place_of(number), notes.encode(number, id))
}

// The tasks to look back at, for a worker that last saw this count in the header. Returns none if
// the notes don't tell, and then it may be any of them.
pub fn Turn.look_backs_since(self, count: u32) -> List<Position>? {
  var ids = List<Position>(), number = count
  while number != @header.look_backs {
    number = number +% 1
    ids.push(try notes.decode(@read(notes.place_of(number), note_size), number))
  }

  ids
}

// Changes the limit on attempts, once this turn's writes are durable. If it's raised, the same
// write tells running workers to look back, since they forget a task that's on its last attempt.
// It leaves no note, so they look at every task.
pub fn Turn.set_limit(edit self, limit: MaxAttempts) {
  is_raised = limit > @header.max_attempts
  look_backs = if is_raised { @header.look_backs +% 1 } else { @header.look_backs }
  @change_header(Header { ..@header, max_attempts: limit, look_backs })
}

// Adds all of the tasks or none, and returns their positions once they're durable.
pub fn Turn.append(edit self, payloads: [[u8]], start: Start) -> List<Position> {
  // Each task lies between the old end and the new one, which has been committed.
  claim if succeeds {
    lie_between(result, payloads, @timer_for(start), old @header.end, @header.end)
  }

  claim if succeeds and payloads.size > 0 {
    last Turn.commit(turn) returned _ and turn.header.end == @header.end
  }

  // The limit stays as it is.
  claim @header.max_attempts == old @header.max_attempts
  claim before Turn.commit(turn) { turn.header.max_attempts == old @header.max_attempts }

  // The end only moves once the tasks are on the disk.
  claim before Turn.commit(turn) {
    turn.header.end == old @header.end
      or (Turn.write_tasks returned _
        and after Turn.write_tasks returned _ { io.File.sync returned _ })
  }

  if payloads.is_empty() { return [] }

  @drop_unfinished_add()
  (positions, end) = @write_tasks(payloads, @timer_for(start)) catch e {
    // If the disk is full, this makes room again. If it fails too, the next add makes the same cut.
    @drop_unfinished_add() catch cut_error { Log.line("shrinkq: {cut_error}") }
    fail e
  }

  @change_header(Header { ..@header, end })
  positions
}

// A task only takes up room for a time if it may need one.
fn Turn.timer_for(self, start: Start) -> Timer {
  due = start.due(@now)
  if due == schedule.at_once and @header.retry_delay is none { :absent } else { :until(due) }
}

// Each payload has room for its task at its position, and they're in order.
spec fn lie_between(
  positions: [Position],
  payloads: [[u8]],
  timer: Timer,
  from: Int,
  to: Int,
) -> Bool {
  positions.size == payloads.size and every i in 0..positions.size {
    next = if i + 1 < positions.size { positions[i + 1] } else { to }
    from <= positions[i]
      and positions[i] % cell.cell_size == 0
      and payloads[i].size < 1 << 48
      and sector.end_of(positions[i], payloads[i].size, timer) <= next <= to
  }
}

fn Turn.write_tasks(self, payloads: [[u8]], timer: Timer) -> (List<Position>, End) {
  claim before io.File.write_at(_, at, _) { at >= @header.end }
  claim if succeeds and result is (positions, end) {
    end >= @header.end and lie_between(positions, payloads, timer, @header.end, end)
  }

  var positions = List<Position>(), end = @next_position()
  var pending = List.filled(end - @header.end, filler)
  for index, payload in payloads {
    invariant end - pending.size >= @header.end
    invariant lie_between(positions, payloads[..index], timer, @header.end, end)

    size = PayloadSize.of(payload.size) else fail @file.error(:too_large)
    position = End.of(sector.make_room(edit pending, end, timer)) else fail @file.error(:too_large)
    next = End.of(sector.end_of(position, size, timer)) else fail @file.error(:too_large)
    sector.lay_out(edit pending, position, payload, timer)
    positions.push(position)
    end = next

    if pending.size >= write_size or index == payloads.size - 1 {
      @file.write_at(end - pending.size, pending)
      pending.clear()
    }
  }

  (positions, end)
}

// Where a new task goes. It couldn't be read behind damage in the same sector.
fn Turn.next_position(self) -> End {
  if @header.end % sector_size == 0 or @look_up(@header.end - 1) == :nothing { return @header.end }
  End.of(@header.end.round_up(sector_size)) else fail @file.error(:too_large)
}

// Cuts off whatever was left past the end by an add that failed or was killed.
pub fn Turn.drop_unfinished_add(self) {
  if @file.size() > @header.end { @file.resize(@header.end) }
}

// Reads from `at` up to `size` bytes on, or to the queue's end.
fn Turn.read(self, at: Size, size: Size) -> List<u8> {
  @file.read_exact(at, min(size, @header.end - at)) else fail FormatError.cut_short
}

// Reads the block that has `from` in it or, if that's a hole, the first one after it that isn't.
pub fn Turn.next_block(self, from: Size) -> Block? {
  claim if succeeds and result is some(found) {
    found.at % block_size == 0 and any io.File.read_exact(_, at, _) returned some(bytes) {
      at == found.at
        and bytes.size == min(block_size, @header.end - at)
        and any block.parse(parsed, start) returned made {
          parsed == bytes and start == at and made == found
        }
    }
  }

  // A last block that isn't full is never skipped, whatever the file system says of it.
  claim if succeeds and from < @header.end and @header.end % block_size != 0 {
    result is some(found) and found.at < @header.end
  }

  if from >= @header.end { return none }
  data = Holes.next_data(@holes, block.start_of(from)) else @header.end
  at = block.start_of(min(data, @header.end))
  if at >= @header.end { return none }
  block.parse(@read(at, block_size), at)
}

// The sector is read from its start, so a position inside a payload can't pass for a task's.
pub fn Turn.look_up(self, position: Position) -> Found {
  claim if succeeds and result is :task(task) { task.position == position }

  // The task is just what its cell says.
  claim if succeeds and result is :task(task) {
    any io.File.read_exact(_, at, _) returned some(bytes) { sector.has_cell(bytes, at, task) }
  }

  // It only reports a hole if that whole block is before the queue's end, and was read as zeros.
  claim if succeeds and result == :hole {
    any io.File.read_exact(_, at, _) returned some(bytes) {
      at == position - position % block_size
        and at + block_size <= @header.end
        and bytes.size == block_size
        and sector.is_zeros(bytes)
    }
  }

  if not first_position <= position < @header.end { return :nothing }

  at = position - position % sector_size
  found = sector.parse(@read(at, sector_size), at)
  if found.tasks.first_where(task => task.position == position) is some(task) { return :task(task) }
  if not found.is_damaged { return :nothing }
  if block.is_hole(@read(block.start_of(position), block_size)) { :hole } else { :damage }
}

// Returns none if the payload is damaged.
pub fn Turn.payload(self, task: Task) -> List<u8>? {
  claim if succeeds and result is some(payload) { sector.is_payload_of(task, payload) }

  end = sector.end_of_task(task)
  if end > @header.end { return none }
  sector.gather(task, @read(task.position, end - task.position))
}

// Overwrites a task's cell and its time. It's only durable after `commit`.
pub fn Turn.save(self, task: Task) {
  claim if succeeds { io.File.write_at returned _ }
  claim before io.File.write_at(_, at, bytes) {
    at == task.position
      and bytes.size == cell.head_size(task.timer)
      and cell.decode(bytes, at) == :task(task)
  }

  @file.write_at(task.position, cell.encode_head(task))
}

// Writes a task's mark, for being done or kept aside, whether or not it reads as there already.
//
// Reading a mark doesn't show that it's on the disk. Whoever wrote it may have been killed before
// its sync. If that sync failed instead, the mark still reads back from the kernel's cache, but no
// later sync saves it unless it's written again. So call this and `commit` before relying on one.
pub fn Turn.save_mark(self, task: Task) { @save(task) }

pub fn Turn.punch(self, at: Size, size: Size) { Holes.punch(@holes, at, size) }

// A lease is a lock on the task's bytes, which the kernel drops when its process ends. So a killed
// worker's tasks are free at once, and a slow worker never loses one to a timeout.
//
// Returns false if another process has the lease. It doesn't tell whether this one has.
pub fn Turn.try_lease(self, task: Task) -> Bool {
  claim if succeeds and result {
    any Disk.lock(_, at, _, mode) returned :done { at == task.position and mode == :exclusive }
  }

  match Disk.lock(@file.handle, task.position, stored_size(task), :exclusive) {
    :done => true
    :failed(:busy) => false
    :failed(reason) => fail @file.error(reason)
  }
}

pub fn Turn.end_lease(self, task: Task) {
  if Disk.lock(@file.handle, task.position, stored_size(task), :unlock) is :failed(reason) {
    fail @file.error(reason)
  }
}

pub fn Turn.is_leased_elsewhere(self, task: Task) -> Bool {
  match Disk.is_locked(@file.handle, task.position, stored_size(task)) {
    :locked => true
    :unlocked => false
    :failed(reason) => fail @file.error(reason)
  }
}

fn stored_size(task: Task) -> Int { sector.end_of_task(task) - task.position }
