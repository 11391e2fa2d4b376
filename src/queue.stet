// The queue's operations. Each takes one turn at the file. After any failure but a Refusal, drop
// the Queue, which ends its leases.
import io
import tasks
import ./block
import ./cursor { Cursor }
import ./header { first_position }
import ./reclaim
import ./schedule { Start }
import ./sector
import ./store { Store, Turn }
import ./task { Position, Status, Task }

pub type Queue { store: Store, cursor: Cursor }

// Why a request about one task was refused. The queue is unchanged.
pub table Refusal | message: Str {
  no_such_task    | "there's no such task"
  already_done    | "it's done"
  not_held        | "this worker doesn't hold it"
  not_set_aside   | "it isn't set aside"
  damaged         | "it's damaged"
}

pub data Handout { id: Position, attempt: u8, payload: List<u8> }

pub data Entry { task: Task, status: Status }

pub data Survey {
  unfinished: List<Entry> = [],
  damage: List<Position> = [],  // sectors in which tasks may have been lost
}

pub data Retried { ids: List<Position>, damage: List<Position> }

pub fn open(path: Path) -> Queue { Queue { store: store.open(path), cursor: Cursor() } }

// Adds all of the tasks or none, and returns their ids once they're durable.
pub fn Queue.add(self, payloads: [[u8]], start: Start = :after(0)) -> List<Position> {
  claim if succeeds {
    any Turn.append(_, added, from) returned ids {
      added == payloads and from == start and ids == result
    }
  }

  claim after io.File.write_at(_, _, _) returned _ {
    if succeeds { io.File.sync returned _ }
  }

  @store.with_turn((edit turn) => {
    end = turn.header.end
    ids = turn.append(payloads, start)

    // Padding has filled the last block. If its tasks are done already, nothing else would free it.
    if ids.first() is some(first) and block.start_of(first) > end {
      reclaim.commit_and_punch(turn, end, first)
    }

    ids
  })
}

// Hands out the oldest waiting task. No other worker gets it until this one finishes it, gives it
// up or ends. A cancel only stops this while it's waiting for its turn, so it costs no attempt.
pub fn Queue.take_next(edit self) -> Handout? {
  // The task was unfinished and had attempts left, and this attempt is one more than it had used.
  claim if succeeds and result is some(handout) {
    any Cursor.lease_next(_, turn) returned some(found) {
      found.position == handout.id
        and not found.is_done
        and handout.attempt == found.attempts + 1
        and handout.attempt <= turn.header.max_attempts
    }
  }

  // It only raises the counts of unfinished tasks, and changes nothing else about them.
  claim before Turn.save(_, task) {
    last Cursor.lease_next(_, _) returned some(found) and is_recount(found, task)
  }

  // The payload is that task's.
  claim if succeeds and result is some(handout) {
    any Turn.payload(_, task) returned some(payload) {
      task.position == handout.id and payload == handout.payload
    }
  }

  // The new count has been written, and is on the disk.
  claim if succeeds and result is some(handout) {
    any Turn.save(_, task) returned _ {
      task.position == handout.id and task.attempts == handout.attempt
    }
  }

  claim after io.File.write_at(_, _, _) returned _ {
    if succeeds { io.File.sync returned _ }
  }

  @store.with_turn((edit turn) => tasks.uncanceled(forever, () => next_handout(turn, edit @cursor)))
}

// Whether a task was delayed when `take_next` last returned none.
pub fn Queue.has_delayed(self) -> Bool { @cursor.has_delayed() }

spec fn is_recount(found: Task, saved: Task) -> Bool {
  not found.is_done
    and not saved.is_done
    and saved.attempts > found.attempts
    and (saved.position, saved.size, saved.checksum) == (found.position, found.size, found.checksum)
}

fn next_handout(turn: Turn, edit cursor: Cursor) -> Handout? {
  while cursor.lease_next(turn) is some(waiting) {
    invariant after io.File.write_at(_, _, _) returned _ { io.File.sync returned _ }

    if hand_out(turn, waiting) is some(handout) { return handout }
    cursor.release(turn, waiting.position)
  }

  none
}

// Returns none if the payload is damaged, and sets the task aside.
fn hand_out(turn: Turn, waiting: Task) -> Handout? {
  proved require waiting.may_run(turn.header.max_attempts, turn.now)
  claim before Turn.save(_, task) { is_recount(waiting, task) }
  claim if succeeds { io.File.sync returned _ }
  claim after io.File.write_at(_, _, _) returned _ {
    if succeeds { io.File.sync returned _ }
  }

  // The attempt is counted before the payload is even read, since a huge one can kill a worker too.
  var task = copy waiting
  task.count_attempt()

  // The wait is saved along with the count, in case this worker never gets to record a failure.
  if next_attempt_at(turn, task, Clock.now()) is some(time) { task.delay_until(time) }
  turn.save(task)
  turn.commit()

  payload = turn.payload(task) else {
    Log.line("shrinkq: task {task.position} is damaged, so it's set aside")
    task.set_aside(turn.header.max_attempts)
    turn.save(task)
    turn.commit()
    return none
  }

  Handout { id: task.position, attempt: task.attempts, payload }
}

// When the task may run again if its latest attempt fails at `now`. Returns none if there's no
// wait, because the queue has no retry delay or that was the last attempt.
fn next_attempt_at(turn: Turn, task: Task, now: Moment) -> Moment? {
  if task.attempts >= turn.header.max_attempts { return none }
  now + schedule.wait_after(task.attempts, try turn.header.retry_delay)
}

// Marks a task as done, whoever holds it. Once this returns, the task never comes back. It's safe
// to repeat.
pub fn Queue.finish(edit self, id: Position) {
  claim if succeeds { was_marked_done(id) }

  // The one change that it makes to any task is this task's mark.
  claim before Turn.save(_, task) {
    task.is_done
      and (store.was_read(task)
        or any Turn.look_up returned :task(found) {
          task == Task(
            id,
            found.size,
            found.checksum,
            found.attempts,
            is_done: true,
            timer: found.timer,
          ) and found.position == id
        })
  }

  // All that it writes is on the disk when it returns.
  claim after io.File.write_at(_, _, _) returned _ {
    if succeeds { io.File.sync returned _ }
  }

  @store.with_turn((edit turn) => {
    // A mark that's there already may not be durable, so it's written again.
    if existing_task(turn, id) is some(found) {
      var task = copy found
      task.finish()
      turn.save(task)
      reclaim.commit_and_punch(turn, id, sector.end_of_task(task))
    } else {
      turn.commit()
    }

    @cursor.release(turn, id)
  })
}

spec fn was_marked_done(id: Position) -> Bool {
  any Turn.save(_, task) returned _ { task.position == id and task.is_done }
    or any Turn.look_up(_, position) returned :hole { position == id }
}

// Frees the space that was left in use by a process that was killed, or by copying the file.
pub fn Queue.sweep(self) {
  // It changes no task.
  claim before Turn.save(_, task) { task.is_done and store.was_read(task) }

  @store.with_turn((edit turn) => {
    turn.drop_unfinished_add()
    reclaim.commit_and_punch(turn, first_position, turn.header.end)
  })
}

// Ends an attempt that failed, which has been counted already, and returns what has become of the
// task. If that's `done`, the task never comes back.
pub fn Queue.give_up(edit self, id: Position) -> Status {
  claim if succeeds and result == :done { was_marked_done(id) }

  // It changes no task, and all that it writes is on the disk when it returns.
  claim before Turn.save(_, task) { task.is_done and store.was_read(task) }
  claim after io.File.write_at(_, _, _) returned _ {
    if succeeds { io.File.sync returned _ }
  }

  if not @cursor.holds(id) { fail Refusal.not_held }
  @store.with_turn((edit turn) => {
    @cursor.release(turn, id)
    var task = unfinished_task(turn, id) else return :done
    if next_attempt_at(turn, task, turn.now) is some(time) {
      // This only happens if the clock has been set back since the handout.
      if task.timer is :until(saved) and time < saved { turn.announce_retry() }
      task.delay_until(time)
      turn.save(task)
      turn.commit()
    }

    task.status(turn.header.max_attempts, turn.now, is_leased: false)
  })
}

// Makes a task that's delayed or set aside waiting. It keeps its place in the order.
pub fn Queue.retry(self, id: Position) {
  // It only changes this task, as a retry should. A task that's done is left as it was.
  claim before Turn.save(_, task) {
    last Turn.look_up(turn, _) returned :task(found)
      and found.position == id
      and if found.is_done { task == found } else { is_retry(turn, found, task) }
  }

  // Workers have been told before the task changes, and the change is on the disk when it returns.
  claim before Turn.save(_, task) { task.is_done or Turn.announce_retry returned _ }
  claim if succeeds {
    any Turn.save(_, task) returned _ { not task.is_done }
  }

  claim after io.File.write_at(_, _, _) returned _ {
    if succeeds { io.File.sync returned _ }
  }

  // It only says that the task is done once its mark is on the disk.
  claim if fails Refusal.already_done { was_marked_done(id) }
  claim after io.File.write_at(_, _, _) returned _ {
    if fails Refusal.already_done { io.File.sync returned _ }
  }

  @store.with_turn((edit turn) => {
    task = unfinished_task(turn, id) else fail Refusal.already_done
    status = @status_of(turn, task)
    if status is not :set_aside | :delayed { fail Refusal.not_set_aside }
    make_waiting(edit turn, [Entry { task, status }])
  })
}

// Retries each task that's set aside or delayed, unless it has yet to have its first attempt.
pub fn Queue.retry_all(self) -> Retried {
  @store.with_turn((edit turn) => {
    survey = @survey_in(turn)
    chosen = survey.unfinished.filter(
      entry => entry.status is :set_aside | :delayed and entry.task.attempts > 0
    )
    make_waiting(edit turn, chosen)
    Retried { ids: chosen.map(entry => entry.task.position), damage: survey.damage }
  })
}

// A task that was delayed keeps its count, and one that was set aside gets a new set of attempts.
spec fn is_retry(turn: Turn, found: Task, saved: Task) -> Bool {
  status = found.status(turn.header.max_attempts, turn.now, is_leased: false)
  status is :set_aside | :delayed
    and store.may_replace(found, saved)
    and not saved.is_done
    and saved.attempts == (if status == :delayed { found.attempts } else { 0 })
    and saved.is_due(schedule.at_once)
}

fn make_waiting(edit turn: Turn, entries: [Entry]) {
  // This comes first, so that a kill can't leave a waiting task that no worker will look for.
  if not entries.is_empty() { turn.announce_retry() }

  for entry in entries {
    var task = copy entry.task
    if entry.status == :set_aside { task.forget_attempts() }
    task.forget_time()
    turn.save(task)
  }

  turn.commit()
}

pub fn Queue.payload(self, id: Position) -> List<u8> {
  // It changes no task, and only says that this one is done once its mark is on the disk.
  claim before Turn.save(_, task) { task.is_done and store.was_read(task) }
  claim if fails Refusal.already_done { was_marked_done(id) }
  claim after io.File.write_at(_, _, _) returned _ {
    if fails Refusal.already_done { io.File.sync returned _ }
  }

  @store.with_turn((edit turn) => {
    task = unfinished_task(turn, id) else fail Refusal.already_done
    turn.payload(task) else fail Refusal.damaged
  })
}

// Lists the unfinished tasks, oldest first. It reads the middle of a large one too, for damage.
pub fn Queue.survey(self) -> Survey { @store.with_turn((edit turn) => @survey_in(turn)) }

fn Queue.survey_in(self, turn: Turn) -> Survey {
  var survey = Survey {}, at: Size = first_position
  while turn.next_block(at) is some(found) {
    for task in found.tasks {
      if task.is_done { continue }
      survey.unfinished.push(Entry { task, status: @status_of(turn, task) })
    }

    survey.damage.extend(found.damage)
    at = found.at + found.size
  }

  survey
}

fn Queue.status_of(self, turn: Turn, task: Task) -> Status {
  is_leased = task.attempts > 0 and (@cursor.holds(task.position) or turn.is_leased_elsewhere(task))
  task.status(turn.header.max_attempts, turn.now, is_leased)
}

// Returns none if the task is done, and then it never comes back.
fn unfinished_task(turn: Turn, id: Position) -> Task? {
  task = try existing_task(turn, id)
  if not task.is_done { return task }

  // Whoever finished it may have been killed before its sync, or that may have failed.
  turn.save(task)
  turn.commit()
  none
}

// Returns none for any position in a hole, since a task that was there is done.
fn existing_task(turn: Turn, id: Position) -> Task? {
  match turn.look_up(id) {
    :task(task) => task
    :hole => none
    :nothing => fail Refusal.no_such_task
    :damage => fail Refusal.damaged
  }
}
