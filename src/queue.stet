// The queue's operations. Each takes one turn at the file. After any failure but a Refusal, drop
// the Queue, which ends its leases.
import io
import tasks
import ./block { Block }
import ./cursor { Cursor }
import ./header { block_size, first_position }
import ./reclaim
import ./schedule { Start }
import ./sector
import ./store { Store, Turn }
import ./task { MaxAttempts, Position, Status, Task }

pub type Queue { store: Store, cursor: Cursor }

// Why a request was refused. The queue is unchanged.
pub table Refusal | message: Str {
  no_such_task    | "there's no such task"
  already_done    | "it's done"
  not_held        | "this worker doesn't hold it"
  not_set_aside   | "it isn't set aside"
  damaged         | "it's damaged"
  hands_full      | "this worker holds as many tasks as it may"
  name_lost       | "the queue has been removed, renamed or replaced"
}

pub data Handout { id: Position, attempt: u8, payload: List<u8> }

pub data Entry { task: Task, status: Status }

pub data Survey {
  unfinished: List<Entry> = [],
  damage: List<Position> = [],  // sectors in which tasks may have been lost
}

pub data Retried { ids: List<Position>, damage: List<Position> }

pub fn open(path: Path) -> Queue { Queue { store: store.open(path), cursor: Cursor() } }

// Adds all of the tasks or none, and returns their ids once they're durable.
pub fn Queue.add(self, payloads: [[u8]], start: Start = :after(0)) -> List<Position> {
  claim if succeeds {
    any Turn.append(_, added, from) returned ids {
      added == payloads and from == start and ids == result
    }
  }

  // It changes no task that was there already.
  claim before Turn.save(_, task) { task.is_done and store.was_read(task) }

  claim after io.File.write_at(_, _, _) returned _ {
    if succeeds { io.File.sync returned _ }
  }

  @store.with_turn((edit turn) => {
    end = turn.header.end
    ids = turn.append(payloads, start)

    // Padding has filled the last block. If its tasks are done already, nothing else would free it.
    if ids.first() is some(first) and first % block_size == 0 and first > end {
      reclaim.commit_and_punch(turn, end, first)
    }

    ids
  })
}

// Hands out the oldest waiting task. No other worker gets it until this one finishes it, gives it
// up or ends. A cancel only stops this while it's waiting for its turn, so it costs no attempt.
pub fn Queue.take_next(edit self) -> Handout? {
  // The task was unfinished and due, and had attempts left. This attempt is one more than it had
  // used.
  claim if succeeds and result is some(handout) {
    any Cursor.lease_next(_, turn) returned some(found) {
      found.position == handout.id
        and not found.is_done
        and not found.is_kept_aside
        and found.is_due(turn.now)
        and handout.attempt == found.attempts + 1
        and handout.attempt <= turn.header.max_attempts
    }
  }

  // It only raises the counts of unfinished tasks, and changes nothing else but their times.
  claim before Turn.save(_, task) {
    last Cursor.lease_next(_, _) returned some(found) and is_recount(found, task)
  }

  // The payload is that task's.
  claim if succeeds and result is some(handout) {
    any Turn.payload(_, task) returned some(payload) {
      task.position == handout.id and payload == handout.payload
    }
  }

  // The new count has been written, along with any wait, and is on the disk.
  claim if succeeds and result is some(handout) {
    any Turn.save(turn, task) returned _ {
      task.position == handout.id
        and task.attempts == handout.attempt
        and any Clock.now returned now { waits_from(now, turn, task) }
    }
  }

  claim after io.File.write_at(_, _, _) returned _ {
    if succeeds { io.File.sync returned _ }
  }

  // It only says that no task is waiting if this is still the file that new ones are added to.
  claim if succeeds and result is none { Store.has_its_name returned true }

  // It's only refused for holding too many tasks if that's so, and then uses no attempt.
  claim if fails Refusal.hands_full { (old @cursor).is_full() and Turn.save never called }

  // A damaged task is passed over.
  claim never fails Refusal.damaged

  @store.with_turn(
    (edit turn) => tasks.uncanceled(forever, () => next_handout(@store, turn, edit @cursor))
  )
}

// Whether a task was delayed when `take_next` last returned none.
pub fn Queue.has_delayed(self) -> Bool { @cursor.has_delayed() }

// If the queue has a retry delay, and the task has a time, its wait counts from `now`.
spec fn waits_from(now: Moment, turn: Turn, task: Task) -> Bool {
  if turn.header.retry_delay is some(delay) and task.timer is :until(time) {
    time == now + schedule.wait_after(task.attempts, delay)
  }
}

spec fn is_recount(found: Task, saved: Task) -> Bool {
  not found.is_done
    and not saved.is_done
    and saved.attempts > found.attempts
    and (saved.position, saved.size, saved.checksum) == (found.position, found.size, found.checksum)
}

fn next_handout(opened: Store, turn: Turn, edit cursor: Cursor) -> Handout? {
  if cursor.is_full() { fail Refusal.hands_full }
  while cursor.lease_next(turn) is some(waiting) {
    invariant not cursor.is_full()
    invariant after io.File.write_at(_, _, _) returned _ { io.File.sync returned _ }

    if hand_out(turn, waiting) is some(handout) { return handout }
    cursor.release(turn, waiting.position)
  }

  if not opened.has_its_name() { fail Refusal.name_lost }
  none
}

// Returns none if the payload is damaged, and sets the task aside.
fn hand_out(turn: Turn, waiting: Task) -> Handout? {
  proved require waiting.may_run(turn.header.max_attempts, turn.now)
  claim before Turn.save(_, task) { is_recount(waiting, task) }
  claim if succeeds { io.File.sync returned _ }
  claim after io.File.write_at(_, _, _) returned _ {
    if succeeds { io.File.sync returned _ }
  }

  // The attempt is counted before the payload is even read, since a huge one can kill a worker too.
  var task = copy waiting
  task.count_attempt()

  // The wait is saved along with the count, in case this worker never gets to record a failure.
  // That goes for a last attempt too, since the limit may be raised while it runs.
  if next_attempt_at(turn, task, Clock.now()) is some(time) { task.delay_until(time) }
  turn.save(task)
  turn.commit()

  payload = turn.payload(task) else {
    Log.line("shrinkq: task {task.position} is damaged, so it's set aside")
    task.set_aside(turn.header.max_attempts)
    turn.save(task)
    turn.commit()
    return none
  }

  Handout { id: task.position, attempt: task.attempts, payload }
}

// When the task's wait ends if its latest attempt fails at `now`. Returns none if the queue has no
// retry delay.
fn next_attempt_at(turn: Turn, task: Task, now: Moment) -> Moment? {
  now + schedule.wait_after(task.attempts, try turn.header.retry_delay)
}

// Marks a task as done, whoever holds it. Once this returns, the task never comes back. It's safe
// to repeat.
pub fn Queue.finish(edit self, id: Position) {
  claim if succeeds { was_marked_done(id) }

  // The one change that it makes to any task is this task's mark.
  claim before Turn.save(_, task) {
    task.is_done
      and (store.was_read(task)
        or any Turn.look_up returned :task(found) {
          task == Task(
            id,
            found.size,
            found.checksum,
            found.attempts,
            is_done: true,
            timer: found.timer,
          ) and found.position == id
        })
  }

  // All that it writes is on the disk when it returns.
  claim after io.File.write_at(_, _, _) returned _ {
    if succeeds { io.File.sync returned _ }
  }

  @store.with_turn((edit turn) => {
    // A mark that's there already may not be durable, so it's written again.
    if existing_task(turn, id) is some(found) {
      var task = copy found
      task.finish()
      turn.save(task)
      reclaim.commit_and_punch(turn, id, sector.end_of_task(task))
    } else {
      turn.commit()
    }

    @cursor.release(turn, id)
  })
}

spec fn was_marked_done(id: Position) -> Bool {
  any Turn.save(_, task) returned _ { task.position == id and task.is_done }
    or any Turn.look_up(_, position) returned :hole { position == id }
}

// Frees the space that was left in use by a process that was killed, or by copying the file.
pub fn Queue.sweep(self) {
  // It changes no task.
  claim before Turn.save(_, task) { task.is_done and store.was_read(task) }

  @store.with_turn((edit turn) => {
    turn.drop_unfinished_add()
    reclaim.commit_and_punch(turn, first_position, turn.header.end)
  })
}

// Ends an attempt that failed, which has been counted already, and returns what has become of the
// task. If that's `done`, the task never comes back.
pub fn Queue.give_up(edit self, id: Position) -> Status {
  claim if succeeds and result == :done { was_marked_done(id) }

  // It changes nothing but this task's time, and only to start a wait.
  claim before Turn.save(turn, task) {
    last Turn.look_up(_, _) returned :task(found)
      and found.position == id
      and if found.is_done { task == found } else { is_postponed(turn, found, task) }
  }

  // If the task has to wait, that's been written.
  claim if succeeds and result != :done {
    any Turn.look_up(turn, _) returned :task(found) {
      found.position == id and (not has_to_wait(turn, found) or Turn.save returned _)
    }
  }

  // All that it writes is on the disk when it returns.
  claim after io.File.write_at(_, _, _) returned _ {
    if succeeds { io.File.sync returned _ }
  }

  if not @cursor.holds(id) { fail Refusal.not_held }
  @store.with_turn((edit turn) => {
    @cursor.release(turn, id)
    var task = unfinished_task(turn, id) else return :done
    if task.has_attempts_left(turn.header.max_attempts)
        and next_attempt_at(turn, task, turn.now) is some(time) {
      // This only happens if the clock has been set back since the handout.
      if task.timer is :until(saved) and time < saved { turn.announce_retry([id]) }
      task.delay_until(time)
      turn.save(task)
      turn.commit()
    }

    task.status(turn.header.max_attempts, turn.now, is_leased: false)
  })
}

spec fn has_to_wait(turn: Turn, task: Task) -> Bool {
  turn.header.retry_delay is not none and task.has_attempts_left(turn.header.max_attempts)
}

spec fn is_postponed(turn: Turn, found: Task, saved: Task) -> Bool {
  has_to_wait(turn, found)
    and saved
      == Task(found.position, found.size, found.checksum, found.attempts, timer: saved.timer)
    and (saved.timer is :until(_)) == (found.timer is :until(_))
    and waits_from(turn.now, turn, saved)
}

// Makes a task that's delayed or set aside waiting. It keeps its place in the order.
pub fn Queue.retry(self, id: Position) {
  // It only changes this task, as a retry should. A task that's done is left as it was.
  claim before Turn.save(_, task) {
    last Turn.look_up(turn, _) returned :task(found)
      and found.position == id
      and if found.is_done {
        task == found
      } else {
        may_retry(turn, found) and is_retry(turn, found, task)
      }
  }

  // Workers have been told before the task changes, and the change is on the disk when it returns.
  claim before Turn.save(_, task) { task.is_done or was_announced(task) }
  claim if succeeds {
    any Turn.save(_, task) returned _ { not task.is_done }
  }

  claim after io.File.write_at(_, _, _) returned _ {
    if succeeds { io.File.sync returned _ }
  }

  // It only says that the task is done once its mark is on the disk.
  claim if fails Refusal.already_done { was_marked_done(id) }
  claim after io.File.write_at(_, _, _) returned _ {
    if fails Refusal.already_done { io.File.sync returned _ }
  }

  @store.with_turn((edit turn) => {
    task = unfinished_task(turn, id) else fail Refusal.already_done
    if @status_of(turn, task) is not :set_aside | :delayed { fail Refusal.not_set_aside }
    make_waiting(edit turn, [task])
  })
}

// Retries each task that's set aside or delayed, unless it has yet to have its first attempt.
pub fn Queue.retry_all(self) -> Retried {
  // It only chooses tasks that it read as set aside or delayed, and that have had an attempt.
  claim before make_waiting(turn, chosen) {
    every task in chosen {
      was_scanned(task) and may_retry(turn, task) and task.attempts > 0
    }
  }

  // It changes no others.
  claim before Turn.save(turn, task) {
    last failed_tasks(_) returned chosen and any found in chosen { is_retry(turn, found, task) }
  }

  // Workers have been told before a task changes, and each that's named is changed on the disk.
  claim before Turn.save(_, task) { was_announced(task) }
  claim if succeeds {
    every id in result.ids {
      any Turn.save(_, task) returned _ { task.position == id }
    }
  }

  claim after io.File.write_at(_, _, _) returned _ {
    if succeeds { io.File.sync returned _ }
  }

  @store.with_turn((edit turn) => {
    survey = @survey_in(turn)
    chosen = failed_tasks(survey)
    make_waiting(edit turn, chosen)
    Retried { ids: chosen.map(task => task.position), damage: survey.damage }
  })
}

fn failed_tasks(survey: Survey) -> List<Task> {
  claim every task in result {
    task.attempts > 0 and any entry in survey.unfinished {
      entry.task == task and entry.status is :set_aside | :delayed
    }
  }

  survey.unfinished
    .filter(entry => entry.status is :set_aside | :delayed and entry.task.attempts > 0)
    .map(entry => entry.task)
}

// A task that was delayed keeps its count, and one that was set aside gets a new set of attempts.
spec fn is_retry(turn: Turn, found: Task, saved: Task) -> Bool {
  was_set_aside = not found.has_attempts_left(turn.header.max_attempts) or found.timer == :damaged
  store.may_replace(found, saved)
    and saved.is_done == found.is_done
    and not saved.is_kept_aside
    and saved.attempts == (if was_set_aside { 0 } else { found.attempts })
    and saved.is_due(schedule.at_once)
}

spec fn was_announced(task: Task) -> Bool {
  any Turn.announce_retry(_, ids) returned _ { ids.has(task.position) }
}

spec fn may_retry(turn: Turn, task: Task) -> Bool {
  task.status(turn.header.max_attempts, turn.now, is_leased: false) is :set_aside | :delayed
}

fn make_waiting(edit turn: Turn, chosen: [Task]) {
  // This comes first, so that a kill can't leave a waiting task that no worker will look for.
  if not chosen.is_empty() { turn.announce_retry(chosen.map(task => task.position)) }

  for found in chosen {
    var task = copy found
    task.retry(turn.header.max_attempts)
    turn.save(task)
  }

  turn.commit()
}

pub fn Queue.limit(self) -> MaxAttempts {
  claim if succeeds {
    last store.read_header returned found and result == found.max_attempts
  }

  claim never uses files except [files.read, io.File.lock, io.File.unlock]

  @store.with_turn((edit turn) => turn.header.max_attempts)
}

// Changes the limit on attempts for every task but those that are set aside, which stay so.
pub fn Queue.set_limit(self, limit: MaxAttempts) {
  // The new limit has been written, and is on the disk.
  claim if succeeds {
    last Turn.commit(turn) returned _ and turn.header.max_attempts == limit
  }

  claim after io.File.write_at(_, _, _) returned _ {
    if succeeds { io.File.sync returned _ }
  }

  // No limit is written but the one that was there, and this one.
  claim before Turn.commit(turn) {
    turn.header.max_attempts == limit
      or (last store.read_header returned found and turn.header.max_attempts == found.max_attempts)
  }

  // It loses no task, and its one change to any is to mark one that was set aside already.
  claim never uses files except [
    files.read,
    io.File.lock,
    io.File.unlock,
    Turn.commit,
    Turn.save,
    Disk.is_locked,
    Turn.next_block,
  ]
  claim before Turn.commit(turn) {
    last store.read_header returned found and turn.header.end == found.end
  }

  claim before Turn.save(turn, task) {
    last Turn.next_block(_, _) returned some(block)
      and any found in block.tasks { is_kept(turn, found, task) }
  }

  // A higher limit is only written once the marks are all there, and on the disk.
  claim before Turn.commit(turn) {
    last store.read_header returned found
      and if turn.header.max_attempts > found.max_attempts {
        Queue.keep_aside returned _ and after Turn.save(_, _) returned _ { io.File.sync returned _ }
      }
  }

  @store.with_turn((edit turn) => {
    if limit > turn.header.max_attempts { @keep_aside(turn) }
    turn.set_limit(limit)
  })
}

// A task that was set aside has gained its mark, and one that was done is as it was.
spec fn is_kept(turn: Turn, found: Task, saved: Task) -> Bool {
  if found.is_done { return saved == found }
  found.status(turn.header.max_attempts, turn.now, is_leased: false) == :set_aside
    and saved == Task(
      found.position,
      found.size,
      found.checksum,
      found.attempts,
      timer: found.timer,
      is_kept_aside: true,
    )
}

// Marks the tasks that only their counts keep aside. That changes no task's status under the
// present limit, so it's safe to stop at any point.
fn Queue.keep_aside(self, turn: Turn) {
  // Each task that it finds with no attempts left has its mark written, unless it's running.
  claim after Turn.next_block returned some(block) {
    if succeeds {
      every task in block.tasks { @was_dealt_with(turn, task) }
    }
  }

  // Whoever set the present limit may have been killed before its sync.
  turn.commit()

  var at: Size = first_position
  while turn.next_block(at) is some(block) {
    @keep_aside_in(turn, block)
    at = block.next_start()
  }
}

fn Queue.keep_aside_in(self, turn: Turn, block: Block) {
  claim if succeeds {
    every task in block.tasks { @was_dealt_with(turn, task) }
  }

  for found in block.tasks {
    if found.attempts < turn.header.max_attempts { continue }

    // A mark of either kind that's there already may not be durable, so it's written again.
    if found.is_done {
      turn.save(found)
    } else if @status_of(turn, found) == :set_aside {
      var task = copy found
      task.keep_aside()
      turn.save(task)
    }
  }
}

spec fn Queue.was_dealt_with(self, turn: Turn, task: Task) -> Bool {
  task.attempts < turn.header.max_attempts
    or @cursor.holds(task.position)
    or Turn.is_leased_elsewhere(task: task) returned true
    or any Turn.save(_, saved) returned _ { is_kept(turn, task, saved) }
}

pub fn Queue.payload(self, id: Position) -> List<u8> {
  // It changes no task, and only says that this one is done once its mark is on the disk.
  claim before Turn.save(_, task) { task.is_done and store.was_read(task) }
  claim if fails Refusal.already_done { was_marked_done(id) }
  claim after io.File.write_at(_, _, _) returned _ {
    if fails Refusal.already_done { io.File.sync returned _ }
  }

  @store.with_turn((edit turn) => {
    task = unfinished_task(turn, id) else fail Refusal.already_done
    turn.payload(task) else fail Refusal.damaged
  })
}

// Lists the unfinished tasks, oldest first. It reads the middle of a large one too, for damage.
pub fn Queue.survey(self) -> Survey { @store.with_turn((edit turn) => @survey_in(turn)) }

fn Queue.survey_in(self, turn: Turn) -> Survey {
  claim if succeeds {
    every entry in result.unfinished { was_found(turn, entry) }
  }

  var survey = Survey {}, at: Size = first_position
  while turn.next_block(at) is some(block) {
    invariant every entry in survey.unfinished { was_found(turn, entry) }

    for task in block.tasks {
      if task.is_done { continue }
      survey.unfinished.push(Entry { task, status: @status_of(turn, task) })
    }

    survey.damage.extend(block.damage)
    at = block.at + block.size
  }

  survey
}

// The task has been read from the file, and if its status allows a retry, so does its cell.
spec fn was_found(turn: Turn, entry: Entry) -> Bool {
  was_scanned(entry.task)
    and if entry.status is :set_aside | :delayed { may_retry(turn, entry.task) }
}

spec fn was_scanned(task: Task) -> Bool {
  any Turn.next_block returned some(block) { block.tasks.has(task) }
}

fn Queue.status_of(self, turn: Turn, task: Task) -> Status {
  is_leased = task.attempts > 0 and (@cursor.holds(task.position) or turn.is_leased_elsewhere(task))
  task.status(turn.header.max_attempts, turn.now, is_leased)
}

// Returns none if the task is done, and then it never comes back.
fn unfinished_task(turn: Turn, id: Position) -> Task? {
  task = try existing_task(turn, id)
  if not task.is_done { return task }

  // Whoever finished it may have been killed before its sync, or that may have failed.
  turn.save(task)
  turn.commit()
  none
}

// Returns none for any position in a hole, since a task that was there is done.
fn existing_task(turn: Turn, id: Position) -> Task? {
  match turn.look_up(id) {
    :task(task) => task
    :hole => none
    :nothing => fail Refusal.no_such_task
    :damage => fail Refusal.damaged
  }
}
