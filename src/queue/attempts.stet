// Handing a task out for an attempt, and ending an attempt that failed.
part of queue

pub data Handout { id: Position, attempt: u8, payload: List<u8> }

// Hands out the oldest waiting task. No other worker gets it until this one finishes it, gives it
// up or ends. A cancel only stops this while it's waiting for its turn, so it costs no attempt.
pub fn Queue.take_next(edit self) -> Handout? {
  // The task was unfinished and due, and had attempts left. This attempt is one more than it had
  // used.
  claim if succeeds and result is some(handout) {
    any Cursor.lease_next(_, turn) returned some(found) {
      found.position == handout.id
        and not found.is_done
        and not found.is_kept_aside
        and found.is_due(turn.now)
        and handout.attempt == found.attempts + 1
        and handout.attempt <= turn.header.max_attempts
    }
  }

  // It only raises the counts of unfinished tasks, and changes nothing else but their times.
  claim before Turn.save(_, task) {
    last Cursor.lease_next(_, _) returned some(found) and is_recount(found, task)
  }

  // The payload is that task's.
  claim if succeeds and result is some(handout) {
    any Turn.payload(_, task) returned some(payload) {
      task.position == handout.id and payload == handout.payload
    }
  }

  // The new count has been written, along with any wait, and is on the disk.
  claim if succeeds and result is some(handout) {
    any Turn.save(turn, task) returned _ {
      task.position == handout.id
        and task.attempts == handout.attempt
        and any Clock.now returned now { waits_from(now, turn, task) }
    }
  }

  claim if succeeds { store.all_is_synced() }

  // It only says that no task is waiting if this is still the file that new ones are added to.
  claim if succeeds and result is none { Store.has_its_name returned true }

  // It's only refused for holding too many tasks if that's so, and then uses no attempt.
  claim if fails Refusal.hands_full { (old @cursor).is_full() and Turn.save never called }

  // A damaged task is passed over.
  claim never fails Refusal.damaged

  @store.with_turn(
    (edit turn) => tasks.uncanceled(forever, () => next_handout(@store, turn, edit @cursor))
  )
}

// Whether a task was delayed when `take_next` last returned none.
pub fn Queue.has_delayed(self) -> Bool { @cursor.has_delayed() }

// What `take_next` does during its turn. It can't be a method, because the turn borrows the queue's
// store while the cursor changes. Both tests that can fail a take are here, since the prover can't
// follow them through `take_next`'s closures.
fn next_handout(opened: Store, turn: Turn, edit cursor: Cursor) -> Handout? {
  if cursor.is_full() { fail Refusal.hands_full }
  while cursor.lease_next(turn) is some(waiting) {
    invariant not cursor.is_full()
    invariant store.all_is_synced()

    if hand_out(turn, waiting) is some(handout) { return handout }
    cursor.release(turn, waiting.position)
  }

  if not opened.has_its_name() { fail NameLost {} }
  none
}

// Returns none if the payload is damaged, and sets the task aside.
fn hand_out(turn: Turn, waiting: Task) -> Handout? {
  proved require waiting.may_run(turn.header.max_attempts, turn.now)
  claim before Turn.save(_, task) { is_recount(waiting, task) }
  claim if succeeds { io.File.sync returned _ }
  claim if succeeds { store.all_is_synced() }

  // The attempt is counted before the payload is even read, since a huge one can kill a worker too.
  var task = copy waiting
  task.count_attempt()

  // The wait is saved along with the count, in case this worker never gets to record a failure.
  // That goes for a last attempt too, since the limit may be raised while it runs.
  if next_attempt_at(turn, task, Clock.now()) is some(time) { task.delay_until(time) }
  turn.save(task)
  turn.commit()

  payload = turn.payload(task) else {
    Log.line("shrinkq: task {task.position} is damaged, so it's set aside")
    task.set_aside(turn.header.max_attempts)
    turn.save(task)
    turn.commit()
    return none
  }

  Handout { id: task.position, attempt: task.attempts, payload }
}

// When the task's wait ends if its latest attempt fails at `now`. Returns none if the queue has no
// retry delay.
fn next_attempt_at(turn: Turn, task: Task, now: Moment) -> Moment? {
  now + schedule.wait_after(task.attempts, try turn.header.retry_delay)
}

// Ends an attempt that failed, which has been counted already, and returns what has become of the
// task. If that's `done`, the task never comes back.
pub fn Queue.give_up(edit self, id: Position) -> Status {
  claim if succeeds and result == :done { was_marked_done(id) }

  // It changes nothing but this task's time, and only to start a wait.
  claim before Turn.save(turn, task) {
    last Turn.look_up(_, _) returned :task(found)
      and found.position == id
      and if found.is_done { task == found } else { is_postponed(turn, found, task) }
  }

  // If the task has to wait, that's been written.
  claim if succeeds and result != :done {
    any Turn.look_up(turn, _) returned :task(found) {
      found.position == id and (not has_to_wait(turn, found) or Turn.save returned _)
    }
  }

  claim if succeeds { store.all_is_synced() }

  if not @cursor.holds(id) { fail Refusal.not_held }
  @store.with_turn((edit turn) => {
    @cursor.release(turn, id)
    var task = unfinished_task(turn, id) else return :done
    if task.has_attempts_left(turn.header.max_attempts)
        and next_attempt_at(turn, task, turn.now) is some(time) {
      // This only happens if the clock has been set back since the handout.
      if task.timer is :until(saved) and time < saved { turn.ask_to_look_back([id]) }
      task.delay_until(time)
      turn.save(task)
      turn.commit()
    }

    task.status(turn.header.max_attempts, turn.now, is_leased: false)
  })
}
