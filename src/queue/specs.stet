// The terms that the claims on the queue's operations use. None of this is ever run. It's written
// apart from the code that it checks, however alike they look, so that one slip can't change both.
part of queue

// If the queue has a retry delay, and the task has a time, its wait counts from `now`.
spec fn waits_from(now: Moment, turn: Turn, task: Task) -> Bool {
  if turn.header.retry_delay is some(delay) and task.timer is :until(time) {
    time == now + schedule.wait_after(task.attempts, delay)
  }
}

spec fn is_recount(found: Task, saved: Task) -> Bool {
  not found.is_done
    and not saved.is_done
    and saved.attempts > found.attempts
    and (saved.position, saved.size, saved.checksum) == (found.position, found.size, found.checksum)
}

spec fn has_to_wait(turn: Turn, task: Task) -> Bool {
  turn.header.retry_delay is not none and task.has_attempts_left(turn.header.max_attempts)
}

spec fn is_postponed(turn: Turn, found: Task, saved: Task) -> Bool {
  has_to_wait(turn, found)
    and saved
      == Task(found.position, found.size, found.checksum, found.attempts, timer: saved.timer)
    and (saved.timer is :until(_)) == (found.timer is :until(_))
    and waits_from(turn.now, turn, saved)
}

spec fn was_marked_done(id: Position) -> Bool {
  any Turn.save(_, task) returned _ { task.position == id and task.is_done }
    or any Turn.look_up(_, position) returned :hole { position == id }
}

spec fn may_retry(turn: Turn, task: Task) -> Bool {
  task.status(turn.header.max_attempts, turn.now, is_leased: false) is :set_aside | :delayed
}

// A task that was delayed keeps its count, and one that was set aside gets a new set of attempts.
spec fn is_retry(turn: Turn, found: Task, saved: Task) -> Bool {
  was_set_aside = not found.has_attempts_left(turn.header.max_attempts) or found.timer == :damaged
  store.may_replace(found, saved)
    and saved.is_done == found.is_done
    and not saved.is_kept_aside
    and saved.attempts == (if was_set_aside { 0 } else { found.attempts })
    and saved.is_due(schedule.at_once)
}

spec fn were_workers_told_of(task: Task) -> Bool {
  any Turn.ask_to_look_back(_, ids) returned _ { ids.has(task.position) }
}

// A task that was set aside has gained its mark, and one that was done is as it was.
spec fn is_kept(turn: Turn, found: Task, saved: Task) -> Bool {
  if found.is_done { return saved == found }
  found.status(turn.header.max_attempts, turn.now, is_leased: false) == :set_aside
    and saved == Task(
      found.position,
      found.size,
      found.checksum,
      found.attempts,
      timer: found.timer,
      is_kept_aside: true,
    )
}

spec fn Queue.was_dealt_with(self, turn: Turn, task: Task) -> Bool {
  task.attempts < turn.header.max_attempts
    or @cursor.holds(task.position)
    or Turn.is_leased_elsewhere(task: task) returned true
    or any Turn.save(_, saved) returned _ { is_kept(turn, task, saved) }
}

// The task has been read from the file, and if its status allows a retry, so does its cell.
spec fn was_found(turn: Turn, entry: Entry) -> Bool {
  was_scanned(entry.task)
    and if entry.status is :set_aside | :delayed { may_retry(turn, entry.task) }
}

spec fn was_scanned(task: Task) -> Bool {
  any Turn.next_block returned some(block) { block.tasks.has(task) }
}
