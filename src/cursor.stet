// Finds the oldest waiting task without reading the whole queue each time. It goes through the file
// once, which is a pass, and remembers the tasks that it has to come back to. All of this can be
// worked out again from the file, so none of it is saved.
import sorted { SortedSet }
import ./block { Block, start_of }
import ./cell { cell_size }
import ./header { first_position }
import ./sector { sector_size }
import ./store { Turn }
import ./task { Position, Task }

// The kernel goes through all of a file's leases to answer for any one. So without a limit, a
// session could make each command that looks at every task take minutes.
const max_held = 1000

pub type Cursor {
  frontier: Size = first_position,          // This pass hasn't looked at anything from here on.
  earlier_frontier: Size = first_position,  // the farthest that any earlier pass got

  // The tasks behind the frontier that may be waiting again.
  passed: SortedSet<Position> = SortedSet(),

  // Those that can't be waiting before a time, soonest first. They aren't read again until then, so
  // whoever makes a task's time earlier has to call `Turn.ask_to_look_back`. Its entry here then
  // stays, and only costs a needless read.
  delayed: SortedSet<(Moment, Position)> = SortedSet(),

  held: Map<Position, Task> = Map(),  // the tasks that this process has leased
  look_backs: u32 = 0,                // the header's count, when this last caught up
  logged: Set<Position> = Set(),      // the damaged sectors that have been logged in this pass
}
  claim @held.size <= max_held

pub fn Cursor.new() -> Cursor { Cursor {} }

pub fn Cursor.holds(self, id: Position) -> Bool { @held.has(id) }

pub fn Cursor.is_full(self) -> Bool { @held.size >= max_held }

// Whether a task was delayed when `lease_next` last returned none.
pub fn Cursor.has_delayed(self) -> Bool { not @delayed.is_empty() }

// Leases the oldest waiting task, if there is one.
pub fn Cursor.lease_next(edit self, turn: Turn) -> Task? {
  proved require not @is_full()
  claim if succeeds and result is some(task) { @holds(task.position) }
  claim if succeeds and result is some(task) { task.may_run(turn.header.max_attempts, turn.now) }

  // The task is as it has just been read from the file, and the kernel has granted the lease.
  claim if succeeds and result is some(task) {
    store.was_read(task) and any Turn.try_lease(_, leased) returned true { leased == task }
  }

  @catch_up(turn)
  while @delayed.first() is some((time, id)) and time <= turn.now {
    _ = @passed.add(id)
    _ = @delayed.pop_first()
  }

  task = @lease_passed(turn) else @lease_new(turn) else {
    @confirm_delayed(turn)
    return none
  }

  @held[task.position] = task
  task
}

// Ends this process's lease, if it has one. The task is offered again if it may still run.
pub fn Cursor.release(edit self, turn: Turn, id: Position) {
  claim if (old self).holds(id) { not @is_full() }

  task = @held.swap_remove(id) else return
  turn.end_lease(task)

  // In a new pass the frontier may be behind this task again, with older ones still to come.
  if id < @frontier { _ = @passed.add(id) }
}

// Remembers each task that it has been asked to look back at, or else starts a new pass.
fn Cursor.catch_up(edit self, turn: Turn) {
  if turn.look_backs_since(@look_backs) is some(ids) {
    for id in ids {
      if id < @frontier { _ = @passed.add(id) }
    }
  } else {
    self = Cursor { held: @held, earlier_frontier: max(@earlier_frontier, @frontier) }
  }

  @look_backs = turn.header.look_backs
}

fn Cursor.lease_passed(edit self, turn: Turn) -> Task? {
  var from = 0
  while @passed.iter().at_least(from).next() is some(id) {
    from = id + 1
    _ = @passed.remove(id)
    if @read_again(turn, id) is some(task) and @lease_or_remember(turn, task) { return task }
  }

  none
}

// Searches on from the frontier.
fn Cursor.lease_new(edit self, turn: Turn) -> Task? {
  while turn.next_block(@frontier) is some(block) {
    for task in block.tasks {
      if task.position < @frontier { continue }

      // The rest of the task may have damage in it, so the search doesn't jump to its end.
      @advance(block, to: task.position + cell_size)
      if not @holds(task.position) and @lease_or_remember(turn, task) { return task }
    }

    @advance(block, to: @next_after(block))
  }

  none
}

// Moves the frontier on, and logs the damage in this block that's then behind it.
fn Cursor.advance(edit self, block: Block, to: Size) {
  for at in block.damage {
    if at < to { @log_damage(at) }
  }

  @frontier = max(@frontier, to)
}

// Where the search goes on after this block. The middle of a large task is only read to find
// damage, so it's skipped as far as an earlier pass has done that.
fn Cursor.next_after(self, block: Block) -> Size {
  max(block.at + block.size, min(block.next_start(), start_of(@earlier_frontier)))
}

// Leases the task if it's waiting. If it may be later, this remembers when to look at it again.
fn Cursor.lease_or_remember(edit self, turn: Turn, task: Task) -> Bool {
  if task.may_run(turn.header.max_attempts, turn.now) {
    if turn.try_lease(task) { return true }

    // Another worker has it, but may fail or be killed.
    _ = @passed.add(task.position)
  } else if task.delayed_until(turn.header.max_attempts, turn.now) is some(time) {
    _ = @delayed.add((time, task.position))
  }

  false
}

// Tasks that are remembered as delayed may be done by now, or running. This takes them off that
// list until the first one really is delayed, so an idle worker usually reads just one.
fn Cursor.confirm_delayed(edit self, turn: Turn) {
  while @delayed.first() is some((_, id)) {
    if @read_again(turn, id) is some(task)
        and task.delayed_until(turn.header.max_attempts, turn.now) is not none {
      if not turn.is_leased_elsewhere(task) { return }
      _ = @passed.add(id)
    }

    _ = @delayed.pop_first()
  }
}

// Returns none for a task that this process holds, since `release` remembers that one.
fn Cursor.read_again(edit self, turn: Turn, id: Position) -> Task? {
  if @holds(id) { return none }

  found = turn.look_up(id)
  if found == :damage or (found is :task(task) and task.has_lost_its_time()) {
    @log_damage(id - id % sector_size)
  }

  if found is :task(task) { task } else { none }
}

fn Cursor.log_damage(edit self, at: Position) {
  if @logged.add(at) {
    Log.line("shrinkq: tasks may have been lost in the damaged sector at {at}")
  }
}
