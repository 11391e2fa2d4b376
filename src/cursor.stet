// Finds the oldest waiting task without reading the whole queue each time. All of this can be
// worked out again from the file, so none of it is saved.
import ./cell { cell_size }
import ./header { first_position }
import ./sector { sector_size }
import ./store { Turn }
import ./task { Position, Task }

pub type Cursor {
  frontier: Size = first_position,    // Nothing from here on has been looked at.
  passed: List<Position> = [],        // the earlier ones that may be waiting again, in order
  held: Map<Position, Task> = Map(),  // the ones that this process has leased
  retries: u32 = 0,                   // the header's, when this last started over
  logged: Set<Position> = Set(),      // the damaged sectors that have been logged since then
}

pub fn Cursor.new() -> Cursor { Cursor {} }

pub fn Cursor.holds(self, id: Position) -> Bool { @held.has(id) }

// Leases the oldest waiting task, if there is one.
pub fn Cursor.lease_next(edit self, turn: Turn) -> Task? {
  claim if succeeds and result is some(task) { task.may_run(turn.header.max_attempts) }

  // The task is as it has just been read from the file, and the kernel has granted the lease.
  claim if succeeds and result is some(task) {
    store.was_read(task) and any Turn.try_lease(_, leased) returned true { leased == task }
  }

  if turn.header.retries != @retries {
    (@frontier, @passed, @logged, @retries) = (first_position, [], Set(), turn.header.retries)
  }

  task = try (@lease_passed(turn) else @lease_new(turn))
  @held[task.position] = task
  task
}

// Ends this process's lease, if it has one. The task is offered again if it may still run.
pub fn Cursor.release(edit self, turn: Turn, id: Position) {
  task = @held.swap_remove(id) else return
  turn.end_lease(task)

  // After a retry the frontier may be behind this task again, with older ones still to come.
  if id < @frontier {
    @passed.insert(@passed.partition_point(position => position < id), id)
  }
}

fn Cursor.lease_passed(edit self, turn: Turn) -> Task? {
  var index = 0
  while index < @passed.size {
    id = @passed[index]
    found = turn.look_up(id)
    if found == :damage { @log_damage(id - id % sector_size) }
    if found is :task(task) and task.may_run(turn.header.max_attempts) {
      if turn.try_lease(task) {
        _ = @passed.remove(index)
        return task
      }

      index += 1
    } else {
      _ = @passed.remove(index)
    }
  }

  none
}

fn Cursor.lease_new(edit self, turn: Turn) -> Task? {
  while turn.next_block(@frontier) is some(block) {
    for task in block.tasks {
      if task.position < @frontier { continue }
      for at in block.damage {
        if at <= task.position { @log_damage(at) }
      }

      // The rest of the task may have damage in it, so the search doesn't jump to its end.
      @frontier = task.position + cell_size
      if not task.may_run(turn.header.max_attempts) or @holds(task.position) { continue }
      if turn.try_lease(task) { return task }

      // Another worker has it, but may fail or be killed.
      @passed.push(task.position)
    }

    for at in block.damage { @log_damage(at) }
    @frontier = max(@frontier, block.at + block.size)
  }

  none
}

fn Cursor.log_damage(edit self, at: Position) {
  if @logged.add(at) {
    Log.line("shrinkq: tasks may have been lost in the damaged sector at {at}")
  }
}
