// Marking tasks as done, and freeing their space.
part of queue

// Marks a task as done, whoever holds it. Once this returns, the task never comes back. It's safe
// to repeat.
pub fn Queue.finish(edit self, id: Position) {
  claim if succeeds { was_marked_done(id) }

  // The one change that it makes to any task is this task's mark.
  claim before Turn.save(_, task) {
    task.is_done
      and (store.was_read(task)
        or any Turn.look_up returned :task(found) {
          task == Task(
            id,
            found.size,
            found.checksum,
            found.attempts,
            is_done: true,
            timer: found.timer,
          ) and found.position == id
        })
  }

  claim if succeeds { store.all_is_synced() }

  @store.with_turn((edit turn) => {
    if existing_task(turn, id) is some(found) {
      var task = copy found
      task.finish()
      turn.save_mark(task)
      reclaim.commit_and_punch(turn, id, sector.end_of_task(task))
    } else {
      turn.commit()
    }

    @cursor.release(turn, id)
  })
}

// Frees the space that was left in use by a process that was killed, or by copying the file.
pub fn Queue.sweep(self) {
  // It changes no task.
  claim before Turn.save(_, task) { task.is_done and store.was_read(task) }

  @store.with_turn((edit turn) => {
    turn.drop_unfinished_add()
    reclaim.commit_and_punch(turn, first_position, turn.header.end)
  })
}
