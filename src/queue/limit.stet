// Reading and changing the limit on attempts.
part of queue

pub fn Queue.limit(self) -> MaxAttempts {
  claim if succeeds {
    last store.read_header returned found and result == found.max_attempts
  }

  claim never uses files except [files.read, io.File.lock, io.File.unlock]

  @store.with_turn((edit turn) => turn.header.max_attempts)
}

// Changes the limit on attempts for every task but those that are set aside, which stay so.
pub fn Queue.set_limit(self, limit: MaxAttempts) {
  // The new limit has been written, and is on the disk.
  claim if succeeds {
    last Turn.commit(turn) returned _ and turn.header.max_attempts == limit
  }

  claim if succeeds { store.all_is_synced() }

  // No limit is written but the one that was there, and this one.
  claim before Turn.commit(turn) {
    turn.header.max_attempts == limit
      or (last store.read_header returned found and turn.header.max_attempts == found.max_attempts)
  }

  // It loses no task, and its one change to any is to mark one that was set aside already.
  claim never uses files except [
    files.read,
    io.File.lock,
    io.File.unlock,
    Turn.commit,
    Turn.save,
    Disk.is_locked,
    Turn.next_block,
  ]
  claim before Turn.commit(turn) {
    last store.read_header returned found and turn.header.end == found.end
  }

  claim before Turn.save(turn, task) {
    last Turn.next_block(_, _) returned some(block)
      and any found in block.tasks { is_kept(turn, found, task) }
  }

  // A higher limit is only written once the marks are all there, and on the disk.
  claim before Turn.commit(turn) {
    last store.read_header returned found
      and if turn.header.max_attempts > found.max_attempts {
        Queue.keep_aside returned _ and after Turn.save(_, _) returned _ { io.File.sync returned _ }
      }
  }

  @store.with_turn((edit turn) => {
    if limit > turn.header.max_attempts { @keep_aside(turn) }
    turn.set_limit(limit)
  })
}

// Marks the tasks that only their counts keep aside. That changes no task's status under the
// present limit, so it's safe to stop at any point.
fn Queue.keep_aside(self, turn: Turn) {
  // Each task that it finds with no attempts left has its mark written, unless it's running.
  claim after Turn.next_block returned some(block) {
    if succeeds {
      every task in block.tasks { @was_dealt_with(turn, task) }
    }
  }

  // Whoever set the present limit may have been killed before its sync.
  turn.commit()

  var at: Size = first_position
  while turn.next_block(at) is some(block) {
    @keep_aside_in(turn, block)
    at = block.next_start()
  }
}

fn Queue.keep_aside_in(self, turn: Turn, block: Block) {
  claim if succeeds {
    every task in block.tasks { @was_dealt_with(turn, task) }
  }

  for found in block.tasks {
    if found.attempts < turn.header.max_attempts { continue }

    if found.is_done {
      turn.save_mark(found)
    } else if @status_of(turn, found) == :set_aside {
      var task = copy found
      task.keep_aside()
      turn.save_mark(task)
    }
  }
}
