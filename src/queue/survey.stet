// Looking at the tasks, without changing any.
part of queue

pub data Entry { task: Task, status: Status }

pub data Survey {
  unfinished: List<Entry> = [],
  damage: List<Position> = [],  // sectors in which tasks may have been lost
}

pub fn Queue.payload(self, id: Position) -> List<u8> {
  // It changes no task, and only says that this one is done once its mark is on the disk.
  claim before Turn.save(_, task) { task.is_done and store.was_read(task) }
  claim if fails Refusal.already_done { was_marked_done(id) }
  claim if fails Refusal.already_done { store.all_is_synced() }

  @store.with_turn((edit turn) => {
    task = unfinished_task(turn, id) else fail Refusal.already_done
    turn.payload(task) else fail Refusal.damaged
  })
}

// Lists the unfinished tasks, oldest first. It reads the middle of a large one too, for damage.
pub fn Queue.survey(self) -> Survey { @store.with_turn((edit turn) => @survey_in(turn)) }

fn Queue.survey_in(self, turn: Turn) -> Survey {
  claim if succeeds {
    every entry in result.unfinished { was_found(turn, entry) }
  }

  var survey = Survey {}, at: Size = first_position
  while turn.next_block(at) is some(block) {
    invariant every entry in survey.unfinished { was_found(turn, entry) }

    for task in block.tasks {
      if task.is_done { continue }
      survey.unfinished.push(Entry { task, status: @status_of(turn, task) })
    }

    survey.damage.extend(block.damage)
    at = block.at + block.size
  }

  survey
}

fn Queue.status_of(self, turn: Turn, task: Task) -> Status {
  is_leased = task.attempts > 0 and (@cursor.holds(task.position) or turn.is_leased_elsewhere(task))
  task.status(turn.header.max_attempts, turn.now, is_leased)
}
