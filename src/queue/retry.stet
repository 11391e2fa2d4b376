// Making tasks that are delayed or set aside waiting again.
part of queue

pub data Retried { ids: List<Position>, damage: List<Position> }

// Makes a task that's delayed or set aside waiting. It keeps its place in the order.
pub fn Queue.retry(self, id: Position) {
  // It only changes this task, as a retry should. A task that's done is left as it was.
  claim before Turn.save(_, task) {
    last Turn.look_up(turn, _) returned :task(found)
      and found.position == id
      and if found.is_done {
        task == found
      } else {
        may_retry(turn, found) and is_retry(turn, found, task)
      }
  }

  // Workers have been told before the task changes, and the change is on the disk when it returns.
  claim before Turn.save(_, task) { task.is_done or were_workers_told_of(task) }
  claim if succeeds {
    any Turn.save(_, task) returned _ { not task.is_done }
  }

  claim if succeeds { store.all_is_synced() }

  // It only says that the task is done once its mark is on the disk.
  claim if fails Refusal.already_done { was_marked_done(id) }
  claim if fails Refusal.already_done { store.all_is_synced() }

  @store.with_turn((edit turn) => {
    task = unfinished_task(turn, id) else fail Refusal.already_done
    if @status_of(turn, task) is not :set_aside | :delayed { fail Refusal.not_set_aside }
    make_waiting(edit turn, [task])
  })
}

// Retries each task that's set aside or delayed, unless it has yet to have its first attempt.
pub fn Queue.retry_all(self) -> Retried {
  // It only chooses tasks that it read as set aside or delayed, and that have had an attempt.
  claim before make_waiting(turn, chosen) {
    every task in chosen {
      was_scanned(task) and may_retry(turn, task) and task.attempts > 0
    }
  }

  // It changes no others.
  claim before Turn.save(turn, task) {
    last failed_tasks(_) returned chosen and any found in chosen { is_retry(turn, found, task) }
  }

  // Workers have been told before a task changes, and each that's named is changed on the disk.
  claim before Turn.save(_, task) { were_workers_told_of(task) }
  claim if succeeds {
    every id in result.ids {
      any Turn.save(_, task) returned _ { task.position == id }
    }
  }

  claim if succeeds { store.all_is_synced() }

  @store.with_turn((edit turn) => {
    survey = @survey_in(turn)
    chosen = failed_tasks(survey)
    make_waiting(edit turn, chosen)
    Retried { ids: chosen.map(task => task.position), damage: survey.damage }
  })
}

fn failed_tasks(survey: Survey) -> List<Task> {
  claim every task in result {
    task.attempts > 0 and any entry in survey.unfinished {
      entry.task == task and entry.status is :set_aside | :delayed
    }
  }

  survey.unfinished
    .filter(entry => entry.status is :set_aside | :delayed and entry.task.attempts > 0)
    .map(entry => entry.task)
}

fn make_waiting(edit turn: Turn, chosen: [Task]) {
  // This comes first, so that a kill can't leave a waiting task that no worker will look for.
  if not chosen.is_empty() { turn.ask_to_look_back(chosen.map(task => task.position)) }

  for found in chosen {
    var task = copy found
    task.retry(turn.header.max_attempts)
    turn.save(task)
  }

  turn.commit()
}
