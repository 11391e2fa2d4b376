// The queue's operations, which are in the parts below. Each takes one turn at the file. After any
// failure but a Refusal or NameLost, drop the Queue, which ends its leases.
part queue/add, queue/attempts, queue/finish, queue/retry, queue/limit, queue/survey, queue/specs

import io
import tasks
import ./block { Block }
import ./cursor { Cursor }
import ./header { block_size, first_position }
import ./reclaim
import ./schedule { Start }
import ./sector
import ./store { Store, Turn }
import ./task { MaxAttempts, Position, Status, Task }

pub type Queue { store: Store, cursor: Cursor }

// Why a request was refused. No task has changed.
pub table Refusal | message: Str {
  no_such_task    | "there's no such task"
  already_done    | "it's done"
  not_held        | "this worker doesn't hold it"
  not_set_aside   | "it isn't set aside"
  damaged         | "it's damaged"
  hands_full      | "this worker holds as many tasks as it may"
}

// No task is waiting, and the queue's name no longer leads to its file, so none will be added. A
// damaged task may have been set aside on the way to finding that.
pub type NameLost {}

pub const name_lost_message = "the queue has been removed, renamed or replaced"

pub fn open(path: Path) -> Queue { Queue { store: store.open(path), cursor: Cursor() } }

// Returns none if the task is done, and then it never comes back.
fn unfinished_task(turn: Turn, id: Position) -> Task? {
  task = try existing_task(turn, id)
  if not task.is_done { return task }

  turn.save_mark(task)
  turn.commit()
  none
}

// Returns none for any position in a hole, since a task that was there is done.
fn existing_task(turn: Turn, id: Position) -> Task? {
  match turn.look_up(id) {
    :task(task) => task
    :hole => none
    :nothing => fail Refusal.no_such_task
    :damage => fail Refusal.damaged
  }
}
