// The queue's operations. Each takes one turn at the file.
import ./header { first_position }
import ./store { Store, Turn }
import ./task { Position, Status, Task }

pub type Queue { store: Store }

// Why a request about one task was refused. The queue is unchanged.
pub table Refusal | message: Str {
  no_such_task    | "there's no such task"
  already_done    | "it's done"
  damaged         | "it's damaged"
}

pub data Entry { task: Task, status: Status }

pub data Survey {
  unfinished: List<Entry> = [],
  damage: List<Position> = [],  // sectors in which tasks may have been lost
}

pub fn open(path: Path) -> Queue { Queue { store: store.open(path) } }

// Adds all of the tasks or none, and returns their ids once they're durable.
pub fn Queue.add(self, payloads: [[u8]]) -> List<Position> {
  @store.with_turn((edit turn) => turn.append(payloads))
}

pub fn Queue.payload(self, id: Position) -> List<u8> {
  @store.with_turn((edit turn) => {
    turn.payload(unfinished_task(turn, id) else fail Refusal.already_done) else fail Refusal.damaged
  })
}

// Lists the unfinished tasks, oldest first.
pub fn Queue.survey(self) -> Survey {
  @store.with_turn((edit turn) => {
    var survey = Survey {}, at: Size = first_position
    while turn.next_block(at) is some(block) {
      for task in block.tasks {
        if task.is_done { continue }
        survey.unfinished.push(Entry { task, status: task.status(turn.header.max_attempts, false) })
      }

      survey.damage.extend(block.damage)
      at = block.next_start()
    }

    survey
  })
}

// Returns none if the task is done. Any position in a hole counts as such a task.
fn unfinished_task(turn: Turn, id: Position) -> Task? {
  match turn.look_up(id) {
    :task(task) => if task.is_done { none } else { task }
    :hole => none
    :nothing => fail Refusal.no_such_task
    :damage => fail Refusal.damaged
  }
}
