// Adding tasks.
part of queue

// Adds all of the tasks or none, and returns their ids once they're durable.
pub fn Queue.add(self, payloads: [[u8]], start: Start = :after(0)) -> List<Position> {
  claim if succeeds {
    any Turn.append(_, added, from) returned ids {
      added == payloads and from == start and ids == result
    }
  }

  // It changes no task that was there already.
  claim before Turn.save(_, task) { task.is_done and store.was_read(task) }

  claim if succeeds { store.all_is_synced() }

  @store.with_turn((edit turn) => {
    end = turn.header.end
    ids = turn.append(payloads, start)

    // Padding has filled the last block. If its tasks are done already, nothing else would free it.
    if ids.first() is some(first) and first % block_size == 0 and first > end {
      reclaim.commit_and_punch(turn, end, first)
    }

    ids
  })
}
