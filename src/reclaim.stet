// Gives the blocks that hold only finished tasks back to the disk.
//
// Each block is judged by what's in the file, and not by anything that this process remembers. So
// it doesn't matter which workers finished its tasks, or whether they're still alive.
import io
import ./block { Block }
import ./header { block_size }
import ./holes { Holes }
import ./store { Found, Turn }

data Stretch { start: Size, end: Size } where start < end

// Commits the turn, and then punches out each spent block that has a byte in `from..to`.
pub fn commit_and_punch(turn: Turn, from: Size, to: Size) {
  // Each byte that's punched out is in a block that was found to be spent.
  claim before Holes.punch(_, start, size) {
    every byte in start..start + size {
      any is_spent(block, _) returned true { block.at <= byte < block.at + block_size }
    }
  }

  // Each block that's found to be spent is punched out, unless a punch fails.
  claim after is_spent(block, _) returned true {
    if succeeds {
      Holes.punch failed or was_punched(block.at, block.at + block_size)
    }
  }

  // Whatever has been written is on the disk before any punch, and before this returns.
  claim before Holes.punch(_, _, _) { io.File.sync returned _ }
  claim after io.File.sync(_) returned _ { io.File.write_at never called }
  claim if succeeds { io.File.sync returned _ }

  // The only tasks that it writes are ones that it read as done, and it leaves them as they were.
  claim before Turn.save(_, task) { task.is_done and store.was_read(task) }

  stretches = find_spent(turn, from, to)

  // If a hole reached the disk before a done mark did, a power cut would bring back a task without
  // its payload.
  turn.commit()

  for index, stretch in stretches {
    invariant Holes.punch failed
      or every earlier in stretches[..index] { was_punched(earlier.start, earlier.end) }

    // The tasks are done all the same, and the next worker to start tries again.
    turn.punch(stretch.start, stretch.end - stretch.start) catch e {
      Log.line("shrinkq: couldn't give space back to the disk: {e}")
    }
  }
}

spec fn was_punched(from: Int, to: Int) -> Bool {
  any Holes.punch(_, start, size) returned _ { start <= from and to <= start + size }
}

fn find_spent(turn: Turn, from: Size, to: Size) -> List<Stretch> {
  claim if succeeds {
    every stretch in result {
      every byte in stretch.start..stretch.end {
        any is_spent(block, _) returned true { block.at <= byte < block.at + block_size }
      }
    }
  }

  claim if succeeds {
    every is_spent(block, _) returned spent {
      if spent { covers(result, block.at) }
    }
  }

  // The mark of each task that has bytes in a spent block is written again, to be synced.
  claim after is_spent(block, owners) returned true {
    if succeeds { were_saved(block, owners) }
  }

  // A block is judged as it was read, along with each task that runs into it.
  claim before is_spent(block, owners) {
    last Turn.next_block(_, _) returned found and found == block and every i in 0..owners.size {
      any Turn.look_up(_, position) returned owner {
        position == block.owners[i] and owner == owners[i]
      }
    }
  }

  var stretches = List<Stretch>(), at = from
  while at < to {
    invariant every stretch in stretches {
      every byte in stretch.start..stretch.end {
        any is_spent(block, _) returned true { block.at <= byte < block.at + block_size }
      }
    }

    invariant every is_spent(block, _) returned spent {
      if spent { covers(stretches, block.at) }
    }

    block = turn.next_block(at) else break
    if block.at >= to { break }

    owners = block.owners.map(owner => turn.look_up(owner))
    if is_spent(block, owners) {
      save_marks_again(turn, block, owners)
      add_block(edit stretches, block.at)
    }

    ends_unfinished = block.tasks.last() is some(last) and not last.is_done
    at = if ends_unfinished { block.next_start() } else { block.at + block_size }
  }

  stretches
}

spec fn covers(stretches: [Stretch], at: Int) -> Bool {
  any stretch in stretches { stretch.start <= at and at + block_size <= stretch.end }
}

spec fn were_saved(block: Block, owners: [Found]) -> Bool {
  (every task in block.tasks { Turn.save(task: task) returned _ }) and every owner in owners {
    if owner is :task(task) { Turn.save(task: task) returned _ }
  }
}

// `owners` is what was found at each of `block.owners`.
fn is_spent(block: Block, owners: [Found]) -> Bool {
  proved require owners.size == block.owners.size

  // A block is kept if any task in it is unfinished, or might be, or if more can be added to it.
  claim if any task in block.tasks { not task.is_done } { not result }
  claim if any owner in owners { owner is :task(task) and not task.is_done } { not result }
  claim if owners.has(:damage) or owners.has(:nothing) or block.damage.size > 0 { not result }
  claim if block.size < block_size { not result }

  // Any other block is spent.
  claim if block.size == block_size
      and block.damage.size == 0
      and (every task in block.tasks { task.is_done })
      and (every owner in owners { owner is :hole or (owner is :task(task) and task.is_done) }) {
    result
  }

  block.size == block_size
    and block.damage.is_empty()
    and block.tasks.all(task => task.is_done)
    and owners.all(is_finished)
}

fn is_finished(owner: Found) -> Bool {
  match owner {
    :task(task) => task.is_done
    :hole => true
    :nothing | :damage => false
  }
}

fn save_marks_again(turn: Turn, block: Block, owners: [Found]) {
  claim if succeeds { were_saved(block, owners) }

  for task in block.tasks { turn.save_mark(task) }
  for owner in owners {
    if owner is :task(task) { turn.save_mark(task) }
  }
}

// Neighboring blocks are joined, so that one system call frees them all.
fn add_block(edit stretches: List<Stretch>, at: Size) {
  if edit stretches.last() is some(last) and last.end == at {
    last.end = at + block_size
  } else {
    stretches.push(Stretch { start: at, end: at + block_size })
  }
}
