// shrinkq FILE COMMAND
//
// This file has main, and the claims that hold for the whole program.
import cli
import exec
import io
import ./command_line { Options }
import ./commands
import ./failures
import ./holes { Holes }
import ./input { Input }
import ./output { Output }
import ./reclaim
import ./store { Store, Turn }

// The rules about what may be punched out are on this one function.
claim never uses Holes.punch except [reclaim.commit_and_punch]

// Those rules and the ones below rely on nobody else changing the file during a turn.
claim before store.read_header(_) inside Store.with_turn { store.holds_lock() }
claim before io.File.write_at(_, _, _) inside Store.with_turn { store.holds_lock() }
claim before io.File.resize(_, _) inside Store.with_turn { store.holds_lock() }
claim before Holes.punch(_, _, _) inside Store.with_turn { store.holds_lock() }

// The file is only cut at the confirmed end that this turn read, and new tasks only go past it.
claim before io.File.resize(_, size) inside Store.with_turn {
  last store.read_header returned found and size == found.end
}

claim before Turn.write_tasks(turn, _, _) inside Store.with_turn {
  last store.read_header returned found and turn.header.end == found.end
}

// That end never moves back, and the retry delay stays as it is. The rule on the limit is in
// `commands.run`.
claim before Turn.commit(turn) inside Store.with_turn {
  last store.read_header returned found
    and turn.header.end >= found.end
    and turn.header.retry_delay == found.retry_delay
}

// Whether a task is due, and how long it waits, go by the clock as it was read during this turn.
claim before Turn.save(turn, _) inside Store.with_turn {
  any Clock.now returned now { now == turn.now }
}

// A cell is only saved over that of a task which this turn read.
claim before Turn.save(_, task) inside Store.with_turn {
  any Turn.look_up returned :task(found) { store.may_replace(found, task) }
    or any Turn.next_block returned some(block) {
      any found in block.tasks { store.may_replace(found, task) }
    }
}

// Only these write to a file. Claims on those of a turn, and on `store.create`, say which bytes.
claim never uses io.File.write_at except [
  Turn.write_tasks,
  Turn.commit,
  Turn.save,
  Turn.write_note,
  io.save_new,
]

// There's no other way to change a file, apart from making a new one.
claim never uses files except [
  files.read,
  io.save_new,
  io.open_to_write,
  io.sync_parent,
  io.File.lock,
  io.File.unlock,
  io.File.resize,
  io.File.write_at,
  io.File.sync,
  Disk.lock,
  Disk.is_locked,
  Holes,
  Input,
  Output,
  exec.run,
]

fn main() -> u8 {
  claim if result == 0 { commands.run never failed }
  claim if result == 0 { commands.run returned _ or cli.report called }

  options = cli.read<Options>("shrinkq") catch e { return cli.report(e) }
  path = options.file.path()  // In the closure, `stet needs` couldn't tell which operand this is.
  failures.run_and_report(options.file.text(), () => commands.run(path, options.command))
}
