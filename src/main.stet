// shrinkq FILE COMMAND
import cli
import exec
import file_details
import glue
import io
import system
import unix
import ./header { FormatError }
import ./holes { Holes }
import ./input { Input }
import ./output { Output }
import ./queue { Queue, Refusal, Survey }
import ./reclaim
import ./schedule { Delay, RetryDelay, Start, Time }
import ./session
import ./store { Store, Turn }
import ./task { MaxAttempts, Position, Status, Task }
import ./worker

// The rules about what may be punched out are on this one function.
claim never uses Holes.punch except [reclaim.commit_and_punch]

// Those rules and the ones below rely on nobody else changing the file during a turn.
claim before store.read_header(_) inside Store.with_turn { store.holds_lock() }
claim before io.File.write_at(_, _, _) inside Store.with_turn { store.holds_lock() }
claim before io.File.resize(_, _) inside Store.with_turn { store.holds_lock() }
claim before Holes.punch(_, _, _) inside Store.with_turn { store.holds_lock() }

// The file is only cut at the confirmed end that this turn read, and new tasks only go past it.
claim before io.File.resize(_, size) inside Store.with_turn {
  last store.read_header returned found and size == found.end
}

claim before Turn.write_tasks(turn, _, _) inside Store.with_turn {
  last store.read_header returned found and turn.header.end == found.end
}

// That end never moves back, and the retry delay stays as it is. The rule on the limit is in `run`.
claim before Turn.commit(turn) inside Store.with_turn {
  last store.read_header returned found
    and turn.header.end >= found.end
    and turn.header.retry_delay == found.retry_delay
}

// Whether a task is due, and how long it waits, go by the clock as it was read during this turn.
claim before Turn.save(turn, _) inside Store.with_turn {
  any Clock.now returned now { now == turn.now }
}

// A cell is only saved over that of a task which this turn read.
claim before Turn.save(_, task) inside Store.with_turn {
  any Turn.look_up returned :task(found) { store.may_replace(found, task) }
    or any Turn.next_block returned some(block) {
      any found in block.tasks { store.may_replace(found, task) }
    }
}

// Each of these four says which bytes it writes.
claim never uses io.File.write_at except [
  Turn.write_tasks,
  Turn.commit,
  Turn.save,
  Turn.write_note,
  io.save_new,
]

// There's no other way to change a file, apart from making a new one.
claim never uses files except [
  files.read,
  io.save_new,
  io.open_to_write,
  io.sync_parent,
  io.File.lock,
  io.File.unlock,
  io.File.resize,
  io.File.write_at,
  io.File.sync,
  Disk.lock,
  Disk.is_locked,
  Holes,
  Input,
  Output,
  exec.run,
]

// A durable work queue in one file, which gives the space of finished tasks back to the disk.
data Options { file: cli.File, command: Command }
  where not command.has_lines_and_tasks(), "--lines is for standard input",
    not command.is_unclear_retry(), "retry takes either an id or --all"

type Command =
  | create(Create)  // make an empty queue
  | add(tasks: List<Text>, Add)  // add each argument, or else standard input, and print the ids
  | work(program: cli.Setting, arguments: cli.Rest, Work)  // run a program on each task
  | session  // answer take, done ID and fail ID on standard input
  | done(id: Position)  // mark a task as done
  | retry(id: Position?, Retry)  // offer a task that's delayed or set aside now
  // print the limit on attempts, or set it to N, from 1 to 255. A task that's set aside stays so
  | limit(n: Limit?)
  | status  // count the unfinished tasks, and the bytes that the file takes up
  // print each unfinished task's id, status, attempts and size, and its time if it's delayed
  | list
  | show(id: Position)  // print an unfinished task

fn Command.has_lines_and_tasks(self) -> Bool {
  self is :add(tasks, Add { lines: true, .. }) and not tasks.is_empty()
}

fn Command.is_unclear_retry(self) -> Bool {
  self is :retry(id, Retry { all }) and all == (id is not none)
}

// A limit on attempts as the user writes it. Read as a plain MaxAttempts, a number that doesn't fit
// in a byte would be refused with a byte's range.
data Limit { attempts: MaxAttempts }

Limit is Shown {
  fn text(self) -> Text { "{@attempts}" }
}

Limit is FromText {
  misfit = "must be an integer from 1 to 255"

  fn read(text: Str) -> Limit? { Limit { attempts: try MaxAttempts.of(try text.to_int()) } }
}

data Create {
  // set a task aside after N attempts, from 1 to 255
  max_attempts: Limit = Limit { attempts: 3 },
  // wait this long after a failure, and twice as long after each further one
  retry_delay: RetryDelay?,
}

data Add {
  lines: Bool,    // make a task of each line of standard input
  delay: Delay?,  // hold the tasks back for this long
  at: Time?,      // hold the tasks back until a time in UTC, such as 2099-01-01T00:00:00Z
} where delay is none or at is none, "--delay can't be used with --at"

fn Add.start(self) -> Start {
  if @at is some(time) { :at(time.moment) } else { :after(@delay else 0) }
}

data Work {
  until_empty: Bool,  // exit when no task is waiting
  drain: Bool,        // exit when no task is waiting or delayed
} where not (until_empty and drain), "--drain can't be used with --until-empty"

fn Work.when_idle(self) -> worker.WhenIdle {
  if @until_empty { :exit } else if @drain { :exit_unless_delayed } else { :wait }
}

data Retry {
  all: Bool,  // retry each task that's set aside, or delayed after an attempt, and print the ids
}

Options is cli.Cli { file as "FILE", command as "COMMAND" }

Create is cli.Cli {
  max_attempts as "--max-attempts N", retry_delay as "--retry-delay SECONDS"
}

Add is cli.Cli { delay as "--delay SECONDS", at as "--at TIME" }

type DamageFound { sectors: List<Position> }

fn run(path: Path, command: Command) {
  // `done` and `retry` only succeed once the queue has confirmed that of the task that was named.
  claim if succeeds and command is :done(id) { Queue.finish(id: id) returned _ }
  claim if succeeds and command is :retry(some(id), _) { Queue.retry(id: id) returned _ }

  // `limit N` only succeeds once the queue has confirmed N, and nothing else changes the limit.
  claim if succeeds and command is :limit(some(limit)) {
    Queue.set_limit(limit: limit.attempts) returned _
  }

  claim before Turn.commit(turn) {
    (last store.read_header returned found and turn.header.max_attempts == found.max_attempts)
      or (command is :limit(some(limit)) and turn.header.max_attempts == limit.attempts)
  }

  match command {
    :create(options) => store.create(path, options.max_attempts.attempts, options.retry_delay)
    :add(tasks, options) => add(queue.open(path), tasks, options)
    :work(program, arguments, options) => {
      var opened = queue.open(path)
      worker.run(edit opened, program.setting(), arguments.texts(), options.when_idle())
    }
    :session => {
      var opened = queue.open(path)
      session.run(edit opened)
    }
    :done(id) => {
      var opened = queue.open(path)
      opened.finish(id)
    }
    :retry(some(id), _) => queue.open(path).retry(id)
    :retry(none, _) => retry_all(queue.open(path))
    :limit(some(limit)) => queue.open(path).set_limit(limit.attempts)
    :limit(none) => io.write_stdout("{queue.open(path).limit()}\n")
    :status => print_status(queue.open(path).survey(), file_details.metadata_of(io.open(path)))
    :list => print_list(queue.open(path).survey())
    :show(id) => io.write_stdout(queue.open(path).payload(id))
  }
}

// All of the input is read first, so that a slow producer doesn't hold up the workers.
fn add(queue: Queue, arguments: [Text], options: Add) {
  claim before io.with_stdout(_) { Queue.add returned _ }
  claim never uses Stdout except [io.with_stdout]

  ids = if not arguments.is_empty() {
    tasks = arguments.map(argument => system.raw_name_bytes(argument))
    queue.add(tasks.map(task => task[..]), options.start())
  } else {
    input = io.read_stdin()
    queue.add(if options.lines { input.lines() } else { [input[..]] }, options.start())
  }

  print_ids(ids)
}

fn retry_all(queue: Queue) {
  claim before print_ids(ids) { last Queue.retry_all returned retried and ids == retried.ids }
  claim never uses Stdout except [print_ids]
  claim if succeeds {
    last Queue.retry_all returned retried and retried.damage.is_empty()
  }

  retried = queue.retry_all()
  print_ids(retried.ids)
  fail_if_damaged(retried.damage)
}

fn print_ids(ids: [Position]) {
  io.with_stdout(print => for id in ids { print("{id}\n") })
}

fn print_list(survey: Survey) {
  io.with_stdout(
    print => for entry in survey.unfinished {
      (task, status) = (entry.task, entry.status)
      due = if status == :delayed and task.timer is :until(moment) {
        " {Time { moment }}"
      } else {
        ""
      }

      print("{task.position} {status.label} {task.attempts} {task.size}{due}\n")
    }
  )

  fail_if_damaged(survey.damage)
}

fn print_status(survey: Survey, file: unix.Metadata) {
  io.with_stdout(print => {
    for status in [Status.waiting, :running, :delayed, :set_aside] {
      print("{status.label} {survey.unfinished.count(entry => entry.status == status)}\n")
    }

    print("file-bytes {file.size}\ndisk-bytes {file.blocks * 512}\n")
  })

  fail_if_damaged(survey.damage)
}

fn fail_if_damaged(sectors: [Position]) {
  if not sectors.is_empty() { fail DamageFound { sectors } }
}

fn main() -> u8 {
  claim if result == 0 { run never failed }
  claim if result == 0 { run returned _ or cli.report called }

  options = cli.read<Options>("shrinkq") catch e { return cli.report(e) }
  run(options.file.path(), options.command) catch failure {
    file = options.file.text()
    message = match failure {
      io.Error(e) => e.unquoted()
      glue.LibraryError(e) => "{file}: {e.message}"
      exec.RunError(e) => "{e}"
      worker.CannotRun(e) => "can't run {e.program}: {e.reason}"
      worker.NeedsTerminal(_) =>
        "this worker's program tried to use the terminal, so it takes no more tasks"
      worker.OutputClosed(_) =>
        "this worker's output is closed: its reader has gone, so it takes no more tasks"
      FormatError(e) => "{file}: {e.message}"
      queue.NameLost(_) => "{file}: {queue.name_lost_message}"
      Refusal(e) => "{e.message}"
      DamageFound(e) => "{file}: tasks may have been lost in the damaged sectors at {e.sectors}"
    }

    return io.report(1, "shrinkq: {system.unquoted_line(message)}")
  }

  0
}
