// Carries out each command.
import file_details
import io
import system
import ./command_line { Add, Command }
import ./printing { print_ids, print_list, print_status }
import ./queue { Queue }
import ./session
import ./store { Turn }
import ./task { Position }
import ./worker

// A command has done what it could, but these sectors are damaged.
pub data DamageFound { sectors: List<Position> }

pub fn run(path: Path, command: Command) {
  // `done` and `retry` only succeed once the queue has confirmed that of the task that was named.
  claim if succeeds and command is :done(id) { Queue.finish(id: id) returned _ }
  claim if succeeds and command is :retry(some(id), _) { Queue.retry(id: id) returned _ }

  // `limit N` only succeeds once the queue has confirmed N, and nothing else changes the limit.
  claim if succeeds and command is :limit(some(limit)) {
    Queue.set_limit(limit: limit.attempts) returned _
  }

  claim before Turn.commit(turn) {
    (last store.read_header returned found and turn.header.max_attempts == found.max_attempts)
      or (command is :limit(some(limit)) and turn.header.max_attempts == limit.attempts)
  }

  match command {
    :create(options) => store.create(path, options.max_attempts.attempts, options.retry_delay)
    :add(tasks, options) => add(queue.open(path), tasks, options)
    :work(program, arguments, options) => {
      var opened = queue.open(path)
      worker.run(edit opened, program.setting(), arguments.texts(), options.when_idle())
    }
    :session => {
      var opened = queue.open(path)
      session.run(edit opened)
    }
    :done(id) => {
      var opened = queue.open(path)
      opened.finish(id)
    }
    :retry(some(id), _) => queue.open(path).retry(id)
    :retry(none, _) => retry_all(queue.open(path))
    :limit(some(limit)) => queue.open(path).set_limit(limit.attempts)
    :limit(none) => io.write_stdout("{queue.open(path).limit()}\n")
    :status => status(path)
    :list => list(queue.open(path))
    :show(id) => io.write_stdout(queue.open(path).payload(id))
  }
}

// All of the input is read first, so that a slow producer doesn't hold up the workers.
fn add(queue: Queue, arguments: [Text], options: Add) {
  claim before io.with_stdout(_) { Queue.add returned _ }
  claim never uses Stdout except [io.with_stdout]

  ids = if not arguments.is_empty() {
    tasks = arguments.map(argument => system.raw_name_bytes(argument))
    queue.add(tasks.map(task => task[..]), options.start())
  } else {
    input = io.read_stdin()
    queue.add(if options.lines { input.lines() } else { [input[..]] }, options.start())
  }

  print_ids(ids)
}

fn retry_all(queue: Queue) {
  claim before print_ids(ids) { last Queue.retry_all returned retried and ids == retried.ids }
  claim never uses Stdout except [print_ids]
  claim if succeeds {
    last Queue.retry_all returned retried and retried.damage.is_empty()
  }

  retried = queue.retry_all()
  print_ids(retried.ids)
  fail_if_damaged(retried.damage)
}

fn status(path: Path) {
  survey = queue.open(path).survey()
  print_status(survey, file_details.metadata_of(io.open(path)))
  fail_if_damaged(survey.damage)
}

fn list(queue: Queue) {
  survey = queue.survey()
  print_list(survey)
  fail_if_damaged(survey.damage)
}

fn fail_if_damaged(sectors: [Position]) {
  if not sectors.is_empty() { fail DamageFound { sectors } }
}
