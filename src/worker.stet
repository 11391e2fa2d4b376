// Runs a program on each task in turn. For several at once, start several workers.
import exec
import io
import sockets
import system
import tasks
import ./input { Input }
import ./output { Output }
import ./queue { Handout, Queue, Refusal }
import ./store { Store }

// How long an idle worker waits before it looks for new tasks, or for those of a worker that died.
const poll_interval = 100ms

// The program was missing or wasn't executable when the worker started.
pub data CannotRun { program: Text, reason: system.FsError }

// An attempt failed, and so would every other that printed, through no fault of its task.
pub type OutputClosed {}

// The program was stopped for using the terminal, as it would be on every other task that did.
pub type NeedsTerminal {}

// What a worker does when no task is waiting.
pub type WhenIdle = wait | exit | exit_unless_delayed

// Works until SIGTERM or Ctrl-C, or until `when_idle` says to exit. A signal lets the running task
// end, so that a restart doesn't cost it an attempt.
pub fn run(edit queue: Queue, program: Setting, arguments: [Text], when_idle: WhenIdle) {
  // So the rules on `run_next` cover all that a worker starts, takes and finishes.
  claim never uses exec.run except [run_next]
  claim never uses Queue.take_next except [run_next]
  claim never uses Queue.finish except [run_next]

  // Once `run_next` has failed, no more tasks are taken, and the worker fails.
  claim before run_next(_, _) { run_next never failed }
  claim if succeeds { run_next never failed }

  // It doesn't touch the queue until it has found that its program can be run.
  claim before Store.with_turn(_, _) { exec.check_exists returned _ }
  claim before exec.run(started, _) { exec.check_exists(started) returned _ }

  // A damaged task never ends a worker.
  claim never fails Refusal.damaged

  command = exec.any_program(program, arguments)
  exec.check_exists(command) catch reason { fail CannotRun { program: "{program}", reason } }
  queue.sweep()

  (_, received) = sockets.until_signal([:term, :int], forever, () => {
    while not tasks.is_canceled() {
      if run_next(edit queue, command) { continue }
      if when_idle == :exit or (when_idle == :exit_unless_delayed and not queue.has_delayed()) {
        break
      }

      _ = tasks.sleep(poll_interval)
    }
  })

  if received is some(signal) { Signals.exit_with_signal(signal) }
}

// Returns false if no task is waiting, or a signal came first. It fails if the program can't be
// started, tries to use the terminal, or fails with its output closed. That ends the worker, so a
// fault that isn't a task's, such as `| head`, doesn't get the whole queue set aside.
fn run_next(edit queue: Queue, command: Command) -> Bool {
  // The program is started at most once, and only on the task that was just handed out.
  claim exec.run.calls.size <= 1
  claim before exec.run(_, options) {
    last Queue.take_next(_) returned some(task)
      and last Input.set(contents) returned _
      and contents == task.payload
      and options.env == variables_for(task)
  }

  // Its input isn't a stream that this worker feeds, which would end early if the worker died.
  claim before exec.run(_, options, input: fed) { fed is none and options.input is :inherit }

  // That task is finished if its program exits with 0, unless its cell has been damaged meanwhile.
  // Nothing else is ever finished.
  claim before Queue.finish(_, id) {
    last Queue.take_next(_) returned some(task) and id == task.id and has_program_succeeded()
  }

  claim if succeeds {
    not has_program_succeeded() or Queue.finish returned _ or Queue.finish failed Refusal.damaged
  }

  // The worker only goes on if its program exited or was killed. Any other end, such as being
  // stopped at the terminal, is no fault of the task's, and would come to every other too.
  claim if succeeds {
    every exec.run failed e { e.result.status is :exited(_) | :killed(_) }
  }

  // After a failed attempt, the worker only goes on if its outputs are then found to have readers.
  claim if succeeds {
    exec.run never called or has_program_succeeded() or last Output.has_lost_reader returned false
  }

  claim before Output.has_lost_reader() { exec.run called }

  // It never stops for that reason after a success, or while they have readers.
  claim if fails OutputClosed(_) {
    not has_program_succeeded() and Output.has_lost_reader returned true
  }

  taken = queue.take_next() catch io.Error { reason: :canceled, .. } { return false }
  task = taken else return false
  tasks.uncanceled(forever, () => run_task(edit queue, command, task))
  true
}

fn run_task(edit queue: Queue, command: Command, task: Handout) {
  status = attempt(command, task)
  if status is :exited(0) {
    queue.finish(task.id) catch Refusal.damaged { give_up(edit queue, task, status) }
  } else {
    give_up(edit queue, task, status)
    if status == :needs_terminal { fail NeedsTerminal {} }
    if Output.has_lost_reader() { fail OutputClosed {} }
  }

  Input.set([])  // An idle worker doesn't keep its last task in memory.
}

// Ends the lease of a task that hasn't been marked as done, and logs why.
fn give_up(edit queue: Queue, task: Handout, status: exec.ExitStatus) {
  fate = {
    if queue.give_up(task.id) == :set_aside { ", so it's set aside" } else { "" }
  } catch Refusal.damaged {
    ", but it's damaged"
  }

  report = "task {task.id} {describe(status)} on attempt {task.attempt}{fate}"
  Log.line("shrinkq: {system.unquoted_line(report)}")
}

// A run that fails still has the program's status, as `attempt` explains.
spec fn has_program_succeeded() -> Bool {
  any exec.run returned run { run.status == :exited(0) }
    or any exec.run failed e { e.result.status == :exited(0) }
}

fn variables_for(task: Handout) -> List<exec.Variable> {
  [
    exec.Variable { name: "SHRINKQ_ID", value: "{task.id}" },
    exec.Variable { name: "SHRINKQ_ATTEMPT", value: "{task.attempt}" },
  ]
}

fn attempt(command: Command, task: Handout) -> exec.ExitStatus {
  Input.set(task.payload)
  options = exec.Start {
    input: :inherit,
    output: :inherit,
    error: :inherit,
    env: variables_for(task),

    // Whatever the program starts is killed when it or this worker ends. If the worker is killed,
    // that comes a moment after its lease has ended (see README.md).
    group: :tree(0s),
  }

  exec.run(command, options).status catch e {
    // The run also fails if the program left a process behind, but its own status still decides.
    status = e.result.status
    if status is :exited(_) | :killed(_) | :needs_terminal { status } else { fail e }
  }
}

fn describe(status: exec.ExitStatus) -> Text {
  match status {
    :exited(code) => "exited with {code}"
    :killed(signal) => "was killed by signal {signal}"
    :needs_terminal => "tried to use the terminal"
    else => panic("a program that ran can't end in any other way")
  }
}
