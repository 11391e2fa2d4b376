// What may be written on the command line. The comments on these types are the text of `--help`.
import cli
import ./schedule { Delay, RetryDelay, Start, Time }
import ./task { MaxAttempts, Position }
import ./worker

// A durable work queue in one file, which gives the space of finished tasks back to the disk.
pub data Options { file: cli.File, command: ValidCommand }

// With these rules on Options itself, `stet needs` couldn't tell which operand is the file.
pub type ValidCommand = Command
  where not it.has_lines_and_tasks(), "--lines is for standard input",
    not it.is_unclear_retry(), "retry takes either an id or --all"

pub type Command =
  | create(Create)  // make an empty queue
  | add(tasks: List<Text>, Add)  // add each argument, or else standard input, and print the ids
  | work(program: cli.Setting, arguments: cli.Rest, Work)  // run a program on each task
  | session  // answer take, done ID and fail ID on standard input
  | done(id: Position)  // mark a task as done
  | retry(id: Position?, Retry)  // offer a task that's delayed or set aside now
  // print the limit on attempts, or set it to N, from 1 to 255. A task that's set aside stays so
  | limit(n: Limit?)
  | status  // count the unfinished tasks, and the bytes that the file takes up
  // print each unfinished task's id, status, attempts and size, and its time if it's delayed
  | list
  | show(id: Position)  // print an unfinished task

fn Command.has_lines_and_tasks(self) -> Bool {
  self is :add(tasks, Add { lines: true, .. }) and not tasks.is_empty()
}

// Whether it's a retry that has both an id and --all, or neither.
fn Command.is_unclear_retry(self) -> Bool {
  self is :retry(id, Retry { all }) and all == (id is not none)
}

// A limit on attempts as the user writes it. Read as a plain MaxAttempts, a number that doesn't fit
// in a byte would be refused with a byte's range.
pub data Limit { attempts: MaxAttempts }

Limit is Shown {
  fn text(self) -> Text { "{@attempts}" }
}

Limit is FromText {
  misfit = "must be an integer from 1 to 255"

  fn read(text: Str) -> Limit? { Limit { attempts: try MaxAttempts.of(try text.to_int()) } }
}

pub data Create {
  // set a task aside after N attempts, from 1 to 255
  max_attempts: Limit = Limit { attempts: 3 },
  // wait this long after a failure, and twice as long after each further one
  retry_delay: RetryDelay?,
}

pub data Add {
  lines: Bool,    // make a task of each line of standard input
  delay: Delay?,  // hold the tasks back for this long
  at: Time?,      // hold the tasks back until a time in UTC, such as 2099-01-01T00:00:00Z
} where delay is none or at is none, "--delay can't be used with --at"

pub fn Add.start(self) -> Start {
  if @at is some(time) { :at(time.moment) } else { :after(@delay else 0) }
}

pub data Work {
  until_empty: Bool,  // exit when no task is waiting
  drain: Bool,        // exit when no task is waiting or delayed
} where not (until_empty and drain), "--drain can't be used with --until-empty"

pub fn Work.when_idle(self) -> worker.WhenIdle {
  if @until_empty { :exit } else if @drain { :exit_unless_delayed } else { :wait }
}

pub data Retry {
  all: Bool,  // retry each task that's set aside, or delayed after an attempt, and print the ids
}

pub Options is cli.Cli { file as "FILE", command as "COMMAND" }

Create is cli.Cli {
  max_attempts as "--max-attempts N", retry_delay as "--retry-delay SECONDS"
}

Add is cli.Cli { delay as "--delay SECONDS", at as "--at TIME" }
