// A line protocol on standard input and output, for a worker that holds several tasks at once.
//
//   take     ->  task ID ATTEMPT SIZE, then the payload and a newline; or empty
//   done ID  ->  done
//   fail ID  ->  waiting, delayed, aside, or done if someone else has finished the task
//
// A request that's refused gets `error` and the reason. The session's leases end when it does.
import io
import ./queue { Handout, NameLost, Queue, Refusal, name_lost_message }
import ./task { Position }

type Request = next | finish(Position) | give_up(Position)

pub fn run(edit queue: Queue) {
  // Each request is answered as it was read. What's written is that answer, or else an error.
  claim before answer(_, request) { last next_line(_) returned some(line) and request == line }
  claim before io.write_stdout(reply) {
    (last answer(_, _) returned answered and reply == answered) or reply.starts_with("error ")
  }

  claim before io.write_stdout(_) { io.write_stdout.calls.size + 1 == answer.calls.size }
  claim never uses Stdout except [io.write_stdout]
  claim never uses Queue.finish except [answer]

  queue.sweep()

  var input = io.stdin()
  while next_line(edit input) is some(line) {
    reply = answer(edit queue, line) catch failure {
      match failure {
        Refusal(e) => error_reply(e.message)
        NameLost(_) => error_reply(name_lost_message)
        else => fail failure
      }
    }

    io.write_stdout(reply)
  }
}

// A last line with no newline is ignored. Its writer may have died partway through `done 40960`.
fn next_line(edit input: io.Reader) -> List<u8>? {
  start = input.position()
  line = try input.read_until('\n')
  if input.position() - start > line.size { line } else { none }
}

fn answer(edit queue: Queue, line: [u8]) -> List<u8> {
  // A task is only finished by a request to finish that task.
  claim before Queue.finish(_, id) { parse(line) == :finish(id) }

  // The answer is only `done` once the queue has confirmed that of the task that was named.
  claim if succeeds and result == "done\n".bytes {
    any Queue.finish(_, id) returned _ { parse(line) == :finish(id) }
      or any Queue.give_up(_, id) returned :done { parse(line) == :give_up(id) }
  }

  // A task is only sent as the queue has just handed it out.
  claim if succeeds and result.starts_with("task ") {
    any Queue.take_next returned some(task) { result == task_reply(task) }
  }

  request = parse(line) else return error_reply("expected take, done ID or fail ID")
  match request {
    :next => {
      task = queue.take_next() else return concat(["empty\n"])
      task_reply(task)
    }
    :finish(id) => {
      queue.finish(id)
      concat(["done\n"])
    }
    :give_up(id) => concat(["{queue.give_up(id).label}\n"])
  }
}

fn task_reply(task: Handout) -> List<u8> {
  concat(["task {task.id} {task.attempt} {task.payload.size}\n", task.payload, "\n"])
}

fn error_reply(reason: Str) -> List<u8> { concat(["error {reason}\n"]) }

fn parse(line: [u8]) -> Request? {
  match (try line.utf8()).words().list() {
    ["take"] => :next
    ["done", id] => :finish(try parse_id(id))
    ["fail", id] => :give_up(try parse_id(id))
    else => none
  }
}

fn parse_id(word: Str) -> Position? { Position.of(try word.parse_digits(10)) }
