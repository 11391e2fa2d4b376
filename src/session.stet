// A line protocol on standard input and output, for a worker that holds several tasks at once.
//
//   take     ->  task ID ATTEMPT SIZE, then the payload and a newline; or empty
//   done ID  ->  done
//   fail ID  ->  waiting, aside, or done if someone else has finished the task
//
// A request that's refused gets `error` and the reason. The session's leases end when it does.
import io
import ./queue { Queue, Refusal }
import ./task { Position }

type Request = next | finish(Position) | give_up(Position)

pub fn run(edit queue: Queue) {
  queue.sweep()

  var input = io.stdin()
  while next_line(edit input) is some(line) {
    reply = answer(edit queue, line) catch Refusal(e) { concat(["error {e.message}\n"]) }
    io.write_stdout(reply)
  }
}

// A last line with no newline is ignored. Its writer may have died partway through `done 40960`.
fn next_line(edit input: io.Reader) -> List<u8>? {
  start = input.position()
  line = try input.read_until('\n')
  if input.position() - start > line.size { line } else { none }
}

fn answer(edit queue: Queue, line: [u8]) -> List<u8> {
  request = parse(line) else return concat(["error expected take, done ID or fail ID\n"])
  match request {
    :next => {
      task = queue.take_next() else return concat(["empty\n"])
      concat(["task {task.id} {task.attempt} {task.payload.size}\n", task.payload, "\n"])
    }
    :finish(id) => {
      queue.finish(id)
      concat(["done\n"])
    }
    :give_up(id) => concat(["{queue.give_up(id).label}\n"])
  }
}

fn parse(line: [u8]) -> Request? {
  match (try line.utf8()).words().list() {
    ["take"] => :next
    ["done", id] => :finish(try parse_id(id))
    ["fail", id] => :give_up(try parse_id(id))
    else => none
  }
}

fn parse_id(word: Str) -> Position? { Position.of(try word.parse_digits(10)) }
