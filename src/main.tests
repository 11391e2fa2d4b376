// These tests run the real main on a simulated machine.
import exec { Script }
import glue
import tasks
import server/scenarios {
  CommandResult, check_all_or_nothing, check_concurrent, move_clock, read_file_bytes, run_command,
  set_disk_fault, start_command, write_file,
}
import ./fakes { FakeHoles }
import ./holes { Holes }
import ./input { Input }
import ./output { Output }

// test/work.sh checks what real programs read.
shared type FakeInput {}

FakeInput is Input {
  fn set(self, _contents: [u8]) fails glue.LibraryError {}
}

// test/closed_output.py tries real pipes and sockets.
shared type FakeOutput {}

FakeOutput is Output {
  fn has_lost_reader(self) -> Bool { false }
}

with scenarios, Holes = FakeHoles.new(), Input = FakeInput {}, Output = FakeOutput {}

// Creates the queue q with these options, and then plays the scene.
fn with_queue(options: Str = "", scene: fn()) {
  scenarios.run(main, autostart: false, () => {
    expect run_command("q create {options}") == CommandResult {}
    scene()
  })
}

fn prints(stdout: Str) -> CommandResult { CommandResult { stdout } }

fn refuses(message: Str) -> CommandResult {
  CommandResult { exit_code: 1, stderr: "shrinkq: {message}\n" }
}

// How a command ends that has printed what it could of a damaged queue.
fn reports_damage(sector: Size, stdout: Str = "") -> CommandResult {
  message = "q: tasks may have been lost in the damaged sectors at [{sector}]"
  CommandResult { ..refuses(message), stdout }
}

// What a worker or a session logs as it goes past damage.
fn damage_warning(sector: Size) -> Text {
  "shrinkq: tasks may have been lost in the damaged sector at {sector}\n"
}

fn flip_byte(at: Size) {
  var bytes = read_file_bytes("q") else panic("the queue was created")
  bytes[at] ^= 1
  write_file("q", bytes)
}

fn zero_sector(at: Size) {
  var bytes = read_file_bytes("q") else panic("the queue was created")
  end = min(at + 512, bytes.size)
  bytes[at..end].fill(0)
  write_file("q", bytes)
}

test "tasks come from arguments, from lines or from all of the input" {
  with_queue(() => {
    expect run_command("q add one two") == prints("4096\n4128\n")
    expect run_command("q add --lines", input: "three\n\nfour") == prints("4160\n4192\n4208\n")
    expect run_command("q add --lines", input: "") == prints("")
    expect run_command("q add", input: "five\nsix\n") == prints("4240\n")
    expect run_command("q list").stdout.lines() == [
      "4096 waiting 0 3", "4128 waiting 0 3", "4160 waiting 0 5", "4192 waiting 0 0",
      "4208 waiting 0 4", "4240 waiting 0 9",
    ]
    expect run_command("q show 4240") == prints("five\nsix\n")
  })
}

test "mistakes are refused" {
  with_queue(() => {
    write_file("letter", "Dear reader")
    expect run_command("q create") == refuses("q: it already exists")
    expect run_command("missing add one") == refuses("missing: no such file or folder")
    expect run_command("letter add one") == refuses("letter: it isn't a queue")
    expect run_command("q show 4096") == refuses("there's no such task")
    expect run_command("q add --lines one").exit_code == 2
    expect run_command("other create --max-attempts 0").exit_code == 2
    expect run_command("other create --retry-delay {each(-1, 0, 86_401)}").exit_code == 2
    expect read_file_bytes("other") is none
  })
}

test "options that don't go together are refused with the reason" {
  with_queue(() => {
    (arguments, reason) = each(
      ("add --lines one", "--lines is for standard input"),
      ("add --delay 0 --at 2099-01-01T00:00:00Z", "--delay can't be used with --at"),
      ("add --lines --delay 0 --at 2099-01-01T00:00:00Z one", "--delay can't be used with --at"),
      ("work --drain --until-empty job", "--drain can't be used with --until-empty"),
      ("retry", "retry takes either an id or --all"),
      ("retry --all 4096", "retry takes either an id or --all"),
    )

    expect run_command("q {arguments}")
      == CommandResult { exit_code: 2, stderr: "shrinkq: {reason} (see --help)\n" }
  })
}

test "damage is reported, and the other tasks are still listed" {
  with_queue(() => {
    _ = run_command("q add {"x".repeat(496)} two")
    flip_byte(4098)
    expect run_command("q list") == reports_damage(4096, stdout: "4608 waiting 0 3\n")

    flip_byte(4625)
    expect run_command("q show {each(4096, 4608)}") == refuses("it's damaged")
  })
}

test "whatever fails, an add keeps all of its tasks or none" {
  with_queue(() => {
    _ = run_command("q add one")
    input = "{"x".repeat(5000)}\nthree\n"
    check_all_or_nothing("q add --lines", input: input, reads: ["q list", "q show 4128"])
  })
}

fn session_with(requests: [Str]) -> List<Text> {
  outcome = run_command("q session", input: requests.map(request => "{request}\n").join(""))
  expect outcome.exit_code == 0
  outcome.stdout.lines().map(line => copy line)
}

test "a session finishes tasks out of order, and the next one gets what it left" {
  with_queue(() => {
    _ = run_command("q add one two three")
    expect session_with(["take", "take", "done 4128", "fail 4096", "take"])
      == ["task 4096 1 3", "one", "task 4128 1 3", "two", "done", "waiting", "task 4096 2 3", "one"]
    expect session_with(["take", "fail 4096", "take", "take"])
      == ["task 4096 3 3", "one", "aside", "task 4160 1 5", "three", "empty"]
    expect run_command("q list") == prints("4096 aside 3 3\n4160 waiting 1 5\n")
  })
}

test "a session goes on after a request that it refuses" {
  with_queue(() => {
    _ = run_command("q add one")
    expect session_with(["fail 4096", "done 4112", "done", "done -1", "take"]) == [
      "error this worker doesn't hold it",
      "error there's no such task",
      "error expected take, done ID or fail ID",
      "error expected take, done ID or fail ID",
      "task 4096 1 3",
      "one",
    ]
  })
}

test "a session holds 1,000 tasks at most, and a take beyond that uses no attempt" {
  set_time_limit(120s)
  with_queue(() => {
    _ = run_command("q add --lines", input: "x\n".repeat(1002))
    requests = List.filled(1001, "take") + [each("done 4096", "fail 4096"), "take", "take"]
    replies = session_with(requests.map(request => request[..]))
    refusal = "error this worker holds as many tasks as it may"
    next = if replies[2001] == "done" { "task 36096 1 1" } else { "task 4096 2 1" }
    expect replies[1998..2001] == ["task 36064 1 1", "x", refusal]
    expect replies[2002..] == [next, "x", refusal]
    expect run_command("q list").stdout.lines().last() == "36128 waiting 0 1"
  })
}

test "a request that's cut off isn't acted on" {
  with_queue(() => {
    _ = run_command("q add one")
    expect run_command("q session", input: "done 4096") == prints("")
    expect run_command("q list") == prints("4096 waiting 0 3\n")
  })
}

test "whatever fails, a task is either done or whole" {
  with_queue(() => {
    _ = run_command("q add --lines", input: "one\n{"x".repeat(9000)}\nthree\n")
    var reads: List<Text> = ["q show 4096", "q show 4128", "q show 13440"]

    // `list` reports a torn punch as damage. faults.tests checks what it finds then.
    Holes.can_punch = each(true, false)
    if not Holes.can_punch { reads.push("q list") }
    check_all_or_nothing("q done 4128", reads: reads)
  })
}

table Concurrent | arguments: Str {
  add            | "q add two"
  finish_small   | "q done 4096"
  finish_large   | "q done 4128"
  list           | "q list"
  show           | "q show 4128"
}

test "two commands at once act as if one ran after the other" (
  first: Concurrent,
  second: Concurrent,
) {
  set_time_limit(120s)
  with_queue(() => {
    _ = run_command("q add --lines", input: "one\n{"x".repeat(9000)}\n")
    check_concurrent(first.arguments, second.arguments)
  })
}

test "a worker finishes the tasks whose program succeeds" {
  with_queue(() => {
    Exec.register("job", Script { steps: [:read_to_end] })
    _ = run_command("q add one two")
    expect run_command("q work --until-empty job --flag") == prints("")
    expect Exec.calls == [["job", "--flag"], ["job", "--flag"]]
    expect Input.set.calls.map(call => call.args.contents.utf8_lossy()) == ["one", "", "two", ""]
    expect run_command("q list") == prints("")
  })
}

test "a worker sets aside a task whose program keeps failing" {
  with_queue(() => {
    Exec.register("job", Script { steps: [:read_to_end], code: 7 })
    _ = run_command("q add one")
    expect run_command("q work --until-empty job").stderr.lines() == [
      "shrinkq: task 4096 exited with 7 on attempt 1",
      "shrinkq: task 4096 exited with 7 on attempt 2",
      "shrinkq: task 4096 exited with 7 on attempt 3, so it's set aside",
    ]
    expect run_command("q list") == prints("4096 aside 3 3\n")
  })
}

test "a task whose program is killed by a signal isn't done" {
  with_queue(() => {
    Exec.register("job", Script { steps: [:read_to_end] })
    _ = run_command("q add one")
    _ = session_with(["take", "fail 4096", "take"])
    Exec.wait.answer_next(:killed(11))
    expect run_command("q work --until-empty job").stderr
      == "shrinkq: task 4096 was killed by signal 11 on attempt 3, so it's set aside\n"
    expect run_command("q show 4096") == prints("one")
  })
}

test "a worker whose program can't be run when it starts names it, and changes nothing" {
  with_queue(() => {
    Exec.only_scripts = true
    Exec.register("job", Script { runnable: false })
    _ = run_command("q add --lines", input: each("", "one\ntwo\n"))
    before = read_file_bytes("q")
    (program, reason) = each(("job", "access is denied"), ("typo", "no such file or folder"))
    expect run_command("q work {each("--", "--until-empty", "--drain")} {program}")
      == refuses("can't run {program}: {reason}")
    expect read_file_bytes("q") == before
  })
}

test "a program that can't be started later on ends the worker" {
  with_queue(() => {
    Exec.register("job", Script {})
    process = start_command("q work job")
    _ = tasks.sleep(1s)
    Exec.register_once("job", Script { runnable: false })
    _ = run_command("q add one two")
    expect process.wait_for_exit(1m) == 1
    expect run_command("q list") == prints("4096 waiting 1 3\n4128 waiting 0 3\n")
  })
}

test "a failed attempt ends a worker whose output has lost its reader, even if it was the last" {
  with_queue(() => {
    Exec.register("job", Script { code: 7 })
    _ = run_command("q add one two")
    for answer in [false, false, true] { Output.has_lost_reader.answer_next(answer) }
    ended = run_command("q work {each("job", "--until-empty job")}")
    expect ended.exit_code == 1
      and ended.stderr.lines()[2..] == [
        "shrinkq: task 4096 exited with 7 on attempt 3, so it's set aside",
        "shrinkq: this worker's output is closed: its reader has gone, so it takes no more tasks",
      ]
    expect run_command("q list") == prints("4096 aside 3 3\n4128 waiting 0 3\n")
  })
}

test "a program that tries to use the terminal ends the worker, even on a last attempt" {
  with_queue(() => {
    Exec.register("job", Script { steps: [:sleep(10s)] })
    (limit, status, fate) = each((3, "waiting", ""), (1, "aside", ", so it's set aside"))
    _ = run_command("q limit {limit}")
    _ = run_command("q add one two")
    Exec.wait.answer_next(:stopped(each(21, 22)))  // SIGTTIN or SIGTTOU
    ended = run_command("q work {each("--until-empty", "--drain")} job")
    expect ended.exit_code == 1
      and ended.stderr.lines() == [
        "shrinkq: task 4096 tried to use the terminal on attempt 1{fate}",
        "shrinkq: this worker's program tried to use the terminal, so it takes no more tasks",
      ]
    expect run_command("q list") == prints("4096 {status} 1 3\n4128 waiting 0 3\n")
  })
}

test "an idle worker picks up new tasks, and finishes the running one at SIGTERM or Ctrl-C" {
  with_queue(() => {
    Exec.register("job", Script { steps: [:read_to_end, :sleep(10s)] })
    process = start_command("q work job")
    _ = tasks.sleep(1s)
    _ = run_command("q add one two")
    _ = tasks.sleep(1s)
    expect run_command("q list") == prints("4096 running 1 3\n4128 waiting 0 3\n")

    is_ctrl_c = each(false, true)
    process.signal(if is_ctrl_c { :int } else { :term })
    expect process.wait_for_exit(1m) == if is_ctrl_c { 130 } else { 143 }
    expect run_command("q list") == prints("4128 waiting 0 3\n")
  })
}

test "an idle worker ends within two seconds if its queue is removed, or there's a new one" {
  with_queue(() => {
    Exec.register("job", Script {})
    _ = run_command("q add --delay 3600 later")
    process = start_command("q work {each("--", "--drain")} job")
    _ = tasks.sleep(1s)
    io.remove("q")
    if each(true, false) {
      _ = run_command("q create")
      expect run_command("q add apple") == prints("4096\n")
    }

    expect process.wait_for_exit(2s) == 1 and Exec.calls.is_empty()
    expect process.stderr() == "shrinkq: q: the queue has been removed, renamed or replaced\n"
  })
}

test "a worker that's waiting for a slow add starts no task after SIGTERM" {
  with_queue(() => {
    Exec.register("job", Script {})
    process = start_command("q work job")
    _ = tasks.sleep(1s)
    set_disk_fault(:slow(2s))
    producer = start_command("q add one")
    _ = tasks.sleep(3s)
    process.signal(:term)

    expect process.wait_for_exit(1m) == 143 and producer.wait_for_exit(1m) == 0
    expect run_command("q list") == prints("4096 waiting 0 3\n")
  })
}

// Reads the counts straight from the file, even during another process's turn. Each task has to
// take up 32 bytes, of which its count is the second.
fn attempts_counted() -> Int {
  bytes = read_file_bytes("q") else panic("the queue was created")
  var total = 0
  for at in 4097..bytes.size by 32 { total += Int(bytes[at]) }
  total
}

test "whenever SIGTERM comes, a worker finishes the attempt that it has counted, and no other" {
  set_time_limit(120s)
  with_queue(() => {
    Exec.register("job", Script { steps: [:sleep(1s)] })
    process = start_command("q work job")
    _ = tasks.sleep(1s)

    // The producers hold the file while the worker wants to take a task, and to finish one.
    set_disk_fault(:slow(1s))
    var producers = List<scenarios.HostProcess>()
    for step in 0..each(1..30) {
      if step == 0 or step == 11 { producers.push(start_command("q add one two")) }
      _ = tasks.sleep(430ms)
    }

    counted = attempts_counted()
    process.signal(:term)
    expect process.wait_for_exit(1m) == 143 and process.stderr() == ""
    for producer in producers { expect producer.wait_for_exit(1m) == 0 }

    expect attempts_counted() == counted and Exec.calls.size == counted
    expect run_command("q list").stdout.lines().size == 2 * producers.size - counted
  })
}

test "status counts the tasks, and retry brings one back" {
  with_queue(() => {
    _ = run_command("q add one two three")
    _ = session_with(["take", "fail 4096", "take", "fail 4096", "take"])

    // The simulated disk hands out its space in sectors.
    expect run_command("q status")
      == prints("waiting 2\nrunning 0\ndelayed 0\naside 1\nfile-bytes 4192\ndisk-bytes 4608\n")
    expect run_command("q retry 4096") == prints("")
    expect run_command("q retry 4096") == refuses("it isn't set aside")
    expect session_with(["take"]) == ["task 4096 1 3", "one"]
  })
}

test "a task with a damaged payload is set aside, and never handed out" {
  with_queue(() => {
    _ = run_command("q add one two")
    flip_byte(4113)
    expect run_command("q session", input: "take\n") == CommandResult {
      stdout: "task 4128 1 3\ntwo\n",
      stderr: "shrinkq: task 4096 is damaged, so it's set aside\n",
    }

    expect run_command("q list") == prints("4096 aside 3 3\n4128 waiting 1 3\n")
  })
}

test "the queue goes on past a damaged cell, and keeps its block" {
  with_queue(() => {
    _ = run_command("q add one")
    flip_byte(4098)
    expect run_command("q add", input: "x".repeat(9000)) == prints("4608\n")
    expect run_command("q session", input: "take\ndone 4608\ntake\n").stdout
      == "task 4608 1 9000\n{"x".repeat(9000)}\ndone\nempty\n"
    expect run_command("q session", input: "take\n").stderr == damage_warning(4096)

    flip_byte(4098)
    expect run_command("q show 4096") == prints("one")
  })
}

test "a large task whose first sector is zeroed is reported, and the rest of it is kept" {
  with_queue(() => {
    Exec.register("job", Script {})
    expect run_command("q add", input: "x".repeat(1_000_000)) == prints("4096\n")
    zero_sector(4096)
    damaged = read_file_bytes("q")

    expect run_command("q list") == reports_damage(4096)
    status = run_command("q status")
    expect status == reports_damage(4096, stdout: status.stdout)
    expect status.stdout.starts_with("waiting 0\nrunning 0\ndelayed 0\naside 0\n")

    for command in ["show", "retry", "done"] {
      expect run_command("q {command} 4096") == refuses("it's damaged")
    }

    expect session_with(["done 4096"]) == ["error it's damaged"]
    expect run_command("q work --until-empty job") == CommandResult { stderr: damage_warning(4096) }

    expect read_file_bytes("q") == damaged
  })
}

test "the first worker to go past a damaged sector logs it" {
  with_queue(() => {
    Exec.register("job", Script {})
    _ = run_command("q add --lines", input: List.filled_by(300, i => "{i + 1}\n").join(""))
    var bytes = read_file_bytes("q") else panic("the queue was created")
    bytes[4608..5120].fill('?')
    write_file("q", bytes)

    expect run_command("q work --until-empty job") == CommandResult { stderr: damage_warning(4608) }

    expect Exec.calls.size == 284
  })
}

test "damage ahead of a running worker is logged, and later tasks are added and run as usual" {
  with_queue("--max-attempts 2", () => {
    Exec.register("job", Script { steps: [:sleep(10s)] })
    expect run_command("q add {"a".repeat(496)} {"b".repeat(496)} last")
      == prints("4096\n4608\n5120\n")

    process = start_command("q work --until-empty job")
    _ = tasks.sleep(1s)
    zero_sector(4608)
    expect process.wait_for_exit(1m) == 0 and Exec.calls.size == 2
    expect process.stderr() == damage_warning(4608)
    for command in ["show", "done"] {
      expect run_command("q {command} 4608") == refuses("it's damaged")
    }

    expect run_command("q add one two") == prints("5152\n5184\n")
    Exec.register("failing", Script { code: 141 })
    expect run_command("q work --until-empty failing").exit_code == 0
    expect run_command("q list") == reports_damage(4608, stdout: "5152 aside 2 3\n5184 aside 2 3\n")
  })
}

test "a worker goes on if the task that it's running is damaged" {
  with_queue(() => {
    code = each(0, 7)
    Exec.register("job", Script { steps: [:sleep(10s)], code })
    _ = run_command("q add {"x".repeat(496)} two")
    process = start_command("q work --until-empty job")
    _ = tasks.sleep(1s)
    if each(true, false) { zero_sector(4096) } else { flip_byte(4098) }

    expect process.wait_for_exit(1m) == 0
    expect process.stderr().lines()[0]
      == "shrinkq: task 4096 exited with {code} on attempt 1, but it's damaged"
    expect run_command("q list").stdout == if code == 0 { "" } else { "4608 aside 3 3\n" }
  })
}

// An earlier build made this queue. It has a hole, tasks that cross sectors, and finished tasks.
const sample: [u8] = embed "sample.q"

test "a queue that's already on disk can still be read" {
  with_queue(() => {
    write_file("q", sample)
    expect run_command("q list") == prints("8768 aside 2 6\n8800 waiting 0 800\n9632 waiting 0 0\n")
    expect run_command("q show 8768") == prints("poison")
    expect session_with(["take", "take", "take"])
      == ["task 8800 1 800", "long".repeat(200), "task 9632 1 0", "", "empty"]
  })
}

test "each form of add can be for later" {
  with_queue(() => {
    later = "q add --at 2099-01-01T00:00:00Z"
    expect run_command("{later} one two") == prints("4096\n4144\n")
    expect run_command("{later} --lines", input: "three\n\n") == prints("4192\n4240\n")
    expect run_command(later, input: "four\n") == prints("4272\n")
    expect run_command("q list").stdout.lines() == [
      "4096 delayed 0 3 2099-01-01T00:00:00Z",
      "4144 delayed 0 3 2099-01-01T00:00:00Z",
      "4192 delayed 0 5 2099-01-01T00:00:00Z",
      "4240 delayed 0 0 2099-01-01T00:00:00Z",
      "4272 delayed 0 5 2099-01-01T00:00:00Z",
    ]
    expect run_command("q show 4192") == prints("three")
    expect run_command("q done 4192") == prints("")
    expect run_command("q status").stdout.starts_with("waiting 0\nrunning 0\ndelayed 4\naside 0\n")
    expect session_with(["take"]) == ["empty"]
  })
}

test "with no delay or a past time, a task is waiting at once" {
  with_queue(() => {
    option = each("--delay 0", "--at 1970-01-01T00:00:00Z", "--at 2001-01-01T00:00:00Z")
    _ = run_command("q add {option} one")
    expect run_command("q list") == prints("4096 waiting 0 3\n")
    expect session_with(["take", "fail 4096"]) == ["task 4096 1 3", "one", "waiting"]
  })
}

// The clock then says a moment after 2099-01-01T00:00:00Z.
fn move_clock_to_2099() {
  move_clock(Moment.from_seconds(4_070_908_800) + 100ms - Clock.now())
}

test "a delay counts from the end of the input, and its time is rounded up" {
  with_queue(() => {
    move_clock_to_2099()
    producer = start_command("q add --delay 315360000")
    _ = tasks.sleep(5s)
    producer.close_input()
    expect producer.wait_for_exit(1m) == 0
    expect run_command("q list") == prints("4096 delayed 0 0 2108-12-30T00:00:06Z\n")
  })
}

test "a wrong command line about time changes nothing" {
  with_queue(() => {
    _ = run_command("q add --delay 60 one")
    before = read_file_bytes("q")
    arguments = each(
      "add --delay -1 two",
      "add --delay 315360001 two",
      "add --delay 1.5 two",
      "add --at 2099-02-30T00:00:00Z two",
      "add --at 2099-01-01 two",
      "add --delay 0 --at 2099-01-01T00:00:00Z two",
      "work --drain --until-empty job",
      "retry",
      "retry --all 4096",
    )

    expect run_command("q {arguments}").exit_code == 2 and read_file_bytes("q") == before
  })
}

test "a delayed task holds up no other, and an idle worker takes it once it's due" {
  with_queue(() => {
    Exec.register("job", Script {})
    _ = run_command("q add --delay 10 one")
    _ = run_command("q add two")
    expect run_command("q work --until-empty job") == prints("") and Exec.calls.size == 1

    _ = start_command("q work job")
    _ = tasks.sleep(9s)
    expect Exec.calls.size == 1
    _ = tasks.sleep(2s)
    expect Exec.calls.size == 2 and run_command("q list") == prints("")
  })
}

test "a running worker follows the clock when it's set back or forward" {
  with_queue(() => {
    Exec.register("job", Script {})
    _ = run_command("q add --delay 10 one")
    _ = start_command("q work job")
    _ = tasks.sleep(1s)
    move_clock(-1h)
    _ = tasks.sleep(20s)
    expect Exec.calls.size == 0

    move_clock(1h)
    _ = tasks.sleep(1s)
    expect Exec.calls.size == 1
  })
}

test "a draining worker waits for a delayed task, and exits once the others are done by hand" {
  with_queue(() => {
    Exec.register("job", Script {})
    _ = run_command("q add --delay 10 one")
    expect run_command("q add --delay 3600 two three") == prints("4144\n4192\n")
    process = start_command("q work --drain job")
    _ = tasks.sleep(12s)
    expect Exec.calls.size == 1

    (first, second) = each((4144, 4192), (4192, 4144))
    _ = run_command("q done {first}")
    expect process.wait_for_exit(5s) is none
    _ = run_command("q done {second}")
    expect process.wait_for_exit(1s) == 0 and Exec.calls.size == 1
  })
}

test "the wait doubles with each failure, and the last attempt sets the task aside at once" {
  with_queue("--retry-delay 60", () => {
    move_clock_to_2099()
    expect run_command("q add one") == prints("4096\n")
    expect session_with(["take", "fail 4096", "take"])
      == ["task 4096 1 3", "one", "delayed", "empty"]
    expect run_command("q list") == prints("4096 delayed 1 3 2099-01-01T00:01:01Z\n")

    move_clock(60s)
    expect session_with(["take", "fail 4096"]) == ["task 4096 2 3", "one", "delayed"]
    expect run_command("q list") == prints("4096 delayed 2 3 2099-01-01T00:03:01Z\n")

    move_clock(120s)
    expect session_with(["take", "fail 4096"]) == ["task 4096 3 3", "one", "aside"]
    expect run_command("q list") == prints("4096 aside 3 3\n")
  })
}

test "the wait counts from the failure, or from the handout if the worker was killed" {
  with_queue("--retry-delay 60", () => {
    move_clock_to_2099()
    Exec.register("job", Script { steps: [:sleep(10s)], code: 7 })
    _ = run_command("q add one")
    process = start_command("q work --until-empty job")
    _ = tasks.sleep(5s)
    expect run_command("q list") == prints("4096 running 1 3\n")

    is_killed = each(false, true)
    if is_killed { process.signal(:hup) }
    expect process.wait_for_exit(10s) is not none
    time = if is_killed { "00:01:01" } else { "00:01:11" }
    expect run_command("q list") == prints("4096 delayed 1 3 2099-01-01T{time}Z\n")
  })
}

test "a task for later is retried by its id, and after a failure by --all" {
  with_queue("--max-attempts 2 --retry-delay 3600", () => {
    expect run_command("q add --at 2099-01-01T00:00:00Z poison") == prints("4096\n")
    expect run_command("q retry --all") == prints("")
    expect run_command("q list") == prints("4096 delayed 0 6 2099-01-01T00:00:00Z\n")
    expect run_command("q retry 4096") == prints("")
    expect session_with(["take", "fail 4096", "take"])
      == ["task 4096 1 6", "poison", "delayed", "empty"]
    expect run_command("q retry --all") == prints("4096\n")

    Exec.register("job", Script { code: 1 })
    expect run_command("q work --drain job") == CommandResult {
      stderr: "shrinkq: task 4096 exited with 1 on attempt 2, so it's set aside\n",
    }
  })
}

test "retry --all does what it can in a damaged queue, and names the sector" {
  with_queue("--max-attempts 1", () => {
    _ = run_command("q add {"a".repeat(496)} {"b".repeat(496)} last")
    _ = session_with(["take", "take", "take"])
    zero_sector(4608)
    expect run_command("q retry --all") == reports_damage(4608, stdout: "4096\n5120\n")

    expect run_command("q list").stdout == "4096 waiting 0 496\n5120 waiting 0 4\n"
  })
}

test "a task whose time is damaged is reported and set aside, until it's retried by its id" {
  with_queue(() => {
    _ = run_command("q add --delay 3600 one")
    _ = run_command("q add two")
    flip_byte(each(4112, 4118, 4120, 4127))

    expect run_command("q retry --all") == reports_damage(4096)
    expect run_command("q list")
      == reports_damage(4096, stdout: "4096 aside 0 3\n4144 waiting 0 3\n")
    expect run_command("q show 4096") == prints("one")
    expect run_command("q session", input: "take\ndone 4144\ntake\n")
      == CommandResult { stdout: "task 4144 1 3\ntwo\ndone\nempty\n", stderr: damage_warning(4096) }

    expect run_command("q retry 4096") == prints("")
    expect run_command("q list") == prints("4096 waiting 0 3\n")
  })
}

test "retry --all and another command at once act as if one ran after the other" {
  set_time_limit(120s)
  with_queue("--max-attempts 1", () => {
    _ = run_command("q add one two")
    _ = session_with(["take", "take"])
    check_concurrent(
      "q retry --all",
      each("q retry --all", "q retry 4128", "q done 4096", "q list"),
    )
  })
}

test "the limit is raised, lowered and printed" {
  with_queue("--max-attempts 2", () => {
    expect run_command("q add apple cherry") == prints("4096\n4128\n")
    expect run_command("q limit 4") == prints("")
    expect session_with(["take", "fail 4096", "take", "fail 4096", "take", "fail 4096"]) == [
      "task 4096 1 5", "apple", "waiting", "task 4096 2 5", "apple", "waiting", "task 4096 3 5",
      "apple", "waiting",
    ]
    expect run_command("q limit 3") == prints("")
    expect run_command("q list") == prints("4096 aside 3 5\n4128 waiting 0 6\n")
    expect run_command("q limit") == prints("3\n")
  })
}

test "the limit can be anything from 1 to 255, even what it is already" {
  with_queue(() => {
    limit = each(1, 3, 255)
    expect run_command("q limit {limit}") == prints("")
    before = read_file_bytes("q")
    expect run_command("q limit") == prints("{limit}\n") and read_file_bytes("q") == before
  })
}

test "a limit that isn't one whole number changes nothing" {
  with_queue(() => {
    before = read_file_bytes("q")
    outcome = run_command("q limit {each("1.5", "ten", "4 5", "4 4")}")
    expect outcome.exit_code == 2 and outcome.stdout == "" and read_file_bytes("q") == before
  })
}

test "any whole number is either taken as the limit, or refused with the range that is" (
  drawn: i128,
) {
  with_queue(() => {
    before = read_file_bytes("q")
    number = each(drawn, drawn % 300, -1, 0, 256, i128.max_value(), i128.min_value())
    (file, command) = each(("q", "limit"), ("other", "create --max-attempts"))
    outcome = run_command("{file} {command} {number}")
    if 1 <= number <= 255 {
      expect outcome == prints("") and run_command("{file} limit") == prints("{number}\n")
    } else {
      expect outcome.exit_code == 2 and outcome.stdout == ""
      expect outcome.stderr.contains(" 1 to 255 ")
      expect read_file_bytes("q") == before and read_file_bytes("other") is none
      expect run_command("q limit") == prints("3\n")
    }
  })
}

test "the limit can be raised in a queue from an earlier build" {
  with_queue(() => {
    write_file("q", sample)
    expect run_command("q limit 10") == prints("") and run_command("q limit") == prints("10\n")
    expect run_command("q list") == prints("8768 aside 2 6\n8800 waiting 0 800\n9632 waiting 0 0\n")
    expect run_command("q show 8768") == prints("poison")
    expect run_command("q retry --all") == prints("8768\n")
    expect session_with(["take"]) == ["task 8768 1 6", "poison"]
  })
}

test "a running worker follows a limit that changes during an attempt" {
  with_queue(() => {
    Exec.register("job", Script { steps: [:sleep(10s)], code: 7 })
    _ = run_command("q add one")
    process = start_command("q work --until-empty job")
    (seconds, limit, last) = each((25s, 5, 5), (15s, 1, 2))
    _ = tasks.sleep(seconds)
    expect run_command("q limit {limit}") == prints("")

    expect process.wait_for_exit(1m) == 0
    expect process.stderr().lines().last()
      == "shrinkq: task 4096 exited with 7 on attempt {last}, so it's set aside"
    expect run_command("q list") == prints("4096 aside {last} 3\n")
  })
}

test "the limit can be raised in a damaged queue, and a damaged payload stays set aside" {
  with_queue(() => {
    _ = run_command("q add {"a".repeat(496)} two")
    zero_sector(4096)
    flip_byte(4625)
    expect session_with(["take"]) == ["empty"]
    expect run_command("q limit 10") == prints("")
    expect run_command("q list") == reports_damage(4096, stdout: "4608 aside 3 3\n")
  })
}

test "limit and another command at once act as if one ran after the other" {
  set_time_limit(120s)
  with_queue("--max-attempts 1", () => {
    _ = run_command("q add one two")
    _ = session_with(["take", "take"])
    check_concurrent(
      "q limit 5",
      each("q limit 2", "q limit", "q add three", "q retry --all", "q done 4096", "q list"),
    )
  })
}
