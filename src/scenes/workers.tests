// The command `work`: how it runs programs, and what ends it.
import exec { Script }
import io
import tasks
import server/scenarios { read_file_bytes, run_command, set_disk_fault, start_command }
import ../fakes { FakeHoles, FakeInput, FakeOutput }
import ../holes { Holes }
import ../input { Input }
import ../output { Output }
import ./helpers { prints, refuses, session_with, with_queue }

with scenarios, Holes = FakeHoles.new(), Input = FakeInput.new(), Output = FakeOutput.new()

test "a worker finishes the tasks whose program succeeds" {
  with_queue(() => {
    Exec.register("job", Script { steps: [:read_to_end] })
    _ = run_command("q add one two")
    expect run_command("q work --until-empty job --flag") == prints("")
    expect Exec.calls == [["job", "--flag"], ["job", "--flag"]]
    expect Input.set.calls.map(call => call.args.contents.utf8_lossy()) == ["one", "", "two", ""]
    expect run_command("q list") == prints("")
  })
}

test "a worker sets aside a task whose program keeps failing" {
  with_queue(() => {
    Exec.register("job", Script { steps: [:read_to_end], code: 7 })
    _ = run_command("q add one")
    expect run_command("q work --until-empty job").stderr.lines() == [
      "shrinkq: task 4096 exited with 7 on attempt 1",
      "shrinkq: task 4096 exited with 7 on attempt 2",
      "shrinkq: task 4096 exited with 7 on attempt 3, so it's set aside",
    ]
    expect run_command("q list") == prints("4096 aside 3 3\n")
  })
}

test "a task whose program is killed by a signal isn't done" {
  with_queue(() => {
    Exec.register("job", Script { steps: [:read_to_end] })
    _ = run_command("q add one")
    _ = session_with(["take", "fail 4096", "take"])
    Exec.wait.answer_next(:killed(11))
    expect run_command("q work --until-empty job").stderr
      == "shrinkq: task 4096 was killed by signal 11 on attempt 3, so it's set aside\n"
    expect run_command("q show 4096") == prints("one")
  })
}

test "a worker whose program can't be run when it starts names it, and changes nothing" {
  with_queue(() => {
    Exec.only_scripts = true
    Exec.register("job", Script { runnable: false })
    _ = run_command("q add --lines", input: each("", "one\ntwo\n"))
    before = read_file_bytes("q")
    (program, reason) = each(("job", "access is denied"), ("typo", "no such file or folder"))
    expect run_command("q work {each("--", "--until-empty", "--drain")} {program}")
      == refuses("can't run {program}: {reason}")
    expect read_file_bytes("q") == before
  })
}

test "a program that can't be started later on ends the worker" {
  with_queue(() => {
    Exec.register("job", Script {})
    process = start_command("q work job")
    _ = tasks.sleep(1s)
    Exec.register_once("job", Script { runnable: false })
    _ = run_command("q add one two")
    expect process.wait_for_exit(1m) == 1
    expect run_command("q list") == prints("4096 waiting 1 3\n4128 waiting 0 3\n")
  })
}

test "a failed attempt ends a worker whose output has lost its reader, even if it was the last" {
  with_queue(() => {
    Exec.register("job", Script { code: 7 })
    _ = run_command("q add one two")
    for answer in [false, false, true] { Output.has_lost_reader.answer_next(answer) }
    ended = run_command("q work {each("job", "--until-empty job")}")
    expect ended.exit_code == 1
      and ended.stderr.lines()[2..] == [
        "shrinkq: task 4096 exited with 7 on attempt 3, so it's set aside",
        "shrinkq: this worker's output is closed: its reader has gone, so it takes no more tasks",
      ]
    expect run_command("q list") == prints("4096 aside 3 3\n4128 waiting 0 3\n")
  })
}

test "a program that tries to use the terminal ends the worker, even on a last attempt" {
  with_queue(() => {
    Exec.register("job", Script { steps: [:sleep(10s)] })
    (limit, status, fate) = each((3, "waiting", ""), (1, "aside", ", so it's set aside"))
    _ = run_command("q limit {limit}")
    _ = run_command("q add one two")
    Exec.wait.answer_next(:stopped(each(21, 22)))  // SIGTTIN or SIGTTOU
    ended = run_command("q work {each("--until-empty", "--drain")} job")
    expect ended.exit_code == 1
      and ended.stderr.lines() == [
        "shrinkq: task 4096 tried to use the terminal on attempt 1{fate}",
        "shrinkq: this worker's program tried to use the terminal, so it takes no more tasks",
      ]
    expect run_command("q list") == prints("4096 {status} 1 3\n4128 waiting 0 3\n")
  })
}

test "an idle worker ends within two seconds if its queue is removed, or there's a new one" {
  with_queue(() => {
    Exec.register("job", Script {})
    _ = run_command("q add --delay 3600 later")
    process = start_command("q work {each("--", "--drain")} job")
    _ = tasks.sleep(1s)
    io.remove("q")
    if each(true, false) {
      _ = run_command("q create")
      expect run_command("q add apple") == prints("4096\n")
    }

    expect process.wait_for_exit(2s) == 1 and Exec.calls.is_empty()
    expect process.stderr() == "shrinkq: q: the queue has been removed, renamed or replaced\n"
  })
}

test "an idle worker picks up new tasks, and finishes the running one at SIGTERM or Ctrl-C" {
  with_queue(() => {
    Exec.register("job", Script { steps: [:read_to_end, :sleep(10s)] })
    process = start_command("q work job")
    _ = tasks.sleep(1s)
    _ = run_command("q add one two")
    _ = tasks.sleep(1s)
    expect run_command("q list") == prints("4096 running 1 3\n4128 waiting 0 3\n")

    is_ctrl_c = each(false, true)
    process.signal(if is_ctrl_c { :int } else { :term })
    expect process.wait_for_exit(1m) == if is_ctrl_c { 130 } else { 143 }
    expect run_command("q list") == prints("4128 waiting 0 3\n")
  })
}

test "a worker that's waiting for a slow add starts no task after SIGTERM" {
  with_queue(() => {
    Exec.register("job", Script {})
    process = start_command("q work job")
    _ = tasks.sleep(1s)
    set_disk_fault(:slow(2s))
    producer = start_command("q add one")
    _ = tasks.sleep(3s)
    process.signal(:term)

    expect process.wait_for_exit(1m) == 143 and producer.wait_for_exit(1m) == 0
    expect run_command("q list") == prints("4096 waiting 0 3\n")
  })
}

// Reads the counts straight from the file, even during another process's turn. Each task has to
// take up 32 bytes, of which its count is the second.
fn attempts_counted() -> Int {
  bytes = read_file_bytes("q") else panic("the queue was created")
  var total = 0
  for at in 4097..bytes.size by 32 { total += Int(bytes[at]) }
  total
}

test "whenever SIGTERM comes, a worker finishes the attempt that it has counted, and no other" {
  set_time_limit(120s)
  with_queue(() => {
    Exec.register("job", Script { steps: [:sleep(1s)] })
    process = start_command("q work job")
    _ = tasks.sleep(1s)

    // The producers hold the file while the worker wants to take a task, and to finish one.
    set_disk_fault(:slow(1s))
    var producers = List<scenarios.HostProcess>()
    for step in 0..each(1..30) {
      if step == 0 or step == 11 { producers.push(start_command("q add one two")) }
      _ = tasks.sleep(430ms)
    }

    counted = attempts_counted()
    process.signal(:term)
    expect process.wait_for_exit(1m) == 143 and process.stderr() == ""
    for producer in producers { expect producer.wait_for_exit(1m) == 0 }

    expect attempts_counted() == counted and Exec.calls.size == counted
    expect run_command("q list").stdout.lines().size == 2 * producers.size - counted
  })
}
