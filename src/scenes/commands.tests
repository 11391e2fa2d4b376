// Adding, finishing and retrying tasks by hand, and command lines that are wrong.
import exec { Script }
import server/scenarios {
  CommandResult, check_all_or_nothing, check_concurrent, read_file_bytes, run_command, write_file,
}
import ../fakes { FakeHoles, FakeInput, FakeOutput }
import ../holes { Holes }
import ../input { Input }
import ../output { Output }
import ./helpers { prints, refuses, session_with, with_queue }

with scenarios, Holes = FakeHoles.new(), Input = FakeInput.new(), Output = FakeOutput.new()

test "tasks come from arguments, from lines or from all of the input" {
  with_queue(() => {
    expect run_command("q add one two") == prints("4096\n4128\n")
    expect run_command("q add --lines", input: "three\n\nfour") == prints("4160\n4192\n4208\n")
    expect run_command("q add --lines", input: "") == prints("")
    expect run_command("q add", input: "five\nsix\n") == prints("4240\n")
    expect run_command("q list").stdout.lines() == [
      "4096 waiting 0 3", "4128 waiting 0 3", "4160 waiting 0 5", "4192 waiting 0 0",
      "4208 waiting 0 4", "4240 waiting 0 9",
    ]
    expect run_command("q show 4240") == prints("five\nsix\n")
  })
}

test "odd input makes tasks too, and they go through a session and a worker as usual" {
  with_queue("--max-attempts 1", () => {
    expect run_command("q add -- -h --lines") == prints("4096\n4128\n")
    expect run_command("q add --lines", input: "one\r\n\ntw") == prints("4160\n4192\n4208\n")
    expect run_command("q add", input: "") == prints("4240\n")

    requests = "take\ntake\ndone 4128\ndone 4128\nfail 4160\nfail 4096\nskip\ndone 4160"
    replies = [
      "task 4096 1 2",
      "-h",
      "task 4128 1 7",
      "--lines",
      "done",
      "done",
      "error this worker doesn't hold it",
      "aside",
      "error expected take, done ID or fail ID",
    ]
    expect run_command("q session", input: requests) == prints("{replies.join("\n")}\n")
    expect run_command("q limit 5") == prints("")

    Exec.register("job", Script {})
    for code in [0, 0, 1] { Exec.register_once("job", Script { code }) }
    expect run_command("q work --until-empty job")
      == CommandResult { stderr: "shrinkq: task 4208 exited with 1 on attempt 1\n" }

    // A worker empties its input after each task.
    inputs = Input.set.calls.map(call => call.args.contents.utf8_lossy())
    expect inputs == ["one", "", "", "", "tw", "", "tw", "", "", ""]
    expect run_command("q list") == prints("4096 aside 1 2\n")
    expect run_command("q show 4096") == prints("-h")
  })
}

test "status counts the tasks, and retry brings one back" {
  with_queue(() => {
    _ = run_command("q add one two three")
    _ = session_with(["take", "fail 4096", "take", "fail 4096", "take"])

    // The simulated disk hands out its space in sectors.
    expect run_command("q status")
      == prints("waiting 2\nrunning 0\ndelayed 0\naside 1\nfile-bytes 4192\ndisk-bytes 4608\n")
    expect run_command("q retry 4096") == prints("")
    expect run_command("q retry 4096") == refuses("it isn't set aside")
    expect session_with(["take"]) == ["task 4096 1 3", "one"]
  })
}

test "mistakes are refused" {
  with_queue(() => {
    write_file("letter", "Dear reader")
    expect run_command("q create") == refuses("q: it already exists")
    expect run_command("missing add one") == refuses("missing: no such file or folder")
    expect run_command("letter add one") == refuses("letter: it isn't a queue")
    expect run_command("q show 4096") == refuses("there's no such task")
    expect run_command("q add --lines one").exit_code == 2
    expect run_command("other create --max-attempts 0").exit_code == 2
    expect run_command("other create --retry-delay {each(-1, 0, 86_401)}").exit_code == 2
    expect read_file_bytes("other") is none
  })
}

test "options that don't go together are refused with the reason" {
  with_queue(() => {
    (arguments, reason) = each(
      ("add --lines one", "--lines is for standard input"),
      ("add --delay 0 --at 2099-01-01T00:00:00Z", "--delay can't be used with --at"),
      ("add --lines --delay 0 --at 2099-01-01T00:00:00Z one", "--delay can't be used with --at"),
      ("work --drain --until-empty job", "--drain can't be used with --until-empty"),
      ("retry", "retry takes either an id or --all"),
      ("retry --all 4096", "retry takes either an id or --all"),
    )

    expect run_command("q {arguments}")
      == CommandResult { exit_code: 2, stderr: "shrinkq: {reason} (see --help)\n" }
  })
}

test "a wrong command line about time changes nothing" {
  with_queue(() => {
    _ = run_command("q add --delay 60 one")
    before = read_file_bytes("q")
    arguments = each(
      "add --delay -1 two",
      "add --delay 315360001 two",
      "add --delay 1.5 two",
      "add --at 2099-02-30T00:00:00Z two",
      "add --at 2099-01-01 two",
      "add --delay 0 --at 2099-01-01T00:00:00Z two",
      "work --drain --until-empty job",
      "retry",
      "retry --all 4096",
    )

    expect run_command("q {arguments}").exit_code == 2 and read_file_bytes("q") == before
  })
}

test "whatever fails, an add keeps all of its tasks or none" {
  with_queue(() => {
    _ = run_command("q add one")
    input = "{"x".repeat(5000)}\nthree\n"
    check_all_or_nothing("q add --lines", input: input, reads: ["q list", "q show 4128"])
  })
}

test "whatever fails, a task is either done or whole" {
  with_queue(() => {
    _ = run_command("q add --lines", input: "one\n{"x".repeat(9000)}\nthree\n")
    var reads: List<Text> = ["q show 4096", "q show 4128", "q show 13440"]

    // `list` reports a torn punch as damage. faults/work.tests checks what it finds then.
    Holes.can_punch = each(true, false)
    if not Holes.can_punch { reads.push("q list") }
    check_all_or_nothing("q done 4128", reads: reads)
  })
}

table Concurrent | arguments: Str {
  add            | "q add two"
  finish_small   | "q done 4096"
  finish_large   | "q done 4128"
  list           | "q list"
  show           | "q show 4128"
}

test "two commands at once act as if one ran after the other" (
  first: Concurrent,
  second: Concurrent,
) {
  set_time_limit(120s)
  with_queue(() => {
    _ = run_command("q add --lines", input: "one\n{"x".repeat(9000)}\n")
    check_concurrent(first.arguments, second.arguments)
  })
}

test "retry --all and another command at once act as if one ran after the other" {
  set_time_limit(120s)
  with_queue("--max-attempts 1", () => {
    _ = run_command("q add one two")
    _ = session_with(["take", "take"])
    check_concurrent(
      "q retry --all",
      each("q retry --all", "q retry 4128", "q done 4096", "q list"),
    )
  })
}
