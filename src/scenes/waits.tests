// Tasks that are added for later, or wait after a failure.
import exec { Script }
import tasks
import server/scenarios { CommandResult, move_clock, run_command, start_command }
import ../fakes { FakeHoles, FakeInput, FakeOutput }
import ../holes { Holes }
import ../input { Input }
import ../output { Output }
import ./helpers { prints, session_with, with_queue }

with scenarios, Holes = FakeHoles.new(), Input = FakeInput.new(), Output = FakeOutput.new()

test "each form of add can be for later" {
  with_queue(() => {
    later = "q add --at 2099-01-01T00:00:00Z"
    expect run_command("{later} one two") == prints("4096\n4144\n")
    expect run_command("{later} --lines", input: "three\n\n") == prints("4192\n4240\n")
    expect run_command(later, input: "four\n") == prints("4272\n")
    expect run_command("q list").stdout.lines() == [
      "4096 delayed 0 3 2099-01-01T00:00:00Z",
      "4144 delayed 0 3 2099-01-01T00:00:00Z",
      "4192 delayed 0 5 2099-01-01T00:00:00Z",
      "4240 delayed 0 0 2099-01-01T00:00:00Z",
      "4272 delayed 0 5 2099-01-01T00:00:00Z",
    ]
    expect run_command("q show 4192") == prints("three")
    expect run_command("q done 4192") == prints("")
    expect run_command("q status").stdout.starts_with("waiting 0\nrunning 0\ndelayed 4\naside 0\n")
    expect session_with(["take"]) == ["empty"]
  })
}

test "with no delay or a past time, a task is waiting at once" {
  with_queue(() => {
    option = each("--delay 0", "--at 1970-01-01T00:00:00Z", "--at 2001-01-01T00:00:00Z")
    _ = run_command("q add {option} one")
    expect run_command("q list") == prints("4096 waiting 0 3\n")
    expect session_with(["take", "fail 4096"]) == ["task 4096 1 3", "one", "waiting"]
  })
}

// The clock then says a moment after 2099-01-01T00:00:00Z.
fn move_clock_to_2099() {
  move_clock(Moment.from_seconds(4_070_908_800) + 100ms - Clock.now())
}

test "a delay counts from the end of the input, and its time is rounded up" {
  with_queue(() => {
    move_clock_to_2099()
    producer = start_command("q add --delay 315360000")
    _ = tasks.sleep(5s)
    producer.close_input()
    expect producer.wait_for_exit(1m) == 0
    expect run_command("q list") == prints("4096 delayed 0 0 2108-12-30T00:00:06Z\n")
  })
}

test "a delayed task holds up no other, and an idle worker takes it once it's due" {
  with_queue(() => {
    Exec.register("job", Script {})
    _ = run_command("q add --delay 10 one")
    _ = run_command("q add two")
    expect run_command("q work --until-empty job") == prints("") and Exec.calls.size == 1

    _ = start_command("q work job")
    _ = tasks.sleep(9s)
    expect Exec.calls.size == 1
    _ = tasks.sleep(2s)
    expect Exec.calls.size == 2 and run_command("q list") == prints("")
  })
}

test "a running worker follows the clock when it's set back or forward" {
  with_queue(() => {
    Exec.register("job", Script {})
    _ = run_command("q add --delay 10 one")
    _ = start_command("q work job")
    _ = tasks.sleep(1s)
    move_clock(-1h)
    _ = tasks.sleep(20s)
    expect Exec.calls.size == 0

    move_clock(1h)
    _ = tasks.sleep(1s)
    expect Exec.calls.size == 1
  })
}

test "a draining worker waits for a delayed task, and exits once the others are done by hand" {
  with_queue(() => {
    Exec.register("job", Script {})
    _ = run_command("q add --delay 10 one")
    expect run_command("q add --delay 3600 two three") == prints("4144\n4192\n")
    process = start_command("q work --drain job")
    _ = tasks.sleep(12s)
    expect Exec.calls.size == 1

    (first, second) = each((4144, 4192), (4192, 4144))
    _ = run_command("q done {first}")
    expect process.wait_for_exit(5s) is none
    _ = run_command("q done {second}")
    expect process.wait_for_exit(1s) == 0 and Exec.calls.size == 1
  })
}

test "the wait doubles with each failure, and the last attempt sets the task aside at once" {
  with_queue("--retry-delay 60", () => {
    move_clock_to_2099()
    expect run_command("q add one") == prints("4096\n")
    expect session_with(["take", "fail 4096", "take"])
      == ["task 4096 1 3", "one", "delayed", "empty"]
    expect run_command("q list") == prints("4096 delayed 1 3 2099-01-01T00:01:01Z\n")

    move_clock(60s)
    expect session_with(["take", "fail 4096"]) == ["task 4096 2 3", "one", "delayed"]
    expect run_command("q list") == prints("4096 delayed 2 3 2099-01-01T00:03:01Z\n")

    move_clock(120s)
    expect session_with(["take", "fail 4096"]) == ["task 4096 3 3", "one", "aside"]
    expect run_command("q list") == prints("4096 aside 3 3\n")
  })
}

test "the wait counts from the failure, or from the handout if the worker was killed" {
  with_queue("--retry-delay 60", () => {
    move_clock_to_2099()
    Exec.register("job", Script { steps: [:sleep(10s)], code: 7 })
    _ = run_command("q add one")
    process = start_command("q work --until-empty job")
    _ = tasks.sleep(5s)
    expect run_command("q list") == prints("4096 running 1 3\n")

    is_killed = each(false, true)
    if is_killed { process.signal(:hup) }
    expect process.wait_for_exit(10s) is not none
    time = if is_killed { "00:01:01" } else { "00:01:11" }
    expect run_command("q list") == prints("4096 delayed 1 3 2099-01-01T{time}Z\n")
  })
}

test "a task for later is retried by its id, and after a failure by --all" {
  with_queue("--max-attempts 2 --retry-delay 3600", () => {
    expect run_command("q add --at 2099-01-01T00:00:00Z poison") == prints("4096\n")
    expect run_command("q retry --all") == prints("")
    expect run_command("q list") == prints("4096 delayed 0 6 2099-01-01T00:00:00Z\n")
    expect run_command("q retry 4096") == prints("")
    expect session_with(["take", "fail 4096", "take"])
      == ["task 4096 1 6", "poison", "delayed", "empty"]
    expect run_command("q retry --all") == prints("4096\n")

    Exec.register("job", Script { code: 1 })
    expect run_command("q work --drain job") == CommandResult {
      stderr: "shrinkq: task 4096 exited with 1 on attempt 2, so it's set aside\n",
    }
  })
}
