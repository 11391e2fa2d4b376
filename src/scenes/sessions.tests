// The command `session`.
import server/scenarios { run_command }
import ../fakes { FakeHoles, FakeInput, FakeOutput }
import ../holes { Holes }
import ../input { Input }
import ../output { Output }
import ./helpers { prints, session_with, with_queue }

with scenarios, Holes = FakeHoles.new(), Input = FakeInput.new(), Output = FakeOutput.new()

test "a session finishes tasks out of order, and the next one gets what it left" {
  with_queue(() => {
    _ = run_command("q add one two three")
    expect session_with(["take", "take", "done 4128", "fail 4096", "take"])
      == ["task 4096 1 3", "one", "task 4128 1 3", "two", "done", "waiting", "task 4096 2 3", "one"]
    expect session_with(["take", "fail 4096", "take", "take"])
      == ["task 4096 3 3", "one", "aside", "task 4160 1 5", "three", "empty"]
    expect run_command("q list") == prints("4096 aside 3 3\n4160 waiting 1 5\n")
  })
}

test "a session goes on after a request that it refuses" {
  with_queue(() => {
    _ = run_command("q add one")
    expect session_with(["fail 4096", "done 4112", "done", "done -1", "take"]) == [
      "error this worker doesn't hold it",
      "error there's no such task",
      "error expected take, done ID or fail ID",
      "error expected take, done ID or fail ID",
      "task 4096 1 3",
      "one",
    ]
  })
}

test "a session holds 1,000 tasks at most, and a take beyond that uses no attempt" {
  set_time_limit(120s)
  with_queue(() => {
    _ = run_command("q add --lines", input: "x\n".repeat(1002))
    requests = List.filled(1001, "take") + [each("done 4096", "fail 4096"), "take", "take"]
    replies = session_with(requests.map(request => request[..]))
    refusal = "error this worker holds as many tasks as it may"
    next = if replies[2001] == "done" { "task 36096 1 1" } else { "task 4096 2 1" }
    expect replies[1998..2001] == ["task 36064 1 1", "x", refusal]
    expect replies[2002..] == [next, "x", refusal]
    expect run_command("q list").stdout.lines().last() == "36128 waiting 0 1"
  })
}

test "a request that's cut off isn't acted on" {
  with_queue(() => {
    _ = run_command("q add one")
    expect run_command("q session", input: "done 4096") == prints("")
    expect run_command("q list") == prints("4096 waiting 0 3\n")
  })
}
