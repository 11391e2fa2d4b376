// The limit on attempts.
import exec { Script }
import tasks
import server/scenarios { check_concurrent, read_file_bytes, run_command, start_command }
import ../fakes { FakeHoles, FakeInput, FakeOutput }
import ../holes { Holes }
import ../input { Input }
import ../output { Output }
import ./helpers { prints, session_with, with_queue }

with scenarios, Holes = FakeHoles.new(), Input = FakeInput.new(), Output = FakeOutput.new()

test "the limit is raised, lowered and printed" {
  with_queue("--max-attempts 2", () => {
    expect run_command("q add apple cherry") == prints("4096\n4128\n")
    expect run_command("q limit 4") == prints("")
    expect session_with(["take", "fail 4096", "take", "fail 4096", "take", "fail 4096"]) == [
      "task 4096 1 5", "apple", "waiting", "task 4096 2 5", "apple", "waiting", "task 4096 3 5",
      "apple", "waiting",
    ]
    expect run_command("q limit 3") == prints("")
    expect run_command("q list") == prints("4096 aside 3 5\n4128 waiting 0 6\n")
    expect run_command("q limit") == prints("3\n")
  })
}

test "the limit can be anything from 1 to 255, even what it is already" {
  with_queue(() => {
    limit = each(1, 3, 255)
    expect run_command("q limit {limit}") == prints("")
    before = read_file_bytes("q")
    expect run_command("q limit") == prints("{limit}\n") and read_file_bytes("q") == before
  })
}

test "a limit that isn't one whole number changes nothing" {
  with_queue(() => {
    before = read_file_bytes("q")
    outcome = run_command("q limit {each("1.5", "ten", "4 5", "4 4")}")
    expect outcome.exit_code == 2 and outcome.stdout == "" and read_file_bytes("q") == before
  })
}

test "any whole number is either taken as the limit, or refused with the range that is" (
  drawn: i128,
) {
  set_time_limit(120s)
  with_queue(() => {
    before = read_file_bytes("q")
    number = each(drawn, drawn % 300, -1, 0, 256, i128.max_value(), i128.min_value())
    (file, command) = each(("q", "limit"), ("other", "create --max-attempts"))
    outcome = run_command("{file} {command} {number}")
    if 1 <= number <= 255 {
      expect outcome == prints("") and run_command("{file} limit") == prints("{number}\n")
    } else {
      expect outcome.exit_code == 2 and outcome.stdout == ""
      expect outcome.stderr.contains(" 1 to 255 ")
      expect read_file_bytes("q") == before and read_file_bytes("other") is none
      expect run_command("q limit") == prints("3\n")
    }
  })
}

test "a running worker follows a limit that changes during an attempt" {
  with_queue(() => {
    Exec.register("job", Script { steps: [:sleep(10s)], code: 7 })
    _ = run_command("q add one")
    process = start_command("q work --until-empty job")
    (seconds, limit, last) = each((25s, 5, 5), (15s, 1, 2))
    _ = tasks.sleep(seconds)
    expect run_command("q limit {limit}") == prints("")

    expect process.wait_for_exit(1m) == 0
    expect process.stderr().lines().last()
      == "shrinkq: task 4096 exited with 7 on attempt {last}, so it's set aside"
    expect run_command("q list") == prints("4096 aside {last} 3\n")
  })
}

test "limit and another command at once act as if one ran after the other" {
  set_time_limit(120s)
  with_queue("--max-attempts 1", () => {
    _ = run_command("q add one two")
    _ = session_with(["take", "take"])
    check_concurrent(
      "q limit 5",
      each("q limit 2", "q limit", "q add three", "q retry --all", "q done 4096", "q list"),
    )
  })
}
