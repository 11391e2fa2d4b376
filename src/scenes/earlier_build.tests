// A queue that an earlier build made has to stay usable.
import server/scenarios { run_command, write_file }
import ../fakes { FakeHoles, FakeInput, FakeOutput }
import ../holes { Holes }
import ../input { Input }
import ../output { Output }
import ./helpers { prints, session_with, with_queue }

with scenarios, Holes = FakeHoles.new(), Input = FakeInput.new(), Output = FakeOutput.new()

// It has a hole, tasks that cross sectors, and finished tasks.
const sample: [u8] = embed "../sample.q"

test "a queue that's already on disk can still be read" {
  with_queue(() => {
    write_file("q", sample)
    expect run_command("q list") == prints("8768 aside 2 6\n8800 waiting 0 800\n9632 waiting 0 0\n")
    expect run_command("q show 8768") == prints("poison")
    expect session_with(["take", "take", "take"])
      == ["task 8800 1 800", "long".repeat(200), "task 9632 1 0", "", "empty"]
  })
}

test "the limit can be raised in a queue from an earlier build" {
  with_queue(() => {
    write_file("q", sample)
    expect run_command("q limit 10") == prints("") and run_command("q limit") == prints("10\n")
    expect run_command("q list") == prints("8768 aside 2 6\n8800 waiting 0 800\n9632 waiting 0 0\n")
    expect run_command("q show 8768") == prints("poison")
    expect run_command("q retry --all") == prints("8768\n")
    expect session_with(["take"]) == ["task 8768 1 6", "poison"]
  })
}
