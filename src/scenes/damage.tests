// What each command does with a damaged queue.
import exec { Script }
import tasks
import server/scenarios { CommandResult, read_file_bytes, run_command, start_command, write_file }
import ../overwrite { overwrite_sector }
import ../fakes { FakeHoles, FakeInput, FakeOutput }
import ../holes { Holes }
import ../input { Input }
import ../output { Output }
import ./helpers { prints, refuses, session_with, with_queue }

with scenarios, Holes = FakeHoles.new(), Input = FakeInput.new(), Output = FakeOutput.new()

// How a command ends that has printed what it could of a damaged queue.
fn reports_damage(sector: Size, stdout: Str = "") -> CommandResult {
  message = "q: tasks may have been lost in the damaged sectors at [{sector}]"
  CommandResult { ..refuses(message), stdout }
}

// What a worker or a session logs as it goes past damage.
fn damage_warning(sector: Size) -> Text {
  "shrinkq: tasks may have been lost in the damaged sector at {sector}\n"
}

// Changes the queue's file behind the program's back.
fn edit_queue(change: fn(edit [u8])) {
  var bytes = read_file_bytes("q") else panic("the queue was created")
  change(edit bytes)
  write_file("q", bytes)
}

fn flip_byte(at: Size) { edit_queue((edit file) => file[at] ^= 1) }

fn zero_sector(at: Size) { edit_queue((edit file) => overwrite_sector(edit file, at)) }

test "damage is reported, and the other tasks are still listed" {
  with_queue(() => {
    _ = run_command("q add {"x".repeat(496)} two")
    flip_byte(4098)
    expect run_command("q list") == reports_damage(4096, stdout: "4608 waiting 0 3\n")

    flip_byte(4625)
    expect run_command("q show {each(4096, 4608)}") == refuses("it's damaged")
  })
}

test "a task with a damaged payload is set aside, and never handed out" {
  with_queue(() => {
    _ = run_command("q add one two")
    flip_byte(4113)
    expect run_command("q session", input: "take\n") == CommandResult {
      stdout: "task 4128 1 3\ntwo\n",
      stderr: "shrinkq: task 4096 is damaged, so it's set aside\n",
    }

    expect run_command("q list") == prints("4096 aside 3 3\n4128 waiting 1 3\n")
  })
}

test "the queue goes on past a damaged cell, and keeps its block" {
  with_queue(() => {
    _ = run_command("q add one")
    flip_byte(4098)
    expect run_command("q add", input: "x".repeat(9000)) == prints("4608\n")
    expect run_command("q session", input: "take\ndone 4608\ntake\n").stdout
      == "task 4608 1 9000\n{"x".repeat(9000)}\ndone\nempty\n"
    expect run_command("q session", input: "take\n").stderr == damage_warning(4096)

    flip_byte(4098)
    expect run_command("q show 4096") == prints("one")
  })
}

test "a large task whose first sector is zeroed is reported, and the rest of it is kept" {
  with_queue(() => {
    Exec.register("job", Script {})
    expect run_command("q add", input: "x".repeat(1_000_000)) == prints("4096\n")
    zero_sector(4096)
    damaged = read_file_bytes("q")

    expect run_command("q list") == reports_damage(4096)
    status = run_command("q status")
    expect status == reports_damage(4096, stdout: status.stdout)
    expect status.stdout.starts_with("waiting 0\nrunning 0\ndelayed 0\naside 0\n")

    for command in ["show", "retry", "done"] {
      expect run_command("q {command} 4096") == refuses("it's damaged")
    }

    expect session_with(["done 4096"]) == ["error it's damaged"]
    expect run_command("q work --until-empty job") == CommandResult { stderr: damage_warning(4096) }

    expect read_file_bytes("q") == damaged
  })
}

test "the first worker to go past a damaged sector logs it" {
  with_queue(() => {
    Exec.register("job", Script {})
    _ = run_command("q add --lines", input: List.filled_by(300, i => "{i + 1}\n").join(""))
    edit_queue((edit file) => overwrite_sector(edit file, 4608, '?'))

    expect run_command("q work --until-empty job") == CommandResult { stderr: damage_warning(4608) }

    expect Exec.calls.size == 284
  })
}

test "damage ahead of a running worker is logged, and later tasks are added and run as usual" {
  with_queue("--max-attempts 2", () => {
    Exec.register("job", Script { steps: [:sleep(10s)] })
    expect run_command("q add {"a".repeat(496)} {"b".repeat(496)} last")
      == prints("4096\n4608\n5120\n")

    process = start_command("q work --until-empty job")
    _ = tasks.sleep(1s)
    zero_sector(4608)
    expect process.wait_for_exit(1m) == 0 and Exec.calls.size == 2
    expect process.stderr() == damage_warning(4608)
    for command in ["show", "done"] {
      expect run_command("q {command} 4608") == refuses("it's damaged")
    }

    expect run_command("q add one two") == prints("5152\n5184\n")
    Exec.register("failing", Script { code: 141 })
    expect run_command("q work --until-empty failing").exit_code == 0
    expect run_command("q list") == reports_damage(4608, stdout: "5152 aside 2 3\n5184 aside 2 3\n")
  })
}

test "a worker goes on if the task that it's running is damaged" {
  with_queue(() => {
    code = each(0, 7)
    Exec.register("job", Script { steps: [:sleep(10s)], code })
    _ = run_command("q add {"x".repeat(496)} two")
    process = start_command("q work --until-empty job")
    _ = tasks.sleep(1s)
    if each(true, false) { zero_sector(4096) } else { flip_byte(4098) }

    expect process.wait_for_exit(1m) == 0
    expect process.stderr().lines()[0]
      == "shrinkq: task 4096 exited with {code} on attempt 1, but it's damaged"
    expect run_command("q list").stdout == if code == 0 { "" } else { "4608 aside 3 3\n" }
  })
}

test "retry --all does what it can in a damaged queue, and names the sector" {
  with_queue("--max-attempts 1", () => {
    _ = run_command("q add {"a".repeat(496)} {"b".repeat(496)} last")
    _ = session_with(["take", "take", "take"])
    zero_sector(4608)
    expect run_command("q retry --all") == reports_damage(4608, stdout: "4096\n5120\n")

    expect run_command("q list").stdout == "4096 waiting 0 496\n5120 waiting 0 4\n"
  })
}

test "a task whose time is damaged is reported and set aside, until it's retried by its id" {
  with_queue(() => {
    _ = run_command("q add --delay 3600 one")
    _ = run_command("q add two")
    flip_byte(each(4112, 4118, 4120, 4127))

    expect run_command("q retry --all") == reports_damage(4096)
    expect run_command("q list")
      == reports_damage(4096, stdout: "4096 aside 0 3\n4144 waiting 0 3\n")
    expect run_command("q show 4096") == prints("one")
    expect run_command("q session", input: "take\ndone 4144\ntake\n")
      == CommandResult { stdout: "task 4144 1 3\ntwo\ndone\nempty\n", stderr: damage_warning(4096) }

    expect run_command("q retry 4096") == prints("")
    expect run_command("q list") == prints("4096 waiting 0 3\n")
  })
}

test "the limit can be raised in a damaged queue, and a damaged payload stays set aside" {
  with_queue(() => {
    _ = run_command("q add {"a".repeat(496)} two")
    zero_sector(4096)
    flip_byte(4625)
    expect session_with(["take"]) == ["empty"]
    expect run_command("q limit 10") == prints("")
    expect run_command("q list") == reports_damage(4096, stdout: "4608 aside 3 3\n")
  })
}
