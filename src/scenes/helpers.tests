// What the tests in this folder share. Each runs the real main on a simulated machine.
import server/scenarios { CommandResult, read_file_bytes, run_command, write_file }
import ../main

// Creates the queue q with these options, and then plays the scene.
pub fn with_queue(options: Str = "", scene: fn()) {
  scenarios.run(main.main, autostart: false, () => {
    expect run_command("q create {options}") == CommandResult {}
    scene()
  })
}

pub fn prints(stdout: Str) -> CommandResult { CommandResult { stdout } }

pub fn refuses(message: Str) -> CommandResult {
  CommandResult { exit_code: 1, stderr: "shrinkq: {message}\n" }
}

pub fn session_with(requests: [Str]) -> List<Text> {
  outcome = run_command("q session", input: requests.map(request => "{request}\n").join(""))
  expect outcome.exit_code == 0
  outcome.stdout.lines().map(line => copy line)
}

// How a command ends that has printed what it could of a damaged queue.
pub fn reports_damage(sector: Size, stdout: Str = "") -> CommandResult {
  message = "q: tasks may have been lost in the damaged sectors at [{sector}]"
  CommandResult { ..refuses(message), stdout }
}

// What a worker or a session logs as it goes past damage.
pub fn damage_warning(sector: Size) -> Text {
  "shrinkq: tasks may have been lost in the damaged sector at {sector}\n"
}

pub fn flip_byte(at: Size) {
  var bytes = read_file_bytes("q") else panic("the queue was created")
  bytes[at] ^= 1
  write_file("q", bytes)
}

pub fn zero_sector(at: Size) {
  var bytes = read_file_bytes("q") else panic("the queue was created")
  end = min(at + 512, bytes.size)
  bytes[at..end].fill(0)
  write_file("q", bytes)
}
