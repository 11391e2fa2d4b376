// What the tests in this folder share. Each runs the real main on a simulated machine.
import server/scenarios { CommandResult, run_command }
import ../main

// Creates the queue q with these options, and then plays the scene.
pub fn with_queue(options: Str = "", scene: fn()) {
  scenarios.run(main.main, autostart: false, () => {
    expect run_command("q create {options}") == CommandResult {}
    scene()
  })
}

pub fn prints(stdout: Str) -> CommandResult { CommandResult { stdout } }

pub fn refuses(message: Str) -> CommandResult {
  CommandResult { exit_code: 1, stderr: "shrinkq: {message}\n" }
}

pub fn session_with(requests: [Str]) -> List<Text> {
  outcome = run_command("q session", input: requests.map(request => "{request}\n").join(""))
  expect outcome.exit_code == 0
  outcome.stdout.lines().map(line => copy line)
}
