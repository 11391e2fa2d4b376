// The words for each way in which a command can fail.
import exec
import glue
import io
import system
import ./commands { DamageFound }
import ./header { FormatError }
import ./queue { NameLost, Refusal, name_lost_message }
import ./worker { CannotRun, NeedsTerminal, OutputClosed }

// Runs a command, says why if it fails, and returns the exit code. `file` is the queue's name, as
// the user wrote it.
pub fn run_and_report(
  file: Str,
  command: fn() fails io.Error | glue.LibraryError | exec.RunError | CannotRun | NeedsTerminal | OutputClosed | FormatError | NameLost | Refusal | DamageFound,
) -> u8 {
  command() catch failure {
    message = match failure {
      io.Error(e) => e.unquoted()
      glue.LibraryError(e) => "{file}: {e.message}"
      exec.RunError(e) => "{e}"
      CannotRun(e) => "can't run {e.program}: {e.reason}"
      NeedsTerminal(_) =>
        "this worker's program tried to use the terminal, so it takes no more tasks"
      OutputClosed(_) =>
        "this worker's output is closed: its reader has gone, so it takes no more tasks"
      FormatError(e) => "{file}: {e.message}"
      NameLost(_) => "{file}: {name_lost_message}"
      Refusal(e) => "{e.message}"
      DamageFound(e) => "{file}: tasks may have been lost in the damaged sectors at {e.sectors}"
    }

    return io.report(1, "shrinkq: {system.unquoted_line(message)}")
  }

  0
}
