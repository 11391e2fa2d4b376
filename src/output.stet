// The standard output and error that a worker's programs inherit. output.c makes the system calls.

pub port Output {
  // Whether either one is a pipe or a socket whose reader has gone. It writes nothing to them.
  has_lost_reader() readonly -> Bool
}
