// The standard input that a worker's programs inherit. input.c makes the system calls.
import glue

pub port Input {
  // Makes this process's standard input a new file in memory, with these contents. It needs no room
  // on the disk, which may be full until some tasks are done.
  set(contents: [u8]) fails glue.LibraryError
}
