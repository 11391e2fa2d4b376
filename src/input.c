// The C side of input.stet.
// cc:
#include <errno.h>
#include <stdbool.h>
#include <string.h>
#include <sys/mman.h>
#include <unistd.h>
#include "stet.h"

// Leaves the file's position at its start.
static bool fill(int file, Bytes contents) {
  for (off_t at = 0; at < (off_t)contents.size;) {
    ssize_t written = pwrite(file, contents.data + at, contents.size - at, at);
    if (written < 0 && errno != EINTR) return false;
    if (written > 0) at += written;
  }

  return true;
}

static StetOutcome input_set(Bytes contents, StetOutcome ok(void)) {
  int file = memfd_create("task", MFD_CLOEXEC);
  bool is_set = file >= 0 && fill(file, contents) && dup2(file, STDIN_FILENO) >= 0;
  int reason = errno;
  if (file >= 0) close(file);
  if (!is_set) return stet_fail("couldn't make the program's input: %s", strerror(reason));
  return ok();
}
