// The C side of holes.stet.
// cc:
#include <errno.h>
#include <fcntl.h>
#include <stdlib.h>
#include <string.h>
#include <sys/stat.h>
#include <unistd.h>
#include "stet.h"

static StetOutcome holes_open(Bytes path, int64_t device, int64_t inode,
                              StetOutcome ok(Descriptor result)) {
  char *name = stet_allocate(path.size + 1);
  memcpy(name, path.data, path.size);
  int file = open(name, O_RDWR | O_CLOEXEC | O_NOCTTY | O_NONBLOCK);
  if (file < 0) return stet_fail("%m");

  // If the name has been given to another file, we'd punch holes in that one.
  struct stat found;
  if (fstat(file, &found) != 0 || found.st_dev != (dev_t)device || found.st_ino != (ino_t)inode) {
    close(file);
    return stet_fail("it was replaced while it was being opened");
  }

  return ok((Descriptor){file});
}

static StetOutcome holes_punch(Descriptor file, int64_t at, int64_t size, StetOutcome ok(void)) {
  while (fallocate(file.number, FALLOC_FL_PUNCH_HOLE | FALLOC_FL_KEEP_SIZE, at, size) != 0) {
    if (errno != EINTR) return stet_fail("%m");
  }

  return ok();
}

static StetOutcome holes_next_data(Descriptor file, int64_t at, StetOutcome ok(IntOrNone result)) {
  off_t found = lseek(file.number, at, SEEK_DATA);
  if (found < 0 && errno != ENXIO) return stet_fail("%m");
  return ok((IntOrNone){.is_some = found >= 0, .value = found});
}
