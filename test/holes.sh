#!/bin/sh
# Runs the built program, $PROGRAM, with a fault in each of the system calls that src/holes.c makes.
set -eu

. "$(dirname "$0")/helpers.sh"

# This wraps the C library's functions. Only holes.c opens the queue by `open`, and it does so after
# the rest of the program has opened it.
${CC:-cc} -shared -fPIC -x c -o faults.so - -ldl <<'END'
#define _GNU_SOURCE
#include <dlfcn.h>
#include <errno.h>
#include <stdio.h>
#include <stdlib.h>
#include <string.h>
#include <sys/stat.h>

#define REAL(name) ((__typeof__(&name))dlsym(RTLD_NEXT, #name))

static int queue = -1, interruptions = 2;

static int has_fault(const char *name) { return strcmp(getenv("FAULT"), name) == 0; }

static int fail_with(int code) {
  errno = code;
  return -1;
}

int open(const char *path, int flags, int mode) {
  if (strcmp(path, "q") != 0) return REAL(open)(path, flags, mode);
  if (has_fault("replaced")) rename("other", "q");
  return queue = REAL(open)(path, flags, mode);
}

int fstat(int file, struct stat *found) {
  int result = REAL(fstat)(file, found);
  if (file == queue && has_fault("other-device")) found->st_dev += 1;
  return result;
}

int fallocate(int file, int mode, off_t at, off_t size) {
  if (has_fault("interrupted") && interruptions-- > 0) return fail_with(EINTR);
  if (has_fault("unsupported")) return fail_with(EOPNOTSUPP);
  return REAL(fallocate)(file, mode, at, size);
}

off_t lseek(int file, off_t at, int whence) {
  if (file == queue && has_fault("unreadable")) return fail_with(EIO);
  return REAL(lseek)(file, at, whence);
}
END

# Makes two queues that have a task at the same position, and a copy of each.
start() {
  rm -f q other
  for name in q other; do
    "$PROGRAM" $name create
    head -c 100000 /dev/urandom | "$PROGRAM" $name add > /dev/null
    cp $name $name.before
  done
}

# Runs a command on q with this fault, and prints all that it printed and its exit code.
with_fault() {
  fault=$1
  shift
  FAULT=$fault LD_PRELOAD=$PWD/faults.so "$PROGRAM" q "$@" 2>&1 && echo "exit 0" || echo "exit $?"
}

replaced="shrinkq: q: it was replaced while it was being opened
exit 1"

echo "a file that takes the queue's name while it's being opened isn't punched"
start
expect "$(with_fault replaced done 4096)" "$replaced"
cmp q other.before

echo "nor is one that has the same inode number on another device"
start
expect "$(with_fault other-device done 4096)" "$replaced"
cmp q q.before

echo "a seek that fails isn't taken for the end of the queue"
start
expect "$(with_fault unreadable list)" "shrinkq: q: Input/output error
exit 1"

echo "a punch that's interrupted is made again"
start
expect "$(with_fault interrupted done 4096)" "exit 0"
[ "$(du -k q | cut -f1)" -le 16 ] || { echo "still in use: $(du -k q)"; exit 1; }

echo "a punch that fails is reported, and the task is still done"
start
expect "$(with_fault unsupported done 4096)" \
  "shrinkq: couldn't give space back to the disk: \"Operation not supported\"
exit 0"
expect "$("$PROGRAM" q list)" ""
