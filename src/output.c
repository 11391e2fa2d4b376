// The C side of output.stet.
// cc:
#include <errno.h>
#include <poll.h>
#include <stdbool.h>
#include <sys/socket.h>
#include <sys/stat.h>
#include <unistd.h>
#include "stet.h"

// With no events asked for, poll only reports an error or a hang-up.
static bool is_hung_up(int file) {
  struct pollfd polled = {.fd = file};
  while (poll(&polled, 1, 0) < 0 && errno == EINTR) {}
  return polled.revents != 0;
}

// poll misses a stream whose peer has only stopped reading, and a datagram socket that has lost its
// peer. Only a stream can be sent nothing, since the others would deliver an empty message.
static bool is_cut_off(int file) {
  int type;
  socklen_t size = sizeof type;
  if (getsockopt(file, SOL_SOCKET, SO_TYPE, &type, &size) == 0 && type == SOCK_STREAM) {
    return send(file, "", 0, MSG_DONTWAIT | MSG_NOSIGNAL) < 0 && errno == EPIPE;
  }

  struct sockaddr_storage peer;
  size = sizeof peer;
  return getpeername(file, (struct sockaddr *)&peer, &size) != 0 && errno == ENOTCONN;
}

static bool has_lost_reader(int file) {
  struct stat found;
  if (fstat(file, &found) != 0) return false;
  if (S_ISSOCK(found.st_mode)) return is_hung_up(file) || is_cut_off(file);
  return S_ISFIFO(found.st_mode) && is_hung_up(file);
}

static bool output_has_lost_reader(void) {
  return has_lost_reader(STDOUT_FILENO) || has_lost_reader(STDERR_FILENO);
}
