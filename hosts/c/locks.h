// Keeps two runs of pass.c from using one file.
#pragma once

#include <errno.h>
#include <fcntl.h>
#include <sys/file.h>
#include <unistd.h>

#include "output.h"

// Replaces a descriptor by one that isn't a standard stream's. If the run began with one of those
// closed, a file that it opened would otherwise be read as the link, or be written with messages.
static int set_aside(int file) {
  int moved = fcntl(file, F_DUPFD, STDERR_FILENO + 1);
  close(file);
  return moved;
}

// Keeps other runs off a file until this process ends, however it ends. Readers aren't hindered.
// It closes `file`, and returns a descriptor that's never closed.
static int lock(int file, const char *in_use) {
  int kept = set_aside(file);
  if (flock(kept, LOCK_EX | LOCK_NB) != 0) {
    die(errno == EWOULDBLOCK ? in_use : "couldn't lock the list or the copy");
  }
  return kept;
}
