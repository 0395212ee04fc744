// The far end's copy of a recording, for pass.c.
#pragma once

#include <stdbool.h>
#include <sys/stat.h>

#include "locks.h"
#include "output.h"

typedef struct {
  FILE *file;
  // True if it has earlier passes' bytes, so that only this pass's chunks may be written.
  bool is_in_place;
} Copy;

static struct stat stat_copy(Copy copy) {
  struct stat status;
  if (fstat(fileno(copy.file), &status) != 0) die("couldn't write the output");
  return status;
}

static void lock_copy(Copy copy) {
  mode_t mode = stat_copy(copy).st_mode;
  if (!S_ISREG(mode) && !S_ISBLK(mode)) return;

  // It's opened afresh if possible, or the lock could be shared with a shell that opened it.
  char path[32];
  snprintf(path, sizeof path, "/dev/fd/%d", fileno(copy.file));
  int file = open(path, O_WRONLY);
  lock(file < 0 ? dup(fileno(copy.file)) : file, "another run is using the copy");
}

// Locks an output that's to be written from start to end.
static Copy take_new_copy(FILE *output) {
  Copy copy = {.file = output, .is_in_place = false};
  lock_copy(copy);
  return copy;
}

// Opens and locks the copy that an earlier pass left.
static Copy take_existing_copy(const char *path) {
  Copy copy = {.file = fdopen(set_aside(open(path, O_RDWR)), "r+b"), .is_in_place = true};
  if (!copy.file) die("couldn't open the copy");
  lock_copy(copy);
  return copy;
}

static void write_chunk(Copy copy, int64_t offset, const uint8_t *bytes, size_t size) {
  if (copy.is_in_place && fseeko(copy.file, offset, SEEK_SET) != 0) {
    die("couldn't write the output");
  }
  put(copy.file, bytes, size);
}

// A new copy gets zeros, so that what follows keeps its place. Seeking wouldn't do, since the
// output may be a pipe, or a file with other bytes in it.
static void write_gap(Copy copy, int64_t size) {
  enum { BLOCK = 1024 };
  static const uint8_t zeros[BLOCK];
  if (copy.is_in_place) return;
  for (; size > 0; size -= BLOCK) put(copy.file, zeros, size < BLOCK ? (size_t)size : BLOCK);
}

// Waits until the copy is on the disk, unless it's a pipe or the like.
static void sync_copy(Copy copy) {
  flush(copy.file);
  if (fsync(fileno(copy.file)) != 0 && errno != EINVAL) die("couldn't write the output");
}

// A device has no size, so it always fits.
static void check_copy_size(Copy copy, int64_t least, int64_t most) {
  struct stat status = stat_copy(copy);
  if (!S_ISREG(status.st_mode)) return;
  if (status.st_size < least) die("the copy is shorter than its list says");
  if (status.st_size > most) die("the copy is longer than the recording");
}
