// Reads, locks and saves the file that holds a want list, for pass.c.
#pragma once

#include <errno.h>
#include <fcntl.h>
#include <limits.h>
#include <string.h>
#include <sys/stat.h>
#include <unistd.h>

#include "copy.h"
#include "locks.h"
#include "output.h"
#include "slr.h"

enum { MAX_LINKS = 40 };

static const char LIST_IN_USE[] = "another run is using the list";

// Where a `receive` or a `fill` keeps its list.
typedef struct {
  const char *name;
  bool exists;
} ListFile;

// Free the bytes with `free`. With no path, this reads the standard input.
static slr_Bytes load_list(const char *path) {
  FILE *file = path ? fopen(path, "rb") : stdin;
  if (!file) die("couldn't read the list");
  uint8_t *bytes = NULL;
  size_t size = 0;
  for (size_t room = 4096; !feof(file); room *= 2) {
    if (!(bytes = realloc(bytes, room))) die("out of memory");
    size += fread(bytes + size, 1, room - size, file);
    if (ferror(file)) die("couldn't read the list");
  }
  if (path) fclose(file);
  return (slr_Bytes){bytes, size};
}

static bool leads_to(const char *path, int file) {
  struct stat named, opened;
  return stat(path, &named) == 0 && fstat(file, &opened) == 0 && named.st_dev == opened.st_dev &&
         named.st_ino == opened.st_ino;
}

// Follows a list's symbolic links, even to a file that doesn't exist yet, and returns that file's
// name. It moves into the file's folder, so the name stays good if a link is changed meanwhile.
static const char *go_to_list(const char *given) {
  static char path[PATH_MAX];
  char target[PATH_MAX];
  ssize_t size = snprintf(target, sizeof target, "%s", given);
  for (int links = 0; links <= MAX_LINKS && size < PATH_MAX; links++) {
    memcpy(path, target, (size_t)size);
    path[size] = '\0';
    char *slash = strrchr(path, '/'), *name = slash ? slash + 1 : path;
    if (*name == '\0') break;
    if (slash) {
      *slash = '\0';
      if (chdir(slash == path ? "/" : path) != 0) break;
    }

    struct stat file;
    if (lstat(name, &file) != 0) return name;
    // Saving the list would replace a device such as /dev/null.
    if (S_ISCHR(file.st_mode) || S_ISBLK(file.st_mode)) die("the list is a device");
    if (!S_ISLNK(file.st_mode)) return name;
    if ((size = readlink(name, target, sizeof target)) < 0) break;
  }
  die("couldn't follow the list's path");
}

static void lock_list(const char *name, int flags) {
  // NFS only locks a file that's open for writing, but a list may be read-only.
  int file = open(name, O_RDWR | flags, 0600);
  if (file < 0) file = open(name, O_RDONLY);

  // Another run may have replaced it since it was opened.
  if (!leads_to(name, lock(file, LIST_IN_USE))) die(LIST_IN_USE);
}

// Finds a run's list, and locks it if it exists.
static ListFile take_list(const char *path, Copy copy) {
  if (leads_to(path, fileno(copy.file))) die("the list and the copy are the same file");
  const char *name = go_to_list(path);
  struct stat file;
  bool exists = stat(name, &file) == 0;
  if (exists && S_ISREG(file.st_mode)) lock_list(name, 0);
  return (ListFile){name, exists};
}

// Gives a draft the list's name. It fails with EEXIST if another run has just created the list.
static bool put_in_place(const char *draft, const ListFile *saved) {
  if (!saved->exists) {
    if (link(draft, saved->name) == 0) return remove(draft) == 0;
    if (errno == EEXIST) return false;
    // On a disk without hard links, an empty file keeps the name meanwhile.
    lock_list(saved->name, O_CREAT);
  }
  return rename(draft, saved->name) == 0;
}

// A list mustn't omit a byte that the copy lacks, even after a power cut. So the copy goes to the
// disk first, and the old list is replaced in one step, by a file that's already locked.
static void save_list(ListFile *saved, slr_Bytes list, Copy copy) {
  sync_copy(copy);

  char *draft = malloc(strlen(saved->name) + sizeof ".XXXXXX");
  if (!draft) die("out of memory");
  int file = mkstemp(strcat(strcpy(draft, saved->name), ".XXXXXX"));
  if (file < 0) die("couldn't save the list");
  lock(dup(file), LIST_IN_USE);
  bool is_written = write(file, list.data, list.size) == (ssize_t)list.size && fsync(file) == 0;
  if (close(file) != 0 || !is_written || !put_in_place(draft, saved)) {
    const char *why = errno == EEXIST ? LIST_IN_USE : "couldn't save the list";
    remove(draft);
    die(why);
  }
  saved->exists = true;
  free(draft);
}
