// Reads, locks and saves the file that holds a want list, for pass.c.
#pragma once

#include <errno.h>
#include <fcntl.h>
#include <limits.h>
#include <string.h>
#include <sys/stat.h>
#include <unistd.h>

#include "copy.h"
#include "locks.h"
#include "output.h"
#include "slr.h"

// Opens a folder without needing the right to list it. Linux lacks POSIX's name for that.
#ifndef O_SEARCH
#define O_SEARCH O_PATH
#endif

enum { MAX_LINKS = 40, LIST_MODE = 0600 };

static const char LIST_IN_USE[] = "another run is using the list";

// Where a `receive` or a `fill` keeps its list. The folder stays open, so the list is saved in the
// same place even if the way to it is changed during the pass.
typedef struct {
  int folder;
  char name[PATH_MAX];
  bool exists;
} ListFile;

// A new file beside the list, which is to take its place.
typedef struct {
  int file;
  char name[PATH_MAX + sizeof ".123456"];
} Draft;

// Reads all of a stream. Free the bytes with `free`.
static slr_Bytes load_list_from(FILE *file) {
  uint8_t *bytes = NULL;
  size_t size = 0;
  for (size_t room = 4096; !feof(file); room *= 2) {
    if (!(bytes = realloc(bytes, room))) die("out of memory");
    size += fread(bytes + size, 1, room - size, file);
    if (ferror(file)) die("couldn't read the list");
  }
  return (slr_Bytes){bytes, size};
}

// The same for a file, whose path starts from `folder`. That's AT_FDCWD for the working folder.
static slr_Bytes load_list(int folder, const char *path) {
  FILE *file = fdopen(openat(folder, path, O_RDONLY), "rb");
  if (!file) die("couldn't read the list");
  slr_Bytes list = load_list_from(file);
  fclose(file);
  return list;
}

static bool leads_to(int folder, const char *path, int file) {
  struct stat named, opened;
  return fstatat(folder, path, &named, 0) == 0 && fstat(file, &opened) == 0 &&
         named.st_dev == opened.st_dev && named.st_ino == opened.st_ino;
}

// Points `list` at a path that starts from its folder. Returns false if that can't name a file.
static bool follow_path(ListFile *list, const char *path) {
  const char *slash = strrchr(path, '/'), *name = slash ? slash + 1 : path;
  if (*name == '\0' || strlen(path) >= PATH_MAX) return false;
  strcpy(list->name, name);
  if (!slash) return true;

  // With the dot, this fails for a folder that may not be entered.
  char folder_path[PATH_MAX];
  snprintf(folder_path, sizeof folder_path, "%.*s.", (int)(name - path), path);
  int folder = set_aside(openat(list->folder, folder_path, O_SEARCH));
  if (list->folder != AT_FDCWD) close(list->folder);
  list->folder = folder;
  return folder >= 0;
}

// Follows a list's symbolic links, even to a file that doesn't exist yet.
static ListFile find_list(const char *path) {
  ListFile list = {.folder = AT_FDCWD};
  char target[PATH_MAX + 1];
  for (int links = 0; links <= MAX_LINKS && follow_path(&list, path); links++) {
    struct stat file;
    if (fstatat(list.folder, list.name, &file, AT_SYMLINK_NOFOLLOW) != 0) return list;
    // Saving the list would replace a device such as /dev/null.
    if (S_ISCHR(file.st_mode) || S_ISBLK(file.st_mode)) die("the list is a device");
    if (!S_ISLNK(file.st_mode)) return list;

    ssize_t size = readlinkat(list.folder, list.name, target, PATH_MAX);
    if (size < 0) break;
    target[size] = '\0';
    path = target;
  }
  die("couldn't follow the list's path");
}

static void lock_list(const ListFile *list, int flags) {
  // NFS only locks a file that's open for writing, but a list may be read-only.
  int file = openat(list->folder, list->name, O_RDWR | flags, LIST_MODE);
  if (file < 0) file = openat(list->folder, list->name, O_RDONLY);

  // Another run may have replaced it since it was opened.
  if (!leads_to(list->folder, list->name, lock(file, LIST_IN_USE))) die(LIST_IN_USE);
}

// Finds a copy's list, and locks it if it exists.
static ListFile take_list(const char *path, Copy copy) {
  if (leads_to(AT_FDCWD, path, fileno(copy.file))) die("the list and the copy are the same file");
  ListFile list = find_list(path);
  struct stat file;
  list.exists = fstatat(list.folder, list.name, &file, 0) == 0;
  if (list.exists && S_ISREG(file.st_mode)) lock_list(&list, 0);
  return list;
}

// This does the job of `mkstemp`, which can't be given an open folder.
static Draft create_draft(const ListFile *list) {
  Draft draft;
  for (unsigned serial = (unsigned)getpid();; serial++) {
    snprintf(draft.name, sizeof draft.name, "%s.%06x", list->name, serial & 0xffffff);
    draft.file = openat(list->folder, draft.name, O_RDWR | O_CREAT | O_EXCL, LIST_MODE);
    if (draft.file >= 0) return draft;
    if (errno != EEXIST) die("couldn't save the list");
  }
}

// Gives a draft the list's name. It fails with EEXIST if another run has just created the list.
static bool put_in_place(const Draft *draft, const ListFile *list) {
  if (!list->exists) {
    if (linkat(list->folder, draft->name, list->folder, list->name, 0) == 0) {
      return unlinkat(list->folder, draft->name, 0) == 0;
    }
    if (errno == EEXIST) return false;
    // On a disk without hard links, an empty file keeps the name meanwhile.
    lock_list(list, O_CREAT);
  }
  return renameat(list->folder, draft->name, list->folder, list->name) == 0;
}

static _Noreturn void abandon(const Draft *draft, const ListFile *list, const char *why) {
  unlinkat(list->folder, draft->name, 0);
  die(why);
}

// A list mustn't omit a byte that the copy lacks, even after a power cut. So the copy goes to the
// disk first, and the old list is replaced in one step, by a file that's already locked.
static void save_list(ListFile *list, slr_Bytes bytes, Copy copy) {
  sync_copy(copy);

  Draft draft = create_draft(list);
  lock(dup(draft.file), LIST_IN_USE);
  bool is_written =
      write(draft.file, bytes.data, bytes.size) == (ssize_t)bytes.size && fsync(draft.file) == 0;
  if (close(draft.file) != 0 || !is_written) abandon(&draft, list, "couldn't save the list");
  if (!put_in_place(&draft, list)) {
    abandon(&draft, list, errno == EEXIST ? LIST_IN_USE : "couldn't save the list");
  }
  list->exists = true;
}
