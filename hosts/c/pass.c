// Both ends of a satellite pass, with pipes in place of the radio.
//
//   pass send ID RATE < data | pass lose PERCENT | pass receive ID [LIST] > copy
//   pass show < LIST
//   pass shorten RANGES < LIST > SHORT
//   pass send ID RATE SHORT < data | pass lose PERCENT | pass fill ID LIST copy
//   pass send --wind-up-after PACKETS ID RATE [SHORT] < data | ...
//
// On the pipes, each packet follows its size in two bytes. `receive` writes zeros for a gap, so the
// rest keeps its place, and `fill` writes just the bytes that the copy was missing. Both save
// what's still wanted in LIST, and exit with 1 if there was a gap. Both lock the copy and then the
// list, and exit with 2 if another run has either.
#include <errno.h>
#include <fcntl.h>
#include <inttypes.h>
#include <limits.h>
#include <stdio.h>
#include <stdlib.h>
#include <string.h>
#include <sys/file.h>
#include <sys/stat.h>
#include <unistd.h>

#include "slr.h"

enum { PACKET_SIZE = 1200, SPAN = 64, WINDOW = 2 * SPAN, MAX_LINKS = 40, TROUBLE = 2 };

static const int64_t NO_LIMIT = INT64_MAX;
static const char BAD_LIST[] = "the list is damaged or malformed";
static const char LIST_IN_USE[] = "another run is using the list";

// Where a `receive` or a `fill` keeps its list.
typedef struct {
  const char *name;
  bool exists;
} ListFile;

static _Noreturn void die(const char *why) {
  fprintf(stderr, "pass: %s\n", why);
  exit(TROUBLE);
}

static _Noreturn void refuse(slr_BadSetting setting) {
  die(setting == slr_BadSetting_list ? BAD_LIST : "a setting is out of range");
}

static void print_range(FILE *file, const char *label, int64_t offset, slr_IntOrNone size) {
  if (size.is_some) {
    fprintf(file, "%s: %" PRId64 " bytes at %" PRId64 "\n", label, size.value, offset);
  } else {
    fprintf(file, "%s: anything from byte %" PRId64 " on\n", label, offset);
  }
}

static void put(const uint8_t *bytes, size_t size) {
  if (fwrite(bytes, 1, size, stdout) != size) die("couldn't write the output");
}

static void flush(void) {
  if (fflush(stdout) != 0 || ferror(stdout)) die("couldn't write the output");
}

// Free the bytes with `free`. With no path, this reads the standard input.
static slr_Bytes load_list(const char *path) {
  FILE *file = path ? fopen(path, "rb") : stdin;
  if (!file) die("couldn't read the list");
  uint8_t *bytes = NULL;
  size_t size = 0;
  for (size_t room = 4096; !feof(file); room *= 2) {
    if (!(bytes = realloc(bytes, room))) die("out of memory");
    size += fread(bytes + size, 1, room - size, file);
    if (ferror(file)) die("couldn't read the list");
  }
  if (path) fclose(file);
  return (slr_Bytes){bytes, size};
}

static slr_ListContents contents_of(slr_Bytes list) {
  slr_ListContentsOrListError contents = slr_read_list(list);
  if (contents.kind != slr_ListContentsOrListError_ok) die(BAD_LIST);
  return contents.ok;
}

static struct stat stat_copy(void) {
  struct stat copy;
  if (fstat(fileno(stdout), &copy) != 0) die("couldn't write the output");
  return copy;
}

static bool leads_to(const char *path, int file) {
  struct stat named, opened;
  return stat(path, &named) == 0 && fstat(file, &opened) == 0 && named.st_dev == opened.st_dev &&
         named.st_ino == opened.st_ino;
}

// Follows a list's symbolic links, even to a file that doesn't exist yet, and returns that file's
// name. It moves into the file's folder, so the name stays good if a link is changed meanwhile.
static const char *go_to_list(const char *given) {
  static char path[PATH_MAX];
  char target[PATH_MAX];
  ssize_t size = snprintf(target, sizeof target, "%s", given);
  for (int links = 0; links <= MAX_LINKS && size < PATH_MAX; links++) {
    memcpy(path, target, (size_t)size);
    path[size] = '\0';
    char *slash = strrchr(path, '/'), *name = slash ? slash + 1 : path;
    if (*name == '\0') break;
    if (slash) {
      *slash = '\0';
      if (chdir(slash == path ? "/" : path) != 0) break;
    }

    struct stat file;
    if (lstat(name, &file) != 0) return name;
    // Saving the list would replace a device such as /dev/null.
    if (S_ISCHR(file.st_mode) || S_ISBLK(file.st_mode)) die("the list is a device");
    if (!S_ISLNK(file.st_mode)) return name;
    if ((size = readlink(name, target, sizeof target)) < 0) break;
  }
  die("couldn't follow the list's path");
}

// Keeps other runs off a file until this process ends, however it ends. Readers aren't hindered.
// It closes `file`, and returns a descriptor that's never closed, and is never a standard stream's.
static int lock(int file, const char *in_use) {
  int kept = fcntl(file, F_DUPFD, STDERR_FILENO + 1);
  close(file);
  if (flock(kept, LOCK_EX | LOCK_NB) != 0) {
    die(errno == EWOULDBLOCK ? in_use : "couldn't lock the list or the copy");
  }
  return kept;
}

static void lock_copy(void) {
  mode_t mode = stat_copy().st_mode;
  if (!S_ISREG(mode) && !S_ISBLK(mode)) return;

  // It's opened afresh if possible, or the lock would be shared with the shell that opened it.
  int file = open("/dev/fd/1", O_WRONLY);
  lock(file < 0 ? dup(fileno(stdout)) : file, "another run is using the copy");
}

static void lock_list(const char *name, int flags) {
  // NFS only locks a file that's open for writing, but a list may be read-only.
  int file = open(name, O_RDWR | flags, 0600);
  if (file < 0) file = open(name, O_RDONLY);

  // Another run may have replaced it since it was opened.
  if (!leads_to(name, lock(file, LIST_IN_USE))) die(LIST_IN_USE);
}

// Finds a run's list, and locks it if it exists. The standard output must already be the copy.
static ListFile take_list(const char *path) {
  if (leads_to(path, fileno(stdout))) die("the list and the copy are the same file");
  const char *name = go_to_list(path);
  struct stat file;
  bool exists = stat(name, &file) == 0;
  if (exists && S_ISREG(file.st_mode)) lock_list(name, 0);
  return (ListFile){name, exists};
}

// Gives a draft the list's name. It fails with EEXIST if another run has just created the list.
static bool put_in_place(const char *draft, const ListFile *saved) {
  if (!saved->exists) {
    if (link(draft, saved->name) == 0) return remove(draft) == 0;
    if (errno == EEXIST) return false;
    // On a disk without hard links, an empty file keeps the name meanwhile.
    lock_list(saved->name, O_CREAT);
  }
  return rename(draft, saved->name) == 0;
}

// A list mustn't omit a byte that the copy lacks, even after a power cut. So the copy goes to the
// disk first, unless it's a pipe or the like, and the old list is replaced in one step, by a file
// that's already locked.
static void save_list(const slr_Receiver *receiver, ListFile *saved) {
  flush();
  if (fsync(fileno(stdout)) != 0 && errno != EINVAL) die("couldn't write the output");

  char *draft = malloc(strlen(saved->name) + sizeof ".XXXXXX");
  if (!draft) die("out of memory");
  int file = mkstemp(strcat(strcpy(draft, saved->name), ".XXXXXX"));
  if (file < 0) die("couldn't save the list");
  lock(dup(file), LIST_IN_USE);
  slr_U8List list = slr_Receiver_want_list(receiver);
  bool is_written = write(file, list.data, list.size) == (ssize_t)list.size && fsync(file) == 0;
  if (close(file) != 0 || !is_written || !put_in_place(draft, saved)) {
    const char *why = errno == EEXIST ? LIST_IN_USE : "couldn't save the list";
    remove(draft);
    die(why);
  }
  saved->exists = true;
  slr_drop_U8List(&list);
  free(draft);
}

static int show_list(void) {
  slr_Bytes list = load_list(NULL);
  slr_ListContents contents = contents_of(list);
  printf("recording: %" PRIu32 "\n", contents.recording);
  if (contents.length.is_some) printf("length: %" PRId64 "\n", contents.length.value);
  slr_IntOrNone rate = contents.suggested_repair_rate;
  if (rate.is_some) printf("suggested repair rate: %" PRId64 "\n", rate.value);
  for (size_t i = 0; i < contents.ranges.size; i++) {
    print_range(stdout, "wanted", contents.ranges.data[i].offset, contents.ranges.data[i].size);
  }
  flush();
  slr_drop_ListContents(&contents);
  free((void *)list.data);
  return 0;
}

static int shorten_list(int64_t max_ranges) {
  slr_Bytes list = load_list(NULL);
  slr_U8ListOrListError shortened = slr_shorten_list(list, max_ranges);
  if (shortened.kind != slr_U8ListOrListError_ok) {
    die(shortened.failed == slr_ListError_too_few_ranges ? "a number is out of range" : BAD_LIST);
  }
  put(shortened.ok.data, shortened.ok.size);
  flush();
  slr_drop_U8List(&shortened.ok);
  free((void *)list.data);
  return 0;
}

static void transmit(const uint8_t *packet, size_t size) {
  put((uint8_t[]){(uint8_t)(size >> 8), (uint8_t)size}, 2);
  put(packet, size);
  flush();
}

// Returns false when the link has closed. The packet is only good until the next call.
static bool listen_for(slr_Bytes *packet) {
  static uint8_t buffer[UINT16_MAX];
  if (fread(buffer, 1, 2, stdin) != 2) return false;
  size_t size = (size_t)buffer[0] << 8 | buffer[1];
  *packet = (slr_Bytes){buffer, fread(buffer, 1, size, stdin)};
  return true;
}

// Returns how many packets it transmitted.
static int64_t transmit_waiting(slr_Sender *sender, int64_t most) {
  int64_t count = 0;
  slr_U8ListOrNone packet;
  while (count < most && (packet = slr_Sender_next_packet(sender)).is_some) {
    transmit(packet.value.data, packet.value.size);
    slr_drop_U8List(&packet.value);
    count++;
  }
  return count;
}

static void check_sent(slr_NothingOrSendError result) {
  if (result.kind == slr_NothingOrSendError_ok) return;
  bool is_too_long = result.failed == slr_SendError_past_length;
  die(is_too_long ? "the input is longer than the list's recording" : "the stream is full");
}

// Seeks to a file's next wanted byte, or else to its end, and returns the new offset.
// It goes no further than the file does, or the end could be marked after bytes that don't exist.
static int64_t skip_unwanted(slr_Sender *sender, int64_t offset) {
  slr_IntOrNone wanted = slr_Sender_next_wanted(sender);
  if (wanted.is_some && wanted.value == offset) return offset;
  struct stat input;
  off_t here = lseek(STDIN_FILENO, 0, SEEK_CUR);
  if (here < 0 || fstat(STDIN_FILENO, &input) != 0 || input.st_size <= here) return offset;
  off_t count = input.st_size - here;
  if (wanted.is_some && wanted.value - offset < count) count = wanted.value - offset;
  if (lseek(STDIN_FILENO, count, SEEK_CUR) < 0) die("couldn't read the input");
  check_sent(slr_Sender_skip_to(sender, offset + count));
  return offset + count;
}

// Winds up once it has transmitted `packets_left` packets, and then reads no more of its input.
static int send_stream(uint32_t stream, int64_t repair_rate, const char *list_path,
                       int64_t packets_left) {
  slr_SenderSettings settings = {
      .stream = stream, .packet_size = PACKET_SIZE, .span = SPAN, .repair_rate = repair_rate};
  slr_Bytes list = list_path ? load_list(list_path) : (slr_Bytes){0};
  slr_SenderOrBadSetting made =
      list_path ? slr_Sender_from_list(&settings, list) : slr_Sender_new(&settings);
  if (made.kind != slr_SenderOrBadSetting_ok) refuse(made.failed);
  slr_Sender *sender = &made.ok;
  free((void *)list.data);

  // Unlike `fread`, `read` doesn't wait for a slow source to fill the buffer.
  uint8_t buffer[16384];
  int64_t offset = 0;
  while (packets_left > 0) {
    ssize_t size = read(STDIN_FILENO, buffer, sizeof buffer);

    // Only a stream that was read in full is finished, so the far end sees if it was cut off.
    if (size < 0) die("couldn't read the input");
    if (size == 0) {
      slr_Sender_finish(sender);
      transmit_waiting(sender, packets_left);
      break;
    }

    check_sent(slr_Sender_push(sender, (slr_Bytes){buffer, (size_t)size}));
    packets_left -= transmit_waiting(sender, packets_left);
    if (packets_left > 0) offset = skip_unwanted(sender, offset + size);
  }

  // This changes nothing if the end has gone out.
  slr_Sender_wind_up(sender);
  transmit_waiting(sender, NO_LIMIT);
  slr_drop_Sender(sender);
  return 0;
}

static int lose_packets(int64_t percent) {
  uint64_t random = 1;
  slr_Bytes packet;
  while (listen_for(&packet)) {
    random = random * 6364136223846793005u + 1442695040888963407u;
    if ((int64_t)(random >> 33) % 100 >= percent) transmit(packet.data, packet.size);
  }
  return 0;
}

static void write_chunk(const slr_Chunk *chunk, bool is_in_place) {
  if (is_in_place && fseeko(stdout, chunk->offset, SEEK_SET) != 0) die("couldn't write the output");
  put(chunk->bytes.data, chunk->bytes.size);
}

static void write_gap(const slr_Gap *gap, bool is_in_place) {
  print_range(stderr, "gap", gap->offset, gap->size);
  if (is_in_place || !gap->size.is_some) return;
  for (int64_t i = 0; i < gap->size.value; i++) put((uint8_t[]){0}, 1);
}

// Writes out the events that are ready, and returns how many were gaps.
static int64_t write_events(slr_Receiver *receiver, bool is_in_place) {
  int64_t gaps = 0;
  slr_EventOrNone next;
  while ((next = slr_Receiver_next_event(receiver)).is_some) {
    slr_Event *event = &next.value;
    if (event->kind == slr_Event_chunk) {
      write_chunk(&event->chunk, is_in_place);
    } else if (event->kind == slr_Event_gap) {
      write_gap(&event->gap, is_in_place);
      gaps++;
    }
    slr_drop_Event(event);
  }
  flush();
  return gaps;
}

static slr_ReceiverSettings receiver_settings(uint32_t stream) {
  return (slr_ReceiverSettings){.stream = stream, .span = SPAN, .window = WINDOW};
}

// Returns where the last byte that a list doesn't want ends.
static int64_t received_size(const slr_ListContents *contents) {
  int64_t size = contents->length.is_some ? contents->length.value : 0;
  if (contents->ranges.size > 0) {
    slr_WantedRange last = contents->ranges.data[contents->ranges.size - 1];
    if (!last.size.is_some || last.offset + last.size.value == size) size = last.offset;
  }
  return size;
}

static void check_copy_fits(slr_Bytes list) {
  struct stat copy = stat_copy();
  if (!S_ISREG(copy.st_mode)) return;
  slr_ListContents contents = contents_of(list);
  if (copy.st_size < received_size(&contents)) die("the copy is shorter than its list says");
  if (contents.length.is_some && copy.st_size > contents.length.value) {
    die("the copy is longer than the recording");
  }
  slr_drop_ListContents(&contents);
}

static int hear_pass(slr_Receiver *receiver, ListFile *saved, bool is_in_place) {
  int64_t gaps = 0;
  slr_Bytes packet;
  while (listen_for(&packet)) {
    // Any other refusal is just one more lost packet.
    slr_NothingOrRefusal pushed = slr_Receiver_push(receiver, packet);
    if (pushed.kind == slr_NothingOrRefusal_failed && pushed.failed == slr_Refusal_too_wide) {
      fputs("a repair was wasted, since the sender's span is wider than the window\n", stderr);
    }
    gaps += write_events(receiver, is_in_place);
  }

  slr_Receiver_finish(receiver);
  gaps += write_events(receiver, is_in_place);
  if (is_in_place) {
    // This pass may be the first to show the length.
    slr_U8List list = slr_Receiver_want_list(receiver);
    check_copy_fits((slr_Bytes){list.data, list.size});
    slr_drop_U8List(&list);
  }
  if (saved) save_list(receiver, saved);
  slr_IntOrNone rate = slr_Receiver_suggested_repair_rate(receiver);
  if (rate.is_some) fprintf(stderr, "suggested repair rate: %" PRId64 "\n", rate.value);
  slr_drop_Receiver(receiver);
  return gaps > 0;
}

static int receive_stream(uint32_t stream, const char *list_path) {
  slr_ReceiverSettings settings = receiver_settings(stream);
  slr_ReceiverOrBadSetting made = slr_Receiver_new(&settings);
  if (made.kind != slr_ReceiverOrBadSetting_ok) refuse(made.failed);

  lock_copy();
  if (!list_path) return hear_pass(&made.ok, NULL, false);

  // This is a new copy, so an earlier one's list mustn't be left if a write fails.
  ListFile saved = take_list(list_path);
  save_list(&made.ok, &saved);
  return hear_pass(&made.ok, &saved, false);
}

static int fill_copy(uint32_t stream, const char *list_path, const char *copy_path) {
  if (!freopen(copy_path, "r+b", stdout)) die("couldn't open the copy");
  lock_copy();
  ListFile saved = take_list(list_path);
  if (!saved.exists) die("couldn't read the list");

  slr_ReceiverSettings settings = receiver_settings(stream);
  slr_Bytes list = load_list(saved.name);
  slr_ReceiverOrBadSetting made = slr_Receiver_from_list(&settings, list);
  if (made.kind != slr_ReceiverOrBadSetting_ok) refuse(made.failed);
  check_copy_fits(list);
  free((void *)list.data);
  return hear_pass(&made.ok, &saved, true);
}

static int64_t number(const char *text, int64_t most) {
  char *end;
  long long value = strtoll(text, &end, 10);
  if (end == text || *end || value < 0 || value > most) die("a number is out of range");
  return value;
}

int main(int argc, char **argv) {
  int status;
  if ((argc == 4 || argc == 5) && strcmp(argv[1], "send") == 0) {
    status = send_stream(number(argv[2], UINT32_MAX), number(argv[3], slr_max_repair_rate), argv[4],
                         NO_LIMIT);
  } else if ((argc == 6 || argc == 7) && strcmp(argv[1], "send") == 0 &&
             strcmp(argv[2], "--wind-up-after") == 0) {
    status = send_stream(number(argv[4], UINT32_MAX), number(argv[5], slr_max_repair_rate), argv[6],
                         number(argv[3], NO_LIMIT));
  } else if (argc == 3 && strcmp(argv[1], "lose") == 0) {
    status = lose_packets(number(argv[2], 100));
  } else if ((argc == 3 || argc == 4) && strcmp(argv[1], "receive") == 0) {
    status = receive_stream(number(argv[2], UINT32_MAX), argv[3]);
  } else if (argc == 5 && strcmp(argv[1], "fill") == 0) {
    status = fill_copy(number(argv[2], UINT32_MAX), argv[3], argv[4]);
  } else if (argc == 2 && strcmp(argv[1], "show") == 0) {
    status = show_list();
  } else if (argc == 3 && strcmp(argv[1], "shorten") == 0) {
    status = shorten_list(number(argv[2], UINT32_MAX));
  } else {
    die("usage: pass send [--wind-up-after PACKETS] ID RATE [LIST] | pass lose PERCENT\n"
        "  | pass receive ID [LIST] | pass fill ID LIST COPY | pass show | pass shorten RANGES");
  }

  if (ferror(stdin)) die("couldn't read the input");
  return status;
}
