// Both ends of a satellite pass, with pipes in place of the radio.
//
//   pass send ID RATE < data | pass lose PERCENT | pass receive ID [LIST] > copy
//   pass show < LIST
//   pass shorten RANGES < LIST > SHORT
//   pass send ID RATE SHORT < data | pass lose PERCENT | pass fill ID LIST copy
//   pass send --wind-up-after PACKETS ID RATE [SHORT] < data | ...
//
// `receive` writes zeros for a gap, so the rest keeps its place, and `fill` writes just the bytes
// that the copy was missing. Both save what's still wanted in LIST, and exit with 1 if there was a
// gap.
//
// This file shows the library's calls. The radio and the files are in the headers beside it, which
// define their own functions, so this is the only file to compile.
#define _GNU_SOURCE  // For O_PATH, in list_file.h

#include <inttypes.h>
#include <stdio.h>
#include <stdlib.h>
#include <string.h>
#include <sys/stat.h>
#include <unistd.h>

#include "copy.h"
#include "list_file.h"
#include "output.h"
#include "radio.h"
#include "slr.h"

enum { PACKET_SIZE = 1200, SPAN = 64, WINDOW = 2 * SPAN };

static const int64_t NO_LIMIT = INT64_MAX;
static const char BAD_LIST[] = "the list is damaged or malformed";

static _Noreturn void refuse(slr_BadSetting setting) {
  die(setting == slr_BadSetting_list ? BAD_LIST : "a setting is out of range");
}

// ---- Sending ----

// With no list, it sends the whole recording.
static slr_Sender start_sender(uint32_t stream, int64_t repair_rate, const char *list_path) {
  slr_SenderSettings settings = {
      .stream = stream, .packet_size = PACKET_SIZE, .span = SPAN, .repair_rate = repair_rate};
  slr_Bytes list = list_path ? load_list(AT_FDCWD, list_path) : (slr_Bytes){0};
  slr_SenderOrBadSetting made =
      list_path ? slr_Sender_from_list(&settings, list) : slr_Sender_new(&settings);
  if (made.kind != slr_SenderOrBadSetting_ok) refuse(made.failed);
  free((void *)list.data);
  return made.ok;
}

// Returns how many packets it transmitted.
static int64_t transmit_waiting(slr_Sender *sender, int64_t most) {
  int64_t count = 0;
  slr_U8ListOrNone packet;
  while (count < most && (packet = slr_Sender_next_packet(sender)).is_some) {
    transmit(packet.value.data, packet.value.size);
    slr_drop_U8List(&packet.value);
    count++;
  }
  return count;
}

static void check_sent(slr_NothingOrSendError result) {
  if (result.kind == slr_NothingOrSendError_ok) return;
  bool is_too_long = result.failed == slr_SendError_past_length;
  die(is_too_long ? "the input is longer than the list's recording" : "the stream is full");
}

// Seeks to a file's next wanted byte, or else to its end, and returns the new offset.
// It goes no further than the file does, or the end could be marked after bytes that don't exist.
static int64_t skip_unwanted(slr_Sender *sender, int64_t offset) {
  slr_IntOrNone wanted = slr_Sender_next_wanted(sender);
  if (wanted.is_some && wanted.value == offset) return offset;
  struct stat input;
  off_t here = lseek(STDIN_FILENO, 0, SEEK_CUR);
  if (here < 0 || fstat(STDIN_FILENO, &input) != 0 || input.st_size <= here) return offset;
  off_t count = input.st_size - here;
  if (wanted.is_some && wanted.value - offset < count) count = wanted.value - offset;
  if (lseek(STDIN_FILENO, count, SEEK_CUR) < 0) die("couldn't read the input");
  check_sent(slr_Sender_skip_to(sender, offset + count));
  return offset + count;
}

// Winds up once it has transmitted `packets_left` packets, and then reads no more of its input.
static int send_stream(uint32_t stream, int64_t repair_rate, const char *list_path,
                       int64_t packets_left) {
  slr_Sender sender = start_sender(stream, repair_rate, list_path);

  // Unlike `fread`, `read` doesn't wait for a slow source to fill the buffer.
  uint8_t buffer[16384];
  int64_t offset = 0;
  while (packets_left > 0) {
    ssize_t size = read(STDIN_FILENO, buffer, sizeof buffer);

    // Only a stream that was read in full is finished, so the far end sees if it was cut off.
    if (size < 0) die("couldn't read the input");
    if (size == 0) {
      slr_Sender_finish(&sender);
      transmit_waiting(&sender, packets_left);
      break;
    }

    check_sent(slr_Sender_push(&sender, (slr_Bytes){buffer, (size_t)size}));
    packets_left -= transmit_waiting(&sender, packets_left);
    if (packets_left > 0) offset = skip_unwanted(&sender, offset + size);
  }

  // This changes nothing if the end has gone out.
  slr_Sender_wind_up(&sender);
  transmit_waiting(&sender, NO_LIMIT);
  slr_drop_Sender(&sender);
  return 0;
}

// ---- Receiving ----

// With no list, it wants the whole recording.
static slr_Receiver start_receiver(uint32_t stream, const slr_Bytes *list) {
  slr_ReceiverSettings settings = {.stream = stream, .span = SPAN, .window = WINDOW};
  slr_ReceiverOrBadSetting made =
      list ? slr_Receiver_from_list(&settings, *list) : slr_Receiver_new(&settings);
  if (made.kind != slr_ReceiverOrBadSetting_ok) refuse(made.failed);
  return made.ok;
}

static void print_range(FILE *file, const char *label, int64_t offset, slr_IntOrNone size) {
  if (size.is_some) {
    fprintf(file, "%s: %" PRId64 " bytes at %" PRId64 "\n", label, size.value, offset);
  } else {
    fprintf(file, "%s: anything from byte %" PRId64 " on\n", label, offset);
  }
}

// Writes out the events that are ready, and returns how many were gaps.
static int64_t write_events(slr_Receiver *receiver, Copy copy) {
  int64_t gaps = 0;
  slr_EventOrNone next;
  while ((next = slr_Receiver_next_event(receiver)).is_some) {
    slr_Event *event = &next.value;
    if (event->kind == slr_Event_chunk) {
      write_chunk(copy, event->chunk.offset, event->chunk.bytes.data, event->chunk.bytes.size);
    } else if (event->kind == slr_Event_gap) {
      print_range(stderr, "gap", event->gap.offset, event->gap.size);
      if (event->gap.size.is_some) write_gap(copy, event->gap.size.value);
      gaps++;
    }
    slr_drop_Event(event);
  }
  flush(copy.file);
  return gaps;
}

// Listens until the link closes, and returns how many gaps there were.
static int64_t hear_pass(slr_Receiver *receiver, Copy copy) {
  int64_t gaps = 0;
  slr_Bytes packet;
  while (listen_for(&packet)) {
    // Any other refusal is just one more lost packet.
    slr_NothingOrRefusal pushed = slr_Receiver_push(receiver, packet);
    if (pushed.kind == slr_NothingOrRefusal_failed && pushed.failed == slr_Refusal_too_wide) {
      fputs("a repair was wasted, since the sender's span is wider than the window\n", stderr);
    }
    gaps += write_events(receiver, copy);
  }

  slr_Receiver_finish(receiver);
  return gaps + write_events(receiver, copy);
}

static void save_progress(const slr_Receiver *receiver, ListFile *saved, Copy copy) {
  slr_U8List list = slr_Receiver_want_list(receiver);
  save_list(saved, (slr_Bytes){list.data, list.size}, copy);
  slr_drop_U8List(&list);
}

static void print_suggestion(const slr_Receiver *receiver) {
  slr_IntOrNone rate = slr_Receiver_suggested_repair_rate(receiver);
  if (rate.is_some) fprintf(stderr, "suggested repair rate: %" PRId64 "\n", rate.value);
}

static int receive_stream(uint32_t stream, const char *list_path) {
  slr_Receiver receiver = start_receiver(stream, NULL);
  Copy copy = take_new_copy(stdout);
  ListFile saved = {0};
  if (list_path) {
    // This is a new copy, so an earlier one's list mustn't be left if a write fails.
    saved = take_list(list_path, copy);
    save_progress(&receiver, &saved, copy);
  }

  int64_t gaps = hear_pass(&receiver, copy);
  if (list_path) save_progress(&receiver, &saved, copy);
  print_suggestion(&receiver);
  slr_drop_Receiver(&receiver);
  return gaps > 0;
}

// ---- Filling in an earlier pass's copy ----

static slr_ListContents contents_of(slr_Bytes list) {
  slr_ListContentsOrListError contents = slr_read_list(list);
  if (contents.kind != slr_ListContentsOrListError_ok) die(BAD_LIST);
  return contents.ok;
}

// Returns where the last byte that a list doesn't want ends.
static int64_t received_size(const slr_ListContents *contents) {
  int64_t size = contents->length.is_some ? contents->length.value : 0;
  if (contents->ranges.size > 0) {
    slr_WantedRange last = contents->ranges.data[contents->ranges.size - 1];
    if (!last.size.is_some || last.offset + last.size.value == size) size = last.offset;
  }
  return size;
}

static void check_copy_fits(Copy copy, slr_Bytes list) {
  slr_ListContents contents = contents_of(list);
  int64_t most = contents.length.is_some ? contents.length.value : NO_LIMIT;
  check_copy_size(copy, received_size(&contents), most);
  slr_drop_ListContents(&contents);
}

static int fill_copy(uint32_t stream, const char *list_path, const char *copy_path) {
  Copy copy = take_existing_copy(copy_path);
  ListFile saved = take_list(list_path, copy);
  if (!saved.exists) die("couldn't read the list");
  slr_Bytes old_list = load_list(saved.folder, saved.name);
  slr_Receiver receiver = start_receiver(stream, &old_list);
  check_copy_fits(copy, old_list);
  free((void *)old_list.data);

  int64_t gaps = hear_pass(&receiver, copy);

  // This pass may be the first to show the length.
  slr_U8List new_list = slr_Receiver_want_list(&receiver);
  check_copy_fits(copy, (slr_Bytes){new_list.data, new_list.size});
  slr_drop_U8List(&new_list);

  save_progress(&receiver, &saved, copy);
  print_suggestion(&receiver);
  slr_drop_Receiver(&receiver);
  return gaps > 0;
}

// ---- Showing and shortening a list ----

static int show_list(void) {
  slr_Bytes list = load_list_from(stdin);
  slr_ListContents contents = contents_of(list);
  printf("recording: %" PRIu32 "\n", contents.recording);
  if (contents.length.is_some) printf("length: %" PRId64 "\n", contents.length.value);
  slr_IntOrNone rate = contents.suggested_repair_rate;
  if (rate.is_some) printf("suggested repair rate: %" PRId64 "\n", rate.value);
  for (size_t i = 0; i < contents.ranges.size; i++) {
    print_range(stdout, "wanted", contents.ranges.data[i].offset, contents.ranges.data[i].size);
  }
  flush(stdout);
  slr_drop_ListContents(&contents);
  free((void *)list.data);
  return 0;
}

static int shorten_list(int64_t max_ranges) {
  slr_Bytes list = load_list_from(stdin);
  slr_U8ListOrListError shortened = slr_shorten_list(list, max_ranges);
  if (shortened.kind != slr_U8ListOrListError_ok) {
    die(shortened.failed == slr_ListError_too_few_ranges ? "a number is out of range" : BAD_LIST);
  }
  put(stdout, shortened.ok.data, shortened.ok.size);
  flush(stdout);
  slr_drop_U8List(&shortened.ok);
  free((void *)list.data);
  return 0;
}

// ---- The command line ----

static int64_t number(const char *text, int64_t most) {
  char *end;
  long long value = strtoll(text, &end, 10);
  if (end == text || *end || value < 0 || value > most) die("a number is out of range");
  return value;
}

static _Noreturn void usage(void) {
  die("usage: pass send [--wind-up-after PACKETS] ID RATE [LIST] | pass lose PERCENT\n"
      "  | pass receive ID [LIST] | pass fill ID LIST COPY | pass show | pass shorten RANGES");
}

static int run_send(int count, char **args) {
  const char *wind_up_after = NULL;
  if (count >= 4 && strcmp(args[0], "--wind-up-after") == 0) {
    wind_up_after = args[1];
    args += 2;
    count -= 2;
  }
  if (count != 2 && count != 3) usage();
  return send_stream(number(args[0], UINT32_MAX), number(args[1], slr_max_repair_rate), args[2],
                     wind_up_after ? number(wind_up_after, NO_LIMIT) : NO_LIMIT);
}

// `args` ends with NULL, which stands for a LIST that's left out.
static int run(const char *command, int count, char **args) {
  if (strcmp(command, "send") == 0) return run_send(count, args);
  if (strcmp(command, "lose") == 0 && count == 1) return lose_packets(number(args[0], 100));
  if (strcmp(command, "receive") == 0 && (count == 1 || count == 2)) {
    return receive_stream(number(args[0], UINT32_MAX), args[1]);
  }
  if (strcmp(command, "fill") == 0 && count == 3) {
    return fill_copy(number(args[0], UINT32_MAX), args[1], args[2]);
  }
  if (strcmp(command, "show") == 0 && count == 0) return show_list();
  if (strcmp(command, "shorten") == 0 && count == 1) {
    return shorten_list(number(args[0], UINT32_MAX));
  }
  usage();
}

int main(int argc, char **argv) {
  if (argc < 2) usage();
  int status = run(argv[1], argc - 2, argv + 2);
  if (ferror(stdin)) die("couldn't read the input");
  return status;
}
