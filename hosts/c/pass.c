// Both ends of a satellite pass, with pipes in place of the radio.
//
//   pass send ID RATE < data | pass lose PERCENT | pass receive ID > copy
//
// On the pipes, each packet follows its size in two bytes. `receive` writes zeros for a gap, so the
// rest keeps its place, and exits with 1 if there was one.
#include <inttypes.h>
#include <stdio.h>
#include <stdlib.h>
#include <string.h>
#include <unistd.h>

#include "slr.h"

enum { PACKET_SIZE = 1200, SPAN = 64, WINDOW = 2 * SPAN, TROUBLE = 2 };

static _Noreturn void die(const char *why) {
  fprintf(stderr, "pass: %s\n", why);
  exit(TROUBLE);
}

static void put(const uint8_t *bytes, size_t size) {
  if (fwrite(bytes, 1, size, stdout) != size) die("couldn't write the output");
}

static void flush(void) {
  if (fflush(stdout) != 0) die("couldn't write the output");
}

static void transmit(const uint8_t *packet, size_t size) {
  put((uint8_t[]){(uint8_t)(size >> 8), (uint8_t)size}, 2);
  put(packet, size);
  flush();
}

// Returns false when the link has closed. The packet is only good until the next call.
static bool listen_for(slr_Bytes *packet) {
  static uint8_t buffer[UINT16_MAX];
  if (fread(buffer, 1, 2, stdin) != 2) return false;
  size_t size = (size_t)buffer[0] << 8 | buffer[1];
  *packet = (slr_Bytes){buffer, fread(buffer, 1, size, stdin)};
  return true;
}

static void transmit_waiting(slr_Sender *sender) {
  slr_U8ListOrNone packet;
  while ((packet = slr_Sender_next_packet(sender)).is_some) {
    transmit(packet.value.data, packet.value.size);
    slr_drop_U8List(&packet.value);
  }
}

static int send_stream(uint32_t stream, int64_t repair_rate) {
  slr_SenderSettings settings = {
      .stream = stream, .packet_size = PACKET_SIZE, .span = SPAN, .repair_rate = repair_rate};
  slr_SenderOrBadSetting made = slr_Sender_new(&settings);
  if (made.kind != slr_SenderOrBadSetting_ok) die("a setting is out of range");
  slr_Sender *sender = &made.ok;

  // Unlike `fread`, `read` doesn't wait for a slow source to fill the buffer.
  uint8_t buffer[16384];
  ssize_t size;
  while ((size = read(STDIN_FILENO, buffer, sizeof buffer)) > 0) {
    slr_NothingOrSendError pushed = slr_Sender_push(sender, (slr_Bytes){buffer, (size_t)size});
    if (pushed.kind != slr_NothingOrSendError_ok) die("the stream is full");
    transmit_waiting(sender);
  }

  // A stream that couldn't be read in full isn't finished, so the far end sees that it was cut off.
  if (size < 0) die("couldn't read the input");
  slr_Sender_finish(sender);
  transmit_waiting(sender);
  slr_drop_Sender(sender);
  return 0;
}

static int lose_packets(int64_t percent) {
  uint64_t random = 1;
  slr_Bytes packet;
  while (listen_for(&packet)) {
    random = random * 6364136223846793005u + 1442695040888963407u;
    if ((int64_t)(random >> 33) % 100 >= percent) transmit(packet.data, packet.size);
  }
  return 0;
}

static void write_gap(const slr_Gap *gap) {
  if (!gap->size.is_some) {
    fprintf(stderr, "gap: anything from byte %" PRId64 " on\n", gap->offset);
    return;
  }
  fprintf(stderr, "gap: %" PRId64 " bytes at %" PRId64 "\n", gap->size.value, gap->offset);
  for (int64_t i = 0; i < gap->size.value; i++) put((uint8_t[]){0}, 1);
}

// Writes out the events that are ready, and returns how many were gaps.
static int64_t write_events(slr_Receiver *receiver) {
  int64_t gaps = 0;
  slr_EventOrNone next;
  while ((next = slr_Receiver_next_event(receiver)).is_some) {
    slr_Event *event = &next.value;
    if (event->kind == slr_Event_chunk) {
      put(event->chunk.bytes.data, event->chunk.bytes.size);
    } else if (event->kind == slr_Event_gap) {
      write_gap(&event->gap);
      gaps++;
    }
    slr_drop_Event(event);
  }
  flush();
  return gaps;
}

static int receive_stream(uint32_t stream) {
  slr_ReceiverSettings settings = {.stream = stream, .span = SPAN, .window = WINDOW};
  slr_ReceiverOrBadSetting made = slr_Receiver_new(&settings);
  if (made.kind != slr_ReceiverOrBadSetting_ok) die("a setting is out of range");
  slr_Receiver *receiver = &made.ok;

  int64_t gaps = 0;
  slr_Bytes packet;
  while (listen_for(&packet)) {
    // Any other refusal is just one more lost packet.
    slr_NothingOrRefusal pushed = slr_Receiver_push(receiver, packet);
    if (pushed.kind == slr_NothingOrRefusal_failed && pushed.failed == slr_Refusal_too_wide) {
      fputs("a repair was wasted, since the sender's span is wider than the window\n", stderr);
    }
    gaps += write_events(receiver);
  }

  slr_Receiver_finish(receiver);
  gaps += write_events(receiver);
  slr_IntOrNone rate = slr_Receiver_suggested_repair_rate(receiver);
  if (rate.is_some) fprintf(stderr, "suggested repair rate: %" PRId64 "\n", rate.value);
  slr_drop_Receiver(receiver);
  return gaps > 0;
}

static uint32_t number(const char *text, uint32_t most) {
  char *end;
  long long value = strtoll(text, &end, 10);
  if (end == text || *end || value < 0 || value > most) die("a number is out of range");
  return (uint32_t)value;
}

int main(int argc, char **argv) {
  int status;
  if (argc == 4 && strcmp(argv[1], "send") == 0) {
    status = send_stream(number(argv[2], UINT32_MAX), number(argv[3], slr_max_repair_rate));
  } else if (argc == 3 && strcmp(argv[1], "lose") == 0) {
    status = lose_packets(number(argv[2], 100));
  } else if (argc == 3 && strcmp(argv[1], "receive") == 0) {
    status = receive_stream(number(argv[2], UINT32_MAX));
  } else {
    die("usage: pass send ID RATE | pass lose PERCENT | pass receive ID");
  }

  if (ferror(stdin)) die("couldn't read the input");
  return status;
}
