// Tests of what only the built library shows: failures as C sees them, the largest settings, memory
// and speed.
#include <inttypes.h>
#include <stddef.h>
#include <stdio.h>
#include <stdlib.h>
#include <string.h>
#include <time.h>

#include "slr.h"

#define EXPECT(condition) \
  ((condition) ? (void)0 : (printf("FAILED at line %d: %s\n", __LINE__, #condition), exit(1)))

// The library's memory is counted by keeping each block's size in front of it.
static size_t used, peak;

static void *resize(void *block, size_t size) {
  max_align_t *header = block ? (max_align_t *)block - 1 : NULL;
  if (header) used -= *(size_t *)header;
  header = realloc(header, sizeof *header + size);
  EXPECT(header);
  used += *(size_t *)header = size;
  if (used > peak) peak = used;
  return header + 1;
}

static void *allocate(size_t size) { return resize(NULL, size); }
static void *allocate_zeros(size_t size) { return memset(allocate(size), 0, size); }

static void release(void *block) {
  if (!block) return;
  max_align_t *header = (max_align_t *)block - 1;
  used -= *(size_t *)header;
  free(header);
}

static uint32_t next_random(void) {
  static uint64_t state = 1;
  state = state * 6364136223846793005u + 1442695040888963407u;
  return (uint32_t)(state >> 32);
}

// The stream is `pattern` over and over. Its period is a prime, so a misplaced packet shows.
enum { PERIOD = 100003 };
static uint8_t pattern[2 * PERIOD];

typedef struct {
  const char *name;
  int64_t bytes, packet_size, span, window, repair_rate;
  uint32_t losses_per_thousand;
} Pass;

typedef struct {
  int64_t offset, lost_bytes, gaps;
  bool has_ended;
} Outcome;

static void check_events(slr_Receiver *receiver, const Pass *pass, Outcome *outcome) {
  slr_EventOrNone next;
  while ((next = slr_Receiver_next_event(receiver)).is_some) {
    slr_Event *event = &next.value;
    EXPECT(!outcome->has_ended);
    if (event->kind == slr_Event_chunk) {
      slr_U8List bytes = event->chunk.bytes;
      EXPECT(event->chunk.offset == outcome->offset);
      EXPECT(memcmp(bytes.data, pattern + outcome->offset % PERIOD, bytes.size) == 0);
      outcome->offset += (int64_t)bytes.size;
    } else if (event->kind == slr_Event_gap) {
      EXPECT(event->gap.offset == outcome->offset);
      int64_t size = event->gap.size.is_some ? event->gap.size.value : pass->bytes - outcome->offset;
      outcome->offset += size;
      outcome->lost_bytes += size;
      outcome->gaps++;
    } else {
      outcome->has_ended = true;
    }
    slr_drop_Event(event);
  }
}

// Checks every byte that a pass delivers.
static Outcome run(Pass pass) {
  clock_t start = clock();
  peak = 0;
  slr_SenderOrBadSetting sender = slr_Sender_new(&(slr_SenderSettings){
      .stream = 1, .packet_size = pass.packet_size, .span = pass.span, .repair_rate = pass.repair_rate});
  slr_ReceiverOrBadSetting receiver =
      slr_Receiver_new(&(slr_ReceiverSettings){.stream = 1, .span = pass.span, .window = pass.window});
  EXPECT(sender.kind == slr_SenderOrBadSetting_ok && receiver.kind == slr_ReceiverOrBadSetting_ok);

  Outcome outcome = {0};
  for (int64_t sent = 0; sent < pass.bytes;) {
    int64_t size = pass.bytes - sent < 10000 ? pass.bytes - sent : 10000;
    slr_Bytes bytes = {pattern + sent % PERIOD, (size_t)size};
    EXPECT(slr_Sender_push(&sender.ok, bytes).kind == slr_NothingOrSendError_ok);
    sent += size;
    if (sent == pass.bytes) slr_Sender_finish(&sender.ok);

    slr_U8ListOrNone packet;
    while ((packet = slr_Sender_next_packet(&sender.ok)).is_some) {
      EXPECT((int64_t)packet.value.size <= pass.packet_size);
      if (next_random() % 1000 >= pass.losses_per_thousand) {
        slr_NothingOrRefusal pushed =
            slr_Receiver_push(&receiver.ok, (slr_Bytes){packet.value.data, packet.value.size});
        EXPECT(pushed.kind == slr_NothingOrRefusal_ok || pushed.failed == slr_Refusal_ended);
        check_events(&receiver.ok, &pass, &outcome);
      }
      slr_drop_U8List(&packet.value);
    }
  }

  slr_Receiver_finish(&receiver.ok);
  check_events(&receiver.ok, &pass, &outcome);
  EXPECT(outcome.has_ended && outcome.offset == pass.bytes);
  slr_IntOrNone rate = slr_Receiver_suggested_repair_rate(&receiver.ok);
  slr_drop_Sender(&sender.ok);
  slr_drop_Receiver(&receiver.ok);
  EXPECT(used == 0 && rate.is_some);

  printf("%-16s %10" PRId64 " bytes, %9" PRId64 " lost, %6.2f s, %6zu KB at most, suggests %" PRId64 "\n",
         pass.name, pass.bytes, outcome.lost_bytes, (double)(clock() - start) / CLOCKS_PER_SEC,
         peak / 1000, rate.value);
  return outcome;
}

static void test_mistakes_are_failures(void) {
  slr_SenderOrBadSetting sender = slr_Sender_new(&(slr_SenderSettings){.packet_size = INT64_MIN, .span = 1});
  EXPECT(sender.kind == slr_SenderOrBadSetting_failed && sender.failed == slr_BadSetting_packet_size);
  slr_ReceiverOrBadSetting receiver = slr_Receiver_new(&(slr_ReceiverSettings){.span = 1, .window = INT64_MAX});
  EXPECT(receiver.kind == slr_ReceiverOrBadSetting_failed && receiver.failed == slr_BadSetting_window);

  receiver = slr_Receiver_new(&(slr_ReceiverSettings){.span = 1, .window = 1});
  EXPECT(receiver.kind == slr_ReceiverOrBadSetting_ok);
  for (size_t size = 0; size < PERIOD; size += 97) {
    slr_NothingOrRefusal pushed = slr_Receiver_push(&receiver.ok, (slr_Bytes){size ? pattern + size : NULL, size});
    EXPECT(pushed.kind == slr_NothingOrRefusal_failed && pushed.failed == slr_Refusal_damaged);
  }
  slr_drop_Receiver(&receiver.ok);
  EXPECT(used == 0);
}

static slr_Bytes bytes_of(slr_U8List list) { return (slr_Bytes){list.data, list.size}; }

enum { RANGES = 2000000, RECORDING_SIZE = 2 * RANGES };
static uint8_t times_given[RECORDING_SIZE];

// Sends a byte in each packet, over a link that may lose every other one. Returns the new list.
static slr_U8List refill(slr_U8List base_list, slr_U8List full_list, bool is_lossy) {
  slr_SenderOrBadSetting sender = slr_Sender_from_list(
      &(slr_SenderSettings){.stream = 2, .packet_size = 47, .span = 64}, bytes_of(base_list));
  slr_ReceiverOrBadSetting receiver = slr_Receiver_from_list(
      &(slr_ReceiverSettings){.stream = 2, .span = 64, .window = 128}, bytes_of(full_list));
  EXPECT(sender.kind == slr_SenderOrBadSetting_ok && receiver.kind == slr_ReceiverOrBadSetting_ok);

  for (int64_t at = 0; at <= RECORDING_SIZE; at++) {
    if (at == RECORDING_SIZE) {
      slr_Sender_finish(&sender.ok);
    } else {
      EXPECT(slr_Sender_push(&sender.ok, (slr_Bytes){pattern + at % PERIOD, 1}).kind == slr_NothingOrSendError_ok);
    }

    slr_U8ListOrNone packet = slr_Sender_next_packet(&sender.ok);
    if (packet.is_some && !(is_lossy && at % 2 == 1)) {
      EXPECT(slr_Receiver_push(&receiver.ok, bytes_of(packet.value)).kind == slr_NothingOrRefusal_ok);
    }
    slr_drop_U8ListOrNone(&packet);
    if (at == RECORDING_SIZE) slr_Receiver_finish(&receiver.ok);

    slr_EventOrNone next;
    while ((next = slr_Receiver_next_event(&receiver.ok)).is_some) {
      if (next.value.kind == slr_Event_chunk) {
        slr_Chunk chunk = next.value.chunk;
        EXPECT(chunk.bytes.size == 1 && chunk.bytes.data[0] == pattern[chunk.offset % PERIOD]);
        times_given[chunk.offset]++;
      }
      slr_drop_Event(&next.value);
    }
  }

  slr_U8List list = slr_Receiver_want_list(&receiver.ok);
  slr_drop_Sender(&sender.ok);
  slr_drop_Receiver(&receiver.ok);
  return list;
}

static void expect_ranges(slr_U8List *list, size_t count) {
  slr_ListContentsOrListError contents = slr_read_list(bytes_of(*list));
  EXPECT(contents.kind == slr_ListContentsOrListError_ok && contents.ok.ranges.size == count);
  EXPECT(list->size <= 32 + 12 * count);
  slr_drop_ListContents(&contents.ok);
  slr_drop_U8List(list);
}

static void test_a_list_of_many_ranges(void) {
  clock_t start = clock();
  peak = 0;
  slr_ReceiverOrBadSetting receiver = slr_Receiver_new(&(slr_ReceiverSettings){.span = 1, .window = 1});
  slr_U8List everything = slr_Receiver_want_list(&receiver.ok);
  slr_drop_Receiver(&receiver.ok);

  slr_U8List half = refill(everything, everything, true);
  slr_U8ListOrListError shortened = slr_shorten_list(bytes_of(half), RANGES / 2);
  EXPECT(shortened.kind == slr_U8ListOrListError_ok);
  slr_U8List nothing = refill(shortened.ok, half, false);
  for (int64_t at = 0; at < RECORDING_SIZE; at++) EXPECT(times_given[at] == 1);

  expect_ranges(&everything, 1);
  expect_ranges(&half, RANGES);
  expect_ranges(&shortened.ok, RANGES / 2);
  expect_ranges(&nothing, 0);
  EXPECT(used == 0);
  printf("%d ranges, %.2f s, %zu KB at most\n", RANGES, (double)(clock() - start) / CLOCKS_PER_SEC, peak / 1000);
}

static void test_winding_up_a_long_queue(void) {
  enum { QUEUED = 50 * PERIOD };
  slr_SenderOrBadSetting sender =
      slr_Sender_new(&(slr_SenderSettings){.packet_size = 47, .span = 64, .repair_rate = 25});
  EXPECT(sender.kind == slr_SenderOrBadSetting_ok);
  for (int pushed = 0; pushed < QUEUED; pushed += PERIOD) {
    EXPECT(slr_Sender_push(&sender.ok, (slr_Bytes){pattern, PERIOD}).kind == slr_NothingOrSendError_ok);
  }

  clock_t start = clock();
  slr_Sender_wind_up(&sender.ok);
  int left = 0;
  for (slr_U8ListOrNone packet; (packet = slr_Sender_next_packet(&sender.ok)).is_some; left++) {
    slr_drop_U8List(&packet.value);
  }
  EXPECT(left == 17 && used < 10000);
  slr_drop_Sender(&sender.ok);
  EXPECT(used == 0);
  printf("%d packets dropped, %.2f s\n", QUEUED, (double)(clock() - start) / CLOCKS_PER_SEC);
}

int main(void) {
  static const slr_Allocator counting = {
      .allocate = allocate, .allocate_zeros = allocate_zeros, .resize = resize, .release = release};
  slr_use_allocator(&counting);
  for (int i = 0; i < PERIOD; i++) pattern[i] = pattern[PERIOD + i] = (uint8_t)next_random();

  test_mistakes_are_failures();
  test_a_list_of_many_ranges();
  test_winding_up_a_long_queue();

  // Offsets go past 32 bits here. Memory depends on the window and the gaps, and not on the length.
  // Of its four million packets, two aren't determined: each repair that arrives has both or neither.
  EXPECT(run((Pass){"long", 5000000000, 1200, 64, 128, 30, 50}).lost_bytes == 2 * 1154 && peak < 500000);
  Outcome poor = run((Pass){"too few repairs", 200000000, 1200, 64, 128, 30, 250});
  EXPECT(poor.lost_bytes > 0 && (int64_t)peak < 500000 + 32 * poor.gaps);
  EXPECT(run((Pass){"smallest packets", 1000000, 47, 64, 128, 30, 50}).lost_bytes == 0);
  EXPECT(run((Pass){"largest packets", 200000000, 65535, 64, 128, 30, 50}).lost_bytes == 0);
  EXPECT(run((Pass){"highest rate", 5000000, 1200, 64, 128, slr_max_repair_rate, 800}).lost_bytes == 0);
  EXPECT(run((Pass){"wide span", 50000000, 1200, 1024, 2048, 20, 100}).lost_bytes == 0);
  EXPECT(run((Pass){"widest span", 7000000, 8330, 65535, 65535, 1, 5}).lost_bytes == 0);
}
