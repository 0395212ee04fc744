// Pipes in place of a radio, for pass.c. Each packet follows its size in two bytes.
#pragma once

#include "output.h"
#include "slr.h"

static void transmit(const uint8_t *packet, size_t size) {
  put(stdout, (uint8_t[]){(uint8_t)(size >> 8), (uint8_t)size}, 2);
  put(stdout, packet, size);
  flush(stdout);
}

// Returns false when the link has closed. The packet is only good until the next call.
static bool listen_for(slr_Bytes *packet) {
  static uint8_t buffer[UINT16_MAX];
  if (fread(buffer, 1, 2, stdin) != 2) return false;
  size_t size = (size_t)buffer[0] << 8 | buffer[1];
  *packet = (slr_Bytes){buffer, fread(buffer, 1, size, stdin)};
  return true;
}

static int lose_packets(int64_t percent) {
  uint64_t random = 1;
  slr_Bytes packet;
  while (listen_for(&packet)) {
    random = random * 6364136223846793005u + 1442695040888963407u;
    if ((int64_t)(random >> 33) % 100 >= percent) transmit(packet.data, packet.size);
  }
  return 0;
}
