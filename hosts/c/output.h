// Writing for pass.c, which stops at the first thing that goes wrong.
#pragma once

#include <stdint.h>
#include <stdio.h>
#include <stdlib.h>

enum { TROUBLE = 2 };

static _Noreturn void die(const char *why) {
  fprintf(stderr, "pass: %s\n", why);
  exit(TROUBLE);
}

static void put(FILE *file, const uint8_t *bytes, size_t size) {
  if (fwrite(bytes, 1, size, file) != size) die("couldn't write the output");
}

static void flush(FILE *file) {
  if (fflush(file) != 0 || ferror(file)) die("couldn't write the output");
}
