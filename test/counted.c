// counted RECORDS MAX_LENGTH STOPS
//
// Writes the same records in both layouts, to counted.32 and counted.64, and their schema to
// counted.schema. Nine in ten are Names of up to MAX_LENGTH letters, and the rest are Bills. The
// last is a Route of STOPS references, each to a letter of a Name or to some cents of a Bill.
#include <stdint.h>
#include <stdio.h>
#include <stdlib.h>

#include "draw.h"

static const char schema[] =
  "layout 32 { base 0x1000 } layout 64 { base 0x7f0000000000 }\n"
  "struct Line { product: u16, cents: long }\n"
  "record Name = 1 { length: u16, text: u8[length + 1] }\n"
  "record Bill = 2 { name: ref<Name>, count: u8, lines: Line[count] }\n"
  "record Route = 3 { count: long, stops: ref[count] }\n";

// Each pair has a number for the 32-bit layout, and one for the 64-bit layout.
typedef struct { uint64_t in[2]; } Pair;

static FILE *files[2];
static Pair next = {{0x1000, 0x7f0000000000}};  // The address of the next byte.

static Pair same(int64_t number) { return (Pair){{number, number}}; }

// Writes an aligned scalar, and returns its address. A size of 0 stands for that of a long.
static Pair put(int size, Pair value) {
  Pair address;
  for (int wide = 0; wide < 2; wide++) {
    int bytes = size ? size : 4 << wide;
    for (; next.in[wide] & (bytes - 1); next.in[wide]++) putc_unlocked(0, files[wide]);
    address.in[wide] = next.in[wide];
    for (int i = 0; i < bytes; i++) putc_unlocked(value.in[wide] >> 8 * i, files[wide]);
    next.in[wide] += bytes;
  }
  return address;
}

static void pad(void) {
  for (int wide = 0; wide < 2; wide++) {
    for (; next.in[wide] % (4 << wide); next.in[wide]++) putc_unlocked(0, files[wide]);
  }
}

int main(int argc, char **argv) {
  if (argc != 4) return 2;
  size_t records = atol(argv[1]), max_length = atol(argv[2]), stops = atol(argv[3]);
  FILE *text = fopen("counted.schema", "w");
  files[0] = fopen("counted.32", "w"), files[1] = fopen("counted.64", "w");
  Pair name = same(0), *fields = calloc(records, sizeof *fields);  // One field of each record.
  if (!text || !files[0] || !files[1] || !fields) return 1;

  for (size_t i = 0; i < records; i++, pad()) {
    if (draw() % 10) {
      size_t length = draw() % (max_length + 1), chosen = draw() % (length + 1);
      name = put(4, same(1));
      put(2, same(length));
      for (size_t k = 0; k <= length; k++) {
        Pair letter = put(1, same(k < length ? 'a' + draw() % 26 : 0));
        if (k == chosen) fields[i] = letter;
      }
    } else {
      size_t count = draw() % 8;
      put(4, same(2));
      put(0, name);
      put(1, same(count));
      for (pad(); count > 0; count--) {
        put(2, same(draw()));
        fields[i] = put(0, same((int32_t)draw()));
      }
    }
  }

  put(4, same(3));
  put(0, same(stops));
  for (size_t i = 0; i < stops; i++) put(0, fields[draw() % records]);
  return fputs(schema, text) < 0 || fclose(text) || fclose(files[0]) || fclose(files[1]);
}
