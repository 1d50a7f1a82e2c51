// generate RECORDS RUN_LENGTH [MARKERS]
//
// Writes the same records in both layouts, to big.32 and big.64, and their schema to big.schema. A
// type is drawn for each RUN_LENGTH records, and each reference leads to a record drawn at random.
// With MARKERS, the schema has that many of -1, 1, -2, 2 and so on, and one link in four holds one.
#include <stdint.h>
#include <stdio.h>
#include <stdlib.h>

#include "draw.h"

static const char layouts[] = "layout 32 { base 0x1000 } layout 64 { base 0x7f0000000000 }\n";
static const char records[] =
  "record Node = 1 { key: long, next: ref, other_key: ref }\n"
  "record Leaf = 2 { key: long, count: ulong, kind: u32, parent: ref }\n";

static int marker(int number) { return (number / 2 + 1) * (number % 2 ? 1 : -1); }

int main(int argc, char **argv) {
  if (argc != 3 && argc != 4) return 2;
  size_t count = atol(argv[1]), run_length = atol(argv[2]);
  int markers = argc == 4 ? atoi(argv[3]) : 0;
  FILE *text = fopen("big.schema", "w"), *narrow = fopen("big.32", "w"), *wide = fopen("big.64", "w");

  // Each field takes one word in either layout, so a record starts at the same word in both.
  uint32_t *starts = calloc(count + 1, sizeof *starts), words = 4;
  if (!text || !narrow || !wide || !starts) return 1;
  for (size_t i = 0; i < count; i++) {
    if (i % run_length == 0) words = 4 + draw() % 2;
    starts[i + 1] = starts[i] + words;
  }

  for (size_t i = 0; i < count; i++) {
    words = starts[i + 1] - starts[i];
    uint32_t key = draw(), number = draw();
    uint64_t record = starts[draw() % count], field = starts[draw() % count] + 1;
    uint32_t node_32[] = {1, key, 0x1000 + 4 * record, 0x1000 + 4 * field};
    uint64_t node_64[] = {1, (int32_t)key, 0x7f0000000000 + 8 * record, 0x7f0000000000 + 8 * field};
    if (markers && draw() % 4 == 0) node_32[2] = node_64[2] = marker(draw() % markers);

    uint32_t leaf_32[] = {2, key, number, ~number, node_32[2]};
    uint64_t leaf_64[] = {2, (int32_t)key, number, ~number, node_64[2]};
    fwrite(words == 4 ? node_32 : leaf_32, 4, words, narrow);
    fwrite(words == 4 ? node_64 : leaf_64, 8, words, wide);
  }

  fputs(layouts, text);
  for (int i = 0; i < markers; i++) fprintf(text, "marker %d\n", marker(i));
  return fputs(records, text) < 0 || fclose(text) || fclose(narrow) || fclose(wide);
}
