// mixed RECORDS
//
// Writes the same records in both layouts, to load.32 and load.64, and their schema to load.schema.
// There are a dozen types. Half of the file is in runs of thousands of like records, and half is in
// runs of one to five. A tenth of the references are null, and the rest lead to a record or a
// field, either nearby or anywhere in the file. 40 million records take about 2 GB.
#include <stdint.h>
#include <stdio.h>
#include <stdlib.h>
#include <string.h>

#include "draw.h"

// A field is a letter and an optional length. `R` is a reference to a record of the same type.
static const struct { const char *name, *fields; int weight; } types[] = {
  {"Link", "l r r", 14},
  {"Tree", "l R R r c", 14},
  {"Price", "h l d r r u", 12},
  {"Event", "c q l r i r R", 12},
  {"Label", "c20 r r r h", 10},
  {"Account", "u l l c16 R r r i", 10},
  {"Order", "c d u R r r r l l h f", 9},
  {"Reading", "d3 l h3 r R q r", 7},
  {"Customer", "c32 l u R r r c12 i h", 6},
  {"Shipment", "l4 c44 r r r R d u", 4},
  {"Index", "u l32 r16 h8 R", 1},
  {"Document", "l r R c400 u r l8", 1},
};

static const struct { char letter; const char *name; int size[2]; } scalars[] = {
  {'c', "u8", {1, 1}},  {'h', "i16", {2, 2}},  {'i', "u32", {4, 4}},   {'f', "f32", {4, 4}},
  {'q', "i64", {8, 8}}, {'d', "f64", {8, 8}},  {'l', "long", {4, 8}},  {'u', "ulong", {4, 8}},
  {'r', "ref", {4, 8}}, {'R', "ref", {4, 8}},
};

enum { type_count = sizeof types / sizeof *types, max_slots = 512, nearby = 100 };
static const uint64_t bases[2] = {0x08050000, 0x7f0000000000};

// Each pair has a number for the 32-bit layout, and one for the 64-bit layout.
static struct { int scalar, offset[2]; } slots[type_count][max_slots];
static int slot_counts[type_count], sizes[type_count][2];
static uint8_t *kinds;
static uint32_t (*starts)[2], *by_type[type_count], type_totals[type_count];
static size_t count;

static int round_up(int n, int step) { return (n + step - 1) / step * step; }

static void describe(FILE *schema) {
  fputs("layout 32 { base 0x08050000 align i64 4 align f64 4 }\n", schema);
  fputs("layout 64 { base 0x7f0000000000 }\n", schema);
  for (int type = 0; type < type_count; type++) {
    fprintf(schema, "record %s = %d {", types[type].name, type + 1);
    int end[2] = {4, 4}, *used = &slot_counts[type];
    slots[type][(*used)++].scalar = 2;
    for (char *text = (char *)types[type].fields; *text; text += *text == ' ') {
      int scalar = 0, length = 1;
      while (scalars[scalar].letter != *text) scalar++;
      fprintf(schema, " f%d: %s", *used, scalars[scalar].name);
      if (*text++ == 'R') fprintf(schema, "<%s>", types[type].name);
      if (*text > ' ') fprintf(schema, "[%d]", length = strtol(text, &text, 10));
      for (; length > 0; length--, ++*used) {
        slots[type][*used].scalar = scalar;
        for (int wide = 0; wide < 2; wide++) {
          int size = scalars[scalar].size[wide];
          slots[type][*used].offset[wide] = round_up(end[wide], !wide && size > 4 ? 4 : size);
          end[wide] = slots[type][*used].offset[wide] + size;
        }
      }
    }
    fputs(" }\n", schema);
    sizes[type][0] = round_up(end[0], 4), sizes[type][1] = round_up(end[1], 8);
  }
}

static int any_type(void) {
  int type = 0;
  for (int left = draw() % 100; left >= types[type].weight; type++) left -= types[type].weight;
  return type;
}

// Stretches of like records take turns with stretches of mixed ones.
static void choose_types(void) {
  for (size_t i = 0, stretch = 0; i < count; stretch++) {
    size_t length = 2000 + draw() % 7000;
    for (size_t end = i + length; i < end && i < count;) {
      int type = any_type();
      for (size_t left = stretch % 2 ? 1 + draw() % 5 : length; left > 0 && i < count; left--, i++) {
        kinds[i] = type;
        by_type[type][type_totals[type]++] = i;
        for (int wide = 0; wide < 2; wide++) starts[i + 1][wide] = starts[i][wide] + sizes[type][wide];
      }
    }
  }
}

static size_t any_below(size_t limit, size_t near) {
  return draw() % 2 ? draw() % limit : (near + nearby * limit + draw() % (2 * nearby) - nearby) % limit;
}

static void any_reference(size_t from, size_t rank, int is_typed, uint64_t value[2]) {
  if (draw() % 10 == 0) { value[0] = value[1] = 0; return; }
  int type = kinds[from];
  size_t to = is_typed ? by_type[type][any_below(type_totals[type], rank)] : any_below(count, from);
  int slot = is_typed || draw() % 3 == 0 ? 0 : draw() % slot_counts[kinds[to]];
  for (int wide = 0; wide < 2; wide++) {
    value[wide] = bases[wide] + starts[to][wide] + slots[kinds[to]][slot].offset[wide];
  }
}

int main(int argc, char **argv) {
  if (argc != 2) return 2;
  count = atol(argv[1]);
  FILE *schema = fopen("load.schema", "w"), *files[2] = {fopen("load.32", "w"), fopen("load.64", "w")};
  kinds = malloc(count + 1), starts = calloc(count + 1, sizeof *starts);
  if (!schema || !files[0] || !files[1] || !kinds || !starts) return 1;
  for (int type = 0; type < type_count; type++) {
    if (!(by_type[type] = malloc(4 * count + 4))) return 1;
  }
  describe(schema);
  choose_types();

  size_t ranks[type_count] = {0};
  for (size_t i = 0; i < count; i++) {
    int type = kinds[i];
    uint8_t records[2][8 * max_slots];
    for (int wide = 0; wide < 2; wide++) memset(records[wide], 0, sizes[type][wide]);
    for (int slot = 0; slot < slot_counts[type]; slot++) {
      int scalar = slots[type][slot].scalar;
      uint64_t value[2];
      switch (slot == 0 ? 't' : scalars[scalar].letter) {
        case 't': value[0] = value[1] = type + 1; break;
        case 'c': value[0] = value[1] = 'a' + draw() % 26; break;
        case 'l': value[0] = value[1] = (int32_t)draw(); break;
        case 'u': value[0] = value[1] = draw(); break;
        case 'r': any_reference(i, ranks[type], 0, value); break;
        case 'R': any_reference(i, ranks[type], 1, value); break;
        default: value[0] = value[1] = draw() * 0x9e3779b97f4a7c15u;
      }
      for (int wide = 0; wide < 2; wide++) {
        memcpy(records[wide] + slots[type][slot].offset[wide], &value[wide], scalars[scalar].size[wide]);
      }
    }
    ranks[type]++;
    for (int wide = 0; wide < 2; wide++) fwrite(records[wide], 1, sizes[type][wide], files[wide]);
  }

  return fclose(schema) || fclose(files[0]) || fclose(files[1]);
}
