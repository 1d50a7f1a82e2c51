// The generators' random numbers. They're the same on every run and on every machine.
#include <stdint.h>

static uint32_t draw(void) {
  static uint64_t state = 1;
  state = state * 6364136223846793005u + 1442695040888963407u;
  return state >> 32;
}
