// Loads the sample machine for a test.
#include "machine.h"

enum { NO_RESERVE = 0 };

// Returns a machine with these coins, and the same reserve in each tube. It has no items yet.
static inline Machine loaded(uint16_t nickels, uint16_t dimes, uint16_t quarters, uint16_t dollars,
                             uint16_t reserve) {
  const uint16_t counts[TUBE_COUNT] = {nickels, dimes, quarters, dollars};
  Machine machine = {0};
  for (int i = 0; i < TUBE_COUNT; i++) {
    machine.tubes[i] = (change_Tube){.value = kind_values[i], .count = counts[i], .reserve = reserve};
  }
  return machine;
}

// Returns the machine with one more item on sale, and its slots and lights set.
static inline Machine with_item(Machine machine, uint32_t price) {
  machine.prices[machine.item_count++] = price;
  machine_refresh(&machine);
  return machine;
}
