// A vending machine's firmware, with simulated tubes and motors. It shows how to call the library.
#ifndef MACHINE_H
#define MACHINE_H

#include "change.h"

enum { NICKELS, DIMES, QUARTERS, DOLLARS, TUBE_COUNT };

// The most change that this machine gives, in cents.
enum { MAX_CHANGE = 2000 };

typedef struct {
  change_Tube tubes[TUBE_COUNT];
  // For the simulation: which try of each motor will jam. 1 is the next, and 0 is never.
  unsigned jams_on_try[TUBE_COUNT];
} Machine;

// What the customer got.
typedef struct {
  uint16_t dropped[TUBE_COUNT];
  uint32_t unpaid;
} Payout;

// Returns whether to go ahead with a sale that would leave `owed` cents in change.
bool machine_can_pay(const Machine *machine, uint32_t owed);

// Drops `owed` cents in change, and keeps the stock counts up to date. It works around jams, and
// leaves something unpaid only if the tubes that still work can't make that amount.
// `owed` must be at most MAX_CHANGE.
Payout machine_pay(Machine *machine, uint32_t owed);

#endif
