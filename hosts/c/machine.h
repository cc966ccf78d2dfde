// A vending machine's firmware, with simulated tubes and motors. It shows how to call the library.
#ifndef MACHINE_H
#define MACHINE_H

#include "change.h"

enum { NICKELS, DIMES, QUARTERS, DOLLARS, TUBE_COUNT };

// The most change that this machine gives, in cents.
enum { MAX_CHANGE = 2000 };

typedef struct {
  change_Tube tubes[TUBE_COUNT];
} Machine;

// What the customer got.
typedef struct {
  uint16_t dropped[TUBE_COUNT];
  uint32_t unpaid;
} Payout;

// Drops `owed` cents in change, and keeps the stock counts up to date.
Payout machine_pay(Machine *machine, uint32_t owed);

#endif
