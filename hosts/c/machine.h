// A vending machine's firmware, with simulated tubes and motors. It shows how to call the library.
#ifndef MACHINE_H
#define MACHINE_H

#include "change.h"

enum { NICKELS, DIMES, QUARTERS, DOLLARS, TUBE_COUNT };

// The kinds of money are the four coins, numbered as their tubes are, and then the notes.
enum { ONE_DOLLAR_NOTES = TUBE_COUNT, FIVE_DOLLAR_NOTES, KIND_COUNT };
extern const uint32_t kind_values[KIND_COUNT];

// The most change that this machine gives, and its highest price, in cents.
enum { MAX_CHANGE = 2000, MAX_PRICE = 500 };

enum { TUBE_CAPACITY = 80, MAX_ITEMS = 60 };

typedef struct {
  change_Tube tubes[TUBE_COUNT];
  uint32_t prices[MAX_ITEMS];
  size_t item_count;
  uint32_t credit;

  // For the operator to read: all that payouts have left unpaid, in cents. It buys nothing, and is
  // never paid to a later customer.
  uint64_t unpaid_total;

  // The slots and lights, which machine_refresh sets.
  bool takes[KIND_COUNT];
  bool is_assured[MAX_ITEMS];
  bool exact_change_only;

  // For the simulation: which try of each motor will jam. 1 is the next, and 0 is never.
  unsigned jams_on_try[TUBE_COUNT];

  // The operator's setting, for change and the coin return: a plan with more coins than this gives
  // way to a smaller handful, if there is one. 0 is off.
  uint16_t handful_limit;
} Machine;

// What the customer got.
typedef struct {
  uint16_t dropped[TUBE_COUNT];
  uint32_t unpaid;
} Payout;

// Switches the slots and lights. Call it when idle, and after changing the tubes or the prices.
// The next three functions call it themselves.
void machine_refresh(Machine *machine);

// Offers a coin or a note, and returns whether it was taken.
bool machine_insert(Machine *machine, int kind);

// Sells an item, if the credit covers it and its change can be paid. Otherwise it returns false,
// and nothing changes. A sale or a coin return ends with no credit, even if something went unpaid.
bool machine_buy(Machine *machine, size_t item, Payout *change);

// The coin return, which pays the whole credit back from the tubes.
Payout machine_return_coins(Machine *machine);

// Returns whether to go ahead with a sale that would leave `owed` cents in change.
bool machine_can_pay(const Machine *machine, uint32_t owed);

// Drops `owed` cents in change, and keeps the stock counts up to date. If the working tubes can't
// make that, it pays the largest amount below it that they can, even from reserves. After each jam
// it starts again from all that's still owed, with the whole handful limit. What goes unpaid is
// added to `unpaid_total`.
// `owed` must be at most MAX_CHANGE.
Payout machine_pay(Machine *machine, uint32_t owed);

#endif
