// Serves a few customers from a simulated machine, and prints what each one gets.
#include <stdio.h>
#include "loading.h"
#include "machine.h"

enum { RESERVE = 5 };

static void print_payout(const Machine *machine, Payout payout) {
  for (int i = TUBE_COUNT - 1; i >= 0; i--) {
    if (payout.dropped[i] > 0) printf(" %ux%u", payout.dropped[i], machine->tubes[i].value);
  }
  if (payout.unpaid > 0) printf(" still owes %u", payout.unpaid);
  putchar('\n');
}

static void serve(const char *situation, Machine machine, uint32_t owed) {
  printf("%s, %u cents:", situation, owed);
  if (!machine_can_pay(&machine, owed)) {
    puts(" no sale, exact change only");
    return;
  }

  print_payout(&machine, machine_pay(&machine, owed));
}

// A customer offers some pieces of one kind for the cheaper of two items, and presses the coin
// return if there's no sale.
static void visit(const char *situation, Machine machine, int kind, int pieces) {
  machine = with_item(with_item(machine, 135), 150);
  printf("%s%s:", situation, machine.exact_change_only ? " (exact change only)" : "");
  for (int i = 0; i < pieces; i++) {
    printf(" %s %u,", machine_insert(&machine, kind) ? "takes" : "refuses", kind_values[kind]);
  }

  Payout payout;
  if (machine_buy(&machine, 0, &payout)) {
    printf(" sells for 135, change");
  } else if (machine.credit > 0) {
    printf(" coin return");
    payout = machine_return_coins(&machine);
  } else {
    puts(" no sale");
    return;
  }
  print_payout(&machine, payout);
}

// A machine that's low on quarters, with no reserves, no dollar coins and one item, at $1.25.
static Machine low_on_quarters(uint16_t handful_limit) {
  Machine machine = with_item(loaded(40, 40, 4, 0, NO_RESERVE), 125);
  machine.handful_limit = handful_limit;
  return machine;
}

// A customer inserts a $1 note and presses the coin return, or else buys the item with two.
static void pay_in_notes(const char *situation, Machine machine, int notes) {
  printf("%s, $%d in notes:", situation, notes);
  for (int i = 0; i < notes; i++) machine_insert(&machine, ONE_DOLLAR_NOTES);

  Payout payout;
  bool is_sold = machine_buy(&machine, 0, &payout);
  if (!is_sold) payout = machine_return_coins(&machine);
  printf(is_sold ? " change" : " coin return");
  print_payout(&machine, payout);
}

int main(void) {
  serve("Full tubes", loaded(60, 60, 60, 60, RESERVE), 145);
  serve("No nickels", loaded(0, 60, 60, 60, RESERVE), 30);
  serve("No nickels", loaded(0, 60, 60, 60, RESERVE), 15);
  serve("Dimes running low", loaded(60, 12, 60, 60, RESERVE), 35);
  serve("Quarters at their reserve", loaded(60, 60, 5, 60, RESERVE), 50);
  serve("Every tube taken out", (Machine){0}, 500);

  Machine sticky = loaded(60, 60, 60, 60, RESERVE);
  sticky.jams_on_try[QUARTERS] = 2;
  serve("The second quarter jams", sticky, 75);

  sticky.jams_on_try[DIMES] = sticky.jams_on_try[NICKELS] = 1;
  serve("So do the dimes and nickels", sticky, 75);

  visit("Full tubes", loaded(60, 60, 60, 60, RESERVE), FIVE_DOLLAR_NOTES, 2);
  visit("Low tubes", loaded(4, 4, 8, 0, RESERVE), FIVE_DOLLAR_NOTES, 1);
  visit("Low tubes", loaded(4, 4, 8, 0, RESERVE), ONE_DOLLAR_NOTES, 2);
  visit("Only quarters", loaded(0, 0, 20, 0, RESERVE), ONE_DOLLAR_NOTES, 2);
  visit("Empty tubes", loaded(0, 0, 0, 0, RESERVE), QUARTERS, 3);
  visit("Every tube taken out", (Machine){0}, QUARTERS, 1);

  pay_in_notes("No handful limit", low_on_quarters(0), 1);
  pay_in_notes("A limit of 9", low_on_quarters(9), 1);
  pay_in_notes("No handful limit", low_on_quarters(0), 2);
  pay_in_notes("A limit of 5", low_on_quarters(5), 2);

  // Two nickels drop before the jam. Sparing the dimes then takes five more, and the limit is for
  // those alone.
  Machine low_on_dimes = loaded(60, 12, 60, 60, RESERVE);
  low_on_dimes.jams_on_try[QUARTERS] = 1;
  low_on_dimes.handful_limit = 5;
  serve("A limit of 5, and the quarter jams", low_on_dimes, 35);
  low_on_dimes.handful_limit = 4;
  serve("A limit of 4, and the quarter jams", low_on_dimes, 35);
}
