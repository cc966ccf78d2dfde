// Sends customers to the sample machine's slots and buttons, and checks that none loses money. It
// also serves them with every slot forced open, which shows what asking first prevents.
#include <stdio.h>
#include <string.h>
#include "balance.h"
#include "check.h"
#include "loading.h"
#include "machine.h"
#include "random.h"
#include "simulation.h"

enum { ROUNDS = 100 };

typedef enum { TAKES_EVERYTHING, ASKS_FIRST, ASKS_FIRST_AND_JAMS } Setup;
typedef struct { long sales, assured_sales, coin_returns, turned_away, stranded; } Totals;

static int jam_count(const Machine *machine) {
  int count = 0;
  for (int i = 0; i < TUBE_COUNT; i++) count += machine->tubes[i].is_jammed;
  return count;
}

// A customer inserts pieces until the price is covered or one is refused. They then press their
// item's button, and the coin return if that does nothing.
static void serve(Machine *machine, Setup setup, Totals *totals) {
  const Machine idle = *machine;
  const Customer customer = next_customer();

  uint32_t price = price_of(customer.item), inserted = 0;
  bool was_assured = idle.is_assured[customer.item];
  CHECK(was_assured || idle.exact_change_only);
  while (inserted < price) {
    if (setup == TAKES_EVERYTHING) memset(machine->takes, true, sizeof machine->takes);
    int kind = next_piece(customer);
    if (!machine_insert(machine, kind)) break;
    inserted += kind_values[kind];
    was_assured &= idle.takes[kind];
  }
  if (inserted == 0) {
    totals->turned_away++;
    return;
  }

  const Machine before = *machine;
  Payout payout;
  bool is_sold = machine_buy(machine, customer.item, &payout);
  if (was_assured && inserted >= price) CHECK(is_sold);
  if (!is_sold) payout = machine_return_coins(machine);

  check_balance(&before, machine, is_sold ? inserted - price : inserted, payout);
  CHECK(machine->credit == 0);
  if (payout.unpaid > 0 && setup != TAKES_EVERYTHING) CHECK(jam_count(machine) > jam_count(&idle));

  totals->sales += is_sold;
  totals->assured_sales += is_sold && was_assured;
  totals->coin_returns += !is_sold && payout.unpaid == 0;
  totals->stranded += payout.unpaid > 0;
}

static void trade(const char *title, Setup setup) {
  Totals totals = {0};
  random_state = 1;
  for (int round = 0; round < ROUNDS; round++) {
    Machine machine = loaded(40, 40, 40, 0, RESERVE);
    for (int item = 0; item < ITEM_COUNT; item++) machine = with_item(machine, price_of(item));
    if (setup == ASKS_FIRST_AND_JAMS) schedule_jams(&machine);
    for (int customer = 0; customer < CUSTOMERS_PER_ROUND; customer++) serve(&machine, setup, &totals);
  }
  printf("%-20s %5ld sales (%5ld assured), %3ld coin returns, %4ld turned away, %3ld stranded\n", title,
         totals.sales, totals.assured_sales, totals.coin_returns, totals.turned_away, totals.stranded);
}

// README.md warns operators of this.
static void refunds_come_before_reserves(void) {
  Machine machine = with_item(with_item(loaded(40, 40, 40, 0, RESERVE), 125), 135);
  for (int note = 0; note < 16; note++) {
    CHECK(machine_insert(&machine, ONE_DOLLAR_NOTES));
    CHECK(machine_return_coins(&machine).unpaid == 0);
  }
  for (int i = 0; i < TUBE_COUNT; i++) CHECK(machine.tubes[i].count == 0);
}

int main(void) {
  refunds_come_before_reserves();
  trade("Takes everything:", TAKES_EVERYTHING);
  trade("Asks first:", ASKS_FIRST);
  trade("Asks first and jams:", ASKS_FIRST_AND_JAMS);
}
