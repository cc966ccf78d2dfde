// Runs a simulated machine through many restocking rounds, and checks every payout. It also serves
// the same customers with the largest coins that work, to compare the two ways.
#include <stdio.h>
#include <string.h>
#include "balance.h"
#include "check.h"
#include "loading.h"
#include "machine.h"
#include "random.h"
#include "simulation.h"

enum { ROUNDS = 500, HANDFUL = 12 };

// How many coins the operator loads. The rounds take turns, so that each tube gets to run low.
typedef struct { int size; uint16_t counts[5][TUBE_COUNT]; } Loadings;

static const Loadings mixed = {5, {
  {60, 40, 60, 30}, {80, 20, 80, 30}, {20, 70, 80, 20}, {70, 60, 30, 30}, {70, 30, 80, 15},
}};

// Here the quarters run low too, and sparing them uses up the small coins.
static const Loadings no_dollars = {1, {{40, 40, 40, 0}}};

// Looks for a payout from the first `tube_count` tubes, trying large coins first. It's written
// without the library, so that it can judge it.
static bool largest_first(const Machine *machine, int tube_count, bool may_use_reserves,
                          uint32_t owed, uint16_t drops[TUBE_COUNT]) {
  if (tube_count == 0) return owed == 0;
  change_Tube tube = machine->tubes[tube_count - 1];
  int most = tube.count - (may_use_reserves ? 0 : tube.reserve);
  if (most < 0 || tube.is_jammed) most = 0;
  if ((uint32_t)most > owed / tube.value) most = owed / tube.value;
  for (int coins = most; coins >= 0; coins--) {
    drops[tube_count - 1] = coins;
    uint32_t rest = owed - coins * tube.value;
    if (largest_first(machine, tube_count - 1, may_use_reserves, rest, drops)) return true;
  }
  return false;
}

static bool payout_exists(const Machine *machine, bool may_use_reserves, uint32_t owed) {
  uint16_t drops[TUBE_COUNT];
  return largest_first(machine, TUBE_COUNT, may_use_reserves, owed, drops);
}

// A way of giving change. It returns false if it turns the sale down.
typedef bool Payer(Machine *machine, uint32_t owed, Payout *payout);

static bool pay_largest_first(Machine *machine, uint32_t owed, Payout *payout) {
  if (!largest_first(machine, TUBE_COUNT, true, owed, payout->dropped)) return false;
  for (int i = 0; i < TUBE_COUNT; i++) machine->tubes[i].count -= payout->dropped[i];
  return true;
}

static bool pay_by_library(Machine *machine, uint32_t owed, Payout *payout) {
  const Machine before = *machine;
  bool is_possible = machine_can_pay(machine, owed);
  CHECK(is_possible == payout_exists(&before, true, owed));
  if (!is_possible) return false;

  *payout = machine_pay(machine, owed);
  check_balance(&before, machine, owed, *payout);

  bool has_jammed = false, used_a_reserve = false;
  for (int i = 0; i < TUBE_COUNT; i++) {
    change_Tube was = before.tubes[i], is = machine->tubes[i];
    has_jammed |= is.is_jammed && !was.is_jammed;
    used_a_reserve |= is.count < was.count && is.count < is.reserve;
  }
  if (payout->unpaid > 0) CHECK(has_jammed && !payout_exists(machine, true, payout->unpaid));
  if (used_a_reserve && !has_jammed) CHECK(!payout_exists(&before, false, owed));
  return true;
}

static int coins_in(const Payout *payout) {
  int coins = 0;
  for (int i = 0; i < TUBE_COUNT; i++) coins += payout->dropped[i];
  return coins;
}

// Pays with a handful limit, and compares that with what the same machine would do without one.
static bool pay_with_limit(Machine *machine, uint32_t owed, Payout *payout) {
  Machine unlimited = *machine;
  unlimited.handful_limit = 0;
  Payout usual = {0};
  bool is_usually_paid = pay_by_library(&unlimited, owed, &usual);

  machine->handful_limit = HANDFUL;
  bool is_paid = pay_by_library(machine, owed, payout);
  CHECK(is_paid == is_usually_paid);
  if (coins_in(&usual) <= HANDFUL || coins_in(payout) >= coins_in(&usual)) {
    CHECK(memcmp(payout->dropped, usual.dropped, sizeof usual.dropped) == 0);
  }
  return is_paid;
}

// Takes one customer's money, and returns the change that they're owed. Coins go into their tubes
// while there's room, and notes go to the cash box.
static uint32_t take_money(Machine *machine) {
  const Customer customer = next_customer();
  uint32_t price = price_of(customer.item), credit = 0;
  while (credit < price) {
    int kind = next_piece(customer);
    if (kind < TUBE_COUNT && machine->tubes[kind].count < TUBE_CAPACITY) machine->tubes[kind].count++;
    credit += kind_values[kind];
  }
  return credit - price;
}

typedef struct { long sales, lost_sales, short_payouts, coins, heaps, emptied_tubes; } Totals;

static Totals trade(const char *title, const Loadings *loadings, Payer *pay, bool has_jams) {
  Totals totals = {0};
  random_state = 1;
  for (int round = 0; round < ROUNDS; round++) {
    const uint16_t *counts = loadings->counts[round % loadings->size];
    Machine machine = loaded(counts[NICKELS], counts[DIMES], counts[QUARTERS], counts[DOLLARS], RESERVE);
    if (has_jams) schedule_jams(&machine);
    for (int customer = 0; customer < CUSTOMERS_PER_ROUND; customer++) {
      Machine after = machine;
      Payout payout = {0};
      if (!pay(&after, take_money(&after), &payout)) {
        totals.lost_sales++;  // The customer gets their own money back.
        continue;
      }
      machine = after;
      totals.sales++;
      totals.short_payouts += payout.unpaid > 0;
      totals.coins += coins_in(&payout);
      totals.heaps += coins_in(&payout) > HANDFUL;
      for (int i = 0; i < TUBE_COUNT; i++) {
        totals.emptied_tubes += payout.dropped[i] > 0 && machine.tubes[i].count == 0;
      }
    }
  }
  printf("%-18s %4ld tubes emptied, %5ld sales lost, %3ld left short, %.2f coins a sale, %4ld over %d\n",
         title, totals.emptied_tubes, totals.lost_sales, totals.short_payouts,
         (double)totals.coins / totals.sales, totals.heaps, HANDFUL);
  return totals;
}

int main(void) {
  Totals plain = trade("Largest first:", &mixed, pay_largest_first, false);
  Totals library = trade("Library:", &mixed, pay_by_library, false);
  Totals jammed = trade("Library and jams:", &mixed, pay_by_library, true);
  trade("Library and limit:", &mixed, pay_with_limit, false);
  CHECK(library.emptied_tubes < plain.emptied_tubes);
  CHECK(library.coins < plain.coins * 1.1);
  CHECK(jammed.short_payouts > 0);  // Otherwise the check of an unpaid remainder never ran.

  puts("With no dollars:");
  trade("Largest first:", &no_dollars, pay_largest_first, false);
  trade("Library:", &no_dollars, pay_by_library, false);
  trade("Library and limit:", &no_dollars, pay_with_limit, false);
}
