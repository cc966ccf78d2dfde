// Jams the sample machine's motors, and checks what becomes of the customer's money.
#include <string.h>
#include "check.h"
#include "machine.h"

// A machine with one item at $1.25, an empty dollar tube, no reserves and no handful limit.
static Machine stocked(uint16_t nickels, uint16_t dimes, uint16_t quarters) {
  const uint16_t counts[TUBE_COUNT] = {nickels, dimes, quarters, 0};
  Machine machine = {.prices = {125}, .item_count = 1};
  for (int i = 0; i < TUBE_COUNT; i++) {
    machine.tubes[i] = (change_Tube){.value = kind_values[i], .count = counts[i]};
  }
  machine_refresh(&machine);
  return machine;
}

static void insert(Machine *machine, int kind, int pieces) {
  for (int i = 0; i < pieces; i++) CHECK(machine_insert(machine, kind));
}

static Payout buy(Machine *machine) {
  Payout change;
  CHECK(machine_buy(machine, 0, &change));
  return change;
}

static bool is_payout(Payout payout, uint16_t nickels, uint16_t dimes, uint16_t quarters, uint32_t unpaid) {
  const uint16_t coins[TUBE_COUNT] = {nickels, dimes, quarters, 0};
  return memcmp(payout.dropped, coins, sizeof coins) == 0 && payout.unpaid == unpaid;
}

static void serves_the_next_customer_after_a_jam(uint16_t reserve) {
  Machine machine = stocked(10, 10, 40);
  for (int i = 0; i < TUBE_COUNT; i++) machine.tubes[i].reserve = reserve;
  machine.jams_on_try[QUARTERS] = 1;
  insert(&machine, FIVE_DOLLAR_NOTES, 1);
  CHECK(buy(&machine).unpaid > 0);

  insert(&machine, DIMES, 12);
  insert(&machine, NICKELS, 1);
  CHECK(is_payout(buy(&machine), 0, 0, 0, 0));
}

static void gives_unpaid_money_to_nobody_else(void) {
  Machine machine = stocked(0, 0, 40);
  machine.jams_on_try[QUARTERS] = 11;
  machine.jams_on_try[DIMES] = 1;
  insert(&machine, FIVE_DOLLAR_NOTES, 1);
  CHECK(is_payout(buy(&machine), 0, 0, 10, 125));

  Payout change;
  CHECK(!machine_buy(&machine, 0, &change));
  insert(&machine, DIMES, 2);
  CHECK(is_payout(machine_return_coins(&machine), 0, 0, 0, 20));
  CHECK(machine.credit == 0);
}

int main(void) {
  serves_the_next_customer_after_a_jam(0);
  serves_the_next_customer_after_a_jam(4);
  gives_unpaid_money_to_nobody_else();
}
