// Checks what becomes of a customer's money in the sample machine, above all when its motors jam.
#include <string.h>
#include "balance.h"
#include "check.h"
#include "loading.h"
#include "machine.h"
#include "random.h"

static void insert(Machine *machine, int kind, int pieces) {
  for (int i = 0; i < pieces; i++) CHECK(machine_insert(machine, kind));
}

static Payout buy(Machine *machine) {
  Payout change;
  CHECK(machine_buy(machine, 0, &change));
  return change;
}

static bool is_payout(Payout payout, uint16_t nickels, uint16_t dimes, uint16_t quarters, uint32_t unpaid) {
  const uint16_t coins[TUBE_COUNT] = {nickels, dimes, quarters, 0};
  return memcmp(payout.dropped, coins, sizeof coins) == 0 && payout.unpaid == unpaid;
}

static void serves_the_next_customer_after_a_jam(uint16_t reserve) {
  Machine machine = with_item(loaded(10, 10, 40, 0, reserve), 125);
  machine.jams_on_try[QUARTERS] = 1;
  insert(&machine, FIVE_DOLLAR_NOTES, 1);
  CHECK(is_payout(buy(&machine), 10, 10, 0, 225));
  CHECK(machine.credit == 0 && machine.unpaid_total == 225);

  const bool takes[KIND_COUNT] = {[NICKELS] = true, [DIMES] = true, [DOLLARS] = true};
  CHECK(memcmp(machine.takes, takes, sizeof takes) == 0);
  insert(&machine, DIMES, 12);
  insert(&machine, NICKELS, 1);
  CHECK(is_payout(buy(&machine), 0, 0, 0, 0));
  CHECK(machine.unpaid_total == 225);
}

static void gives_unpaid_money_to_nobody_else(void) {
  Machine machine = with_item(loaded(0, 0, 40, 0, NO_RESERVE), 125);
  machine.jams_on_try[QUARTERS] = 11;
  machine.jams_on_try[DIMES] = 1;
  insert(&machine, FIVE_DOLLAR_NOTES, 1);
  CHECK(is_payout(buy(&machine), 0, 0, 10, 125));

  Payout change;
  CHECK(!machine_buy(&machine, 0, &change));
  insert(&machine, DIMES, 2);
  CHECK(is_payout(machine_return_coins(&machine), 0, 0, 0, 20));
  CHECK(machine.credit == 0 && machine.unpaid_total == 145);
}

static void returns_what_it_can_in_dimes(void) {
  Machine unlimited = with_item(loaded(0, 40, 4, 0, NO_RESERVE), 125);
  unlimited.jams_on_try[QUARTERS] = 2;
  insert(&unlimited, ONE_DOLLAR_NOTES, 1);
  Machine limited = unlimited;
  limited.handful_limit = 9;

  CHECK(is_payout(machine_return_coins(&limited), 0, 7, 1, 5) && limited.unpaid_total == 5);
  CHECK(is_payout(machine_return_coins(&unlimited), 0, 10, 0, 0) && unlimited.unpaid_total == 0);
}

static void pays_what_it_can_after_a_further_jam(void) {
  Machine machine = with_item(loaded(10, 10, 40, 0, NO_RESERVE), 125);
  machine.jams_on_try[QUARTERS] = 1;
  machine.jams_on_try[NICKELS] = 3;
  insert(&machine, FIVE_DOLLAR_NOTES, 1);
  CHECK(is_payout(buy(&machine), 2, 10, 0, 265));
  CHECK(machine.credit == 0 && machine.unpaid_total == 265);
}

static void returns_what_it_can_if_a_tube_jammed_beforehand(void) {
  Machine machine = with_item(loaded(1, 3, 4, 0, NO_RESERVE), 125);
  insert(&machine, ONE_DOLLAR_NOTES, 1);
  machine.tubes[QUARTERS].is_jammed = true;
  CHECK(is_payout(machine_return_coins(&machine), 1, 3, 0, 65));
  CHECK(machine.credit == 0 && machine.unpaid_total == 65);
}

static void refuses_a_sale_without_exact_change(void) {
  Machine machine = with_item(with_item(loaded(0, 0, 20, 0, NO_RESERVE), 135), 150);
  insert(&machine, FIVE_DOLLAR_NOTES, 1);

  Payout change;
  CHECK(!machine_buy(&machine, 0, &change));
  CHECK(machine.credit == 500 && machine.tubes[QUARTERS].count == 20);
  CHECK(is_payout(machine_return_coins(&machine), 0, 0, 20, 0) && machine.unpaid_total == 0);
}

static void sends_a_coin_to_the_cash_box_if_its_tube_is_full(void) {
  Machine machine = with_item(loaded(40, 40, 80, 0, NO_RESERVE), 125);
  insert(&machine, QUARTERS, 1);
  CHECK(machine.credit == 25 && machine.tubes[QUARTERS].count == 80);
  CHECK(is_payout(machine_return_coins(&machine), 0, 0, 1, 0) && machine.tubes[QUARTERS].count == 79);
}

static void keeps_its_only_dollar_unless_quarters_are_over_the_limit(void) {
  Machine unlimited = with_item(loaded(40, 40, 40, 0, NO_RESERVE), 125);
  Machine limited = unlimited;
  limited.handful_limit = 3;

  insert(&unlimited, DOLLARS, 1);
  CHECK(is_payout(machine_return_coins(&unlimited), 0, 0, 4, 0) && unlimited.tubes[DOLLARS].count == 1);

  insert(&limited, DOLLARS, 1);
  Payout refund = machine_return_coins(&limited);
  const uint16_t the_dollar[TUBE_COUNT] = {[DOLLARS] = 1};
  CHECK(memcmp(refund.dropped, the_dollar, sizeof the_dollar) == 0 && refund.unpaid == 0);
}

static void pays_what_it_can_of_an_odd_amount(void) {
  Machine unlimited = with_item(loaded(0, 40, 4, 0, NO_RESERVE), 125);
  Machine limited = unlimited;
  limited.handful_limit = 9;

  CHECK(is_payout(machine_pay(&unlimited, 103), 0, 10, 0, 3) && unlimited.unpaid_total == 3);
  CHECK(is_payout(machine_pay(&limited, 103), 0, 0, 4, 3) && limited.unpaid_total == 3);
}

// A machine with any stock and settings, most of whose motors will soon jam.
static Machine drawn_machine(void) {
  Machine machine = {.item_count = 1 + random_below(3)};
  for (size_t i = 0; i < machine.item_count; i++) machine.prices[i] = 5 * random_below(MAX_PRICE / 5 + 1);
  machine.handful_limit = random_below(2) ? random_below(15) : 0;
  for (int i = 0; i < TUBE_COUNT; i++) {
    machine.tubes[i].value = random_below(10) ? kind_values[i] : 0;
    machine.tubes[i].count = random_below(random_below(2) ? 8 : TUBE_CAPACITY + 1);
    machine.tubes[i].reserve = random_below(8);
    machine.jams_on_try[i] = random_below(20);
  }
  machine_refresh(&machine);
  return machine;
}

static bool has_fresh_slots_and_lights(const Machine *machine) {
  Machine fresh = *machine;
  machine_refresh(&fresh);
  return memcmp(fresh.takes, machine->takes, sizeof fresh.takes) == 0
      && memcmp(fresh.is_assured, machine->is_assured, sizeof fresh.is_assured) == 0
      && fresh.exact_change_only == machine->exact_change_only;
}

// Returns the most that the first `tube_count` tubes can pay of `owed`, by trying every payout. It's
// written without the library.
static uint32_t most_payable(const change_Tube *tubes, int tube_count, uint32_t owed) {
  if (tube_count == 0) return 0;
  change_Tube tube = tubes[tube_count - 1];
  uint32_t most = 0, on_hand = tube.is_jammed || tube.value == 0 ? 0 : tube.count;
  for (uint32_t coins = 0; coins <= on_hand && coins * tube.value <= owed; coins++) {
    uint32_t share = coins * tube.value, paid = share + most_payable(tubes, tube_count - 1, owed - share);
    if (paid > most) most = paid;
  }
  return most;
}

// Adds up the coins that the customer should get: the library's plan for the most that can be paid,
// as far as its first jam, and then the same for everything that's still owed.
static void add_coins_due(Machine machine, uint32_t owed, uint16_t due[TUBE_COUNT]) {
  static change_Cost cells[MAX_CHANGE / 5 + 1];
  uint16_t drops[TUBE_COUNT];
  change_NothingOrProblem planned = change_plan_with_limit(
      most_payable(machine.tubes, TUBE_COUNT, owed), (change_TubeSlice){machine.tubes, TUBE_COUNT},
      machine.handful_limit, (change_MutableCostSlice){cells, MAX_CHANGE / 5 + 1},
      (change_MutableU16Slice){drops, TUBE_COUNT});
  CHECK(planned.kind == change_NothingOrProblem_ok);

  for (int i = 0; i < TUBE_COUNT; i++) {
    unsigned *tries = &machine.jams_on_try[i];
    bool jams = *tries > 0 && *tries <= drops[i];
    unsigned coins = jams ? *tries - 1 : drops[i];
    due[i] += coins;
    owed -= coins * machine.tubes[i].value;
    machine.tubes[i].count -= coins;
    if (*tries > 0) *tries -= coins;
    if (jams) {
      machine.tubes[i].is_jammed = true;
      add_coins_due(machine, owed, due);
      return;
    }
  }
}

// Checks that a payout balances, and is all that the working tubes could pay of `owed`.
static void check_payout(const Machine *before, const Machine *after, uint32_t owed, Payout payout) {
  check_balance(before, after, owed, payout);
  for (int i = 0; i < TUBE_COUNT; i++) {
    change_Tube tube = after->tubes[i];
    bool has_a_coin = tube.value > 0 && tube.count > 0 && !tube.is_jammed;
    if (has_a_coin) CHECK(payout.unpaid < tube.value);
  }

  uint16_t due[TUBE_COUNT] = {0};
  add_coins_due(*before, owed, due);
  CHECK(memcmp(payout.dropped, due, sizeof due) == 0);
}

// Inserts money and presses buttons at random, and keeps its own account of the money.
static void accounts_for_every_cent(Machine machine) {
  uint32_t inserted = 0;  // Since the last payout.
  for (int step = 0; step < 60; step++) {
    const Machine before = machine;
    uint32_t action = random_below(6), kind = random_below(KIND_COUNT);
    size_t item = random_below(machine.item_count);
    Payout payout = {0};
    if (action < 4) {
      if (machine_insert(&machine, kind)) inserted += kind_values[kind];
    } else if (action == 4) {
      payout = machine_return_coins(&machine);
      check_payout(&before, &machine, inserted, payout);
      inserted = 0;
    } else if (machine_buy(&machine, item, &payout)) {
      CHECK(inserted >= machine.prices[item]);
      check_payout(&before, &machine, inserted - machine.prices[item], payout);
      inserted = 0;
    }

    CHECK(machine.credit == inserted);
    CHECK(machine.unpaid_total == before.unpaid_total + payout.unpaid);
    CHECK(has_fresh_slots_and_lights(&machine));
  }
}

// Pays any amount, whether or not the tubes can make it, and some of them may be jammed already.
static void pays_all_that_it_can(Machine machine) {
  for (int i = 0; i < TUBE_COUNT; i++) machine.tubes[i].is_jammed = random_below(4) == 0;
  uint32_t owed = random_below(random_below(10) ? 200 : MAX_CHANGE + 1);
  const Machine before = machine;
  Payout payout = machine_pay(&machine, owed);
  check_payout(&before, &machine, owed, payout);
}

int main(void) {
  serves_the_next_customer_after_a_jam(0);
  serves_the_next_customer_after_a_jam(4);
  gives_unpaid_money_to_nobody_else();
  returns_what_it_can_in_dimes();
  pays_what_it_can_after_a_further_jam();
  returns_what_it_can_if_a_tube_jammed_beforehand();
  refuses_a_sale_without_exact_change();
  sends_a_coin_to_the_cash_box_if_its_tube_is_full();
  keeps_its_only_dollar_unless_quarters_are_over_the_limit();
  pays_what_it_can_of_an_odd_amount();

  for (int i = 0; i < 2000; i++) accounts_for_every_cent(drawn_machine());
  for (int i = 0; i < 20000; i++) pays_all_that_it_can(drawn_machine());
}
