#include "machine.h"
#include <assert.h>

enum { LARGEST_NOTE = 500, MAX_CREDIT = MAX_PRICE - 1 + LARGEST_NOTE };
const uint32_t kind_values[KIND_COUNT] = {5, 10, 25, 100, 100, LARGEST_NOTE};

// change_scratch_size gives this number, which a static array needs at compile time. Every coin
// is a multiple of 5 cents.
enum { SCRATCH_SIZE = MAX_CHANGE / 5 + 1 };
_Static_assert(SCRATCH_SIZE >= MAX_CREDIT / 5 + 1 + MAX_PRICE / 5, "change_intake_scratch_size");
_Static_assert(MAX_CHANGE - MAX_CREDIT >= 0, "Any credit has to be refundable");
static change_Cost scratch_cells[SCRATCH_SIZE];
static const change_MutableCostSlice scratch = {scratch_cells, SCRATCH_SIZE};

static change_TubeSlice tubes_of(const Machine *machine) {
  return (change_TubeSlice){machine->tubes, TUBE_COUNT};
}

bool machine_can_pay(const Machine *machine, uint32_t owed) {
  if (owed > MAX_CHANGE) return false;
  change_BoolOrProblem answer = change_can_pay(owed, tubes_of(machine), scratch);
  assert(answer.kind == change_BoolOrProblem_ok);  // The scratch is enough for MAX_CHANGE.
  return answer.kind == change_BoolOrProblem_ok && answer.ok;
}

// Stands in for a motor and its exit sensor. Returns whether a coin came out.
static bool run_motor(Machine *machine, int tube) {
  assert(machine->tubes[tube].count > 0 && !machine->tubes[tube].is_jammed);
  unsigned *tries = &machine->jams_on_try[tube];
  return *tries == 0 || --*tries > 0;
}

// Drops the planned coins, and stops at the first jam. Small coins go first: if their tube jams
// last, the remainder is too small for any other tube to pay.
static void drop_coins(Machine *machine, const uint16_t drops[TUBE_COUNT], Payout *payout) {
  for (int i = 0; i < TUBE_COUNT; i++) {
    change_Tube *tube = &machine->tubes[i];
    for (int coin = 0; coin < drops[i]; coin++) {
      if (!run_motor(machine, i)) {
        tube->is_jammed = true;
        return;
      }
      tube->count--;
      payout->dropped[i]++;
      payout->unpaid -= tube->value;
    }
  }
}

// Plans the largest amount up to `owed` that the working tubes can make, and returns false if no
// coin fits. The library plans exact amounts only, so this asks for each in turn.
static bool plan_most(const Machine *machine, uint32_t owed, uint16_t drops[TUBE_COUNT]) {
  for (uint32_t amount = owed; amount > 0; amount--) {
    change_NothingOrProblem planned = change_plan_with_limit(
        amount, tubes_of(machine), machine->handful_limit, scratch,
        (change_MutableU16Slice){drops, TUBE_COUNT});
    if (planned.kind == change_NothingOrProblem_ok) return true;
    assert(planned.failed == change_Problem_no_exact_change);  // Any other is a bug of ours.
  }
  return false;
}

Payout machine_pay(Machine *machine, uint32_t owed) {
  Payout payout = {.unpaid = owed};

  // Each pass either pays all that can be paid or takes a tube out of use, so this ends.
  uint16_t drops[TUBE_COUNT];
  while (plan_most(machine, payout.unpaid, drops)) drop_coins(machine, drops, &payout);
  machine->unpaid_total += payout.unpaid;
  return payout;
}

// A coin drops into its tube if that's fitted and has room. Anything else goes to the cash box.
static change_Kind routed(const Machine *machine, int kind) {
  uint32_t value = kind_values[kind];
  bool has_tube = kind < TUBE_COUNT && machine->tubes[kind].value == value
      && machine->tubes[kind].count < TUBE_CAPACITY;
  return (change_Kind){.value = value, .tube = {.is_some = has_tube, .value = kind}};
}

void machine_refresh(Machine *machine) {
  change_Kind kinds[KIND_COUNT];
  for (int i = 0; i < KIND_COUNT; i++) kinds[i] = routed(machine, i);

  // A failure would be a bug of ours. Without the assert, it shuts every slot.
  change_NothingOrProblem asked = change_what_to_take(
      machine->credit, tubes_of(machine), (change_U32Slice){machine->prices, machine->item_count},
      (change_KindSlice){kinds, KIND_COUNT}, scratch,
      (change_MutableBoolSlice){machine->takes, KIND_COUNT},
      (change_MutableBoolSlice){machine->is_assured, machine->item_count});
  assert(asked.kind == change_NothingOrProblem_ok);
  (void)asked;

  machine->exact_change_only = false;
  for (size_t i = 0; i < machine->item_count; i++) {
    if (!machine->is_assured[i]) machine->exact_change_only = true;
  }
}

bool machine_insert(Machine *machine, int kind) {
  if (!machine->takes[kind]) return false;

  change_Kind piece = routed(machine, kind);
  if (piece.tube.is_some) machine->tubes[piece.tube.value].count++;
  machine->credit += piece.value;
  machine_refresh(machine);
  return true;
}

// Ends a customer's turn by paying what they're owed.
static Payout settle(Machine *machine, uint32_t owed) {
  Payout payout = machine_pay(machine, owed);
  machine->credit = 0;
  machine_refresh(machine);
  return payout;
}

bool machine_buy(Machine *machine, size_t item, Payout *change) {
  uint32_t price = machine->prices[item];
  if (machine->credit < price || !machine_can_pay(machine, machine->credit - price)) return false;
  *change = settle(machine, machine->credit - price);
  return true;
}

Payout machine_return_coins(Machine *machine) { return settle(machine, machine->credit); }
