#include "machine.h"
#include <assert.h>

// change_scratch_size gives this number, which a static array needs at compile time. Every coin
// is a multiple of 5 cents.
enum { SCRATCH_SIZE = MAX_CHANGE / 5 + 1 };
static change_Cost scratch_cells[SCRATCH_SIZE];
static const change_MutableCostSlice scratch = {scratch_cells, SCRATCH_SIZE};

static change_TubeSlice tubes_of(const Machine *machine) {
  return (change_TubeSlice){machine->tubes, TUBE_COUNT};
}

bool machine_can_pay(const Machine *machine, uint32_t owed) {
  if (owed > MAX_CHANGE) return false;
  change_BoolOrProblem answer = change_can_pay(owed, tubes_of(machine), scratch);
  assert(answer.kind == change_BoolOrProblem_ok);  // The scratch is enough for MAX_CHANGE.
  return answer.kind == change_BoolOrProblem_ok && answer.ok;
}

// Stands in for a motor and its exit sensor. Returns whether a coin came out.
static bool run_motor(Machine *machine, int tube) {
  assert(machine->tubes[tube].count > 0 && !machine->tubes[tube].is_jammed);
  unsigned *tries = &machine->jams_on_try[tube];
  return *tries == 0 || --*tries > 0;
}

// Drops the planned coins, and stops at the first jam. Small coins go first: if their tube jams
// last, the remainder is too small for any other tube to pay.
static void drop_coins(Machine *machine, const uint16_t drops[TUBE_COUNT], Payout *payout) {
  for (int i = 0; i < TUBE_COUNT; i++) {
    change_Tube *tube = &machine->tubes[i];
    for (int coin = 0; coin < drops[i]; coin++) {
      if (!run_motor(machine, i)) {
        tube->is_jammed = true;
        return;
      }
      tube->count--;
      payout->dropped[i]++;
      payout->unpaid -= tube->value;
    }
  }
}

Payout machine_pay(Machine *machine, uint32_t owed) {
  Payout payout = {.unpaid = owed};

  // Each pass either pays in full or takes a tube out of use, so this ends.
  while (payout.unpaid > 0) {
    uint16_t drops[TUBE_COUNT];
    change_NothingOrProblem planned = change_plan(
        payout.unpaid, tubes_of(machine), scratch, (change_MutableU16Slice){drops, TUBE_COUNT});
    if (planned.kind == change_NothingOrProblem_failed) {
      assert(planned.failed == change_Problem_no_exact_change);  // Any other is a bug of ours.
      break;
    }
    drop_coins(machine, drops, &payout);
  }
  return payout;
}
