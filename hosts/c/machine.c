#include "machine.h"
#include <assert.h>

// change_scratch_size gives this number, which a static array needs at compile time.
enum { SCRATCH_SIZE = MAX_CHANGE + 1 };
static change_Cost scratch_cells[SCRATCH_SIZE];
static const change_MutableCostSlice scratch = {scratch_cells, SCRATCH_SIZE};

static change_TubeSlice tubes_of(const Machine *machine) {
  return (change_TubeSlice){machine->tubes, TUBE_COUNT};
}

Payout machine_pay(Machine *machine, uint32_t owed) {
  Payout payout = {.unpaid = owed};
  uint16_t drops[TUBE_COUNT];
  change_NothingOrProblem planned =
      change_plan(owed, tubes_of(machine), scratch, (change_MutableU16Slice){drops, TUBE_COUNT});
  if (planned.kind == change_NothingOrProblem_failed) {
    assert(planned.failed == change_Problem_no_exact_change);  // The others would be our own bugs.
    return payout;
  }

  for (int i = 0; i < TUBE_COUNT; i++) {
    machine->tubes[i].count -= drops[i];
    payout.dropped[i] += drops[i];
    payout.unpaid -= drops[i] * machine->tubes[i].value;
  }
  return payout;
}
