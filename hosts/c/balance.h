// Balances a payout against the machine's own books.
#include "check.h"
#include "machine.h"

// Checks a payout of `owed`, which took the machine from `before` to `after`. The customer's coins
// are just those that left the tubes, and whatever they fall short by is added to the unpaid total.
static void check_balance(const Machine *before, const Machine *after, uint32_t owed, Payout payout) {
  uint64_t paid = 0;
  for (int i = 0; i < TUBE_COUNT; i++) {
    CHECK(payout.dropped[i] + after->tubes[i].count == before->tubes[i].count);
    CHECK(after->tubes[i].value == before->tubes[i].value);
    paid += payout.dropped[i] * before->tubes[i].value;
  }
  CHECK(paid + payout.unpaid == owed);
  CHECK(after->unpaid_total == before->unpaid_total + payout.unpaid);
}
