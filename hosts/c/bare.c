// Firmware with no C library, which brings only its own memset. test/bare.sh links it and never
// runs it, so if the library comes to need anything more, the linker names it.
#include "change.h"

_Static_assert(sizeof(change_Cost) == 16, "README.md gives the size of a scratch entry");

// A release defines these only for calls that always return. They leave out the header's wrappers,
// which are inlined in the callers below, so test/bare.sh holds their frames to the rest of the 2 KB.
enum { LIBRARY_STACK = 2048 - CALLER_STACK };
_Static_assert(change_stet_finishes_scratch_size < LIBRARY_STACK, "README.md promises under 2 KB");
_Static_assert(change_stet_finishes_can_pay < LIBRARY_STACK, "README.md promises under 2 KB");
_Static_assert(change_stet_finishes_plan < LIBRARY_STACK, "README.md promises under 2 KB");
_Static_assert(change_stet_finishes_plan_with_limit < LIBRARY_STACK, "README.md promises under 2 KB");

// change_what_to_take has seven arguments to pass and six buffers to keep apart, so its caller gets
// a larger share of the same 2 KB.
enum { INTAKE_STACK = 2048 - INTAKE_CALLER_STACK };
_Static_assert(change_stet_finishes_intake_scratch_size < INTAKE_STACK, "README.md promises under 2 KB");
_Static_assert(change_stet_finishes_what_to_take < INTAKE_STACK, "README.md promises under 2 KB");

void *memset(void *to, int byte, size_t size) {
  // Without volatile, the compiler could turn this loop into a call of memset.
  for (volatile unsigned char *at = to; size > 0; size--) *at++ = (unsigned char)byte;
  return to;
}

// These are public, so that the compiler can't work out the calls and drop parts of them.
uint32_t owed;
uint16_t limit;
change_TubeSlice tubes;
change_MutableCostSlice scratch;
change_MutableU16Slice drops;
change_U32Slice prices;
change_KindSlice kinds;
change_MutableBoolSlice takes, assured;

// The entry point, which calls the exports that pay.
bool reset(void) {
  return change_scratch_size(owed, tubes) <= (int64_t)scratch.size
      && change_can_pay(owed, tubes, scratch).ok
      && change_plan(owed, tubes, scratch, drops).kind == change_NothingOrProblem_ok;
}

// Pays with a handful limit.
bool pay_with_limit(void) {
  return change_plan_with_limit(owed, tubes, limit, scratch, drops).kind == change_NothingOrProblem_ok;
}

#ifndef ONLY_PAYS
// Calls the other exports.
bool ask(void) {
  return change_intake_scratch_size(prices, kinds, tubes) <= (int64_t)scratch.size
      && change_what_to_take(owed, tubes, prices, kinds, scratch, takes, assured).kind
          == change_NothingOrProblem_ok;
}
#endif
