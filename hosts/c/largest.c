// Calls the library with large amounts and full tubes, up to the largest that their types hold.
#include <stdlib.h>
#include <string.h>
#include "change.h"
#include "check.h"

enum { MAX_TUBES = 16 };

// Checks that a plan pays what's owed from coins that are there, and returns how many it drops.
static uint64_t checked_coins(uint32_t owed, change_TubeSlice tubes, const uint16_t *drops) {
  uint64_t paid = 0, coins = 0;
  for (size_t i = 0; i < tubes.size; i++) {
    CHECK(drops[i] <= tubes.data[i].count);
    paid += (uint64_t)drops[i] * tubes.data[i].value;
    coins += drops[i];
  }
  CHECK(paid == owed);
  return coins;
}

// Plans a payout with scratch that's exactly large enough and full of junk, and checks its total.
// It then plans it again with the tightest limit.
static void check_plans(uint32_t owed, const change_Tube *tubes, size_t tube_count) {
  change_TubeSlice slice = {tubes, tube_count};
  size_t size = change_scratch_size(owed, slice);
  change_MutableCostSlice scratch = {malloc(size * sizeof(change_Cost)), size};
  CHECK(scratch.data != NULL);
  memset(scratch.data, 0xA5, size * sizeof(change_Cost));

  uint16_t drops[MAX_TUBES];
  change_NothingOrProblem planned =
      change_plan(owed, slice, scratch, (change_MutableU16Slice){drops, tube_count});
  CHECK(planned.kind == change_NothingOrProblem_ok);
  uint64_t coins = checked_coins(owed, slice, drops);

  planned = change_plan_with_limit(owed, slice, 1, scratch, (change_MutableU16Slice){drops, tube_count});
  CHECK(planned.kind == change_NothingOrProblem_ok && checked_coins(owed, slice, drops) <= coins);
  free(scratch.data);
}

// The credit is a whole tube of nickels, so one more can be paid back only if it counts as stock.
static bool takes_one_more_nickel(uint16_t count) {
  static change_Cost cells[3 * UINT16_MAX];
  change_Tube tube = {.value = 5, .count = count};
  change_Kind nickel = {.value = 5, .tube = {.is_some = true, .value = 0}};
  uint32_t price = 5 * (count + 1);
  bool takes, assured;
  change_NothingOrProblem asked = change_what_to_take(
      5 * count, (change_TubeSlice){&tube, 1}, (change_U32Slice){&price, 1}, (change_KindSlice){&nickel, 1},
      (change_MutableCostSlice){cells, 3 * UINT16_MAX}, (change_MutableBoolSlice){&takes, 1},
      (change_MutableBoolSlice){&assured, 1});
  CHECK(asked.kind == change_NothingOrProblem_ok);
  return takes;
}

int main(void) {
  CHECK(takes_one_more_nickel(UINT16_MAX - 1) && !takes_one_more_nickel(UINT16_MAX));

  change_Tube usual[] = {
    {.value = 5, .count = 80, .reserve = 5},
    {.value = 10, .count = 80, .reserve = 5},
    {.value = 25, .count = 80, .reserve = 5},
    {.value = 100, .count = 80, .reserve = 5},
  };
  check_plans(1995, usual, 4);

  static const uint32_t euros[] = {1, 2, 5, 10, 20, 50, 100, 200};
  change_Tube many[MAX_TUBES];
  for (int i = 0; i < MAX_TUBES; i++) {
    many[i] = (change_Tube){.value = euros[i / 2], .count = 255, .reserve = 10};
  }
  check_plans(9999, many, MAX_TUBES);

  // 65,535 coins of 65,537 make the largest amount.
  change_Tube largest = {.value = 65537, .count = UINT16_MAX, .reserve = UINT16_MAX};
  check_plans(UINT32_MAX, &largest, 1);
}
