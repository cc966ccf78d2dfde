// Calls the library as no real machine would: with the largest numbers, and with wrong buffers.
#include <setjmp.h>
#include <stdlib.h>
#include <string.h>
#include <time.h>
#include "change.h"
#include "check.h"
#include "machine.h"

enum { MAX_TUBES = 16 };

// Checks that a plan pays what's owed from coins that are there, and returns how many it drops.
static uint64_t checked_coins(uint32_t owed, change_TubeSlice tubes, const uint16_t *drops) {
  uint64_t paid = 0, coins = 0;
  for (size_t i = 0; i < tubes.size; i++) {
    CHECK(drops[i] <= tubes.data[i].count);
    paid += (uint64_t)drops[i] * tubes.data[i].value;
    coins += drops[i];
  }
  CHECK(paid == owed);
  return coins;
}

// Plans a payout with scratch that's exactly large enough and full of junk, and checks its total.
// It then plans it again with the tightest limit.
static void pay(const char *title, uint32_t owed, const change_Tube *tubes, size_t tube_count) {
  change_TubeSlice slice = {tubes, tube_count};
  size_t size = change_scratch_size(owed, slice);
  change_MutableCostSlice scratch = {malloc(size * sizeof(change_Cost)), size};
  CHECK(scratch.data != NULL);
  memset(scratch.data, 0xA5, size * sizeof(change_Cost));

  uint16_t drops[MAX_TUBES];
  clock_t start = clock();
  change_NothingOrProblem planned =
      change_plan(owed, slice, scratch, (change_MutableU16Slice){drops, tube_count});
  printf("%s: %.2f ms\n", title, 1000.0 * (clock() - start) / CLOCKS_PER_SEC);
  CHECK(planned.kind == change_NothingOrProblem_ok);
  uint64_t coins = checked_coins(owed, slice, drops);

  start = clock();
  planned = change_plan_with_limit(owed, slice, 1, scratch, (change_MutableU16Slice){drops, tube_count});
  printf("  With a limit of 1: %.2f ms\n", 1000.0 * (clock() - start) / CLOCKS_PER_SEC);
  CHECK(planned.kind == change_NothingOrProblem_ok && checked_coins(owed, slice, drops) <= coins);
  free(scratch.data);
}

static void refuses_wrong_buffers(void) {
  change_TubeSlice tubes = {(change_Tube[]){{.value = 5, .count = 9}}, 1};
  change_Cost cells[3];
  uint16_t drop = 7;

  change_NothingOrProblem planned =
      change_plan(15, tubes, (change_MutableCostSlice){cells, 3}, (change_MutableU16Slice){&drop, 1});
  CHECK(planned.kind == change_NothingOrProblem_failed);
  CHECK(planned.failed == change_Problem_scratch_too_small && drop == 0);

  planned =
      change_plan(10, tubes, (change_MutableCostSlice){cells, 3}, (change_MutableU16Slice){NULL, 0});
  CHECK(planned.kind == change_NothingOrProblem_failed);
  CHECK(planned.failed == change_Problem_wrong_drops_size);

  change_BoolOrProblem answer = change_can_pay(0, tubes, (change_MutableCostSlice){NULL, 0});
  CHECK(answer.kind == change_BoolOrProblem_failed);
  CHECK(answer.failed == change_Problem_scratch_too_small);
}

static jmp_buf stopped_at;

// The library calls this just before it traps.
static void escape(const char *reason) {
  (void)reason;
  longjmp(stopped_at, 1);
}

static bool can_pay_stops(change_TubeSlice tubes, change_MutableCostSlice scratch) {
  if (setjmp(stopped_at)) return true;
  change_can_pay(5, tubes, scratch);
  return false;
}

static bool plan_stops(change_TubeSlice tubes, change_MutableCostSlice scratch, uint16_t *drop) {
  if (setjmp(stopped_at)) return true;
  change_plan(5, tubes, scratch, (change_MutableU16Slice){drop, 1});
  return false;
}

static bool limited_plan_stops(change_TubeSlice tubes, change_MutableCostSlice scratch, uint16_t *drop) {
  if (setjmp(stopped_at)) return true;
  change_plan_with_limit(5, tubes, 1, scratch, (change_MutableU16Slice){drop, 1});
  return false;
}

static void stops_if_buffers_overlap(void) {
  struct { change_Cost cells[2]; change_Tube tube; uint16_t drop; } memory = {.tube = {.value = 5, .count = 9}};
  change_TubeSlice tubes = {&memory.tube, 1};
  change_MutableCostSlice scratch = {memory.cells, 2}, too_long = {memory.cells, 3};
  uint16_t apart;

  change_on_stop = escape;
  CHECK(can_pay_stops(tubes, too_long));
  CHECK(plan_stops(tubes, too_long, &apart));
  CHECK(plan_stops(tubes, scratch, &memory.tube.count));
  CHECK(plan_stops(tubes, scratch, (uint16_t *)&memory.cells[1]));
  CHECK(limited_plan_stops(tubes, scratch, &memory.tube.count));

  // Buffers that only touch are fine.
  CHECK(!can_pay_stops(tubes, scratch) && !plan_stops(tubes, scratch, &memory.drop));
  CHECK(!limited_plan_stops(tubes, scratch, &memory.drop));
  CHECK(memory.drop == 1 && memory.tube.count == 9);
  change_on_stop = NULL;
}

// The sample machine's scratch is sized for multiples of 5 cents, so it's too small for pennies.
static void turns_down_a_sale_without_enough_scratch(void) {
  Machine empty = {.tubes = {{.value = 1}, {.value = 10}, {.value = 25}, {.value = 100}}};
  CHECK(!machine_can_pay(&empty, 500));
}

// Firmware that reads `.ok` and overlooks `.kind` mustn't be promised change that it won't get.
static void says_yes_only_if_a_plan_follows(void) {
  change_Cost cells[40];
  uint16_t drops[2];
  for (uint32_t value = 0; value <= 10; value++) {
    change_TubeSlice tubes = {(change_Tube[]){{.value = value, .count = 3}, {.value = 10, .count = 2}}, 2};
    // A negative amount, from a sale without enough credit, arrives as a huge one.
    for (int owed = -10; owed <= 60; owed++) {
      for (size_t size = 0; size <= 40; size++) {
        change_MutableCostSlice scratch = {cells, size};
        change_NothingOrProblem planned =
            change_plan(owed, tubes, scratch, (change_MutableU16Slice){drops, 2});
        CHECK(change_can_pay(owed, tubes, scratch).ok == (planned.kind == change_NothingOrProblem_ok));
      }
    }
  }
}

// What the firmware passes to change_what_to_take.
typedef struct {
  uint32_t credit;
  change_TubeSlice tubes;
  change_U32Slice prices;
  change_KindSlice kinds;
  change_MutableCostSlice scratch;
  change_MutableBoolSlice takes, assured;
} Question;

static change_NothingOrProblem ask(Question q) {
  return change_what_to_take(q.credit, q.tubes, q.prices, q.kinds, q.scratch, q.takes, q.assured);
}

static bool ask_stops(Question question) {
  if (setjmp(stopped_at)) return true;
  ask(question);
  return false;
}

// Fills the answers with junk, and checks that the call fails and leaves every byte of them 0.
static void check_fails(Question question, change_Problem problem) {
  memset(question.takes.data, 0xA5, question.takes.size);
  memset(question.assured.data, 0xA5, question.assured.size);
  change_NothingOrProblem asked = ask(question);
  CHECK(asked.kind == change_NothingOrProblem_failed && asked.failed == problem);

  static const char zeros[8];
  CHECK(memcmp(question.takes.data, zeros, question.takes.size) == 0);
  CHECK(memcmp(question.assured.data, zeros, question.assured.size) == 0);
}

static void refuses_everything_if_asked_wrongly(void) {
  change_Tube tubes[] = {{.value = 10, .count = 40}, {.value = 25, .count = 40}};
  change_Kind kinds[] = {{.value = 10, .tube = {.is_some = true, .value = 0}}, {.value = 100}};
  uint32_t prices[] = {125, 135};
  change_Cost cells[61];
  bool takes[3], assured[3];
  const Question right = {0, {tubes, 2}, {prices, 2}, {kinds, 2}, {cells, 61}, {takes, 2}, {assured, 2}};
  CHECK(ask(right).kind == change_NothingOrProblem_ok && takes[0] && takes[1]);

  Question wrong = right;
  wrong.scratch.size--;
  check_fails(wrong, change_Problem_scratch_too_small);

  wrong = right;
  wrong.assured.size++;
  check_fails(wrong, change_Problem_wrong_answers_size);

  change_on_stop = escape;
  wrong = right;
  wrong.assured.data = &takes[1];
  CHECK(ask_stops(wrong));
  change_on_stop = NULL;

  kinds[0].tube.value = 1;
  check_fails(right, change_Problem_wrong_kind_tube);
  kinds[0].tube.value = UINT32_MAX;
  check_fails(right, change_Problem_wrong_kind_tube);
  kinds[0] = (change_Kind){0};
  check_fails(right, change_Problem_wrong_kind_value);

  CHECK(ask((Question){.scratch = {cells, 1}}).kind == change_NothingOrProblem_ok);
}

// The credit is a whole tube of nickels, so one more can be paid back only if it counts as stock.
static bool takes_one_more_nickel(uint16_t count) {
  static change_Cost cells[3 * UINT16_MAX];
  change_Tube tube = {.value = 5, .count = count};
  change_Kind nickel = {.value = 5, .tube = {.is_some = true, .value = 0}};
  uint32_t price = 5 * (count + 1);
  bool takes, assured;
  Question question = {
    5 * count, {&tube, 1}, {&price, 1}, {&nickel, 1}, {cells, 3 * UINT16_MAX}, {&takes, 1}, {&assured, 1},
  };
  CHECK(ask(question).kind == change_NothingOrProblem_ok);
  return takes;
}

int main(void) {
  refuses_wrong_buffers();
  stops_if_buffers_overlap();
  says_yes_only_if_a_plan_follows();
  turns_down_a_sale_without_enough_scratch();
  refuses_everything_if_asked_wrongly();
  CHECK(takes_one_more_nickel(UINT16_MAX - 1) && !takes_one_more_nickel(UINT16_MAX));

  change_Tube usual[] = {
    {.value = 5, .count = 80, .reserve = 5},
    {.value = 10, .count = 80, .reserve = 5},
    {.value = 25, .count = 80, .reserve = 5},
    {.value = 100, .count = 80, .reserve = 5},
  };
  pay("$19.95 from 4 tubes of 80", 1995, usual, 4);

  static const uint32_t euros[] = {1, 2, 5, 10, 20, 50, 100, 200};
  change_Tube many[MAX_TUBES];
  for (int i = 0; i < MAX_TUBES; i++) {
    many[i] = (change_Tube){.value = euros[i / 2], .count = 255, .reserve = 10};
  }
  pay("99.99 euros from 16 tubes of 255", 9999, many, MAX_TUBES);

  // 65,535 coins of 65,537 make the largest amount.
  change_Tube largest = {.value = 65537, .count = UINT16_MAX, .reserve = UINT16_MAX};
  pay("The largest amount from the fullest tube", UINT32_MAX, &largest, 1);
}
