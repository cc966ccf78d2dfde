// Calls the library wrongly: with buffers that are the wrong size or overlap, and with wrong kinds.
#include <setjmp.h>
#include <string.h>
#include "change.h"
#include "check.h"
#include "machine.h"

static void refuses_wrong_buffers(void) {
  change_TubeSlice tubes = {(change_Tube[]){{.value = 5, .count = 9}}, 1};
  change_Cost cells[3];
  uint16_t drop = 7;

  change_NothingOrProblem planned =
      change_plan(15, tubes, (change_MutableCostSlice){cells, 3}, (change_MutableU16Slice){&drop, 1});
  CHECK(planned.kind == change_NothingOrProblem_failed);
  CHECK(planned.failed == change_Problem_scratch_too_small && drop == 0);

  planned =
      change_plan(10, tubes, (change_MutableCostSlice){cells, 3}, (change_MutableU16Slice){NULL, 0});
  CHECK(planned.kind == change_NothingOrProblem_failed);
  CHECK(planned.failed == change_Problem_wrong_drops_size);

  change_BoolOrProblem answer = change_can_pay(0, tubes, (change_MutableCostSlice){NULL, 0});
  CHECK(answer.kind == change_BoolOrProblem_failed);
  CHECK(answer.failed == change_Problem_scratch_too_small);
}

static jmp_buf stopped_at;

// The library calls this just before it traps.
static void escape(const char *reason) {
  (void)reason;
  longjmp(stopped_at, 1);
}

static bool can_pay_stops(change_TubeSlice tubes, change_MutableCostSlice scratch) {
  if (setjmp(stopped_at)) return true;
  change_can_pay(5, tubes, scratch);
  return false;
}

static bool plan_stops(change_TubeSlice tubes, change_MutableCostSlice scratch, uint16_t *drop) {
  if (setjmp(stopped_at)) return true;
  change_plan(5, tubes, scratch, (change_MutableU16Slice){drop, 1});
  return false;
}

static bool limited_plan_stops(change_TubeSlice tubes, change_MutableCostSlice scratch, uint16_t *drop) {
  if (setjmp(stopped_at)) return true;
  change_plan_with_limit(5, tubes, 1, scratch, (change_MutableU16Slice){drop, 1});
  return false;
}

static void stops_if_buffers_overlap(void) {
  struct { change_Cost cells[2]; change_Tube tube; uint16_t drop; } memory = {.tube = {.value = 5, .count = 9}};
  change_TubeSlice tubes = {&memory.tube, 1};
  change_MutableCostSlice scratch = {memory.cells, 2}, too_long = {memory.cells, 3};
  uint16_t apart;

  change_on_stop = escape;
  CHECK(can_pay_stops(tubes, too_long));
  CHECK(plan_stops(tubes, too_long, &apart));
  CHECK(plan_stops(tubes, scratch, &memory.tube.count));
  CHECK(plan_stops(tubes, scratch, (uint16_t *)&memory.cells[1]));
  CHECK(limited_plan_stops(tubes, scratch, &memory.tube.count));

  // Buffers that only touch are fine.
  CHECK(!can_pay_stops(tubes, scratch) && !plan_stops(tubes, scratch, &memory.drop));
  CHECK(!limited_plan_stops(tubes, scratch, &memory.drop));
  CHECK(memory.drop == 1 && memory.tube.count == 9);
  change_on_stop = NULL;
}

// The sample machine's scratch is sized for multiples of 5 cents, so it's too small for pennies.
static void turns_down_a_sale_without_enough_scratch(void) {
  Machine empty = {.tubes = {{.value = 1}, {.value = 10}, {.value = 25}, {.value = 100}}};
  CHECK(!machine_can_pay(&empty, 500));
}

// Firmware that reads `.ok` and overlooks `.kind` mustn't be promised change that it won't get.
static void says_yes_only_if_a_plan_follows(void) {
  change_Cost cells[40];
  uint16_t drops[2];
  for (uint32_t value = 0; value <= 10; value++) {
    change_TubeSlice tubes = {(change_Tube[]){{.value = value, .count = 3}, {.value = 10, .count = 2}}, 2};
    // A negative amount, from a sale without enough credit, arrives as a huge one.
    for (int owed = -10; owed <= 60; owed++) {
      for (size_t size = 0; size <= 40; size++) {
        change_MutableCostSlice scratch = {cells, size};
        change_NothingOrProblem planned =
            change_plan(owed, tubes, scratch, (change_MutableU16Slice){drops, 2});
        CHECK(change_can_pay(owed, tubes, scratch).ok == (planned.kind == change_NothingOrProblem_ok));
      }
    }
  }
}

// What the firmware passes to change_what_to_take.
typedef struct {
  uint32_t credit;
  change_TubeSlice tubes;
  change_U32Slice prices;
  change_KindSlice kinds;
  change_MutableCostSlice scratch;
  change_MutableBoolSlice takes, assured;
} Question;

static change_NothingOrProblem ask(Question q) {
  return change_what_to_take(q.credit, q.tubes, q.prices, q.kinds, q.scratch, q.takes, q.assured);
}

static bool ask_stops(Question question) {
  if (setjmp(stopped_at)) return true;
  ask(question);
  return false;
}

// Fills the answers with junk, and checks that the call fails and leaves every byte of them 0.
static void check_fails(Question question, change_Problem problem) {
  memset(question.takes.data, 0xA5, question.takes.size);
  memset(question.assured.data, 0xA5, question.assured.size);
  change_NothingOrProblem asked = ask(question);
  CHECK(asked.kind == change_NothingOrProblem_failed && asked.failed == problem);

  static const char zeros[8];
  CHECK(memcmp(question.takes.data, zeros, question.takes.size) == 0);
  CHECK(memcmp(question.assured.data, zeros, question.assured.size) == 0);
}

static void refuses_everything_if_asked_wrongly(void) {
  change_Tube tubes[] = {{.value = 10, .count = 40}, {.value = 25, .count = 40}};
  change_Kind kinds[] = {{.value = 10, .tube = {.is_some = true, .value = 0}}, {.value = 100}};
  uint32_t prices[] = {125, 135};
  change_Cost cells[61];
  bool takes[3], assured[3];
  const Question right = {0, {tubes, 2}, {prices, 2}, {kinds, 2}, {cells, 61}, {takes, 2}, {assured, 2}};
  CHECK(ask(right).kind == change_NothingOrProblem_ok && takes[0] && takes[1]);

  Question wrong = right;
  wrong.scratch.size--;
  check_fails(wrong, change_Problem_scratch_too_small);

  wrong = right;
  wrong.assured.size++;
  check_fails(wrong, change_Problem_wrong_answers_size);

  change_on_stop = escape;
  wrong = right;
  wrong.assured.data = &takes[1];
  CHECK(ask_stops(wrong));
  change_on_stop = NULL;

  kinds[0].tube.value = 1;
  check_fails(right, change_Problem_wrong_kind_tube);
  kinds[0].tube.value = UINT32_MAX;
  check_fails(right, change_Problem_wrong_kind_tube);
  kinds[0] = (change_Kind){0};
  check_fails(right, change_Problem_wrong_kind_value);

  CHECK(ask((Question){.scratch = {cells, 1}}).kind == change_NothingOrProblem_ok);
}

int main(void) {
  refuses_wrong_buffers();
  stops_if_buffers_overlap();
  says_yes_only_if_a_plan_follows();
  turns_down_a_sale_without_enough_scratch();
  refuses_everything_if_asked_wrongly();
}
