// Times the library. `times deadline` checks that change_what_to_take meets its 10 ms, and is quick.
// `times quotes` checks every time that README.md quotes, with the tubes in several orders.
#include <string.h>
#include <time.h>
#include "change.h"
#include "check.h"
#include "random.h"

enum { MAX_TUBES = 16, PRICE_COUNT = 60, SCRATCH_SIZE = 50001 };
static change_Cost cells[SCRATCH_SIZE];
static const change_MutableCostSlice scratch = {cells, SCRATCH_SIZE};

// Any later number is a shuffle.
enum { RISING, FALLING, RISING_TWICE, LARGEST_THEN_RISING, SET_ORDERS };

// The tubes of a machine, in rising order, and how many shuffles there's time for.
typedef struct { size_t size; uint16_t count; int shuffles; uint32_t values[MAX_TUBES]; } Stock;

static const Stock four = {4, 80, 100, {5, 10, 25, 100}};
static const Stock six = {6, 100, 100, {5, 10, 25, 50, 100, 200}};
static const Stock nickels = {6, 100, 0, {5, 5, 5, 5, 5, 5}};
static const Stock euros = {16, 255, 6, {1, 1, 2, 2, 5, 5, 10, 10, 20, 20, 50, 50, 100, 100, 200, 200}};
static const Stock fullest = {4, UINT16_MAX, 2, {1, 5, 10, 25}};

static void arrange(const Stock *stock, int order, change_Tube *tubes) {
  size_t size = stock->size;
  for (size_t i = 0; i < size; i++) {
    size_t from = order == FALLING ? size - 1 - i
        : order == RISING_TWICE ? 2 * i % size + 2 * i / size
        : order == LARGEST_THEN_RISING ? (i + size - 1) % size
        : i;
    size_t to = order < SET_ORDERS ? i : random_below(i + 1);
    tubes[i] = tubes[to];
    tubes[to] = (change_Tube){.value = stock->values[from], .count = stock->count, .reserve = 5};
  }
}

typedef void Call(uint32_t amount, change_TubeSlice tubes);

static void plan(uint32_t owed, change_TubeSlice tubes) {
  change_MutableU16Slice drops = {(uint16_t[MAX_TUBES]){0}, tubes.size};
  CHECK(change_plan(owed, tubes, scratch, drops).kind == change_NothingOrProblem_ok);
}

// With all but the smallest coins in reserve, a plan comes near a fistful.
static void plan_a_heap(uint32_t owed, change_TubeSlice tubes, uint16_t limit) {
  change_Tube reserved[MAX_TUBES];
  for (size_t i = 0; i < tubes.size; i++) {
    reserved[i] = tubes.data[i];
    if (reserved[i].value > 5) reserved[i].reserve = reserved[i].count;
  }
  change_MutableU16Slice drops = {(uint16_t[MAX_TUBES]){0}, tubes.size};
  change_NothingOrProblem planned =
      change_plan_with_limit(owed, (change_TubeSlice){reserved, tubes.size}, limit, scratch, drops);
  CHECK(planned.kind == change_NothingOrProblem_ok);
}

static void near_a_fistful(uint32_t owed, change_TubeSlice tubes) { plan_a_heap(owed, tubes, 0); }
static void over_the_limit_too(uint32_t owed, change_TubeSlice tubes) { plan_a_heap(owed, tubes, 1); }

// Asks what to take, of the tubes' coins and two notes, with prices that go down by `unit`, which
// divides every value. The scratch is just what README.md's formula gives.
static void ask(uint32_t credit, change_TubeSlice tubes, uint32_t highest, uint32_t unit, uint32_t note) {
  uint32_t prices[PRICE_COUNT];
  for (int i = 0; i < PRICE_COUNT; i++) prices[i] = highest - i * unit;
  change_Kind kinds[2 + MAX_TUBES] = {{.value = 500}, {.value = note}};
  for (size_t i = 0; i < tubes.size; i++) {
    kinds[2 + i] = (change_Kind){.value = tubes.data[i].value, .tube = {.is_some = true, .value = i}};
  }

  change_U32Slice price_list = {prices, PRICE_COUNT};
  change_KindSlice kind_list = {kinds, 2 + tubes.size};
  uint32_t size = (2 * highest + note) / unit;
  CHECK(change_intake_scratch_size(price_list, kind_list, tubes) == size && size <= SCRATCH_SIZE);

  bool takes[2 + MAX_TUBES], assured[PRICE_COUNT];
  change_NothingOrProblem asked = change_what_to_take(
      credit, tubes, price_list, kind_list, (change_MutableCostSlice){cells, size},
      (change_MutableBoolSlice){takes, kind_list.size}, (change_MutableBoolSlice){assured, PRICE_COUNT});
  CHECK(asked.kind == change_NothingOrProblem_ok);
  CHECK(takes[1] && assured[0]);  // These are the largest note and the highest price.
}

static void ask_in_dollars(uint32_t credit, change_TubeSlice tubes) { ask(credit, tubes, 500, 5, 2000); }
static void ask_in_euros(uint32_t credit, change_TubeSlice tubes) { ask(credit, tubes, 9999, 1, 10000); }

// The best of several runs leaves out some noise. A call that takes seconds only runs once.
static double ms_for(Call *call, uint32_t amount, change_TubeSlice tubes, int runs) {
  double best = 0;
  for (int run = 0; run < runs && best < 2000; run++) {
    clock_t start = clock();
    call(amount, tubes);
    double ms = 1000.0 * (clock() - start) / CLOCKS_PER_SEC;
    if (run == 0 || ms < best) best = ms;
  }
  return best;
}

// This runs with the other tests, when the machine may be busy, so each call gets more runs.
static void check_deadline(const Stock *stock) {
  change_Tube tubes[MAX_TUBES] = {0};
  arrange(stock, RISING, tubes);
  for (uint32_t credit = 0; credit < 500; credit += 55) {
    CHECK(ms_for(ask_in_dollars, credit, (change_TubeSlice){tubes, stock->size}, 5) < 10);
  }
}

static int quotes_too_low;

static void measure(const char *title, Call *call, uint32_t amount, const Stock *stock, double quoted_ms) {
  double slowest = 0, fastest = 1e9;
  for (int order = 0; order < SET_ORDERS + stock->shuffles; order++) {
    change_Tube tubes[MAX_TUBES] = {0};
    arrange(stock, order, tubes);
    double ms = ms_for(call, amount, (change_TubeSlice){tubes, stock->size}, 3);
    if (ms > slowest) slowest = ms;
    if (ms < fastest) fastest = ms;
  }
  printf("%s: %.2f to %.2f ms, quoted as %g%s\n", title, fastest, slowest, quoted_ms,
         slowest > quoted_ms ? ", which is too low" : "");
  quotes_too_low += slowest > quoted_ms;
}

static void check_quotes(void) {
  measure("What to take up to $5, when idle", ask_in_dollars, 0, &six, 1.5);
  measure("  With $4.95 of credit", ask_in_dollars, 495, &six, 1.5);
  measure("  From 6 tubes of nickels", ask_in_dollars, 495, &nickels, 1.5);
  measure("What to take up to 99.99 euros, when idle", ask_in_euros, 0, &euros, 400);
  measure("  With 99.98 of credit", ask_in_euros, 9998, &euros, 400);

  measure("$19.95 from 4 tubes of 80", plan, 1995, &four, 1.5);
  measure("  Near a fistful", near_a_fistful, 1995, &four, 1.5);
  measure("  Over the limit too", over_the_limit_too, 1995, &four, 2);
  measure("99.99 euros from 16 tubes of 255", plan, 9999, &euros, 2000);
  measure("  Near a fistful", near_a_fistful, 9999, &euros, 4000);
  measure("  Over the limit too", over_the_limit_too, 9999, &euros, 5000);
  measure("$500 from 4 tubes of 65,535", plan, 50000, &fullest, 15000);
  measure("  Near a fistful", near_a_fistful, 50000, &fullest, 20000);
  measure("  Over the limit too", over_the_limit_too, 50000, &fullest, 25000);
  CHECK(quotes_too_low == 0);
}

int main(int argc, char **argv) {
  CHECK(argc == 2);
  if (strcmp(argv[1], "deadline") == 0) {
    check_deadline(&six);
    check_deadline(&nickels);
  } else {
    CHECK(strcmp(argv[1], "quotes") == 0);
    check_quotes();
  }
}
