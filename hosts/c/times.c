// Times the calls for which README.md quotes a time.
#include <time.h>
#include "change.h"
#include "check.h"

int main(void) {
  static const uint32_t euros[] = {1, 2, 5, 10, 20, 50, 100, 200};
  static change_Cost cells[10000];
  change_Tube tubes[16];
  uint16_t drops[16];
  for (int i = 0; i < 16; i++) tubes[i] = (change_Tube){.value = euros[i % 8], .count = 255, .reserve = 5};

  clock_t start = clock();
  change_NothingOrProblem planned = change_plan(9999, (change_TubeSlice){tubes, 16},
      (change_MutableCostSlice){cells, 10000}, (change_MutableU16Slice){drops, 16});
  double ms = 1000.0 * (clock() - start) / CLOCKS_PER_SEC;
  printf("99.99 euros from 16 tubes of 255: %.2f ms\n", ms);
  CHECK(planned.kind == change_NothingOrProblem_ok && ms < 200);
}
