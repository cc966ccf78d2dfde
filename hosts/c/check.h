// Ends a test program if a condition is false.
#include <stdio.h>
#include <stdlib.h>

#define CHECK(condition) \
  ((condition) ? (void)0 : (printf("FAILED at %s:%d: %s\n", __FILE__, __LINE__, #condition), exit(1)))
