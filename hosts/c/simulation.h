// The customers and the jams that both simulations meet. Their expected figures depend on the order
// in which the random numbers are drawn.
#include "machine.h"
#include "random.h"

// A round lasts from one restocking to the next.
enum { CUSTOMERS_PER_ROUND = 150, ITEM_COUNT = 30, RESERVE = 4 };

// The items cost from 75 cents to $2.20.
static uint32_t price_of(size_t item) { return 75 + 5 * item; }

// A customer wants one item, and pays for all of it with one sort of money.
typedef enum { PAYS_IN_FIVES, PAYS_IN_ONES, PAYS_IN_COINS } Habit;
typedef struct { size_t item; Habit habit; } Customer;

static Customer next_customer(void) {
  // Of every twenty customers, this many have each habit.
  enum { WITH_FIVES = 1, WITH_ONES = 11, WITH_COINS = 8 };

  size_t item = random_below(ITEM_COUNT);
  uint32_t drawn = random_below(WITH_FIVES + WITH_ONES + WITH_COINS);
  if (drawn < WITH_FIVES) return (Customer){item, PAYS_IN_FIVES};
  if (drawn < WITH_FIVES + WITH_ONES) return (Customer){item, PAYS_IN_ONES};
  return (Customer){item, PAYS_IN_COINS};
}

// Returns the kind of money that the customer inserts next. Two coins in three are quarters.
static int next_piece(Customer customer) {
  static const int pocket[] = {NICKELS, DIMES, QUARTERS, QUARTERS, QUARTERS, QUARTERS};
  if (customer.habit == PAYS_IN_FIVES) return FIVE_DOLLAR_NOTES;
  if (customer.habit == PAYS_IN_ONES) return ONE_DOLLAR_NOTES;
  return pocket[random_below(sizeof pocket / sizeof *pocket)];
}

// Sets each motor to jam at random within its next 400 tries, or rarely not at all.
static void schedule_jams(Machine *machine) {
  for (int i = 0; i < TUBE_COUNT; i++) machine->jams_on_try[i] = random_below(400);
}
