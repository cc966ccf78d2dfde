# change

This is a library for vending machine firmware that's written in C. Given the amount owed and the coins
on hand, it plans exact change, and goes easy on the coins that are running low. It also says which
coins and notes the machine may take, so that it doesn't accept money that it can't pay back.

Your firmware keeps the sensors, the motors and the stock counts, and the library remembers nothing
between calls. It needs no heap, under 2 KB of stack, and nothing from the C library but `memset`. It's
written in Stet, and builds for 64-bit x86 and Arm processors.

## Planning change
To plan a payout, you pass the amount owed and three arrays:

- The **tubes** describe the coins on hand. Each has a coin's value, a count and a **reserve**, which is
  how many coins the operator wants left in it. Reserves are used only if every payout needs one.
  Tubes may come in any order, and several may hold the same coin. A value of 0 is a slot with no tube.
- The **scratch** is working memory that you lend to the call, since the library has none of its own.
  Its contents don't matter before or afterward. [Sizing the scratch](#sizing-the-scratch) says how much
  you need.
- The **drops** receive the plan, which is how many coins to drop from each tube.

Amounts and values are 32-bit, in any one unit, such as cents. Counts and reserves are 16-bit.

This program plans 30 cents from a machine that has plenty of quarters and no nickels. Save it as vend.c
in this folder:
```c
#include <stdio.h>
#include "change.h"

int main(void) {
  change_Tube tubes[3] = {
    {.value = 5, .count = 0, .reserve = 4},
    {.value = 10, .count = 20, .reserve = 4},
    {.value = 25, .count = 80, .reserve = 4},
  };
  static change_Cost scratch[500 / 5 + 1];  // Enough for $5, in coins that are multiples of 5 cents.
  uint16_t drops[3];

  change_NothingOrProblem planned = change_plan(30, (change_TubeSlice){tubes, 3},
      (change_MutableCostSlice){scratch, 500 / 5 + 1}, (change_MutableU16Slice){drops, 3});
  if (planned.kind == change_NothingOrProblem_failed) return 1;  // planned.failed says why.
  printf("%d nickels, %d dimes, %d quarters\n", drops[0], drops[1], drops[2]);
}
```
Then build the library and the program, and run it:
```sh
stet release change.stet --lib c --freestanding -o dist/c
cc -O2 -iquote dist/c vend.c dist/c/change_rt.c dist/c/libchange.a -o dist/vend
dist/vend   # 0 nickels, 3 dimes, 0 quarters
```

There are three calls for paying:

| Call | What it does |
|-|-|
| `change_can_pay(owed, tubes, scratch)` | It says before a sale whether exact change is possible, even if only from a reserve. The answer is in `.ok`. If `scratch` is too small, `.kind` is `change_BoolOrProblem_failed`, and `.ok` is false. |
| `change_plan(owed, tubes, scratch, drops)` | It fills in `drops`, which needs one entry for each tube. It can fail with `no_exact_change`, `scratch_too_small` or `wrong_drops_size`. |
| `change_plan_with_limit(owed, tubes, limit, scratch, drops)` | It does the same, but looks for a [smaller handful](#the-handful-limit) if the plan has more than `limit` coins. A limit of 0 is no limit. It needs the same scratch, and fails in the same ways. |

**After a jam,** update the counts, set that tube's `is_jammed`, and plan what's still owed. The sample
machine, [hosts/c/machine.c](hosts/c/machine.c), does that with simulated motors, and is the place to
start your own firmware from. `sh test/hosts.sh` builds it and runs the C tests, and then `dist/demo`
shows a few sales.

**The buffers of one call mustn't overlap.** Calls that run at the same time each need their own
scratch, and their own arrays for the answers.

## How it chooses
Of all the exact payouts, it picks one that takes the fewest coins out of reserves, which is none if
it can. Among those, it picks one with the fewest points. Each coin scores by how many coins its
tube has above its reserve, just before it drops:

| Coins above the reserve | Points | What follows |
|-|-|-|
| More than 10 | 2 | Well stocked tubes pay with the fewest coins. |
| 4 to 10 | 5 | A dime gives way to two nickels. |
| 3 or fewer | 9 | A dollar gives way to four quarters, but a quarter doesn't to five nickels. |

There's one exception. If that payout uses a reserve anyway, and is a fistful of more than 4.5 times
the fewest coins that would do, it goes by points first, and by reserve coins only to settle a tie.
That's never such a fistful, and a dime in reserve still gives way to two nickels.

## Taking money
A **piece** is one coin or note, and the **credit** is what the customer has inserted so far. A **kind**
describes a sort of piece that the machine might take, by its value and where it would drop just now:

    change_Kind quarter = {.value = 25, .tube = {.is_some = true, .value = 2}};  // Into tubes[2].
    change_Kind note = {.value = 500};                                           // Into the cash box.

Call `change_what_to_take(credit, tubes, prices, kinds, scratch, takes, assured)` when idle and after
each piece, as `machine_refresh` does in the sample machine. The tubes' counts include any coins of the
credit. The call fills in one entry of `takes` for each kind, and one of `assured` for each price. Switch
the slots by `takes`, and light "exact change only" by `assured`. It can fail with `wrong_answers_size`,
`wrong_kind_value`, `wrong_kind_tube` or `scratch_too_small`, and then every answer is false.

**A piece is taken** exactly when all of these hold, counting it into the credit and into its tube. A
tube that's jammed or holds 65,535 acts as the cash box.
1. The credit before it is below the highest price, and the new credit fits in 32 bits.
2. The new credit could be paid back exactly. The coin return is `change_plan` of the credit.
3. If the new credit reaches the highest price, some price could be sold with exact change.

**A price is assured** if the tubes as they are now could pay its change, however the customer covers
it with the kinds that are taken. One that isn't covered yet needs some kind to be taken. That speaks
of change alone, so a later piece may still be refused.

Reserves have no say in either answer.

## Sizing the scratch
An entry of scratch is a `change_Cost`, which takes 16 bytes. You can size the array once, for every
kind of coin and note that may be fitted.

**For paying,** ask `change_scratch_size(owed, tubes)` about the most change that you give. It returns
`owed / unit + 1` entries, where `unit` is the greatest common divisor of the coins' values.

**For taking money,** ask `change_intake_scratch_size(prices, kinds, tubes)`. Its answer also covers any
change or refund that follows. If the highest price is above 0, and it and every value are multiples of
`unit`, then `(2 * highest price + largest kind) / unit` entries are enough. That's 600 for prices up to
$5 and notes up to $20, in multiples of 5 cents. A credit that didn't come from taking pieces as told
also needs `change_scratch_size(credit, tubes)` entries, if that's more.

## For operators
### What to expect
In [a simulation](hosts/c/trading.c) of 75,000 customers, the library emptied a tube 43 times and lost
43 sales, at 2.40 coins a sale. Paying with the largest coins that work emptied one 1,662 times and lost
64 sales, at 2.28 coins. But fewer empty tubes don't always mean more sales. Loaded with 40 each of
nickels, dimes and quarters, and no dollars, it lost 398 sales where the largest coins lost 257.

In [another](hosts/c/customers.c) of 15,000 customers, with 40 each of nickels, dimes and quarters,
taking every piece left 90 with neither their item nor a full refund. Asking what to take left none, and
made 14,876 sales in place of 14,857. A jam can still leave someone short.

### Reserves
**Reserves on large coins can cost sales.** To keep a quarter or a dollar in reserve, the machine pays
out nickels and dimes, and later customers can't get change without those.

**The coin return can empty the tubes, and reserves don't prevent it.** Refunds come first, and a note
is paid back in coins, so anyone can change notes without buying. With 40 each of nickels, dimes and
quarters, and reserves of 4, inserting a $1 note and pressing the coin return sixteen times leaves every
tube empty.

### The handful limit
To spare a low tube, the machine sometimes pays a heap of small coins. The handful limit says how many
coins is too many, from 1 to 65,535. In the sample machine it's `handful_limit`, which covers both
change and the coin return. It starts at 0, which is off.

- **A payout that's within your limit doesn't change.**
- **One that's over it gives way to the fewest coins,** even if that empties a low tube. With 40 dimes
  and 4 quarters, $1 is ten dimes, but with a limit of 9 it's four quarters. Of equally small payouts,
  the one with the fewest points wins, and then the one with the fewest reserve coins. If none is
  smaller, nothing changes.
- **Your reserves come first.** If any payout can leave them all alone, the machine pays the smallest
  that does. So if those quarters are all in reserve, it's still ten dimes, and you'd have to lower the
  reserve. If some reserve has to be used anyway, the smallest payout may take more reserve coins.
- **It isn't a cap.** A payout that's still over the limit is paid all the same, so the limit has no
  say in whether a sale or a refund goes ahead, or in which money is taken.
- **It's for one plan.** After a jam, the remainder has the whole limit again.

Spending low tubes changes what's left for later customers. In the first simulation, a limit of 12 cut
the payouts of more than 12 coins from 1,031 to 727, but emptied a tube 54 times in place of 43, and
lost 45 sales in place of 43. With no dollar coins it hardly helped (3,439 to 3,436), since change for
a $5 note is then many coins however it's paid.

### Jams and unpaid money
The library plans exact amounts only, and the sample machine refuses a sale whose change can't be paid
exactly. But a jam can leave change or a coin return that can't be finished. Then the sample machine:

- **Pays as much as its working tubes can** without overpaying, even from reserves. If 75 cents is owed
  and only dimes are left, that's seven dimes. The amount is planned like any other, with the whole
  handful limit. After a further jam, it's worked out again from everything that's still owed.
- **Adds the rest to `unpaid_total`,** which starts at 0 and is there for you to read. The payout
  reports it too, as `unpaid`. That money buys nothing, and is never paid to a later customer.
- **Clears the credit,** and sets the slots and lights for the next customer.

## How long a call takes
A plan's time grows with the amount, with the coins in a tube, and with the square of the number of
tubes. Their order can change it sixfold, and rising order is among the fastest. A plan searches again
if it uses a reserve and comes near a fistful, and once more if it's over the handful limit.

| Plan | With reserves of 5 | With all coins over 5 cents in reserve | And a handful limit of 1 |
|-|-|-|-|
| $19.95 from four tubes of 80 | 1.5 ms | 1.5 ms | 2 ms |
| €99.99 from sixteen tubes of 255 | 2 s | 4 s | 5 s |
| $500 from four tubes of 65,535, pennies included | 15 s | 20 s | 25 s |

The time to ask what to take also grows with the amounts and the coins, and with the number of prices.

| Asking what to take | Time |
|-|-|
| Sixty prices up to $5, eight kinds up to $20 and six tubes of 100 | 1.5 ms |
| Sixty prices up to €99.99, a €100 note and sixteen tubes of 255 | 0.4 s |

Each time here is the slowest of several orders on an x86 Xeon, rounded up for noise. `sh slow/times.sh`
measures them on your processor, which takes minutes.

## What's proved
Stet's compiler proves these rules for every input, each time that it makes a release.

**`change_plan`** keeps these for any amount and tubes, given `change_scratch_size` entries of `scratch`
or more, and one entry of `drops` for each tube:
- A plan adds up to exactly what's owed. It takes no more coins than a tube holds, and none from a
  jammed tube.
- If any combination of the coins works, there's a plan.
- A plan leaves every reserve alone if any payout could.
- A plan never takes a reserve coin while leaving a working tube of the same coin above its reserve.
- A plan has at most 4.5 times the coins of the smallest payout. If it leaves every reserve alone,
  it's only compared with payouts that do too.
- A low tube is spared if well stocked tubes can stand in for it with at most one more coin in all.
  A tube is low if the payout leaves it less than ten above its reserve, and otherwise well stocked.
- A plan is a best payout by the rule under "How it chooses". It takes more reserve coins than it
  has to only by that rule's exception.
- `change_can_pay` says yes exactly when `change_plan` would succeed.

With other sizes the call fails and says which was wrong. A plan that fails leaves `drops` all zeros.

**`change_plan_with_limit`** keeps these for any limit:
- It fails exactly when `change_plan` does, for the same cause, and leaves `drops` all zeros. Otherwise
  it pays exactly, from coins that are there, and leaves every reserve alone if any payout could.
- If the limit is 0, or `change_plan`'s plan is within it, it gives that very plan.
- Otherwise it gives a payout with the fewest coins, even from low tubes. If any payout can leave every
  reserve alone, it chooses only among those that do.
- It changes the plan only for one with fewer coins. Of the smallest, it then takes one with the
  fewest points, and of those one with the fewest reserve coins.
- It never takes a reserve coin while leaving a working tube of the same coin above its reserve.

**`change_what_to_take`** keeps these for any credit, tubes, prices and kinds:
- Each answer is exactly what "Taking money" says, so money is refused for no other reason.
- If a piece is taken, and drops where its kind said, `change_plan` can pay back the whole credit.
- If a price was assured, and the customer covers it with the kinds then taken and stops there,
  `change_plan` can pay the change. The tubes mustn't have lost any coins meanwhile. It doesn't
  promise that each of those pieces will still be taken when its turn comes.
- It fails only if there's room for the wrong number of answers, a kind is wrong, or `scratch` is
  shorter than `change_intake_scratch_size` or than `change_scratch_size` of the credit. Then it always
  fails, says which, and leaves every answer false.

**Scratch can be sized once:**
- `change_scratch_size` gives exactly `owed / unit + 1`, which is enough for any smaller amount too.
- `change_intake_scratch_size` is within the formula under "Sizing the scratch". It's enough at every
  credit that taking pieces as told can lead to, and for paying any part of that credit.
- Both stay enough however the counts, reserves, jams and routes change, and if tubes or kinds are
  taken out. A new kind of coin or note, or other prices, may need more.

**Every call returns,** without a panic or an allocation.

**The proofs have limits:**
- They're about the tubes that a call is given, and don't cover a jam that comes later. That can leave
  a customer short, even of a refund or of assured change. And since a limit may pick other tubes, a jam
  can then leave someone short, or with more coins, who wouldn't have been without the limit.
- They're about the Stet code, and trust the compiler and its generated C. They don't limit a call's
  time.
- C has to pass true sizes, and the library can't know if the counts are wrong. Every call checks that
  the buffers it writes overlap no others, and traps if they do.

## What's only tested
- Which of two equally good payouts is picked, with or without a limit, is tested against a model that
  tries every payout. If the two differ in size, that choice can also decide whether the exception or
  the limit applies.
- Only the simulation shows whether the points are a good policy.
- None of the C is proved. Tests cover the sample machine's slots, coin return and handful limit, the
  recovery from a jam, the check for overlap, the example above, and that `.ok` is false when
  `change_can_pay` fails.
- Random customers and jams ([hosts/c/jams.c](hosts/c/jams.c)) test that the sample machine pays all
  that it can, and that every cent ends as an item, as coins or in the unpaid total.
- [test/bare.sh](test/bare.sh) checks that a release links with nothing but `memset`, and that its stack
  bound and an optimized caller's frame come to under 2 KB. For Arm, only the archive's list of needs
  and its stack bound are checked, and nothing is linked or run.
- Every run of the C tests checks that `change_what_to_take` answers for those sixty prices up to $5 in
  under 10 ms. The times in the tables are checked only by [slow/times.sh](slow/times.sh), which is run
  by hand.

## Changing the library
Start with [change.stet](change.stet), which has the six calls and their claims, and
[NOTES.md](NOTES.md), which has the rules that must always hold. search.stet finds payouts, cost.stet
ranks them, and intake.stet decides what to take. The claims' terms are defined in rules.stet and
intake_rules.stet, and their lemmas are in lowest.stet and the files that end in `_proof.stet`.

To check a change, run `stet prove --thorough`, and then `stet test --thorough --scripts`.
