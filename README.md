# change

A library for vending machine firmware in C. It plans exact change from the coins on hand, and goes
easy on the tubes that are running low. It also says which coins and notes the machine may take. It
keeps no state, and needs no heap, under 2 KB of stack, and nothing from the C library but `memset`.
It builds for 64-bit x86 and Arm processors.

## Using it
Put this in vend.c:
```c
#include <stdio.h>
#include "change.h"

int main(void) {
  change_Tube tubes[3] = {
    {.value = 5, .count = 0, .reserve = 4},
    {.value = 10, .count = 20, .reserve = 4},
    {.value = 25, .count = 80, .reserve = 4},
  };
  static change_Cost scratch[500 / 5 + 1];  // Enough for $5, in coins that are multiples of 5 cents.
  uint16_t drops[3];

  change_NothingOrProblem planned = change_plan(30, (change_TubeSlice){tubes, 3},
      (change_MutableCostSlice){scratch, 500 / 5 + 1}, (change_MutableU16Slice){drops, 3});
  if (planned.kind == change_NothingOrProblem_failed) return 1;  // planned.failed says why.
  printf("%d nickels, %d dimes, %d quarters\n", drops[0], drops[1], drops[2]);
}
```
```sh
stet release change.stet --lib c --freestanding -o dist/c
cc -O2 -iquote dist/c vend.c dist/c/change_rt.c dist/c/libchange.a -o dist/vend
dist/vend   # 0 nickels, 3 dimes, 0 quarters
```

| Call | What it does |
|-|-|
| `change_can_pay(owed, tubes, scratch)` | Says before a sale whether exact change is possible. The answer is in `.ok`. If `scratch` is too small, `.kind` is `change_BoolOrProblem_failed`, and `.ok` is false. |
| `change_plan(owed, tubes, scratch, drops)` | Fills in how many coins to drop from each tube. It fails with `no_exact_change`, `scratch_too_small` or `wrong_drops_size`. |
| `change_plan_with_limit(owed, tubes, limit, scratch, drops)` | The same, but looks for a smaller handful if the plan has more than `limit` coins. 0 is no limit. It needs the same scratch, and fails in the same ways. |
| `change_scratch_size(owed, tubes)` | Says how many 16-byte entries `scratch` needs: `owed / unit + 1`, where `unit` is the greatest common divisor of the coins' values. Ask once, for the most change that you give, with every kind of coin that may be fitted. |
| `change_what_to_take(credit, tubes, prices, kinds, scratch, takes, assured)` | Fills in whether to take each kind of money, and whether change is assured for each price. It fails with `wrong_answers_size`, `wrong_kind_value`, `wrong_kind_tube` or `scratch_too_small`, and then every answer is false. |
| `change_intake_scratch_size(prices, kinds, tubes)` | Says how many entries `scratch` needs for that call, and for paying any change or refund that follows. Ask once, with every kind and tube that may be fitted. |

**After a jam,** update the counts, set that tube's `is_jammed`, and plan what's still owed.
[hosts/c/machine.c](hosts/c/machine.c) does that with simulated motors, and is the place to start
from. `sh test/hosts.sh` builds it and runs the C tests, and then `dist/demo` shows a few sales.

The buffers of one call mustn't overlap, and calls that run at the same time each need their own
`scratch`, `drops`, `takes` and `assured`.

## Taking money
Call `change_what_to_take` when idle and after each coin or note, as `machine_refresh` does in
machine.c. Switch the slots by `takes`, and light "exact change only" by `assured`. The tubes' counts
include any coins of the credit. Each kind says where it would drop just now:

    change_Kind quarter = {.value = 25, .tube = {.is_some = true, .value = 2}};  // Into tubes[2].
    change_Kind note = {.value = 500};                                           // Into the cash box.

**A piece is taken** exactly when all of these hold, counting it into the credit and into its tube. A
tube that's jammed or holds 65,535 acts as the cash box.
1. The credit before it is below the highest price, and the new credit fits in 32 bits.
2. The new credit could be paid back exactly. The coin return is `change_plan` of the credit.
3. If the new credit reaches the highest price, some price could be sold with exact change.

**A price is assured** if the tubes as they are now could pay its change, however the customer covers
it with the kinds that are taken. One that isn't covered yet needs some kind to be taken. That speaks
of change alone, so a later piece may still be refused.

**Scratch.** If the highest price is above 0, and it and every value are multiples of `unit`, then
`(2 * highest price + largest kind) / unit` entries are enough. That's 600 for prices up to $5 and
notes up to $20, in multiples of 5 cents. A credit that didn't come from taking pieces as told also
needs `change_scratch_size(credit, tubes)` entries, if that's more.

In [a simulation](hosts/c/customers.c) of 15,000 customers, with 40 each of nickels, dimes and
quarters, taking everything left 90 with neither their item nor a full refund. Asking first left none,
and made 14,876 sales in place of 14,857. A jam can still leave someone short.

Sixty prices up to $5, eight kinds up to $20 and six tubes of 100 take up to 1.5 ms. Sixty prices up
to €99.99, a €100 note and sixteen tubes of 255 take up to 0.4 s, measured as plans are below.
The time grows as a plan's does with the amount and the coins, and also with the number of prices.

## How it chooses
Of all the exact payouts, it picks one that takes the fewest coins out of reserves, which is none if
it can. Among those, it picks one with the fewest points. Each coin scores by how many coins its
tube has above its reserve, just before it drops:

| Coins above the reserve | Points | So |
|-|-|-|
| More than 10 | 2 | well stocked tubes pay with the fewest coins |
| 4 to 10 | 5 | a dime gives way to two nickels |
| 3 or fewer | 9 | a dollar gives way to four quarters, but a quarter doesn't to five nickels |

There's one exception. If that payout uses a reserve anyway, and is a fistful of more than 4.5 times
the fewest coins that would do, it goes by points first, and by reserve coins only to settle a tie.
That's never such a fistful, and a dime in reserve still gives way to two nickels.

In [a simulation](hosts/c/trading.c) of 75,000 customers, that emptied a tube 43 times and lost 43
sales, at 2.40 coins a sale. Paying with the largest coins that work emptied one 1,662 times and lost
64 sales, at 2.28 coins. But fewer empty tubes don't always mean more sales. Loaded with 40 each of
nickels, dimes and quarters, and no dollars, it lost 398 sales where the largest coins lost 257.

**For operators: reserves on large coins can cost sales.** To keep a quarter or a dollar in reserve,
the machine pays out nickels and dimes, and later customers can't get change without those.

**For operators: the coin return can empty the tubes, and reserves don't prevent it.** Refunds come
first, and a note is paid back in coins, so anyone can change notes without buying. With 40 each of
nickels, dimes and quarters, and reserves of 4, inserting a $1 note and pressing the coin return
sixteen times leaves every tube empty.

**Times.** A plan's time grows with the amount, with the coins in a tube, and with the square of the
number of tubes. Their order can change it sixfold, and rising order is among the fastest. A plan
searches again if it uses a reserve and comes near a fistful, and once more if it's over the handful
limit. Each time here is the slowest of several orders on an x86 Xeon, rounded up for noise.
`sh slow/times.sh` measures them on your processor.

| Plan | With reserves of 5 | With all coins over 5 cents in reserve | And a handful limit of 1 |
|-|-|-|-|
| $19.95 from four tubes of 80 | 1.5 ms | 1.5 ms | 2 ms |
| €99.99 from sixteen tubes of 255 | 2 s | 4 s | 5 s |
| $500 from four tubes of 65,535, pennies included | 15 s | 20 s | 25 s |

## For operators: smaller handfuls
To spare a low tube, the machine sometimes pays a heap of small coins. The handful limit says how many
coins is too many, from 1 to 65,535. In the sample machine it's `handful_limit`, which covers both
change and the coin return. It starts at 0, which is off.

- **A payout that's within your limit doesn't change.**
- **One that's over it gives way to the fewest coins,** even if that empties a low tube. With 40 dimes
  and 4 quarters, $1 is ten dimes, but with a limit of 9 it's four quarters. Of equally small payouts,
  the one with the fewest points wins, and then the one with the fewest reserve coins. If none is
  smaller, nothing changes.
- **Your reserves come first.** If any payout can leave them all alone, the machine pays the smallest
  that does. So if those quarters are all in reserve, it's still ten dimes, and you'd have to lower the
  reserve. If some reserve has to be used anyway, the smallest payout may take more reserve coins.
- **It isn't a cap.** A payout that's still over the limit is paid all the same, so the limit has no
  say in whether a sale or a refund goes ahead, or in which money is taken.
- **It's for one plan.** After a jam, the remainder has the whole limit again.

Spending low tubes changes what's left for later customers. In the simulation above, a limit of 12 cut
the payouts of more than 12 coins from 1,031 to 727, but emptied a tube 54 times in place of 43, and
lost 45 sales in place of 43. With no dollar coins it hardly helped (3,439 to 3,436), since change for
a $5 note is then many coins however it's paid.

A plan that's over the limit searches again, so it takes longer. See the times above.

## For operators: jams and unpaid money
The library plans exact amounts only, and the sample machine refuses a sale whose change can't be paid
exactly. But a jam can leave change or a coin return that can't be finished. Then the sample machine:

- **Pays as much as its working tubes can** without overpaying, even from reserves. If 75 cents is owed
  and only dimes are left, that's seven dimes. The amount is planned like any other, with the whole
  handful limit. After a further jam, it's worked out again from everything that's still owed.
- **Adds the rest to `unpaid_total`,** which starts at 0 and is there for you to read. The payout
  reports it too, as `unpaid`. That money buys nothing, and is never paid to a later customer.
- **Clears the credit,** and sets the slots and lights for the next customer.

## What's proved
**`change_plan`,** for any amount and tubes, given `change_scratch_size` entries of `scratch` or more,
and one entry of `drops` for each tube:
- A plan adds up to exactly what's owed. It takes no more coins than a tube holds, and none from a
  jammed tube.
- If any combination of the coins works, there's a plan.
- A plan leaves every reserve alone if any payout could.
- A plan never takes a reserve coin while leaving a working tube of the same coin above its reserve.
- A plan has at most 4.5 times the coins of the smallest payout. If it leaves every reserve alone,
  it's only compared with payouts that do too.
- A low tube is spared if well stocked tubes can stand in for it with at most one more coin in all.
  A tube is low if the payout leaves it less than ten above its reserve, and otherwise well stocked.
- A plan is a best payout by the rule under "How it chooses". It takes more reserve coins than it
  has to only by that rule's exception.
- `change_can_pay` says yes exactly when `change_plan` would succeed.

With other sizes the call fails and says which was wrong. A plan that fails leaves `drops` all zeros.

**`change_plan_with_limit`,** for any limit:
- It fails exactly when `change_plan` does, for the same cause, and leaves `drops` all zeros. Otherwise
  it pays exactly, from coins that are there, and leaves every reserve alone if any payout could.
- If the limit is 0, or `change_plan`'s plan is within it, it gives that very plan.
- Otherwise it gives a payout with the fewest coins, even from low tubes. If any payout can leave every
  reserve alone, it chooses only among those that do.
- It changes the plan only for one with fewer coins. Of the smallest, it then takes one with the
  fewest points, and of those one with the fewest reserve coins.
- It never takes a reserve coin while leaving a working tube of the same coin above its reserve.

**`change_what_to_take`,** for any credit, tubes, prices and kinds:
- Each answer is exactly what "Taking money" says, so money is refused for no other reason.
- If a piece is taken, and drops where its kind said, `change_plan` can pay back the whole credit.
- If a price was assured, and the customer covers it with the kinds then taken and stops there,
  `change_plan` can pay the change. The tubes mustn't have lost any coins meanwhile. It doesn't
  promise that each of those pieces will still be taken when its turn comes.
- It fails only if there's room for the wrong number of answers, a kind is wrong, or `scratch` is
  shorter than `change_intake_scratch_size` or than `change_scratch_size` of the credit. Then it always
  fails, says which, and leaves every answer false.

**Scratch can be sized once:**
- `change_scratch_size` gives exactly `owed / unit + 1`, which is enough for any smaller amount too.
- `change_intake_scratch_size` is within the formula under "Taking money". It's enough at every credit
  that taking pieces as told can lead to, and for paying any part of that credit.
- Both stay enough however the counts, reserves, jams and routes change, and if tubes or kinds are
  taken out. A new kind of coin or note, or other prices, may need more.

**Every call returns,** without a panic or an allocation.

**Where the proofs stop.**
- They're about the tubes that a call is given, and don't cover a jam that comes later. That can leave
  a customer short, even of a refund or of assured change. And since a limit may pick other tubes, a jam
  can then leave someone short, or with more coins, who wouldn't have been without the limit.
- They're about the Stet code, and trust the compiler and its generated C. They don't limit a call's
  time.
- C has to pass true sizes, and the library can't know if the counts are wrong. Every call checks that
  the buffers it writes overlap no others, and traps if they do.

**Only tested:**
- Which of two equally good payouts is picked, with or without a limit, against a model that tries
  every payout. If the two differ in size, that can also decide whether the exception or the limit
  applies.
- Whether the points are a good policy, by the simulation.
- All of the C, including the sample machine's slots, coin return and handful limit, the recovery from
  a jam, the check for overlap, the first example, and that `.ok` is false when `change_can_pay`
  fails.
- That the sample machine pays all that it can, and that every cent ends as an item, as coins or in the
  unpaid total, by random customers and jams ([hosts/c/jams.c](hosts/c/jams.c)).
- That `change_what_to_take` answers for those sixty prices up to $5 in under 10 ms.
- That a release links with nothing but `memset`, and that its stack bound and an optimized caller's
  frame come to under 2 KB ([test/bare.sh](test/bare.sh)). For Arm, only the archive's list of needs
  and its stack bound are checked, and nothing is linked or run.

The other times above are checked by [slow/times.sh](slow/times.sh), which takes minutes and is run by
hand.
