# Reviews

## 2027-01-06, of 7e9c988
**No bug found.** Amounts below are in cents, and reserves are 0 unless they're given.

### For the owner to decide
Each of these was seen, and follows from a ticket or from a gap that README.md or NOTES.md names. But
each could hurt a user. The worst is first.

1. **With a jam, a handful limit can cost a refund, or add coins.** NOTES.md's rules 12 and 13 say
   "never", and unlike rules 8 and 9 they make no exception for a jam. They hold for each plan, and
   both plans below are the ones that the ticket asks for. Should the rules say "if nothing jams"?
   - The sample machine has no nickels, 40 dimes, 4 quarters and a price of 125. Its second quarter
     will jam. I insert a $1 note and press the coin return. With no limit I get ten dimes. With a
     limit of 9 I get one quarter, and the other 75 can't be paid.
   - It has 9 nickels, 14 dimes and 7 quarters, the first quarter will jam, and 40 is owed. With no
     limit I get 4 coins, and with a limit of 3 I get 5.
   - It goes both ways. Of 285,985 random payouts with a motor set to jam, a limit left 746 customers
     short who'd have been paid, and paid 993 who'd have been short.
2. **After a jam, none of an unpayable remainder is paid.** In the first case above, 70 of the 75 could
   come out in dimes. The sample machine keeps all 75 as credit, for whoever comes next. The owner has
   left this to the firmware, but README.md offers that machine as the place to start from.
3. **A limit can spend a reserve coin while another tube has that coin to spare** (NOTES.md's second
   open question). The tubes are 20 nickels, 4 dimes, 5 more dimes and 4 dollars, each with a reserve
   of 4, and 110 is owed. With no limit it's a dollar and two nickels. With a limit of 2 it's a dollar
   and a reserve dime from the first dime tube, though the second tube's spare dime would do as well.
4. **A limit does nothing against a heap that spares the reserves** (the first open question). With 60
   nickels and 4 of each other coin, all with reserves of 4, 200 is forty nickels at a limit of 12. Yet
   once some reserve is needed, a limit spends reserves freely. With 20 nickels, 4 quarters and 4
   dollars, and the same reserves and limit, 175 takes four reserve coins in place of one.
5. **An assured price can still be refused halfway.** With 4 nickels, 4 dimes, 2 quarters and a price
   of 125, "exact change only" is off. My first $1 note is taken, and my second is refused. The coin
   return then pays 100 of the 110 in the tubes. The ticket for taking money allows this.

### What was tried
All of it called a freestanding release from C, on x86. Arm wasn't run.
- 2 million random amounts and tubes (670,000 payable), against a new model that lists every payout:
  `can_pay`, `plan`, and seven limits around each plan's size. They had ties, repeated coins, empty
  slots, jams, counts of 65,535, amounts near 2^32, and scratch of the exact size, full of junk. Every
  answer matched, tie order included.
- Over a million random calls of `what_to_take` against a new model, with free, repeated and odd
  prices, empty lists, full and jammed tubes, and credits that overflow. Every answer matched.
- A million random inserts, sales and coin returns at the sample machine, with and without jams and
  limits. The money always added up, and nobody was left short unless a motor jammed.
- README.md's example, four threads at once, and each pair of `what_to_take`'s buffers overlapping. An
  overlap traps unless both buffers are only read, which is harmless.
- A program with no C library and no startup code. It ran, in 1,008 bytes of stack at -O0.
- The largest inputs that README.md names, which took seconds at worst. The order of the tubes matters:
  €99.99 from sixteen tubes of 255 took 0.15 to 0.3 s with the smallest coins first, and 0.3 to 0.5 s
  with the largest first, where README.md says under 0.2 s.

## 2027-01-06, second review, of 9392daa
**No bug found.** The code is the same as in the review above, whose five items are still open.

### For the owner to decide
These were seen at the sample machine, and the worst is first. Each follows from a ticket, or from a
gap that README.md names. Amounts are in cents, and there are no dollar coins.

1. **One jam can shut the sample machine until someone comes.** This goes beyond item 2 above, since
   no later customer can use it at all. It has 10 nickels, 10 dimes, 40 quarters, no reserves and a
   price of 125, and its first quarter will jam. I insert a $5 note and buy. I get the item and none of
   my 375, which stays as credit. From then on every slot is shut, nothing can be bought, and the coin
   return pays nothing. With the credit cleared, it takes all but the $5 note again.
   - customers.c never meets this, as it clears the credit before each customer. machine.h has no call
     for that, and README.md doesn't say that it's needed.
   - I ran that simulation's loading, prices and jams without clearing the credit. Of 2,000 rounds of
     150 customers, 211 ended shut like this, and each would have opened with the credit cleared.
     Without jams, none did.
   - An unpayable remainder is left to the firmware. Should the sample show how to write one off?
2. **The coin return lets anyone empty the tubes, reserves included, without buying.** It has 40 each
   of nickels, dimes and quarters, reserves of 4, and prices of 125 and 135. I insert a $1 note and
   press the coin return, sixteen times. Every tube is then empty, and no note is taken any more. Three
   $5 notes leave 7, 4 and 1. No money is lost, and the ticket says that reserves never alter what's
   taken. But operators aren't told that the machine will change notes down to its last coin.
3. **"Exact change only" can refuse exact money.** With empty tubes and one price, of 100, the light is
   on and a $1 note is refused. The ticket asks for that, since the note couldn't be paid back.

### What was tried
All of it used a freestanding release, and aimed at what the first review doesn't list.
- **Long lists, on each kind of x86 processor.** Long lists of prices or kinds reach vector code, which
  has a baseline, an AVX2 and an AVX-512 version. Each got 50,000 random plans and as many calls of
  `what_to_take`, with up to 40 tubes, 600 prices and 300 kinds, against new models. The highest price,
  and a lone kind that could be taken, were put at random positions. About 2,800 plans met the fistful
  exception, and 20,000 were changed by a limit. Every answer matched, tie order included.
- **The edges of buffers.** In those runs each buffer began or ended at a page that can't be read,
  empty lists were often null, and padding and a cash box's tube number held junk. Nothing faulted.
- **Older firmware's answers.** Those same inputs gave the same plans as 759f167 (before taking money)
  and 002109d (before the limit), and the same slots and lights as 002109d, as the tickets ask.
- **The Arm release,** in an interpreter that I wrote for it, since there's no Arm processor here. On
  775 smaller cases of each sort, all six calls matched the models, touched nothing outside their
  buffers, and used at most 512 bytes of stack. Its startup code and the header's wrappers weren't run.
- **Other ways to build** README.md's example: C99 to C2x, C++, short enums, LTO, static linking and
  sanitizers all gave the right answer. Packed structs are refused at compile time.
- **Times.** The slowest of 3,000 random machines of the ticket's size answered `what_to_take` in
  1.4 ms, of the 10 allowed. A limit took up to three times as long, as README.md says. Fitting a penny
  tube, even an empty one, took $19.95 from four tubes of 80 from 0.3 ms to 3 ms.
