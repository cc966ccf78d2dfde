# Reviews

## 2027-01-06, of 7e9c988
**No bug found.** Amounts below are in cents, and reserves are 0 unless they're given.

### For the owner to decide
Each of these was seen, and follows from a ticket or from a gap that README.md or NOTES.md names. But
each could hurt a user. The worst is first.

1. **With a jam, a handful limit can cost a refund, or add coins.** NOTES.md's rules 12 and 13 say
   "never", and unlike rules 8 and 9 they make no exception for a jam. They hold for each plan, and
   both plans below are the ones that the ticket asks for. Should the rules say "if nothing jams"?
   - The sample machine has no nickels, 40 dimes, 4 quarters and a price of 125. Its second quarter
     will jam. I insert a $1 note and press the coin return. With no limit I get ten dimes. With a
     limit of 9 I get one quarter, and the other 75 can't be paid.
   - It has 9 nickels, 14 dimes and 7 quarters, the first quarter will jam, and 40 is owed. With no
     limit I get 4 coins, and with a limit of 3 I get 5.
   - It goes both ways. Of 285,985 random payouts with a motor set to jam, a limit left 746 customers
     short who'd have been paid, and paid 993 who'd have been short.
2. **After a jam, none of an unpayable remainder is paid.** In the first case above, 70 of the 75 could
   come out in dimes. The sample machine keeps all 75 as credit, for whoever comes next. The owner has
   left this to the firmware, but README.md offers that machine as the place to start from.
3. **A limit can spend a reserve coin while another tube has that coin to spare** (NOTES.md's second
   open question). The tubes are 20 nickels, 4 dimes, 5 more dimes and 4 dollars, each with a reserve
   of 4, and 110 is owed. With no limit it's a dollar and two nickels. With a limit of 2 it's a dollar
   and a reserve dime from the first dime tube, though the second tube's spare dime would do as well.
4. **A limit does nothing against a heap that spares the reserves** (the first open question). With 60
   nickels and 4 of each other coin, all with reserves of 4, 200 is forty nickels at a limit of 12. Yet
   once some reserve is needed, a limit spends reserves freely. With 20 nickels, 4 quarters and 4
   dollars, and the same reserves and limit, 175 takes four reserve coins in place of one.
5. **An assured price can still be refused halfway.** With 4 nickels, 4 dimes, 2 quarters and a price
   of 125, "exact change only" is off. My first $1 note is taken, and my second is refused. The coin
   return then pays 100 of the 110 in the tubes. The ticket for taking money allows this.

### What was tried
All of it called a freestanding release from C, on x86. Arm wasn't run.
- 2 million random amounts and tubes (670,000 payable), against a new model that lists every payout:
  `can_pay`, `plan`, and seven limits around each plan's size. They had ties, repeated coins, empty
  slots, jams, counts of 65,535, amounts near 2^32, and scratch of the exact size, full of junk. Every
  answer matched, tie order included.
- Over a million random calls of `what_to_take` against a new model, with free, repeated and odd
  prices, empty lists, full and jammed tubes, and credits that overflow. Every answer matched.
- A million random inserts, sales and coin returns at the sample machine, with and without jams and
  limits. The money always added up, and nobody was left short unless a motor jammed.
- README.md's example, four threads at once, and each pair of `what_to_take`'s buffers overlapping. An
  overlap traps unless both buffers are only read, which is harmless.
- A program with no C library and no startup code. It ran, in 1,008 bytes of stack at -O0.
- The largest inputs that README.md names, which took seconds at worst. The order of the tubes matters:
  €99.99 from sixteen tubes of 255 took 0.15 to 0.3 s with the smallest coins first, and 0.3 to 0.5 s
  with the largest first, where README.md says under 0.2 s.
