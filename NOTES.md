# Notes

## Open questions
- **Is the aim fewer empty tubes, or fewer lost sales?** The points go for the first, as the spec
  asks, and that can cost sales, since sparing a large coin uses up small ones. README.md has a
  loading that loses half as many again as paying with the largest coins. With no reserves, most of
  that gap goes. The alternative is to value small coins more, tuned on a real machine's sales.
- **What should happen when a jam leaves a remainder that can't be paid exactly?** The spec only
  speaks of exact change, so the library refuses, and doesn't offer a near amount. The firmware has
  to settle the rest, as credit or a refund.
- **Should a reserve be kept even at the price of a fistful?** The spec says that it's never touched
  if that can be avoided, so $2 comes out as forty nickels if only they are above their reserve.
- **Once a reserve has to be used, is a fistful worse than using more of it?** The spec leaves that
  to the builder, and rule 5 says yes. So with 70 nickels, 5 of each other coin and reserves of 5,
  $3.75 is six coins out of reserves, and not 55 nickels and one reserve dollar. The switch is
  abrupt: three dollars and 15 nickels would be no fistful either, and would leave the quarters alone.
  Finding the best of those would take a larger search, and more scratch.
- **May the order of the tubes decide whether a reserve is spared?** It does if two best payouts tie
  and just one is a fistful. Owing 1090, with a 1000 and a 90 in reserve, two 45s and sixty 10s, the
  90 is kept only if the 45s are listed before the 10s. Breaking ties by fewer coins would settle it,
  but would change ordinary payouts too.
- **Which processor is the firmware for?** The toolchain builds C libraries for 64-bit processors,
  and not for 32-bit microcontrollers.

## Rules that must always hold
1. **Exact.** I get exactly the change that I'm owed, or I'm told that it can't be paid.
2. **Real coins.** A plan never asks a tube for more coins than it holds, or a jammed tube for any.
3. **No missed payout.** If the coins on hand can make my change, I get it.
4. **Reserves.** My reserves aren't touched if some payout could leave them all alone.
5. **Scarce coins.** A tube that's running low is spared, but not at the price of a fistful: more
   than 4.5 times the coins of the smallest payout that rule 4 allows. That goes for a tube that's
   down to its reserve too, once some reserve has to be used. If well stocked tubes can stand in for
   it, one more coin is never too high a price.
6. **A straight answer.** What I'm told before the sale is what happens after it, if the tubes
   haven't changed.
7. **Sized once.** Scratch for the most change that I give is enough for any smaller amount,
   whatever the stock, and whichever tubes are jammed or taken out.

## Other rules
- A reserve never blocks a sale: change counts as possible even if it needs reserve coins.
- A tube that's already below its reserve is all reserve. Leaving it untouched counts as leaving its
  reserve alone.
- Tubes may come in any order, and several may hold the same coin. A value of 0 is a slot with no
  tube, and is never used.
- Of two equally good payouts, the one with fewer coins from the last tube wins, then from the tube
  before that, and so on.
- A machine with every tube taken out refuses any change, and needs no extra scratch to say so.
- Owing nothing succeeds whatever the stock, and drops nothing. It still needs one entry of scratch.
- Amounts and values are 32-bit, in any one unit. Counts and reserves are 16-bit.
