# Notes

## Rules that must always hold
1. **Exact.** I get exactly the change that I'm owed, or I'm told that it can't be paid.
2. **Real coins.** A plan never asks a tube for more coins than it holds, or a jammed tube for any.
3. **No missed payout.** If the coins on hand can make my change, I get it.
4. **Reserves.** My reserves aren't touched if some payout could leave them all alone, however many
   coins that takes, and whatever my handful limit. No plan takes a reserve coin while leaving a
   working tube of the same coin above its reserve.
5. **Scarce coins.** A tube that's running low is spared, but not at the price of a fistful: more
   than 4.5 times the coins of the smallest payout that rule 4 allows. That goes for a tube that's
   down to its reserve too, once some reserve has to be used. If well stocked tubes can stand in for
   it, one more coin is never too high a price. But if that plan is over my handful limit, a smaller
   handful matters more than sparing the tube.
6. **A straight answer.** What I'm told before the sale is what happens after it, if the tubes
   haven't changed.
7. **Sized once.** Scratch for the most change that I give is enough for any smaller amount,
   whatever the stock, and whichever tubes are jammed or taken out. Scratch that's sized for my
   prices, kinds and tubes is enough for every credit that taking pieces as told can lead to, however
   they're routed, and for paying that credit's change or refund.
8. **My money back.** If the machine takes a piece that it was told to take, and nothing then jams,
   I can get my whole credit back exactly.
9. **Assured change.** If my price was assured, I pay with the kinds then taken, stopping once it's
   covered, and nothing jams, I get exact change.
10. **No needless refusal.** My money is refused only if the credit already covers the highest price,
    the new credit wouldn't fit in an amount or couldn't be paid back, or it would reach the highest
    price and buy nothing with exact change. A call that fails refuses everything, and assures nothing.
11. **A harmless limit.** My handful limit only changes a plan that's over it, and only to one with
    fewer coins. It never costs me a sale or a refund that the tubes could pay without it. That holds
    for each plan, and for a whole payout only if nothing jams. A limit can change what's left in the
    tubes for later customers.
12. **Every cent.** Every cent that I insert in the sample machine ends as my item, as coins in my
    hand, or in the unpaid total, and none is left as credit after my payout. The machine never
    overpays me, and never leaves me short while a working tube holds a coin that fits what I'm still
    owed.

## Other rules
- A tube that's already below its reserve is all reserve. Leaving it untouched counts as leaving its
  reserve alone.
- Of two equally good payouts, with or without a limit, the one with fewer coins from the last tube
  wins, then from the tube before that, and so on.
- The unpaid total is 64-bit, and the sample machine never resets it. It also counts what goes unpaid
  when firmware calls `machine_pay` directly.
- A machine with every tube taken out refuses any change, and needs no extra scratch to say so.
- Owing nothing succeeds whatever the stock, and drops nothing. It still needs one entry of scratch.
- A free item counts as a price that can be sold. So with one on the list, a piece that reaches the
  highest price is taken if it can be paid back, even if it can buy nothing else.
- A wrong kind fails the call even if its tube is jammed, or there are no prices. A slot with no tube
  holds another value, so a kind whose tube is taken out has to go to the cash box.
- Asking what to take needs its full scratch at any credit, so a shortage shows while the machine is
  idle, and not once it holds money.
- A call with several faults reports the room for its drops or answers first, then a kind worth 0,
  then a kind's tube, and then the scratch.
