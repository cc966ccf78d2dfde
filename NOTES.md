# Notes

## Open questions
- **What should happen when a jam leaves a remainder that can't be paid exactly?** The spec only
  speaks of exact change, so the library refuses, and doesn't offer a near amount. The firmware has
  to settle the rest, as credit or a refund.

## Rules that must always hold
1. **Exact.** I get exactly the change that I'm owed, or I'm told that it can't be paid.
2. **Real coins.** A plan never asks a tube for more coins than it holds, or a jammed tube for any.
3. **No missed payout.** If the coins on hand can make my change, I get it.
4. **Reserves.** My reserves aren't touched if some payout could leave them all alone.
5. **Scarce coins.** A tube that's running low is spared, but not at the price of a fistful.
6. **A straight answer.** What I'm told before the sale is what happens after it, if the tubes
   haven't changed.
