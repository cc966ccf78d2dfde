// Decides which money a machine may take. One search finds every amount that the tubes can pay, and
// all the answers are read from that.

import ./cost { Cost }
import ./kind { Kind }
import ./search { Payable }
import ./tube { Tube }

// Returns how much scratch `decide` needs, at any credit that taking pieces can lead to.
pub fn scratch_size(prices: [u32], kinds: [Kind], tubes: [Tube]) -> Size {
  search.row_size(most_credit(prices, kinds), tubes)
}

// Sets `takes[i]` to whether to take a piece of `kinds[i]`.
pub fn decide(
  credit: u32,
  tubes: [Tube],
  prices: [u32],
  kinds: [Kind],
  edit scratch: [Cost],
  edit takes: [Bool],
) {
  require takes.size == kinds.size
  require scratch.size >= scratch_size(prices, kinds, tubes)
  require scratch.size >= search.row_size(credit, tubes)

  most = if credit < highest_price(prices) { with_largest(credit, kinds) } else { credit }
  unit = search.find_payable(most, tubes, edit scratch)
  payable = Payable { unit, row: scratch }
  for at, kind in kinds { takes[at] = may_take(credit, tubes, prices, kind, payable) }
}

fn may_take(credit: u32, tubes: [Tube], prices: [u32], kind: Kind, payable: Payable) -> Bool {
  highest = highest_price(prices)
  if credit >= highest { return false }
  new_credit = credit.checked_add(kind.value) else return false
  if not can_pay_after(new_credit, tubes, kind, payable) { return false }

  new_credit < highest
    or prices.any(price => can_pay_after(new_credit - price, tubes, kind, payable))
}

// Returns whether the tubes could pay `owed` once a piece of this kind has dropped. A payout either
// does without that piece, or is that piece and a payout of the rest.
fn can_pay_after(owed: u32, tubes: [Tube], kind: Kind, payable: Payable) -> Bool {
  payable.has(owed)
    or (kind.adds_to_stock(tubes) and owed >= kind.value and payable.has(owed - kind.value))
}

// No piece is taken once the highest price is covered, so the credit can't get above this.
fn most_credit(prices: [u32], kinds: [Kind]) -> u32 {
  highest = highest_price(prices)
  if highest == 0 { 0 } else { with_largest(highest - 1, kinds) }
}

// Returns the most that one more piece could make the credit. One that wouldn't fit isn't taken.
fn with_largest(credit: u32, kinds: [Kind]) -> u32 {
  var largest: u32 = 0
  for kind in kinds { largest = max(largest, kind.value) }
  credit.saturating_add(largest)
}

// With no prices this is 0, which any credit covers.
fn highest_price(prices: [u32]) -> u32 { prices.max() else 0 }
