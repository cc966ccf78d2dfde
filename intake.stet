// Decides which money a machine may take, and for which prices change is assured. One search finds
// every amount that the tubes can pay, and all the answers are read from that.

part intake_proof

import ./cost { Cost }
import ./intake_rules { Way, every_way_has_change, just_covers, should_assure, should_take }
import ./kind { Kind }
import ./rules { can_be_paid }
import ./search { Payable }
import ./tube { Tube }
import ./unit { Unit, common_unit }

// Returns how much scratch `decide` needs, at any credit that taking pieces can lead to. That's a
// row for the search, and then the verdicts of `always_has_change`.
pub fn scratch_size(prices: [u32], kinds: [Kind], tubes: [Tube]) -> Size {
  search.row_size(most_credit(prices, kinds), tubes) + steps_in(highest_price(prices), kinds)
}

// Sets `takes[i]` to whether to take a piece of `kinds[i]`, and `assured[i]` to whether change is
// assured for `prices[i]`.
pub fn decide(
  credit: u32,
  tubes: [Tube],
  prices: [u32],
  kinds: [Kind],
  edit scratch: [Cost],
  edit takes: [Bool],
  edit assured: [Bool],
) {
  require takes.size == kinds.size, assured.size == prices.size
  require scratch.size >= scratch_size(prices, kinds, tubes)
  require scratch.size >= search.row_size(credit, tubes)
  proved require every kind in kinds { kind.value > 0 and kind.is_routed_rightly(tubes) }
  claim every at, kind in kinds { takes[at] == should_take(credit, tubes, prices, kind) }
  claim every at, price in prices {
    assured[at] == should_assure(price - credit, tubes, kinds, takes)
  }

  most = most_next_credit(credit, prices, kinds)
  scratch.edit_split(search.row_size(most, tubes), (edit row, edit verdicts) => {
    unit = search.find_payable(most, tubes, edit row)
    payable = Payable { unit, row }
    for at, kind in kinds { takes[at] = may_take(credit, tubes, prices, kind, payable) }

    for at, price in prices {
      assured[at] = if credit >= price {
        payable.has(credit - price, tubes)
      } else {
        takes.has(true)
          and always_has_change(price - credit, tubes, kinds, takes, payable, edit verdicts)
      }
    }
  })
}

fn may_take(credit: u32, tubes: [Tube], prices: [u32], kind: Kind, payable: Payable) -> Bool {
  proved require kind.value > 0, kind.is_routed_rightly(tubes)
  proved require credit >= highest_price(prices) or knows(payable, credit + kind.value, tubes)
  claim result == should_take(credit, tubes, prices, kind)

  highest = highest_price(prices)
  if credit >= highest { return false }
  new_credit = credit.checked_add(kind.value) else return false
  if not can_pay_after(new_credit, tubes, kind, payable) { return false }

  new_credit < highest
    or prices.any(price => can_pay_after(new_credit - price, tubes, kind, payable))
}

// Returns whether the tubes could pay `owed` once a piece of this kind has dropped. A payout either
// does without that piece, or is that piece and a payout of the rest.
fn can_pay_after(owed: u32, tubes: [Tube], kind: Kind, payable: Payable) -> Bool {
  proved require kind.value > 0, kind.is_routed_rightly(tubes), knows(payable, owed, tubes)
  claim result == can_be_paid(owed, intake_rules.with_piece(tubes, kind))

  proof one_more_coin(owed, tubes, kind)
  payable.has(owed, tubes)
    or (kind.adds_to_stock(tubes) and owed >= kind.value and payable.has(owed - kind.value, tubes))
}

// The only memory that the library has is the caller's scratch, whose entries are costs. So
// `always_has_change` stores each yes or no as a cost. Any two that differ would do.
const stored_yes = cost.free
const stored_no = cost.unpayable

// Returns whether every way to cover `due` ends in change that can be paid. It works back through
// each sum that could be inserted on the way, and keeps in `verdicts[step]` whether that holds once
// `step` units are in.
fn always_has_change(
  due: u32,
  tubes: [Tube],
  kinds: [Kind],
  takes: [Bool],
  payable: Payable,
  edit verdicts: [Cost],
) -> Bool {
  require due > 0, takes.size == kinds.size
  proved require verdicts.size >= steps_in(due, kinds)
  proved require every at, kind in kinds {
    kind.value > 0 and if takes[at] { knows(payable, kind.value, tubes) }
  }

  claim result == every_way_has_change(due, tubes, kinds, takes)

  unit = common_unit(kinds)
  steps = steps_in(due, kinds)
  for step in reverse 0..steps {
    invariant every s in step..steps {
      (verdicts[s] == stored_yes) == every_way_has_change(due - s * unit, tubes, kinds, takes)
    }

    left = u32(due - step * unit)
    var has_change = true
    for at, kind in kinds {
      invariant has_change == every i in 0..at {
        if takes[i] { has_change_after(kinds[i].value, left, tubes, kinds, takes) }
      }

      if not takes[at] { continue }
      has_change_next = if kind.value >= left {
        payable.has(kind.value - left, tubes)
      } else {
        verdicts[step + kind.value / unit] == stored_yes
      }

      if not has_change_next { has_change = false }
    }

    proof by_first_piece(left, tubes, kinds, takes)
    verdicts[step] = if has_change { stored_yes } else { stored_no }
  }

  verdicts[0] == stored_yes
}

// Returns how many multiples of the kinds' unit are below `due`, counting 0. The tubes' unit
// wouldn't do, since a piece that's no multiple of it can be taken if it rounds off the credit.
pub fn steps_in(due: u32, kinds: [Kind]) -> Size { Int(due).ceil_div(common_unit(kinds)) }

// No piece is taken once the highest price is covered, so the credit can't get above this.
pub fn most_credit(prices: [u32], kinds: [Kind]) -> u32 {
  highest = highest_price(prices)
  if highest == 0 { 0 } else { most_next_credit(highest - 1, prices, kinds) }
}

// Returns the most that one more piece could make the credit. One that wouldn't fit isn't taken.
fn most_next_credit(credit: u32, prices: [u32], kinds: [Kind]) -> u32 {
  if credit >= highest_price(prices) { credit } else { credit.saturating_add(largest_value(kinds)) }
}

fn largest_value(kinds: [Kind]) -> u32 {
  claim every kind in kinds { kind.value <= result }
  claim result == 0 or any kind in kinds { kind.value == result }

  var largest: u32 = 0
  for kind in kinds { largest = max(largest, kind.value) }
  largest
}

// With no prices this is 0, which any credit covers.
pub fn highest_price(prices: [u32]) -> u32 { prices.max() else 0 }
