// Decides which money a machine may take, and for which prices change is assured. One search finds
// every amount that the tubes can pay, and all the answers are read from that.

import ./cost { Cost, free, unpayable }
import ./kind { Kind }
import ./search { Payable }
import ./tube { Tube, Unit }

// Returns how much scratch `decide` needs, at any credit that taking pieces can lead to. That's a
// row for the search, and then one for `is_assured`.
pub fn scratch_size(prices: [u32], kinds: [Kind], tubes: [Tube]) -> Size {
  search.row_size(most_credit(prices, kinds), tubes) + steps_in(highest_price(prices), kinds)
}

// Sets `takes[i]` to whether to take a piece of `kinds[i]`, and `assured[i]` to whether change is
// assured for `prices[i]`.
pub fn decide(
  credit: u32,
  tubes: [Tube],
  prices: [u32],
  kinds: [Kind],
  edit scratch: [Cost],
  edit takes: [Bool],
  edit assured: [Bool],
) {
  require takes.size == kinds.size, assured.size == prices.size
  require scratch.size >= scratch_size(prices, kinds, tubes)
  require scratch.size >= search.row_size(credit, tubes)

  most = if credit < highest_price(prices) { with_largest(credit, kinds) } else { credit }
  split = search.row_size(most, tubes)
  unit = search.find_payable(most, tubes, edit scratch[..split])

  answer(
    credit,
    tubes,
    prices,
    kinds,
    unit,
    scratch[..split],
    edit scratch[split..],
    edit takes,
    edit assured,
  )
}

// Reads the answers from the row that the search has filled.
fn answer(
  credit: u32,
  tubes: [Tube],
  prices: [u32],
  kinds: [Kind],
  unit: Unit,
  searched: [Cost],
  edit spare: [Cost],
  edit takes: [Bool],
  edit assured: [Bool],
) {
  payable = Payable { unit, row: searched }
  for at, kind in kinds { takes[at] = may_take(credit, tubes, prices, kind, payable) }
  for at, price in prices {
    assured[at] = is_assured(credit, price, kinds, takes, payable, edit spare)
  }
}

fn may_take(credit: u32, tubes: [Tube], prices: [u32], kind: Kind, payable: Payable) -> Bool {
  highest = highest_price(prices)
  if credit >= highest { return false }
  new_credit = credit.checked_add(kind.value) else return false
  if not can_pay_after(new_credit, tubes, kind, payable) { return false }

  new_credit < highest
    or prices.any(price => can_pay_after(new_credit - price, tubes, kind, payable))
}

// Returns whether the tubes could pay `owed` once a piece of this kind has dropped. A payout either
// does without that piece, or is that piece and a payout of the rest.
fn can_pay_after(owed: u32, tubes: [Tube], kind: Kind, payable: Payable) -> Bool {
  payable.has(owed)
    or (kind.adds_to_stock(tubes) and owed >= kind.value and payable.has(owed - kind.value))
}

// Works back from the price, through each sum that could have been inserted on the way to it.
// `row[step]` is `free` if every way on from `step` units ends in change that can be paid.
fn is_assured(
  credit: u32,
  price: u32,
  kinds: [Kind],
  takes: [Bool],
  payable: Payable,
  edit row: [Cost],
) -> Bool {
  if credit >= price { return payable.has(credit - price) }
  if not takes.has(true) { return false }

  unit = common_unit(kinds)
  for step in reverse 0..steps_in(price - credit, kinds) {
    due = u32(price - credit - step * unit)
    var has_change = true
    for at, kind in kinds {
      if not takes[at] { continue }
      has_change = has_change
        and if kind.value >= due {
          payable.has(kind.value - due)
        } else {
          row[step + kind.value / unit] == free
        }
    }

    row[step] = if has_change { free } else { unpayable }
  }

  row[0] == free
}

// Returns how many multiples of the kinds' unit are below `due`, counting 0.
fn steps_in(due: u32, kinds: [Kind]) -> Size { Int(due).ceil_div(common_unit(kinds)) }

// Returns the largest amount that divides every kind's value. The tubes' unit wouldn't do, since a
// piece that's no multiple of it can be taken if it rounds off the credit.
fn common_unit(kinds: [Kind]) -> Unit {
  var divisor: u32 = 0
  for kind in kinds { divisor = u32(Int(divisor).gcd(kind.value)) }
  if divisor == 0 { u32.max_value() } else { divisor }
}

// No piece is taken once the highest price is covered, so the credit can't get above this.
fn most_credit(prices: [u32], kinds: [Kind]) -> u32 {
  highest = highest_price(prices)
  if highest == 0 { 0 } else { with_largest(highest - 1, kinds) }
}

// Returns the most that one more piece could make the credit. One that wouldn't fit isn't taken.
fn with_largest(credit: u32, kinds: [Kind]) -> u32 {
  var largest: u32 = 0
  for kind in kinds { largest = max(largest, kind.value) }
  credit.saturating_add(largest)
}

// With no prices this is 0, which any credit covers.
fn highest_price(prices: [u32]) -> u32 { prices.max() else 0 }
