// Finds the cheapest exact payout, by dynamic programming over the amounts up to the one owed.
//
// The only memory is one row of costs, which the caller lends. Keeping a row for each tube would
// save some time, but firmware is shorter of memory than of microseconds. For the same reason,
// amounts are counted in a unit that divides every coin, such as a nickel.

import ./cost { Cost, free, unpayable }
import ./tube { Tube }

type Unit = u32 where it > 0

// How many coins to take from one tube, and the cost of the whole payout if we do.
data Choice { coins: u16, cost: Cost }

// Returns how many costs the row needs, in order to search for a payout of `owed`.
pub fn row_size(owed: u32, tubes: [Tube]) -> Size { Int(owed / common_unit(tubes)) + 1 }

// Returns whether the tubes can pay exactly `owed`.
pub fn has_payout(owed: u32, tubes: [Tube], edit row: [Cost]) -> Bool {
  require row.size >= row_size(owed, tubes)

  unit = common_unit(tubes)
  if owed % unit != 0 { return false }

  amount = Int(owed / unit)
  fill_costs(tubes, unit, edit row[..=amount])
  row[amount] != unpayable
}

// Writes the cheapest payout to `drops`, or returns false and leaves it alone if there's none.
pub fn cheapest_payout(owed: u32, tubes: [Tube], edit row: [Cost], edit drops: [u16]) -> Bool {
  require row.size >= row_size(owed, tubes), drops.size == tubes.size

  if not has_payout(owed, tubes, edit row) { return false }

  // Each tube's share depends on what the tubes before it can pay, so that row is worked out again.
  unit = common_unit(tubes)
  var left = Int(owed / unit)
  for at, tube in reverse tubes {
    fill_costs(tubes[..at], unit, edit row[..=left])
    drops[at] = choose(tube, unit, row, left).coins
    left -= Int(drops[at]) * (tube.value / unit)
  }

  true
}

// Returns the largest amount that divides every coin's value. Empty and jammed tubes count too, so
// that the size of the row doesn't depend on the stock.
fn common_unit(tubes: [Tube]) -> Unit {
  var divisor: u32 = 0
  for tube in tubes { divisor = u32(Int(divisor).gcd(tube.value)) }
  max(divisor, 1)
}

// Sets each `row[amount]` to the lowest cost at which these tubes can pay that many units.
fn fill_costs(tubes: [Tube], unit: Unit, edit row: [Cost]) {
  require row.size > 0

  row.fill(unpayable)
  row[0] = free
  for tube in tubes {
    // Going down the row, the smaller amounts don't use this tube yet, so no coin is spent twice.
    for amount in reverse 0..row.size { row[amount] = choose(tube, unit, row, amount).cost }
  }
}

// Picks this tube's best share of `amount`, given the costs of paying the rest from other tubes.
fn choose(tube: Tube, unit: Unit, others: [Cost], amount: Size) -> Choice {
  require amount < others.size

  worth = tube.value / unit
  var best = Choice { coins: 0, cost: others[amount] }, coins: u16 = 0, rest: Int = amount
  while coins < tube.available() and rest >= worth {
    coins += 1
    rest -= worth
    if others[rest] == unpayable { continue }

    total = others[rest].plus(cost.of_dropping(tube, coins))
    if total.is_below(best.cost) { best = Choice { coins, cost: total } }
  }

  best
}
