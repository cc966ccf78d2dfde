// Finds the cheapest exact payout, by dynamic programming over the amounts up to the one owed.
//
// The only memory is one row of costs, which the caller lends. Keeping a row for each tube would
// save some time, but firmware is shorter of memory than of microseconds.

import ./cost { Cost, free, unpayable }
import ./tube { Tube }

// How many coins to take from one tube, and the cost of the whole payout if we do.
data Choice { coins: u16, cost: Cost }

// Returns whether the tubes can pay the amount that's the last index of `row`.
pub fn has_payout(tubes: [Tube], edit row: [Cost]) -> Bool {
  require row.size > 0

  fill_costs(tubes, edit row)
  row[row.size - 1] != unpayable
}

// Writes the cheapest payout to `drops`, or returns false and leaves it alone if there's none. The
// amount to pay is the last index of `row`.
pub fn cheapest_payout(tubes: [Tube], edit row: [Cost], edit drops: [u16]) -> Bool {
  require row.size > 0, drops.size == tubes.size

  if not has_payout(tubes, edit row) { return false }

  // Each tube's share depends on what the tubes before it can pay, so that row is worked out again.
  var left = row.size - 1
  for at, tube in reverse tubes {
    fill_costs(tubes[..at], edit row[..=left])
    drops[at] = choose(tube, row, left).coins
    left -= Int(drops[at]) * tube.value
  }

  true
}

// Sets each `row[amount]` to the lowest cost at which these tubes can pay that amount.
fn fill_costs(tubes: [Tube], edit row: [Cost]) {
  require row.size > 0

  row.fill(unpayable)
  row[0] = free
  for tube in tubes {
    // Going down the row, the smaller amounts don't use this tube yet, so no coin is spent twice.
    for amount in reverse 0..row.size { row[amount] = choose(tube, row, amount).cost }
  }
}

// Picks this tube's best share of `amount`, given the costs of paying the rest from other tubes.
fn choose(tube: Tube, others: [Cost], amount: Size) -> Choice {
  require amount < others.size

  var best = Choice { coins: 0, cost: others[amount] }, coins: u16 = 0, rest: Int = amount
  while coins < tube.available() and rest >= tube.value {
    coins += 1
    rest -= tube.value
    if others[rest] == unpayable { continue }

    total = others[rest].plus(cost.of_dropping(tube, coins))
    if total.is_below(best.cost) { best = Choice { coins, cost: total } }
  }

  best
}
