// Finds the cheapest exact payout, by dynamic programming over the amounts up to the one owed.
//
// The only memory is one row of costs, which the caller lends. Keeping a row for each tube would
// save some time, but firmware is shorter of memory than of microseconds. For the same reason,
// amounts are counted in a unit that divides every coin, such as a nickel.

part search_proof

import ./cost { Cost, Goal, free, unpayable }
import ./lowest
import ./rules
import ./tube { Tube }
import ./unit { Unit, common_unit }

// How many coins to take from one tube, and the cost of the whole payout if we do.
data Choice { coins: u16, cost: Cost }

// Which amounts some tubes can pay, once `find_payable` has filled the row.
pub data Payable { unit: Unit, row: [Cost] }

// Returns how many costs the row needs, in order to search for a payout of `owed`. Empty and jammed
// tubes count toward the unit too, so that this doesn't depend on the stock.
pub fn row_size(owed: u32, tubes: [Tube]) -> Size { Int(owed / common_unit(tubes)) + 1 }

// The score of the cheapest payout of `owed`, or none if there's no payout.
pub spec fn lowest_score(goal: Goal, owed: u32, tubes: [Tube]) -> rules.Score? {
  unit = common_unit(tubes)
  if owed % unit == 0 { lowest.of(goal, tubes, unit, owed / unit) } else { none }
}

// Returns the cost of the cheapest payout of `owed`, or `unpayable` if there's no payout.
pub fn lowest_cost(goal: Goal, owed: u32, tubes: [Tube], edit row: [Cost]) -> Cost {
  proved require row.size >= row_size(owed, tubes)
  claim lowest.is_stored(result, lowest_score(goal, owed, tubes), owed)

  unit = common_unit(tubes)
  if owed % unit != 0 { return unpayable }

  amount = Int(owed / unit)
  fill_costs(goal, tubes, unit, edit row[..=amount])
  row[amount]
}

// Finds all the amounts up to `most` that the tubes can pay, for the price of one search. Returns
// the unit with which a `Payable` reads them from the row.
pub fn find_payable(most: u32, tubes: [Tube], edit row: [Cost]) -> Unit {
  require row.size >= row_size(most, tubes)
  claim is_found(result, row, most, tubes)

  unit = common_unit(tubes)
  fill_costs(:fewest_reserve_coins, tubes, unit, edit row[..=Int(most / unit)])
  prove every owed: u32 {
    if owed <= most { is_right_about(unit, row, owed, tubes) }
  } by {
    payable_means_paid(owed, tubes)
  }

  unit
}

// Whether the row says rightly, of each amount up to `most`, whether the tubes can pay it.
pub spec fn is_found(unit: Unit, row: [Cost], most: Int, tubes: [Tube]) -> Bool {
  every owed: u32 {
    if owed <= most { is_right_about(unit, row, owed, tubes) }
  }
}

pub spec fn is_right_about(unit: Unit, row: [Cost], owed: u32, tubes: [Tube]) -> Bool {
  owed / unit < row.size
    and (owed % unit == 0 and row[owed / unit] != unpayable) == rules.can_be_paid(owed, tubes)
}

// Returns whether `owed` can be paid. `tubes` are those that were searched, and only proofs use
// them.
pub fn Payable.has(self, owed: u32, tubes: [Tube]) -> Bool {
  proved require is_right_about(@unit, @row, owed, tubes)
  claim result == rules.can_be_paid(owed, tubes)

  owed % @unit == 0 and @row[owed / @unit] != unpayable
}

// Writes the cheapest payout to `drops`, once `lowest_cost` has shown that there is one. Returns
// how many coins it has.
pub fn write_cheapest(
  goal: Goal,
  owed: u32,
  tubes: [Tube],
  edit row: [Cost],
  edit drops: [u16],
) -> Size {
  proved require row.size >= row_size(owed, tubes), drops.size == tubes.size
  proved require lowest_score(goal, owed, tubes) is not none
  claim result == drops.sum()
  claim rules.is_best(goal, owed, tubes, drops) by {
    prove every other: List<u16> {
      if rules.is_candidate(goal, owed, tubes, other) {
        rules.is_as_good(goal, tubes, drops, other)
      }
    } by {
      no_payout_is_cheaper(goal, owed, tubes, other)
    }
  }

  claim lowest_score(goal, owed, tubes) == some(rules.score(tubes, drops, 0, tubes.size))
  claim rules.spends_spares_first(tubes, drops) by {
    rules.best_spends_spares_first(goal, owed, tubes, drops)
  }

  // Each tube's share depends on what the tubes before it can pay, so that row is worked out again.
  unit = common_unit(tubes)
  var left = Int(owed / unit), coins = 0
  for at, tube in reverse tubes {
    invariant coins == drops[at..].sum() and 0 <= coins <= owed / unit - left
    invariant lowest.of(goal, tubes[..at], unit, left) is some(to_come)
      and lowest_score(goal, owed, tubes)
        == some(lowest.sum(to_come, rules.score(tubes, drops, at, tubes.size)))
    invariant every i in at..tubes.size { drops[i] <= cost.most_coins(goal, tubes[i]) }
    invariant left * unit + rules.paid(tubes, drops, at, tubes.size) == owed

    fill_costs(goal, tubes[..at], unit, edit row[..=left])
    spec before = drops
    drops[at] = choose(goal, tubes, at, unit, row, left).coins
    left -= Int(drops[at]) * (tube.value / unit)
    coins += drops[at]
    proof one_more_tube(tubes, before, drops, at)
  }

  coins
}

// Returns how many coins `owed` would take if they were all the largest. No payout has fewer.
pub fn coins_at_least(owed: u32, tubes: [Tube]) -> Size {
  claim every drops: List<u16> {
    if rules.is_exact_payout(owed, tubes, drops) { result <= drops.sum() }
  } by {
    no_coin_pays_more(tubes, drops, tubes.size, largest_coin(tubes))
  }

  Int(owed).ceil_div(largest_coin(tubes))
}

fn largest_coin(tubes: [Tube]) -> Unit {
  claim every tube in tubes { tube.value <= result }

  var largest: Unit = 1
  for tube in tubes {
    if tube.value > largest { largest = tube.value }
  }

  largest
}

// Sets each `row[amount]` to the lowest cost at which these tubes can pay that many units.
fn fill_costs(goal: Goal, tubes: [Tube], unit: Unit, edit row: [Cost]) {
  require row.size > 0
  proved require rules.is_common_unit(unit, tubes), row.size <= 1 << 32
  claim every a in 0..row.size { is_lowest(goal, row[a], tubes, unit, a) }

  row.fill(unpayable)
  row[0] = free
  for at in 0..tubes.size {
    for amount in reverse 0..row.size {
      // Going down the row, the smaller amounts don't use this tube yet, so no coin is spent twice.
      invariant every a in 0..amount { is_lowest(goal, row[a], tubes[..at], unit, a) }

      // The larger ones already do.
      invariant every a in amount..row.size { is_lowest(goal, row[a], tubes[..at + 1], unit, a) }

      row[amount] = choose(goal, tubes, at, unit, row, amount).cost
    }
  }
}

// Picks the best share of `amount` for `tubes[at]`, given the costs of paying the rest from the
// tubes before it.
fn choose(goal: Goal, tubes: [Tube], at: Size, unit: Unit, others: [Cost], amount: Size) -> Choice {
  require at < tubes.size, amount < others.size
  proved require tubes[at].value % unit == 0, amount < 1 << 32
  proved require every a in 0..=amount { is_lowest(goal, others[a], tubes[..at], unit, a) }
  claim is_lowest(goal, result.cost, tubes[..at + 1], unit, amount)
  claim leads_to_cost(goal, result, tubes[..at], tubes[at], unit, amount)

  tube = tubes[at]
  worth = tube.value / unit
  most = cost.most_coins(goal, tube)
  var best = Choice { coins: 0, cost: others[amount] }, coins: u16 = 0, rest: Int = amount
  while coins < most and rest >= worth {
    invariant coins <= most and 0 <= rest == amount - coins * worth
    invariant lowest.is_stored(
      best.cost,
      lowest.up_to(goal, tubes[..at], tube, coins, unit, amount),
      amount,
    )

    coins += 1
    rest -= worth

    // The points are enough to tell, and comparing the whole cost slows a search by a fifth.
    if others[rest].points == unpayable.points { continue }

    total = others[rest].plus(cost.of_dropping(tube, coins))
    if total.is_below(best.cost, goal) { best = Choice { coins, cost: total } }
  }

  proof lowest.too_many_coins(goal, tubes[..at], tube, coins, most, unit, amount)
  best
}
