// Defines the lowest cost of paying an amount, by the same recurrence that the search follows. Only
// proofs use this.

import ./cost { Cost, Goal, unpayable }
import ./rules { Score, is_at_most }
import ./tube { Tube }
import ./unit { Unit }

// The lowest score at which the tubes can pay `amount` units, or none if they can't.
pub spec fn of(goal: Goal, tubes: [Tube], unit: Unit, amount: Int) -> Score? {
  decreases (2 * tubes.size, 0)

  if tubes.size == 0 {
    return if amount == 0 { Score { coins: 0, reserve_coins: 0, points: 0 } } else { none }
  }

  last = tubes[tubes.size - 1]
  up_to(goal, tubes[..tubes.size - 1], last, cost.most_coins(goal, last), unit, amount)
}

// The same for `others` and one more tube, which gives at most `most` coins.
pub spec fn up_to(
  goal: Goal,
  others: [Tube],
  tube: Tube,
  most: Int,
  unit: Unit,
  amount: Int,
) -> Score? {
  decreases (2 * others.size + 1, most)

  if most <= 0 { return of(goal, others, unit, amount) }

  with_fewer = up_to(goal, others, tube, most - 1, unit, amount)
  rest = amount - most * (tube.value / unit)
  if rest < 0 { return with_fewer }

  of_rest = of(goal, others, unit, rest) else return with_fewer
  with_most = adding(of_rest, tube, most)
  if with_fewer is some(score) and is_at_most(goal, score, with_most) {
    with_fewer
  } else {
    with_most
  }
}

pub spec fn adding(score: Score, tube: Tube, coins: Int) -> Score {
  Score {
    coins: score.coins + coins,
    reserve_coins: score.reserve_coins + rules.reserve_coins_from(tube, coins),
    points: score.points + rules.points_from(tube, coins),
  }
}

pub spec fn sum(a: Score, b: Score) -> Score {
  Score {
    coins: a.coins + b.coins,
    reserve_coins: a.reserve_coins + b.reserve_coins,
    points: a.points + b.points,
  }
}

// Whether an entry of the search's row stands for this score. A payout has no more coins than
// units, so its cost can't overflow or be mistaken for `unpayable`.
pub spec fn is_stored(entry: Cost, lowest: Score?, amount: Int) -> Bool {
  score = lowest else return entry == unpayable
  entry.coins == score.coins
    and entry.reserve_coins == score.reserve_coins
    and entry.points == score.points
    and 0 <= score.reserve_coins <= score.coins <= amount
    and 0 <= score.points <= 9 * amount
}

// Once one more coin would be worth more than the amount, allowing more changes nothing.
pub proof fn too_many_coins(
  goal: Goal,
  others: [Tube],
  tube: Tube,
  coins: Int,
  most: Int,
  unit: Unit,
  amount: Int,
) {
  require 0 <= coins <= most
  require coins == most or (coins + 1) * (tube.value / unit) > amount
  claim up_to(goal, others, tube, most, unit, amount)
    == up_to(goal, others, tube, coins, unit, amount)

  if coins < most {
    too_many_coins(goal, others, tube, coins, most - 1, unit, amount)
  }
}

pub spec fn units_paid(tubes: [Tube], drops: [u16], count: Int, unit: Unit) -> Int {
  require count <= tubes.size, drops.size == tubes.size

  range_list(0, count).sum(at => drops[at] * (tubes[at].value / unit))
}

// The recurrence misses no payout: whatever the first `count` tubes pay, it finds one as cheap.
pub proof fn misses_nothing(goal: Goal, tubes: [Tube], drops: [u16], count: Int, unit: Unit) {
  require 0 <= count <= tubes.size, drops.size == tubes.size, rules.is_common_unit(unit, tubes)
  require every at, tube in tubes { drops[at] <= cost.most_coins(goal, tube) }

  spec amount = units_paid(tubes, drops, count, unit)
  claim amount >= 0 and amount * unit == rules.paid(tubes, drops, 0, count)
  claim of(goal, tubes[..count], unit, amount) is some(found)
    and is_at_most(goal, found, rules.score(tubes, drops, 0, count))

  if count > 0 {
    at = count - 1
    tube = tubes[at]
    prove units_paid(tubes, drops, at, unit) == amount - drops[at] * (tube.value / unit)
    prove rules.paid(tubes, drops, 0, count)
      == rules.paid(tubes, drops, 0, at) + drops[at] * tube.value
    misses_nothing(goal, tubes, drops, at, unit)
    prove rules.score(tubes, drops, 0, count)
      == adding(rules.score(tubes, drops, 0, at), tube, drops[at])
    tries_each_share(goal, tubes[..at], tube, drops[at], cost.most_coins(goal, tube), unit, amount)
  }
}

// `up_to` does at least as well as giving the tube any one share, with the rest from the others.
proof fn tries_each_share(
  goal: Goal,
  others: [Tube],
  tube: Tube,
  coins: Int,
  most: Int,
  unit: Unit,
  amount: Int,
) {
  require 0 <= coins <= most, coins * (tube.value / unit) <= amount
  claim if of(goal, others, unit, amount - coins * (tube.value / unit)) is some(of_rest) {
    up_to(goal, others, tube, most, unit, amount) is some(found)
      and is_at_most(goal, found, adding(of_rest, tube, coins))
  }

  if coins < most {
    tries_each_share(goal, others, tube, coins, most - 1, unit, amount)
  }
}
