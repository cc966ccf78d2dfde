// Defines the lowest cost of paying an amount, by the same recurrence that the search follows. Only
// proofs use this.

import ./cost { Cost, unpayable }
import ./rules
import ./tube { Tube, Unit }

// A Cost whose numbers have no limit.
pub spec data Score { reserve_coins: Int, points: Int }

// The lowest score at which the tubes can pay `amount` units, or none if they can't.
pub spec fn of(tubes: [Tube], unit: Unit, amount: Int) -> Score? {
  decreases (2 * tubes.size, 0)

  if tubes.size == 0 {
    return if amount == 0 { Score { reserve_coins: 0, points: 0 } } else { none }
  }

  last = tubes[tubes.size - 1]
  up_to(tubes[..tubes.size - 1], last, last.available(), unit, amount)
}

// The same for `others` and one more tube, which gives at most `most` coins.
pub spec fn up_to(others: [Tube], tube: Tube, most: Int, unit: Unit, amount: Int) -> Score? {
  decreases (2 * others.size + 1, most)

  if most <= 0 { return of(others, unit, amount) }

  with_fewer = up_to(others, tube, most - 1, unit, amount)
  rest = amount - most * (tube.value / unit)
  if rest < 0 { return with_fewer }

  of_rest = of(others, unit, rest) else return with_fewer
  with_most = adding(of_rest, tube, most)
  if with_fewer is some(score) and is_at_most(score, with_most) { with_fewer } else { with_most }
}

pub spec fn adding(score: Score, tube: Tube, coins: Int) -> Score {
  Score {
    reserve_coins: score.reserve_coins + rules.reserve_coins_from(tube, coins),
    points: score.points + rules.points_from(tube, coins),
  }
}

pub spec fn is_at_most(a: Score, b: Score) -> Bool {
  a.reserve_coins < b.reserve_coins or (a.reserve_coins == b.reserve_coins and a.points <= b.points)
}

// Whether an entry of the search's row stands for this score. A payout has no more coins than
// units, so its cost can't overflow or be mistaken for `unpayable`.
pub spec fn is_stored(entry: Cost, lowest: Score?, amount: Int) -> Bool {
  score = lowest else return entry == unpayable
  entry.reserve_coins == score.reserve_coins
    and entry.points == score.points
    and 0 <= score.reserve_coins <= amount
    and 0 <= score.points <= 9 * amount
}

// Once one more coin would be worth more than the amount, allowing more changes nothing.
pub proof fn too_many_coins(
  others: [Tube],
  tube: Tube,
  coins: Int,
  most: Int,
  unit: Unit,
  amount: Int,
) {
  require 0 <= coins <= most
  require coins == most or (coins + 1) * (tube.value / unit) > amount
  claim up_to(others, tube, most, unit, amount) == up_to(others, tube, coins, unit, amount)

  if coins < most { too_many_coins(others, tube, coins, most - 1, unit, amount) }
}
