// The terms in which the claims state the rules. None of this is built, and it calls none of the
// code that it judges. The lemmas about them are in rules_proof.stet.

part rules_proof

import ./cost { Goal }
import ./tube { Tube }
import ./unit { Unit }

// Whether `drops` pays exactly `owed`, from coins that are really there.
pub spec fn is_exact_payout(owed: Int, tubes: [Tube], drops: [u16]) -> Bool {
  drops.size == tubes.size
    and every at, tube in tubes { can_drop(tube, drops[at]) }
    and paid(tubes, drops, 0, tubes.size) == owed
}

// Whether any combination of the coins on hand makes `owed`.
pub spec fn can_be_paid(owed: Int, tubes: [Tube]) -> Bool {
  claim if result { owed >= 0 }

  any drops: List<u16> { is_exact_payout(owed, tubes, drops) }
}

// The value of the coins that are dropped from the tubes in `from..to`.
pub spec fn paid(tubes: [Tube], drops: [u16], from: Int, to: Int) -> Int {
  require 0 <= from, to <= tubes.size, drops.size == tubes.size

  range_list(from, to).sum(at => drops[at] * tubes[at].value)
}

pub spec fn can_drop(tube: Tube, coins: Int) -> Bool {
  coins == 0 or (coins <= tube.count and not tube.is_jammed and tube.value > 0)
}

// Whether a payout takes nothing out of any reserve.
pub spec fn spares_reserves(tubes: [Tube], drops: [u16]) -> Bool {
  require drops.size == tubes.size

  every at, tube in tubes { drops[at] == 0 or tube.count - drops[at] >= tube.reserve }
}

// Whether a payout takes no reserve coin that a working tube of the same coin had to spare.
pub spec fn spends_spares_first(tubes: [Tube], drops: [u16]) -> Bool {
  require drops.size == tubes.size

  every from in 0..tubes.size, twin in 0..tubes.size {
    not wastes_reserve(tubes, drops, from, twin)
  }
}

// Whether a payout takes a reserve coin from `tubes[from]`, and yet leaves a working tube of the
// same coin, `tubes[twin]`, above its reserve.
spec fn wastes_reserve(tubes: [Tube], drops: [u16], from: Int, twin: Int) -> Bool {
  require drops.size == tubes.size, 0 <= from < tubes.size, 0 <= twin < tubes.size

  drops[from] > 0
    and tubes[from].count - drops[from] < tubes[from].reserve
    and tubes[twin].value == tubes[from].value
    and not tubes[twin].is_jammed
    and tubes[twin].count - drops[twin] > tubes[twin].reserve
}

// Whether each of the first `count` tubes gives no more coins to `drops` than to `other`, or else
// is still left ten above its reserve.
pub spec fn is_as_gentle(tubes: [Tube], drops: [u16], other: [u16], count: Int) -> Bool {
  require count <= tubes.size, drops.size == tubes.size, other.size == tubes.size

  every at in 0..count { is_as_gentle_on(tubes[at], drops[at], other[at]) }
}

spec fn is_as_gentle_on(tube: Tube, coins: Int, other: Int) -> Bool {
  coins <= other or tube.count - coins >= tube.reserve + 10
}

// Whether `drops` has more than 4.5 times as many coins as `other`.
pub spec fn is_fistful(drops: [u16], other: [u16]) -> Bool { 2 * drops.sum() > 9 * other.sum() }

// Whether `drops` is an exact payout that a search for this goal may pick.
pub spec fn is_candidate(goal: Goal, owed: Int, tubes: [Tube], drops: [u16]) -> Bool {
  is_exact_payout(owed, tubes, drops)
    and (goal != :fewest_coins_above_reserves or spares_reserves(tubes, drops))
}

// Whether `drops` is a candidate, and as good as any other.
pub spec fn is_best(goal: Goal, owed: Int, tubes: [Tube], drops: [u16]) -> Bool {
  is_candidate(goal, owed, tubes, drops) and every other: List<u16> {
    if is_candidate(goal, owed, tubes, other) { is_as_good(goal, tubes, drops, other) }
  }
}

// Whether `drops` meets the goal at least as well as `other`.
pub spec fn is_as_good(goal: Goal, tubes: [Tube], drops: [u16], other: [u16]) -> Bool {
  require drops.size == tubes.size, other.size == tubes.size

  is_at_most(goal, score(tubes, drops, 0, tubes.size), score(tubes, other, 0, tubes.size))
}

// A Cost whose numbers have no limit.
pub spec data Score { coins: Int, reserve_coins: Int, points: Int }

pub spec fn is_at_most(goal: Goal, a: Score, b: Score) -> Bool {
  by_points = a.points < b.points or (a.points == b.points and a.reserve_coins <= b.reserve_coins)
  match goal {
    :fewest_points => by_points
    :fewest_reserve_coins =>
      a.reserve_coins < b.reserve_coins or (a.reserve_coins == b.reserve_coins and by_points)
    :fewest_coins | :fewest_coins_above_reserves =>
      a.coins < b.coins or (a.coins == b.coins and by_points)
  }
}

// The score of the coins that are dropped from the tubes in `from..to`.
pub spec fn score(tubes: [Tube], drops: [u16], from: Int, to: Int) -> Score {
  require 0 <= from, to <= tubes.size, drops.size == tubes.size

  Score {
    coins: range_list(from, to).sum(at => drops[at]),
    reserve_coins: range_list(from, to).sum(at => reserve_coins_from(tubes[at], drops[at])),
    points: range_list(from, to).sum(at => points_from(tubes[at], drops[at])),
  }
}

// How many of the coins that are dropped come out of the tube's reserve.
pub spec fn reserve_coins_from(tube: Tube, coins: Int) -> Int {
  max(min(tube.reserve, tube.count) - (tube.count - coins), 0)
}

// The points for the coins that are dropped, counted one coin at a time.
pub spec fn points_from(tube: Tube, coins: Int) -> Int {
  claim if coins >= 0 { 2 * coins <= result <= 9 * coins }

  if coins <= 0 { return 0 }

  // How many coins were above the reserve, just before the last one dropped.
  spare = tube.count - (coins - 1) - tube.reserve
  points_from(tube, coins - 1) + if spare > 10 { 2 } else if spare > 3 { 5 } else { 9 }
}

// Whether the tubes have only gained coins since `before`, and none has jammed.
pub spec fn has_only_gained(tubes: [Tube], before: [Tube]) -> Bool {
  tubes.size == before.size and every at, tube in tubes {
    tube.value == before[at].value
      and tube.count >= before[at].count
      and (before[at].is_jammed or not tube.is_jammed)
  }
}

// Whether every coin is worth a whole number of `unit`.
pub spec fn is_common_unit(unit: Unit, tubes: [Tube]) -> Bool {
  every tube in tubes { tube.value % unit == 0 }
}
