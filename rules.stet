// The terms in which the claims state the rules. None of this is built, and it calls none of the
// code that it judges.

import ./cost { Goal }
import ./tube { Tube, Unit }

// Whether `drops` pays exactly `owed`, from coins that are really there.
pub spec fn is_exact_payout(owed: Int, tubes: [Tube], drops: [u16]) -> Bool {
  drops.size == tubes.size
    and every at, tube in tubes { can_drop(tube, drops[at]) }
    and paid(tubes, drops, 0, tubes.size) == owed
}

// Whether any combination of the coins on hand makes `owed`.
pub spec fn can_be_paid(owed: Int, tubes: [Tube]) -> Bool {
  claim if result { owed >= 0 }

  any drops: List<u16> { is_exact_payout(owed, tubes, drops) }
}

// The value of the coins that are dropped from the tubes in `from..to`.
pub spec fn paid(tubes: [Tube], drops: [u16], from: Int, to: Int) -> Int {
  require 0 <= from, to <= tubes.size, drops.size == tubes.size

  range_list(from, to).sum(at => drops[at] * tubes[at].value)
}

pub spec fn can_drop(tube: Tube, coins: Int) -> Bool {
  coins == 0 or (coins <= tube.count and not tube.is_jammed and tube.value > 0)
}

// Whether a payout takes nothing out of any reserve.
pub spec fn spares_reserves(tubes: [Tube], drops: [u16]) -> Bool {
  require drops.size == tubes.size

  every at, tube in tubes { drops[at] == 0 or tube.count - drops[at] >= tube.reserve }
}

// Whether a payout takes no reserve coin that a working tube of the same coin had to spare.
pub spec fn spends_spares_first(tubes: [Tube], drops: [u16]) -> Bool {
  require drops.size == tubes.size

  every from in 0..tubes.size, twin in 0..tubes.size {
    not wastes_reserve(tubes, drops, from, twin)
  }
}

// Whether a payout takes a reserve coin from `tubes[from]`, and yet leaves a working tube of the
// same coin, `tubes[twin]`, above its reserve.
spec fn wastes_reserve(tubes: [Tube], drops: [u16], from: Int, twin: Int) -> Bool {
  require drops.size == tubes.size, 0 <= from < tubes.size, 0 <= twin < tubes.size

  drops[from] > 0
    and tubes[from].count - drops[from] < tubes[from].reserve
    and tubes[twin].value == tubes[from].value
    and not tubes[twin].is_jammed
    and tubes[twin].count - drops[twin] > tubes[twin].reserve
}

// Whether each of the first `count` tubes gives no more coins to `drops` than to `other`, or else
// is still left ten above its reserve.
pub spec fn is_as_gentle(tubes: [Tube], drops: [u16], other: [u16], count: Int) -> Bool {
  require count <= tubes.size, drops.size == tubes.size, other.size == tubes.size

  every at in 0..count { is_as_gentle_on(tubes[at], drops[at], other[at]) }
}

spec fn is_as_gentle_on(tube: Tube, coins: Int, other: Int) -> Bool {
  coins <= other or tube.count - coins >= tube.reserve + 10
}

// Whether `drops` has more than 4.5 times as many coins as `other`.
pub spec fn is_fistful(drops: [u16], other: [u16]) -> Bool { 2 * drops.sum() > 9 * other.sum() }

// Whether `drops` is an exact payout that a search for this goal may pick.
pub spec fn is_candidate(goal: Goal, owed: Int, tubes: [Tube], drops: [u16]) -> Bool {
  is_exact_payout(owed, tubes, drops)
    and (goal != :fewest_coins_above_reserves or spares_reserves(tubes, drops))
}

// Whether `drops` is a candidate, and as good as any other.
pub spec fn is_best(goal: Goal, owed: Int, tubes: [Tube], drops: [u16]) -> Bool {
  is_candidate(goal, owed, tubes, drops) and every other: List<u16> {
    if is_candidate(goal, owed, tubes, other) { is_as_good(goal, tubes, drops, other) }
  }
}

// Whether `drops` meets the goal at least as well as `other`.
pub spec fn is_as_good(goal: Goal, tubes: [Tube], drops: [u16], other: [u16]) -> Bool {
  require drops.size == tubes.size, other.size == tubes.size

  is_at_most(goal, score(tubes, drops, 0, tubes.size), score(tubes, other, 0, tubes.size))
}

// A Cost whose numbers have no limit.
pub spec data Score { coins: Int, reserve_coins: Int, points: Int }

pub spec fn is_at_most(goal: Goal, a: Score, b: Score) -> Bool {
  by_points = a.points < b.points or (a.points == b.points and a.reserve_coins <= b.reserve_coins)
  match goal {
    :fewest_points => by_points
    :fewest_reserve_coins =>
      a.reserve_coins < b.reserve_coins or (a.reserve_coins == b.reserve_coins and by_points)
    :fewest_coins | :fewest_coins_above_reserves =>
      a.coins < b.coins or (a.coins == b.coins and by_points)
  }
}

// The score of the coins that are dropped from the tubes in `from..to`.
pub spec fn score(tubes: [Tube], drops: [u16], from: Int, to: Int) -> Score {
  require 0 <= from, to <= tubes.size, drops.size == tubes.size

  Score {
    coins: range_list(from, to).sum(at => drops[at]),
    reserve_coins: range_list(from, to).sum(at => reserve_coins_from(tubes[at], drops[at])),
    points: range_list(from, to).sum(at => points_from(tubes[at], drops[at])),
  }
}

// How many of the coins that are dropped come out of the tube's reserve.
pub spec fn reserve_coins_from(tube: Tube, coins: Int) -> Int {
  max(min(tube.reserve, tube.count) - (tube.count - coins), 0)
}

// The points for the coins that are dropped, counted one coin at a time.
pub spec fn points_from(tube: Tube, coins: Int) -> Int {
  claim if coins >= 0 { 2 * coins <= result <= 9 * coins }

  if coins <= 0 { return 0 }

  // How many coins were above the reserve, just before the last one dropped.
  spare = tube.count - (coins - 1) - tube.reserve
  points_from(tube, coins - 1) + if spare > 10 { 2 } else if spare > 3 { 5 } else { 9 }
}

// Whether the tubes have only gained coins since `before`, and none has jammed.
pub spec fn has_only_gained(tubes: [Tube], before: [Tube]) -> Bool {
  tubes.size == before.size and every at, tube in tubes {
    tube.value == before[at].value
      and tube.count >= before[at].count
      and (before[at].is_jammed or not tube.is_jammed)
  }
}

// Whether every coin is worth a whole number of `unit`.
pub spec fn is_common_unit(unit: Unit, tubes: [Tube]) -> Bool {
  every tube in tubes { tube.value % unit == 0 }
}

pub proof fn no_reserve_coins(tubes: [Tube], drops: [u16]) {
  require drops.size == tubes.size, every at, tube in tubes { can_drop(tube, drops[at]) }

  spec reserve_coins = score(tubes, drops, 0, tubes.size).reserve_coins
  claim reserve_coins >= 0
  claim spares_reserves(tubes, drops) == (reserve_coins == 0)
}

pub proof fn points_follow_coins(tubes: [Tube], drops: [u16], count: Int) {
  require drops.size == tubes.size, 0 <= count <= tubes.size
  claim 2 * drops[..count].sum() <= score(tubes, drops, 0, count).points <= 9 * drops[..count].sum()

  if count > 0 { points_follow_coins(tubes, drops, count - 1) }
}

pub proof fn every_coin_counts(tubes: [Tube], drops: [u16], count: Int) {
  require drops.size == tubes.size, 0 <= count <= tubes.size
  claim score(tubes, drops, 0, count).coins == drops[..count].sum()

  if count > 0 { every_coin_counts(tubes, drops, count - 1) }
}

pub proof fn coins_are_at_most_paid(tubes: [Tube], drops: [u16], count: Int) {
  require drops.size == tubes.size, 0 <= count <= tubes.size
  require every at, tube in tubes { can_drop(tube, drops[at]) }
  claim drops[..count].sum() <= paid(tubes, drops, 0, count)

  if count > 0 { coins_are_at_most_paid(tubes, drops, count - 1) }
}

pub proof fn gentler_scores_less(tubes: [Tube], gentle: [u16], other: [u16], count: Int) {
  require gentle.size == tubes.size, other.size == tubes.size, 0 <= count <= tubes.size
  require is_as_gentle(tubes, gentle, other, count)

  spec low = score(tubes, gentle, 0, count)
  spec high = score(tubes, other, 0, count)
  spec saved = high.points - low.points + 2 * (gentle[..count].sum() - other[..count].sum())
  claim low.reserve_coins <= high.reserve_coins
  claim saved >= if is_as_gentle(tubes, other, gentle, count) { 0 } else { 3 }

  if count > 0 {
    at = count - 1
    gentler_scores_less(tubes, gentle, other, at)
    low_coins_score_more(tubes[at], min(gentle[at], other[at]), max(gentle[at], other[at]))
  }
}

// Further coins score just 2 each if they leave the tube well stocked, and otherwise 3 more in all.
proof fn low_coins_score_more(tube: Tube, fewer: Int, coins: Int) {
  require 0 <= fewer <= coins

  spec extra = points_from(tube, coins) - points_from(tube, fewer) - 2 * (coins - fewer)
  claim if is_as_gentle_on(tube, coins, fewer) { extra == 0 } else { extra >= 3 }

  if fewer < coins { low_coins_score_more(tube, fewer, coins - 1) }
}

pub proof fn best_spends_spares_first(goal: Goal, owed: Int, tubes: [Tube], drops: [u16]) {
  require is_best(goal, owed, tubes, drops)
  claim spends_spares_first(tubes, drops)

  prove every from in 0..tubes.size, twin in 0..tubes.size {
    if wastes_reserve(tubes, drops, from, twin) { false }
  } by {
    waste_is_not_best(goal, owed, tubes, drops, from, twin)
  }
}

// Taking the coin from the twin instead saves a reserve coin, for as many coins and no more points.
proof fn waste_is_not_best(
  goal: Goal,
  owed: Int,
  tubes: [Tube],
  drops: [u16],
  from: Int,
  twin: Int,
) {
  require is_candidate(goal, owed, tubes, drops), 0 <= from < tubes.size, 0 <= twin < tubes.size
  require wastes_reserve(tubes, drops, from, twin)
  claim not is_best(goal, owed, tubes, drops)

  fewer = with_share(drops, from, drops[from] - 1)
  moved = with_share(fewer, twin, drops[twin] + 1)
  one_share_differs(tubes, drops, fewer, from, tubes.size)
  one_share_differs(tubes, fewer, moved, twin, tubes.size)

  // So `moved` is a candidate too, and a better one.
  prove is_candidate(goal, owed, tubes, moved) and not is_as_good(goal, tubes, drops, moved)
}

spec fn with_share(drops: [u16], at: Int, coins: u16) -> List<u16> {
  require 0 <= at < drops.size

  var changed = copy drops
  changed[at] = coins
  changed
}

// If two payouts differ in just one tube's share, their totals differ by as much as those shares
// do.
proof fn one_share_differs(tubes: [Tube], a: [u16], b: [u16], at: Int, count: Int) {
  require a.size == tubes.size, b.size == tubes.size, 0 <= at < tubes.size, 0 <= count <= tubes.size
  require every i in 0..tubes.size { i == at or a[i] == b[i] }

  spec tube = tubes[at]
  spec of_a = score(tubes, a, 0, count)
  spec of_b = score(tubes, b, 0, count)
  claim if at < count {
    paid(tubes, a, 0, count) - a[at] * tube.value == paid(tubes, b, 0, count) - b[at] * tube.value
      and of_a.coins - a[at] == of_b.coins - b[at]
      and of_a.points - points_from(tube, a[at]) == of_b.points - points_from(tube, b[at])
      and of_a.reserve_coins - reserve_coins_from(tube, a[at])
        == of_b.reserve_coins - reserve_coins_from(tube, b[at])
  } else {
    paid(tubes, a, 0, count) == paid(tubes, b, 0, count) and of_a == of_b
  }

  if count > 0 { one_share_differs(tubes, a, b, at, count - 1) }
}
