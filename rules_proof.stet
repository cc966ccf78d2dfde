// The lemmas about payouts and their scores, which hold however a payout was found.

part of rules

// A payout leaves every reserve alone exactly when its score has no reserve coins.
pub proof fn no_reserve_coins(tubes: [Tube], drops: [u16]) {
  require drops.size == tubes.size, every at, tube in tubes { can_drop(tube, drops[at]) }

  spec reserve_coins = score(tubes, drops, 0, tubes.size).reserve_coins
  claim reserve_coins >= 0
  claim spares_reserves(tubes, drops) == (reserve_coins == 0)
}

// Each coin scores from 2 to 9 points, which is why the fewest points are never a fistful.
pub proof fn points_follow_coins(tubes: [Tube], drops: [u16], count: Int) {
  require drops.size == tubes.size, 0 <= count <= tubes.size
  claim 2 * drops[..count].sum() <= score(tubes, drops, 0, count).points <= 9 * drops[..count].sum()

  if count > 0 { points_follow_coins(tubes, drops, count - 1) }
}

// The coins in a payout's score are the size of the handful.
pub proof fn every_coin_counts(tubes: [Tube], drops: [u16], count: Int) {
  require drops.size == tubes.size, 0 <= count <= tubes.size
  claim score(tubes, drops, 0, count).coins == drops[..count].sum()

  if count > 0 { every_coin_counts(tubes, drops, count - 1) }
}

// A payout that's gentler on some low tube, and no harder on any, saves at least 3 points, apart
// from the 2 that every coin scores. So it still wins with one more coin.
pub proof fn gentler_scores_less(tubes: [Tube], gentle: [u16], other: [u16], count: Int) {
  require gentle.size == tubes.size, other.size == tubes.size, 0 <= count <= tubes.size
  require is_as_gentle(tubes, gentle, other, count)

  spec low = score(tubes, gentle, 0, count)
  spec high = score(tubes, other, 0, count)
  spec saved = high.points - low.points + 2 * (gentle[..count].sum() - other[..count].sum())
  claim low.reserve_coins <= high.reserve_coins
  claim saved >= if is_as_gentle(tubes, other, gentle, count) { 0 } else { 3 }

  if count > 0 {
    at = count - 1
    gentler_scores_less(tubes, gentle, other, at)
    low_coins_score_more(tubes[at], min(gentle[at], other[at]), max(gentle[at], other[at]))
  }
}

// Further coins score just 2 each if they leave the tube well stocked, and otherwise 3 more in all.
proof fn low_coins_score_more(tube: Tube, fewer: Int, coins: Int) {
  require 0 <= fewer <= coins

  spec extra = points_from(tube, coins) - points_from(tube, fewer) - 2 * (coins - fewer)
  claim if is_as_gentle_on(tube, coins, fewer) { extra == 0 } else { extra >= 3 }

  if fewer < coins { low_coins_score_more(tube, fewer, coins - 1) }
}

// Whatever the goal, a best payout takes no reserve coin that a twin tube had to spare.
pub proof fn best_spends_spares_first(goal: Goal, owed: Int, tubes: [Tube], drops: [u16]) {
  require is_best(goal, owed, tubes, drops)
  claim spends_spares_first(tubes, drops)

  prove every from in 0..tubes.size, twin in 0..tubes.size {
    if wastes_reserve(tubes, drops, from, twin) { false }
  } by {
    waste_is_not_best(goal, owed, tubes, drops, from, twin)
  }
}

// Taking the coin from the twin instead saves a reserve coin, for as many coins and no more points.
proof fn waste_is_not_best(
  goal: Goal,
  owed: Int,
  tubes: [Tube],
  drops: [u16],
  from: Int,
  twin: Int,
) {
  require is_candidate(goal, owed, tubes, drops), 0 <= from < tubes.size, 0 <= twin < tubes.size
  require wastes_reserve(tubes, drops, from, twin)
  claim not is_best(goal, owed, tubes, drops)

  fewer = drops.with_item_at(from, drops[from] - 1)
  moved = fewer.with_item_at(twin, drops[twin] + 1)
  paid_with_share(tubes, tubes, drops, from, fewer[from], tubes.size)
  paid_with_share(tubes, tubes, fewer, twin, moved[twin], tubes.size)
  score_with_share(tubes, drops, from, fewer[from], tubes.size)
  score_with_share(tubes, fewer, twin, moved[twin], tubes.size)

  // So `moved` is a candidate too, and a better one.
  prove is_candidate(goal, owed, tubes, moved) and not is_as_good(goal, tubes, drops, moved)
}

// Changing one tube's share to `coins` changes the amount paid by what the difference is worth. The
// new payout may come from `others`, which are tubes of the same values with any stock.
pub proof fn paid_with_share(
  tubes: [Tube],
  others: [Tube],
  drops: [u16],
  at: Int,
  coins: u16,
  count: Int,
) {
  require drops.size == tubes.size, others.size == tubes.size, 0 <= at < tubes.size
  require 0 <= count <= tubes.size, every i in 0..tubes.size { others[i].value == tubes[i].value }
  claim paid(others, drops.with_item_at(at, coins), 0, count)
    == paid(tubes, drops, 0, count)
      + if at < count { (coins - drops[at]) * tubes[at].value } else { 0 }

  if count > 0 { paid_with_share(tubes, others, drops, at, coins, count - 1) }
}

// Changing one tube's share to `coins` changes just that tube's part of the score.
proof fn score_with_share(tubes: [Tube], drops: [u16], at: Int, coins: u16, count: Int) {
  require drops.size == tubes.size, 0 <= at < tubes.size, 0 <= count <= tubes.size

  spec tube = tubes[at]
  spec before = score(tubes, drops, 0, count)
  spec after = score(tubes, drops.with_item_at(at, coins), 0, count)
  claim if at < count {
    after.coins - coins == before.coins - drops[at]
      and after.points - points_from(tube, coins) == before.points - points_from(tube, drops[at])
      and after.reserve_coins - reserve_coins_from(tube, coins)
        == before.reserve_coins - reserve_coins_from(tube, drops[at])
  } else {
    after == before
  }

  if count > 0 { score_with_share(tubes, drops, at, coins, count - 1) }
}
