import ./helpers { stocked, tubes_of, used_scratch }

// Returns just enough scratch to pay `owed`.
fn scratch_for(owed: u32, tubes: [Tube]) -> List<Cost> { used_scratch(scratch_size(owed, tubes)) }

fn planned(owed: u32, tubes: [Tube]) -> List<u16> {
  var scratch = scratch_for(owed, tubes), drops = List.filled(tubes.size, u16(9))
  plan(owed, tubes, edit scratch, edit drops)
  drops
}

fn limited(owed: u32, tubes: [Tube], limit: u16) -> List<u16> {
  var scratch = scratch_for(owed, tubes), drops = List.filled(tubes.size, u16(9))
  plan_with_limit(owed, tubes, limit, edit scratch, edit drops)
  drops
}

fn is_payable(owed: u32, tubes: [Tube]) -> Bool {
  var scratch = scratch_for(owed, tubes)
  can_pay(owed, tubes, edit scratch)
}

test "thirty cents is three dimes when there are plenty of quarters and no nickels" {
  expect planned(30, tubes_of([(25, 80), (10, 3), (5, 0)])) == [0, 3, 0]
}

test "well stocked tubes pay with the fewest coins, in whatever order they come" {
  expect planned(140, tubes_of([(5, 50), (10, 50), (25, 50), (100, 50)])) == [1, 1, 1, 1]
  expect planned(6, tubes_of([(3, 50), (4, 50), (1, 50)])) == [2, 0, 0]
}

test "two tubes of one coin are both used if they have to be" {
  expect planned(75, tubes_of([(25, 1), (25, 2)])) == [1, 2]
}

test "owing nothing drops nothing" {
  expect planned(0, tubes_of([(5, 50), (10, 0)])) == [0, 0]
  expect planned(0, []) == []
}

test "a slot with no tube is never used" {
  expect planned(10, tubes_of([(0, 50), (5, 2), (0, 0)])) == [0, 2, 0]
}

test "an amount that the coins can't make is refused" {
  expect planned(each(3, 15, 30, 100), tubes_of([(25, 2), (10, 2)])) fails :no_exact_change
  expect planned(5, []) fails :no_exact_change
}

test "a call that fails leaves nothing to drop" {
  tubes = tubes_of([(25, 2), (10, 2)])
  var scratch = scratch_for(30, tubes), drops: List<u16> = [1, 1]
  expect plan(30, tubes, edit scratch, edit drops) fails :no_exact_change
  expect drops == [0, 0]

  drops = [1, 1]
  expect plan(35, tubes, edit scratch, edit drops) fails :scratch_too_small
  expect drops == [0, 0]

  drops = [1, 1, 1]
  expect plan(25, tubes, edit scratch, edit drops) fails :wrong_drops_size
  expect drops == [0, 0, 0]
}

test "a reserve is left alone, even if that takes a fistful of nickels" {
  expect planned(200, tubes_of([(100, 5), (5, 60)], reserve: 5)) == [0, 40]
}

test "a tube can be taken right down to its reserve" {
  expect planned(20, tubes_of([(10, 7), (5, 5)], reserve: 5)) == [2, 0]
}

test "a reserve is used if there's no other way, and as little as possible" {
  expect planned(30, tubes_of([(25, 80), (10, 3)], reserve: 5)) == [0, 3]
  expect planned(55, tubes_of([(25, 4), (10, 80), (5, 4)], reserve: 5)) == [1, 3, 0]
}

test "once a reserve has to be used, it isn't spared at the price of a fistful" {
  // A dollar and 55 nickels would take just one coin out of a reserve.
  tubes = tubes_of([(5, 70), (10, 5), (25, 5), (100, 5)], reserve: 5)
  expect planned(375, tubes) == [0, 0, 3, 3]
}

test "avoiding a fistful doesn't spend the last dime when two nickels would do" {
  // With 70 nickels, a dollar and 62 of them would take the fewest reserve coins.
  tubes = [
    Tube { value: 5, count: each(20, 70), reserve: 5 },
    Tube { value: 10, count: 1, reserve: each(0, 5) },
    Tube { value: 100, count: 5, reserve: 5 },
  ]
  expect planned(410, tubes) == [2, 0, 4]
}

test "avoiding a fistful doesn't take a reserve dime when another tube has one to spare" {
  tubes = tubes_of([(1, 250), (10, 1), (10, 6), (100, 5)], reserve: 5)
  expect planned(410, tubes) == [0, 0, 1, 4]
}

test "a fistful is more than 4.5 times the fewest coins that would do" {
  // Either way, the 100 has to come out of its reserve.
  pennies = tubes_of([(1, 60)])
  expect planned(108, tubes_of([(100, 1), (8, 1)], reserve: 1) + pennies) == [1, 0, 8]
  expect planned(109, tubes_of([(100, 1), (9, 1)], reserve: 1) + pennies) == [1, 1, 0]
}

test "coins in a jammed tube don't make another payout look like a fistful" {
  var tubes = tubes_of([(100, 9)]) + tubes_of([(10, 5), (5, 23)], reserve: 5)
  tubes[0].is_jammed = true
  expect planned(100, tubes) == [0, 1, 18]
}

test "a tube that's already under its reserve doesn't excuse a dip into another" {
  tubes = [
    Tube { value: 25, count: 4, reserve: 4 },
    Tube { value: 10, count: 1, reserve: 9 },
    Tube { value: 5, count: 40, reserve: 4 },
  ]
  expect planned(25, tubes) == [0, 0, 5]
}

test "dimes give way to nickels once they're within ten of their reserve" {
  expect planned(10, tubes_of([(10, 16), (5, 60)], reserve: 5)) == [1, 0]
  expect planned(10, tubes_of([(10, 15), (5, 60)], reserve: 5)) == [0, 2]
}

test "a tube can become low partway through a payout" {
  expect planned(40, tubes_of([(10, 17), (5, 60)], reserve: 5)) == [2, 4]
}

test "a low tube is spared even if it has no reserve" {
  expect planned(30, tubes_of([(25, 60), (10, 60), (5, 60)])) == [1, 0, 1]
  expect planned(30, tubes_of([(25, 60), (10, 60), (5, 6)])) == [0, 3, 0]
}

test "a low tube isn't spared at the expense of another that's low" {
  expect planned(10, tubes_of([(10, 2), (5, 8)])) == [1, 0]
}

test "a dollar gives way to four quarters only when the dollars are nearly out" {
  expect planned(100, tubes_of([(100, 9), (25, 60)], reserve: 5)) == [1, 0]
  expect planned(100, tubes_of([(100, 8), (25, 60)], reserve: 5)) == [0, 4]
}

test "the last spare quarter is paid out rather than five nickels" {
  expect planned(25, tubes_of([(25, 6), (5, 60)], reserve: 5)) == [1, 0]
}

test "of two tubes of one coin, the fuller is used when the other is low" {
  expect planned(50, tubes_of([(25, 7), (25, 60)])) == [0, 2]
  expect planned(50, tubes_of([(25, 60), (25, 7)])) == [2, 0]
}

test "a tie goes to the earlier tube" {
  expect planned(50, tubes_of([(25, 40), (25, 60)])) == [2, 0]
}

test "after a jam, the remainder comes from the other tubes" {
  var tubes = tubes_of([(25, 40), (10, 40), (5, 40)])
  expect planned(75, tubes) == [3, 0, 0]

  // One quarter drops, and the next one sticks.
  tubes[0].count -= 1
  tubes[0].is_jammed = true
  expect planned(50, tubes) == [0, 5, 0]

  tubes[1].is_jammed = true
  expect planned(50, tubes) == [0, 0, 10]

  tubes[2].is_jammed = true
  expect planned(50, tubes) fails :no_exact_change
}

test "coins in a jammed tube don't stand in the way of using a reserve" {
  var tubes = tubes_of([(10, 40), (5, 2)], reserve: 5)
  tubes[0].is_jammed = true
  expect planned(10, tubes) == [0, 2]
}

test "before a sale, change counts as possible even if it needs a reserve" {
  tubes = tubes_of([(25, 80), (10, 3)], reserve: 5)
  expect is_payable(30, tubes) and is_payable(0, tubes)
  expect not is_payable(15, tubes) and not is_payable(40, tubes)
}

test "too little scratch is a problem of its own, and not a no" {
  tubes = tubes_of([(25, 1), (10, 1)])
  var scratch = scratch_for(20, tubes)
  expect can_pay(25, tubes, edit scratch) fails :scratch_too_small
}

test "scratch is sized by the coins' common unit, whatever the stock" {
  expect scratch_size(2000, tubes_of([(100, 9), (0, 0), (25, 0), (10, 9)])) == 401
  expect scratch_size(2004, tubes_of([(5, 9)])) == 401
}

test "scratch that's sized once serves every smaller amount, as the tubes empty" {
  var tubes = tubes_of([(5, 30), (10, 30), (25, 30), (100, 5)], reserve: 4)
  var scratch = scratch_for(200, tubes), drops = List.filled(tubes.size, u16(0))
  for owed in reverse u32(0)..=200 {
    if not can_pay(owed, tubes, edit scratch) {
      expect not is_payable(owed, tubes)
      continue
    }

    plan(owed, tubes, edit scratch, edit drops)
    expect drops == planned(owed, tubes)
    for at, coins in drops { tubes[at].count -= coins }
  }
}

test "with every tube taken out, the usual scratch is enough to be told no" {
  var scratch = scratch_for(2000, tubes_of([(5, 9), (10, 9)])), drops: List<u16> = [1, 1]
  no_tubes = tubes_of([(0, 0), (0, 0)])
  expect not can_pay(2000, no_tubes, edit scratch)
  expect plan(2000, no_tubes, edit scratch, edit drops) fails :no_exact_change
  expect scratch_size(7, []) == 1
}

test "large coins need no more scratch than small ones" {
  tubes = tubes_of([(2_000_000_000, 50), (1_000_000_000, 50)])
  expect scratch_size(u32.max_value(), tubes) == 5
  expect planned(3_000_000_000, tubes) == [1, 1]
  expect planned(u32.max_value(), tubes) fails :no_exact_change
}

test "a plan that's within the limit, or has none, still spares a low tube" {
  expect limited(100, stocked(40, 40, 4), each(0, 10, 65_535)) == [0, 10, 0]
  expect limited(80, stocked(0, 40, 3), 8) == [0, 8, 0]
}

test "a plan that's over the limit gives way to the fewest coins, even if they're over it too" {
  expect limited(100, stocked(40, 40, 4), each(9, 3)) == [0, 0, 4]
  expect limited(80, stocked(0, 40, 3), 7) == [0, 3, 2]
}

test "a plan that's over the limit stands if no payout is smaller" {
  tubes = stocked(0, 20, 80)
  expect limited(30, tubes, 2) == [0, 3, 0] and is_payable(30, tubes)

  // A 100, a 50 and two 5s would score fewer points, but that's no fewer coins.
  low_tubes = tubes_of([(5, 16), (20, 7), (50, 4), (100, 4)], reserve: 4)
  expect planned(160, low_tubes) == [0, 3, 0, 1]
  expect limited(160, low_tubes, 3) == [0, 3, 0, 1]
}

test "of the smallest payouts, a limit picks by points, and a tie goes to the earlier tube" {
  tubes = tubes_of([(10, 40), (25, 4), (25, 4)])
  expect limited(100, tubes, 0) == [10, 0, 0]
  expect limited(100, tubes, 8) == [0, 3, 1]
}

test "a limit doesn't draw on a jammed tube" {
  var tubes = stocked(40, 40, 3)
  tubes[2].is_jammed = true
  expect limited(75, tubes, 5) == [1, 7, 0]
}

test "with a limit, an amount that can't be made is refused, and owing nothing drops nothing" {
  tubes = stocked(0, 0, 20)
  var scratch = scratch_for(30, tubes), drops: List<u16> = [1, 1, 1]
  expect plan_with_limit(30, tubes, 1, edit scratch, edit drops) fails :no_exact_change
  expect drops == [0, 0, 0]
  expect limited(0, tubes, 1) == [0, 0, 0]
}

test "with a limit, wrong buffers fail the call, and leave nothing to drop" {
  tubes = stocked(40, 40, 4)
  var scratch = scratch_for(95, tubes), drops: List<u16> = [1, 1, 1]
  expect plan_with_limit(100, tubes, 1, edit scratch, edit drops) fails :scratch_too_small
  expect drops == [0, 0, 0]

  drops = [1, 1]
  expect plan_with_limit(95, tubes, 1, edit scratch, edit drops) fails :wrong_drops_size
  expect drops == [0, 0]
}

test "wrong room for drops is reported before scratch, of which owing nothing needs one entry" {
  tubes = stocked(40, 40, 40)
  var scratch = List<Cost>(), drops: List<u16> = [1, 1]
  expect plan(30, tubes, edit scratch, edit drops) fails :wrong_drops_size
  expect plan_with_limit(30, tubes, 3, edit scratch, edit drops) fails :wrong_drops_size

  drops = [1, 1, 1]
  expect plan(0, tubes, edit scratch, edit drops) fails :scratch_too_small
  expect plan_with_limit(0, tubes, 3, edit scratch, edit drops) fails :scratch_too_small

  expect scratch_size(0, tubes) == 1
  expect planned(0, tubes) == [0, 0, 0] and limited(0, tubes, 3) == [0, 0, 0]
}

test "a limit doesn't dip into a reserve that could be left alone" {
  tubes = [Tube { value: 10, count: 40 }, Tube { value: 25, count: 4, reserve: 4 }]
  expect limited(100, tubes, 9) == [10, 0]
  expect limited(200, tubes_of([(100, 5), (5, 60)], reserve: 5), 1) == [0, 40]
}

test "a limit takes a low tube right down to its reserve" {
  tubes = tubes_of([(10, 40), (25, 7), (100, 5)], reserve: 5)
  expect limited(100, tubes, 0) == [10, 0, 0]
  expect limited(100, tubes, 9) == [5, 2, 0]
}

test "once a reserve has to be used, a limit may take more of it" {
  tubes = [Tube { value: 5, count: 15 }, Tube { value: 25, count: 4, reserve: 4 }]
  expect limited(100, tubes, 0) == [15, 1]
  expect limited(100, tubes, 12) == [0, 4]
}

test "a limit doesn't trade a spare dime for a reserve dime from an earlier tube" {
  expect limited(110, tubes_of([(10, 5), (10, 6), (100, 5)], reserve: 5), 1) == [0, 1, 1]
}

test "a smaller handful takes a spare dime before a reserve dime, and only then goes by order" {
  var tubes = tubes_of([(5, 20), (10, 4), (10, 5), (100, 4)], reserve: 4)
  expect limited(110, tubes, 2) == [0, 0, 1, 1]
  expect limited(110, tubes, 0) == [2, 0, 0, 1]

  tubes[2].count = 4
  expect limited(110, tubes, 2) == [0, 1, 0, 1]
}

test "a smaller handful doesn't take a tube's last quarter when another has one to spare" {
  tubes = tubes_of([(5, 5), (10, 2), (25, 1), (25, 5)], reserve: 2)
  expect limited(45, tubes, 3) == [0, 2, 0, 1]
}

// The model lists every exact payout, and judges them one coin at a time.

fn exact_payouts(owed: Int, tubes: [Tube]) -> List<List<u16>> {
  var payouts = List<List<u16>>()
  tube = tubes.last() else {
    if owed == 0 { payouts.push([]) }
    return payouts
  }

  on_hand = if tube.is_jammed or tube.value == 0 { 0 } else { Int(tube.count) }
  for coins in 0..=on_hand {
    if coins * tube.value > owed { break }
    for others in exact_payouts(owed - coins * tube.value, tubes[..tubes.size - 1]) {
      payouts.push(others + [u16(coins)])
    }
  }

  payouts
}

data ModelCost { coins: Int, reserve_coins: Int, points: Int }

fn model_cost(tubes: [Tube], drops: [u16]) -> ModelCost {
  var reserve_coins = 0, points = 0
  for at, tube in tubes {
    for dropped in 0..Int(drops[at]) {
      spare = Int(tube.count) - dropped - tube.reserve
      if spare <= 0 { reserve_coins += 1 }
      points += if spare > 10 { 2 } else if spare > 3 { 5 } else { 9 }
    }
  }

  ModelCost { coins: drops.sum(coins => Int(coins)), reserve_coins, points }
}

// The payouts are listed in the order that breaks ties, and `min_by` takes the first.
fn model_plan(tubes: [Tube], payouts: [List<u16>]) -> List<u16>? {
  sparing = try payouts.min_by(payout => {
    score = model_cost(tubes, payout)
    (score.reserve_coins, score.points)
  })

  fewest_coins = try payouts.map(payout => model_cost(tubes, payout).coins).min()
  of_sparing = model_cost(tubes, sparing)
  is_fistful = F64(of_sparing.coins) > 4.5 * F64(fewest_coins)
  if of_sparing.reserve_coins == 0 or not is_fistful { return sparing }

  payouts.min_by(payout => {
    score = model_cost(tubes, payout)
    (score.points, score.reserve_coins)
  })
}

fn model_limited(tubes: [Tube], payouts: [List<u16>], limit: u16) -> List<u16>? {
  usual = try model_plan(tubes, payouts)
  usual_coins = model_cost(tubes, usual).coins
  if limit == 0 or usual_coins <= limit { return usual }

  sparing = payouts.filter(payout => model_cost(tubes, payout).reserve_coins == 0)
  allowed = if sparing.is_empty() { payouts } else { sparing[..] }
  smaller = allowed.filter(payout => model_cost(tubes, payout).coins < usual_coins)
  smaller.min_by(payout => {
    score = model_cost(tubes, payout)
    (score.coins, score.points, score.reserve_coins)
  }) else usual
}

fn expect_a_best_payout(owed: u32, tubes: [Tube]) {
  payouts = exact_payouts(owed, tubes)
  expect is_payable(owed, tubes) == not payouts.is_empty()
  if model_plan(tubes, payouts) is some(best) {
    expect planned(owed, tubes) == best

    // These are the limits on either side of the plan's size, and the tightest, and none.
    coins = u16(model_cost(tubes, best).coins)
    for limit in [coins, max(coins, 1) - 1, 1, 0] {
      expect some(limited(owed, tubes, limit)) == model_limited(tubes, payouts, limit)
    }
  } else {
    expect planned(owed, tubes) fails :no_exact_change
    expect limited(owed, tubes, 1) fails :no_exact_change
  }
}

// Small numbers make it likely that an amount can be paid in several ways.
type SmallTubes = List<Tube> where it.size <= 4

test "a plan is as good as the best of all payouts" (drawn: SmallTubes, is_scaled: Bool) {
  scale: u32 = if is_scaled { 5 } else { 1 }
  tubes = drawn.map(tube => Tube {
    value: tube.value % 13 * scale,
    count: tube.count % 20,
    reserve: tube.reserve % 6,
    is_jammed: tube.is_jammed and tube.count % 3 == 0,
  })

  for owed in 0..=30 * Int(scale) { expect_a_best_payout(u32(owed), tubes) }
}

test "the largest values and counts are planned like any others" (tubes: SmallTubes, owed: u8) {
  expect_a_best_payout(owed % 16, tubes)
}

// Drawn tubes seldom have the many small coins and few large ones that make a fistful.
test "a plan agrees with the model when only the nickels are plentiful" {
  nickels = Tube { value: 5, count: each(20, 45, 70), reserve: 5 }
  quarters = Tube { value: 25, count: each(0, 5, 7), reserve: 5 }
  dollars = Tube { value: 100, count: each(1, 5), reserve: 5 }
  more_dollars = Tube { value: 100, count: 5, reserve: each(4, 5, 6) }

  for owed in u32(0)..=500 by 5 {
    expect_a_best_payout(owed, [nickels, dollars, quarters, more_dollars])
  }
}

// Many small coins and a few dollars in reserve make for fistfuls. The tubes between them hold the
// same coin, and are near their reserves.
fn fistful_prone(first: Tube, second: Tube) -> List<Tube> {
  [
    Tube { value: 2, count: 120, reserve: 5 },
    Tube { value: 10, count: first.count % 9, reserve: first.reserve % 6 },
    Tube { value: 10, count: second.count % 9, reserve: second.reserve % 6 },
    Tube { value: 100, count: 3, reserve: 5 },
  ]
}

test "no reserve coin is paid while another tube has that coin to spare" (a: Tube, b: Tube) {
  tubes = fistful_prone(a, b)
  for owed in u32(0)..=400 by 10 {
    drops = planned(owed, tubes)
    above_reserve = [1, 2].map(at => Int(tubes[at].count) - drops[at] - tubes[at].reserve)
    if drops[1] > 0 and above_reserve[0] < 0 { expect above_reserve[1] <= 0 }
    if drops[2] > 0 and above_reserve[1] < 0 { expect above_reserve[0] <= 0 }
  }
}

test "a plan agrees with the model when it has to avoid a fistful" (a: Tube, b: Tube, owed: u8) {
  expect_a_best_payout(u32(owed) * 2, fistful_prone(a, b))
}

// Every coin from these tubes but the nickels scores the same, so many small handfuls tie. Some
// hold different coins, as 10 and 30 against two 20s.
test "a plan agrees with the model when all but one tube is nearly out" (counts: [u8; 4]) {
  var tubes = tubes_of([(5, 30), (100, 2)], reserve: 2)
  for at, value in [u32(10), 10, 20, 30] {
    tubes.push(Tube { value, count: counts[at] % 6, reserve: 2 })
  }

  for owed in u32(100)..=300 by 50 { expect_a_best_payout(owed + 10, tubes) }
}
