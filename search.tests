// Returns the cheapest payout for a goal, and how many of its coins come out of reserves.
fn searched(goal: Goal, owed: u32, tubes: [Tube]) -> (List<u16>, Int) {
  var row = List.filled(row_size(owed, tubes), free), drops = List.filled(tubes.size, u16(0))
  cheapest = lowest_cost(goal, owed, tubes, edit row)
  expect cheapest != unpayable
  coins = write_cheapest(goal, owed, tubes, edit row, edit drops)
  expect coins == drops.sum() and coins == cheapest.coins
  (drops, cheapest.reserve_coins)
}

test "the goal decides between sparing a reserve and dropping few coins" {
  tubes = [Tube { value: 100, count: 5, reserve: 5 }, Tube { value: 5, count: 60, reserve: 5 }]
  expect searched(:fewest_reserve_coins, 200, tubes) == ([0, 40], 0)
  expect searched(:fewest_coins, 200, tubes) == ([2, 0], 2)
}

test "of the payouts with the fewest coins, one that spares a low tube wins" {
  tubes = [Tube { value: 25, count: 3 }, Tube { value: 25, count: 60 }]
  expect searched(:fewest_coins, 50, tubes) == ([0, 2], 0)
}

test "the smallest payout above the reserves goes right down to them, and no further" {
  tubes = [Tube { value: 25, count: 7, reserve: 5 }, Tube { value: 10, count: 60, reserve: 5 }]
  expect searched(:fewest_coins, 100, tubes) == ([4, 0], 2)
  expect searched(:fewest_coins_above_reserves, 100, tubes) == ([2, 5], 0)
}

test "a tube that's jammed or under its reserve has nothing above it" {
  tube = each(
    Tube { value: 25, count: 4, reserve: 5 },
    Tube { value: 25, count: 60, reserve: 5, is_jammed: true },
  )

  var row = List.filled(2, free)
  expect lowest_cost(:fewest_coins_above_reserves, 25, [tube], edit row) == unpayable
}

test "by points alone, a reserve dime gives way to two nickels, but a dollar doesn't to twenty" {
  tubes = [
    Tube { value: 100, count: 5, reserve: 5 },
    Tube { value: 10, count: 5, reserve: 5 },
    Tube { value: 5, count: 60, reserve: 5 },
  ]
  expect searched(:fewest_points, 110, tubes) == ([1, 0, 2], 1)
}

test "of the payouts with the fewest points, one that spares a reserve wins" {
  tubes = [Tube { value: 10, count: 5, reserve: 5 }, Tube { value: 10, count: 6, reserve: 5 }]
  expect searched(:fewest_points, 10, tubes) == ([0, 1], 0)
}

test "the quick bound on a handful goes by the largest coin" {
  tubes = [Tube { value: 5, count: 70 }, Tube { value: 100, count: 5 }, Tube { value: 0, count: 0 }]
  expect coins_at_least(375, tubes) == 4 and coins_at_least(400, tubes) == 4
}
