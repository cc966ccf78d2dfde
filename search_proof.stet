// The lemmas and terms that only the search's proofs use.

part of search

// The search misses nothing: given any payout that its goal allows, it finds one that's as cheap.
pub proof fn no_payout_is_cheaper(goal: Goal, owed: u32, tubes: [Tube], drops: [u16]) {
  require rules.is_candidate(goal, owed, tubes, drops)
  claim lowest_score(goal, owed, tubes) is some(found)
    and rules.is_at_most(goal, found, rules.score(tubes, drops, 0, tubes.size))

  unit = common_unit(tubes)
  lowest.misses_nothing(goal, tubes, drops, tubes.size, unit)
}

// The search finds an amount payable exactly when there's a payout. Any goal that may use a reserve
// would give the same answer.
pub proof fn payable_means_paid(owed: u32, tubes: [Tube]) {
  spec is_payable = lowest_score(:fewest_reserve_coins, owed, tubes) is not none
  claim is_payable == rules.can_be_paid(owed, tubes)

  if is_payable {
    prove rules.is_exact_payout(owed, tubes, cheapest_payout(:fewest_reserve_coins, owed, tubes))
  } else {
    prove every drops: List<u16> {
      if rules.is_exact_payout(owed, tubes, drops) { false }
    } by {
      no_payout_is_cheaper(:fewest_reserve_coins, owed, tubes, drops)
    }
  }
}

// The lowest score for coins is the size of a real payout, since the search could write it out.
pub proof fn smallest_is_payable(owed: u32, tubes: [Tube]) {
  require lowest_score(:fewest_coins, owed, tubes) is not none
  claim lowest_score(:fewest_coins, owed, tubes) is some(found) and any drops: List<u16> {
    rules.is_exact_payout(owed, tubes, drops) and drops.sum() == found.coins
  }

  rules.every_coin_counts(tubes, cheapest_payout(:fewest_coins, owed, tubes), tubes.size)
}

spec fn cheapest_payout(goal: Goal, owed: u32, tubes: [Tube]) -> List<u16> {
  require lowest_score(goal, owed, tubes) is not none

  var row = List.filled(row_size(owed, tubes), free), drops = List.filled(tubes.size, u16(0))
  _ = write_cheapest(goal, owed, tubes, edit row, edit drops)
  drops
}

// Filling in one more tube's share adds it to the totals for the tubes after it.
proof fn one_more_tube(tubes: [Tube], before: [u16], drops: [u16], at: Int) {
  decreases tubes.size - at
  require 0 <= at < tubes.size, before.size == tubes.size, drops.size == tubes.size
  require every i in at + 1..tubes.size { drops[i] == before[i] }
  claim rules.paid(tubes, drops, at, tubes.size)
    == drops[at] * tubes[at].value + rules.paid(tubes, before, at + 1, tubes.size)
  claim rules.score(tubes, drops, at, tubes.size)
    == lowest.adding(rules.score(tubes, before, at + 1, tubes.size), tubes[at], drops[at])

  if at + 1 < tubes.size {
    one_more_tube(tubes, before, drops, at + 1)
    one_more_tube(tubes, before, before, at + 1)
  }
}

// A handful is worth no more than as many of the largest coin.
proof fn no_coin_pays_more(tubes: [Tube], drops: [u16], count: Int, largest: Int) {
  require drops.size == tubes.size, 0 <= count <= tubes.size
  require every tube in tubes { tube.value <= largest }
  claim rules.paid(tubes, drops, 0, count) <= drops[..count].sum() * largest

  if count > 0 { no_coin_pays_more(tubes, drops, count - 1, largest) }
}

// Whether the chosen coins, and the cheapest payout of the rest, make up the choice's cost.
spec fn leads_to_cost(
  goal: Goal,
  choice: Choice,
  others: [Tube],
  tube: Tube,
  unit: Unit,
  amount: Int,
) -> Bool {
  if choice.cost == unpayable { return true }

  rest = amount - choice.coins * (tube.value / unit)
  of_rest = lowest.of(goal, others, unit, rest) else return false
  rest >= 0
    and choice.coins <= cost.most_coins(goal, tube)
    and lowest.is_stored(choice.cost, lowest.adding(of_rest, tube, choice.coins), amount)
}

// Whether an entry of the row is the lowest cost at which the tubes can pay `amount` units.
spec fn is_lowest(goal: Goal, entry: Cost, tubes: [Tube], unit: Unit, amount: Int) -> Bool {
  lowest.is_stored(entry, lowest.of(goal, tubes, unit, amount), amount)
}
