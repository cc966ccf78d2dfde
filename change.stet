// Plans exact change for a vending machine, and says which money it may take. The firmware keeps
// the sensors, the motors and the stock counts, and passes in what it knows. The library keeps
// nothing between calls.
//
// A name in bold is one of the rules in NOTES.md. Those that span several calls are proved in
// change_proof.stet.

part change_proof

// A panic or a hang would stop the machine with the customer's money inside.
must not panic
must terminate

import ./cost { Cost, Goal, unpayable }
import ./intake
import ./intake_rules
import ./kind { Kind }
import ./rules
import ./search
import ./tube { Tube }
import ./unit { Unit, common_unit }

// In C, a failure of `can_pay` shares a byte with its answer. So its only one, `scratch_too_small`,
// has to come first: that makes it 0, which firmware that overlooks the failure reads as a no.
pub type Problem =
  // `scratch` is shorter than `scratch_size` or `intake_scratch_size` says it has to be.
  | scratch_too_small
  // No combination of the coins on hand makes the amount.
  | no_exact_change
  // `drops` doesn't have exactly one entry for each tube.
  | wrong_drops_size
  // There isn't room for exactly one answer for each kind, and one for each price.
  | wrong_answers_size
  // A kind is worth 0.
  | wrong_kind_value
  // A kind's tube doesn't exist, or holds another value.
  | wrong_kind_tube

// Returns how many entries `scratch` needs in order to pay `owed`, or any smaller amount. That's
// `owed / unit + 1`, where `unit` is the greatest common divisor of the tubes' values. It stays
// enough as the stock changes, and as tubes jam or are taken out.
export fn scratch_size(owed: u32, tubes: [Tube]) -> Int {
  claim never allocates

  // The other exports promise nothing without this much scratch, so it mustn't be inflated.
  claim 1 <= result <= owed + 1
  claim every unit: Unit {
    if rules.is_common_unit(unit, tubes) { result <= owed / unit + 1 }
  }

  // Together with that, this makes the formula exact.
  claim any unit: Unit {
    rules.is_common_unit(unit, tubes) and result == owed / unit + 1
  }

  search.row_size(owed, tubes)
}

// Returns whether `plan` would find a payout of `owed`, even if only by using a reserve.
export fn can_pay(owed: u32, tubes: [Tube], edit scratch: [Cost]) -> Bool fails Problem {
  claim never allocates

  // **A straight answer.** `plan` goes by the same test.
  claim if scratch.size >= scratch_size(owed, tubes) {
    succeeds and result == rules.can_be_paid(owed, tubes)
  } else {
    fails :scratch_too_small
  } by {
    search.payable_means_paid(owed, tubes)
  }

  if scratch.size < scratch_size(owed, tubes) { fail :scratch_too_small }
  search.lowest_cost(:fewest_reserve_coins, owed, tubes, edit scratch) != unpayable
}

// Plans a payout of exactly `owed`, and sets `drops[i]` to the number of coins to drop from
// `tubes[i]`. If it fails, `drops` is all zeros. `scratch` is working memory, whose contents don't
// matter before or after the call.
//
// Of all the exact payouts, it picks one that takes the fewest coins out of reserves. Among
// those, it prefers few coins, but will drop some more to spare a tube that's running low. If that
// payout uses a reserve anyway, and has more than 4.5 times the fewest coins that would do, it
// weighs reserve coins like any that are nearly out. The result is never such a fistful, and still
// spares a low tube or a reserve if well stocked tubes can do it with one more coin.
//
// If a tube jams partway, update the counts, set its `is_jammed`, and plan what's still owed.
export fn plan(owed: u32, tubes: [Tube], edit scratch: [Cost], edit drops: [u16]) fails Problem {
  claim never allocates

  spec has_room = drops.size == tubes.size and scratch.size >= scratch_size(owed, tubes)

  // **Exact** and **Real coins.**
  claim if succeeds { rules.is_exact_payout(owed, tubes, drops) }
  claim if fails {
    every drop in drops { drop == 0 }
  }

  // **No missed payout.**
  claim every other: List<u16> {
    if has_room and rules.is_exact_payout(owed, tubes, other) { succeeds }
  } by {
    search.no_payout_is_cheaper(:fewest_reserve_coins, owed, tubes, other)
  }

  // **Reserves.**
  claim every other: List<u16> {
    if has_room
        and rules.is_exact_payout(owed, tubes, other)
        and rules.spares_reserves(tubes, other) {
      rules.spares_reserves(tubes, drops)
    }
  } by {
    rules.no_reserve_coins(tubes, other)
    rules.no_reserve_coins(tubes, drops)
  }

  // **Reserves,** between tubes of the same coin.
  claim if succeeds { rules.spends_spares_first(tubes, drops) }

  // **Scarce coins.** The only excuse for a fistful is that it leaves every reserve alone, and the
  // smaller payout wouldn't.
  claim every other: List<u16> {
    if has_room and rules.is_exact_payout(owed, tubes, other) and rules.is_fistful(drops, other) {
      rules.spares_reserves(tubes, drops) and not rules.spares_reserves(tubes, other)
    }
  } by {
    search.no_payout_is_cheaper(:fewest_coins, owed, tubes, other)
    rules.every_coin_counts(tubes, other, tubes.size)
    rules.points_follow_coins(tubes, other, tubes.size)
    rules.points_follow_coins(tubes, drops, tubes.size)
  }

  // Whatever the points say, one more coin is never too much to spare a low tube, if that's at no
  // other low tube's expense.
  claim every other: List<u16> {
    if has_room
        and rules.is_exact_payout(owed, tubes, other)
        and rules.is_as_gentle(tubes, other, drops, tubes.size)
        and other.sum() <= drops.sum() + 1 {
      rules.is_as_gentle(tubes, drops, other, tubes.size)
    }
  } by {
    rules.gentler_scores_less(tubes, other, drops, tubes.size)
  }

  // No payout spares the reserves better, unless the best one uses some and is a fistful. Then no
  // payout has fewer points.
  claim if succeeds {
    rules.is_best(:fewest_reserve_coins, owed, tubes, drops)
      or (rules.is_best(:fewest_points, owed, tubes, drops) and any passed_over: List<u16> {
        rules.is_best(:fewest_reserve_coins, owed, tubes, passed_over)
          and not rules.spares_reserves(tubes, passed_over)
          and any smaller: List<u16> {
            rules.is_exact_payout(owed, tubes, smaller) and rules.is_fistful(passed_over, smaller)
          }
      })
  }

  // **A straight answer.** `can_pay` goes by the same test, and each failure has just one cause.
  claim if drops.size != tubes.size {
    fails :wrong_drops_size
  } else if not has_room {
    fails :scratch_too_small
  } else if rules.can_be_paid(owed, tubes) {
    succeeds
  } else {
    fails :no_exact_change
  } by {
    search.payable_means_paid(owed, tubes)
  }

  _ = write_usual_plan(owed, tubes, edit scratch, edit drops)
}

// Plans as `plan` does, but tries harder for a small handful if that plan has more than `limit`
// coins. A limit of 0 is no limit. It needs the same scratch, and fails for the same causes.
//
// A plan that's over the limit gives way to the payout with the fewest coins, even if that empties
// a low tube. Points settle a tie, and then reserve coins. But it still leaves every reserve alone
// if any payout can. If no such payout has fewer coins, the plan stands. So the result may still be
// over the limit.
export fn plan_with_limit(
  owed: u32,
  tubes: [Tube],
  limit: u16,
  edit scratch: [Cost],
  edit drops: [u16],
) fails Problem {
  claim never allocates

  spec has_room = drops.size == tubes.size and scratch.size >= scratch_size(owed, tubes)
  spec usual = plan_without_limit(owed, tubes, old scratch, old drops)

  // **Exact** and **Real coins.**
  claim if succeeds { rules.is_exact_payout(owed, tubes, drops) }
  claim if fails {
    every drop in drops { drop == 0 }
  }

  // **A harmless limit.** A plan only changes if it's over the limit, and only for a smaller one.
  claim if limit == 0 or usual.sum() <= limit { drops == usual }
  claim drops == usual or drops.sum() < usual.sum()

  // **A harmless limit,** and **A straight answer.** It fails just as `plan` does.
  claim if drops.size != tubes.size {
    fails :wrong_drops_size
  } else if not has_room {
    fails :scratch_too_small
  } else if rules.can_be_paid(owed, tubes) {
    succeeds
  } else {
    fails :no_exact_change
  }

  // **No missed payout,** and **Reserves.**
  claim every other: List<u16> {
    if has_room and rules.is_exact_payout(owed, tubes, other) {
      succeeds and if rules.spares_reserves(tubes, other) { rules.spares_reserves(tubes, drops) }
    }
  } by {
    rules.no_reserve_coins(tubes, other)
  }

  // **Reserves,** between tubes of the same coin.
  claim if succeeds { rules.spends_spares_first(tubes, drops) }

  // Over the limit, the only excuse for passing over a smaller payout is to leave the reserves
  // alone. If the plan changed, the same goes for a payout with as few coins and fewer points, or
  // with as few of both and fewer reserve coins.
  claim every other: List<u16> {
    if succeeds
        and 0 < limit < usual.sum()
        and rules.is_exact_payout(owed, tubes, other)
        and (rules.spares_reserves(tubes, other) or not rules.spares_reserves(tubes, drops)) {
      drops.sum() <= other.sum()
        and (drops == usual or rules.is_as_good(:fewest_coins, tubes, drops, other))
    }
  } by {
    search.no_payout_is_cheaper(:fewest_coins, owed, tubes, other)
    if rules.spares_reserves(tubes, other) {
      search.no_payout_is_cheaper(:fewest_coins_above_reserves, owed, tubes, other)
    }

    rules.every_coin_counts(tubes, other, tubes.size)
  }

  handful = write_usual_plan(owed, tubes, edit scratch, edit drops)
  if limit == 0 or handful.coins <= limit { return }

  // That plan uses a reserve only if every payout does. Otherwise the reserves outrank the limit.
  goal: Goal = if handful.uses_a_reserve { :fewest_coins } else { :fewest_coins_above_reserves }
  if search.lowest_cost(goal, owed, tubes, edit scratch).coins < handful.coins {
    _ = search.write_cheapest(goal, owed, tubes, edit scratch, edit drops)
    proof rules.every_coin_counts(tubes, drops, tubes.size)
  }
}

// Returns how many entries `scratch` needs for `what_to_take`. That's enough at every credit that
// taking pieces as told can lead to, and for `plan` to pay that credit's change or refund. It stays
// enough as the stock and the routes change, and as tubes jam or are taken out.
export fn intake_scratch_size(prices: [u32], kinds: [Kind], tubes: [Tube]) -> Int {
  claim never allocates

  intake.scratch_size(prices, kinds, tubes)
}

// Says which money to take, and for which prices change is assured. Call it when idle, and after
// each coin or note, with any coins of the `credit` counted in their tubes. If it fails, every
// answer is false.
//
// `takes[i]` is whether to take one more piece of `kinds[i]`. It's true if the credit is below the
// highest price, and the new credit fits in an amount and could be paid back. If the new credit
// reaches the highest price, it also has to buy something with exact change.
//
// `assured[i]` is whether the tubes as they are now could pay the change for `prices[i]`, however
// the customer covers it with the kinds that are taken. If it isn't yet covered and no kind is
// taken, that's false. It speaks of change alone, so a later piece may still be refused.
//
// A credit that didn't come from taking pieces as told needs `scratch_size(credit, tubes)` entries,
// if that's more than `intake_scratch_size`.
export fn what_to_take(
  credit: u32,
  tubes: [Tube],
  prices: [u32],
  kinds: [Kind],
  edit scratch: [Cost],
  edit takes: [Bool],
  edit assured: [Bool],
) fails Problem {
  claim never allocates

  // **No needless refusal.**
  claim if succeeds {
    takes.size == kinds.size and every at, kind in kinds {
      takes[at] == intake_rules.should_take(credit, tubes, prices, kind)
    }
  }

  // **My money back.** `plan` misses no payout, and has the scratch for a credit within reach.
  claim if succeeds {
    every at, kind in kinds {
      if takes[at] {
        rules.can_be_paid(credit + kind.value, intake_rules.with_piece(tubes, kind))
          and intake_rules.is_within_reach(credit + kind.value, prices, kinds)
      }
    }
  }

  // **Assured change,** together with `assured_change_can_be_paid`.
  claim if succeeds {
    assured.size == prices.size and every at, price in prices {
      assured[at] == intake_rules.should_assure(price - credit, tubes, kinds, takes)
    }
  }

  claim if fails { not takes.has(true) and not assured.has(true) }

  // It fails only for these causes, and says which.
  claim if takes.size != kinds.size or assured.size != prices.size {
    fails :wrong_answers_size
  } else if any kind in kinds { kind.value == 0 } {
    fails :wrong_kind_value
  } else if any kind in kinds { intake_rules.has_wrong_tube(kind, tubes) } {
    fails :wrong_kind_tube
  } else if scratch.size
      < max(intake_scratch_size(prices, kinds, tubes), scratch_size(credit, tubes)) {
    fails :scratch_too_small
  } else {
    succeeds
  }

  // Firmware that overlooks a failure mustn't go by the previous answers.
  takes.fill(false)
  assured.fill(false)
  if takes.size != kinds.size or assured.size != prices.size { fail :wrong_answers_size }

  if kinds.any(kind => kind.value == 0) { fail :wrong_kind_value }
  if not kinds.all(kind => kind.is_routed_rightly(tubes)) { fail :wrong_kind_tube }

  // A small credit could do with less, but a shortage had better show before there's money inside.
  needed = max(intake_scratch_size(prices, kinds, tubes), scratch_size(credit, tubes))
  if scratch.size < needed { fail :scratch_too_small }

  intake.decide(credit, tubes, prices, kinds, edit scratch, edit takes, edit assured)
}

// What a handful limit needs to know about a plan.
data Handful { coins: Size, uses_a_reserve: Bool }

// Does the work of `plan`, whose claims describe it, and returns what it found out about the plan.
fn write_usual_plan(owed: u32, tubes: [Tube], edit scratch: [Cost], edit drops: [u16]) -> Handful
    fails Problem {
  // Firmware that overlooks a failure mustn't pay out the previous customer's change.
  drops.fill(0)
  if drops.size != tubes.size { fail :wrong_drops_size }

  if scratch.size < scratch_size(owed, tubes) { fail :scratch_too_small }

  sparing = search.lowest_cost(:fewest_reserve_coins, owed, tubes, edit scratch)
  if sparing == unpayable { fail :no_exact_change }
  coins = search.write_cheapest(:fewest_reserve_coins, owed, tubes, edit scratch, edit drops)
  handful = Handful { coins, uses_a_reserve: sparing.reserve_coins > 0 }
  proof rules.no_reserve_coins(tubes, drops)

  // Leaving every reserve alone is worth any number of coins, but using less of one isn't.
  if not handful.uses_a_reserve { return handful }

  // This settles most handfuls without a second search.
  if not cost.is_fistful(coins, search.coins_at_least(owed, tubes)) { return handful }

  smallest = search.lowest_cost(:fewest_coins, owed, tubes, edit scratch)
  if not cost.is_fistful(coins, smallest.coins) { return handful }
  proof search.smallest_is_payable(owed, tubes)

  // The plan that's being passed over shows that this search will find a payout too.
  proof search.no_payout_is_cheaper(:fewest_points, owed, tubes, drops)
  fewer = search.write_cheapest(:fewest_points, owed, tubes, edit scratch, edit drops)
  Handful { ..handful, coins: fewer }
}
