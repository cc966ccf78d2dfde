// What's proved about the exports beyond their own claims, and a term that those claims use. None
// of this is built.

part of change

// **Sized once.** Scratch for the most change from the tubes that were fitted is enough for any
// smaller amount, from any tubes that hold no new kind of coin.
pub proof fn scratch_is_sized_once(most: u32, fitted: [Tube], owed: u32, tubes: [Tube]) {
  require owed <= most
  require every tube in tubes {
    tube.value == 0 or any other in fitted { other.value == tube.value }
  }

  claim scratch_size(owed, tubes) <= scratch_size(most, fitted)
}

// `what_to_take` promises nothing without its scratch, so the size mustn't be inflated. This is the
// formula by which firmware can size a static array.
pub proof fn intake_scratch_is_bounded(
  prices: [u32],
  kinds: [Kind],
  tubes: [Tube],
  highest: u32,
  largest: u32,
  unit: Unit,
) {
  require highest > 0, every price in prices { price <= highest }
  require every kind in kinds { kind.value <= largest }
  require rules.is_common_unit(unit, tubes), intake_rules.is_common_unit(unit, kinds)

  claim intake_scratch_size(prices, kinds, tubes)
    <= (Int(highest) + largest).ceil_div(unit) + Int(highest).ceil_div(unit)

  most = intake.most_credit(prices, kinds)
  prove scratch_size(most, tubes) <= most / unit + 1
  intake.steps_are_at_most(intake.highest_price(prices), kinds, highest, unit)
}

// **Sized once.** Scratch for the kinds and tubes that were fitted is enough to ask what to take at
// any credit within reach, and to pay any of it out, so long as there's no new value among them.
pub proof fn intake_scratch_is_sized_once(
  prices: [u32],
  fitted_kinds: [Kind],
  fitted_tubes: [Tube],
  kinds: [Kind],
  tubes: [Tube],
  credit: u32,
  owed: u32,
) {
  require owed <= credit, intake_rules.is_within_reach(credit, prices, fitted_kinds)
  require every kind in kinds {
    any other in fitted_kinds { other.value == kind.value }
  }

  require every tube in tubes {
    tube.value == 0 or any other in fitted_tubes { other.value == tube.value }
  }

  spec size = intake_scratch_size(prices, fitted_kinds, fitted_tubes)
  claim intake_scratch_size(prices, kinds, tubes) <= size
  claim scratch_size(owed, tubes) <= size

  most = intake.most_credit(prices, fitted_kinds)
  highest = intake.highest_price(prices)
  scratch_is_sized_once(most, fitted_tubes, owed, tubes)
  scratch_is_sized_once(most, fitted_tubes, intake.most_credit(prices, kinds), tubes)
  intake.steps_are_at_most(highest, kinds, highest, common_unit(fitted_kinds))
}

// **Assured change.** However a customer covers a price that was assured, with the kinds that were
// then taken, the change can be paid from the tubes as they are by then, if none has jammed.
pub proof fn assured_change_can_be_paid(
  due: Int,
  tubes: [Tube],
  kinds: [Kind],
  takes: [Bool],
  way: intake_rules.Way,
  later: [Tube],
) {
  require intake_rules.should_assure(due, tubes, kinds, takes), rules.has_only_gained(later, tubes)
  require if due <= 0 {
    way.pieces.size == 0
  } else {
    intake_rules.just_covers(way, due, kinds, takes)
  }

  claim rules.can_be_paid(way.pieces.sum() - due, later)

  owed = way.pieces.sum() - due
  prove every drops: List<u16> {
    if rules.is_exact_payout(owed, tubes, drops) { rules.is_exact_payout(owed, later, drops) }
  }
}

// What `plan` leaves in `drops`, given the same buffers.
pub spec fn plan_without_limit(
  owed: u32,
  tubes: [Tube],
  scratch: [Cost],
  drops: [u16],
) -> List<u16> {
  var row = copy scratch, planned = copy drops
  plan(owed, tubes, edit row, edit planned) catch _ {}
  planned
}
