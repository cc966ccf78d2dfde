// The terms in which the claims state the rules. None of this is built, and it calls none of the
// code that it judges.

import ./tube { Tube, Unit }

// Whether `drops` pays exactly `owed`, from coins that are really there.
pub spec fn is_exact_payout(owed: Int, tubes: [Tube], drops: [u16]) -> Bool {
  drops.size == tubes.size
    and every at, tube in tubes { can_drop(tube, drops[at]) }
    and paid(tubes, drops, 0, tubes.size) == owed
}

// The value of the coins that are dropped from the tubes in `from..to`.
pub spec fn paid(tubes: [Tube], drops: [u16], from: Int, to: Int) -> Int {
  require 0 <= from, to <= tubes.size, drops.size == tubes.size

  range_list(from, to).sum(at => drops[at] * tubes[at].value)
}

pub spec fn can_drop(tube: Tube, coins: Int) -> Bool {
  coins == 0 or (coins <= tube.count and not tube.is_jammed and tube.value > 0)
}

// How many of the coins that are dropped come out of the tube's reserve.
pub spec fn reserve_coins_from(tube: Tube, coins: Int) -> Int {
  max(min(tube.reserve, tube.count) - (tube.count - coins), 0)
}

// The points for the coins that are dropped, counted one coin at a time.
pub spec fn points_from(tube: Tube, coins: Int) -> Int {
  if coins <= 0 { return 0 }

  // How many coins were above the reserve, just before the last one dropped.
  spare = tube.count - (coins - 1) - tube.reserve
  points_from(tube, coins - 1) + if spare > 10 { 2 } else if spare > 3 { 5 } else { 9 }
}

// Whether every coin is worth a whole number of `unit`.
pub spec fn is_common_unit(unit: Unit, tubes: [Tube]) -> Bool {
  every tube in tubes { tube.value % unit == 0 }
}
