// The terms in which the claims state the rules. None of this is built, and it calls none of the
// code that it judges.

import ./tube { Tube, Unit }

// How many of the coins that are dropped come out of the tube's reserve.
pub spec fn reserve_coins_from(tube: Tube, coins: Int) -> Int {
  max(min(tube.reserve, tube.count) - (tube.count - coins), 0)
}

// The points for the coins that are dropped, counted one coin at a time.
pub spec fn points_from(tube: Tube, coins: Int) -> Int {
  if coins <= 0 { return 0 }

  // How many coins were above the reserve, just before the last one dropped.
  spare = tube.count - (coins - 1) - tube.reserve
  points_from(tube, coins - 1) + if spare > 10 { 2 } else if spare > 3 { 5 } else { 9 }
}

// Whether every coin is worth a whole number of `unit`.
pub spec fn is_common_unit(unit: Unit, tubes: [Tube]) -> Bool {
  every tube in tubes { tube.value % unit == 0 }
}
