// Decides which of two exact payouts is the better one.

import ./tube { Tube }

// What a payout costs the machine and its customer. Lower is better, and no saving in points makes
// up for one more coin out of a reserve.
pub data Cost { reserve_coins: Int, points: Int }

pub const free = Cost { reserve_coins: 0, points: 0 }

// Stands for an amount that can't be paid. Any real cost is lower.
pub const unpayable = Cost { reserve_coins: Int.max_value(), points: 0 }

pub fn Cost.is_below(self, other: Cost) -> Bool {
  if @reserve_coins != other.reserve_coins { return @reserve_coins < other.reserve_coins }
  @points < other.points
}

pub fn Cost.plus(self, other: Cost) -> Cost {
  Cost { reserve_coins: @reserve_coins + other.reserve_coins, points: @points + other.points }
}

// Returns the cost of dropping this many coins from a tube.
pub fn of_dropping(tube: Tube, coins: u16) -> Cost {
  Cost { reserve_coins: taken_below(tube, coins, tube.reserve), points: coins }
}

// Returns how many of the dropped coins leave the tube with fewer than `level`.
fn taken_below(tube: Tube, coins: u16, level: Int) -> Int {
  above_level = max(Int(tube.count) - level, 0)
  max(Int(coins) - above_level, 0)
}
