// Decides which of two exact payouts is the better one.

import ./rules
import ./tube { Tube }

// Every coin costs the same few points, which keeps the handful small. A coin costs more if it's
// one of the last above the tube's reserve, and more again if it's one of the very last. So a dime
// that's low (5) gives way to two nickels (4), and a dollar that's nearly out (9) to four quarters
// (8), but no coin outside a reserve gives way to five.
const plentiful_points = 2
const low_points = 5
const nearly_out_points = 9

// How many of the coins just above the reserve count as low, and as nearly out.
const low_margin = 10
const nearly_out_margin = 3

// The order in which a search ranks payouts.
pub type Goal =
  // The fewest reserve coins, and then the fewest points.
  | fewest_reserve_coins
  // The fewest points, and then the fewest reserve coins.
  | fewest_points
  // The fewest coins, then the fewest points, and then the fewest reserve coins.
  | fewest_coins
  // The same, among only the payouts that leave every reserve alone.
  | fewest_coins_above_reserves

// What a payout costs the machine and its customer. Lower is better. No payout has more coins than
// its amount, so the counts fit in 32 bits, which keeps an entry of scratch to 16 bytes.
pub data Cost { coins: u32, reserve_coins: u32, points: Int }

pub const free = Cost { coins: 0, reserve_coins: 0, points: 0 }

// Stands for an amount that can't be paid. Any real cost is lower.
pub const unpayable = Cost {
  coins: u32.max_value(),
  reserve_coins: u32.max_value(),
  points: Int.max_value(),
}

// Returns whether this cost comes first in the goal's order. It's in the search's inner loop, where
// comparing tuples would take a quarter more instructions.
// Returns whether this cost comes first in the goal's order. The goals differ only in which count,
// if any, they put ahead of the points. A `match` here would add up to a tenth to a search's work.
pub fn Cost.is_below(self, other: Cost, goal: Goal) -> Bool {
  if goal == :fewest_reserve_coins {
    if @reserve_coins != other.reserve_coins { return @reserve_coins < other.reserve_coins }
  } else if goal is :fewest_coins | :fewest_coins_above_reserves {
    if @coins != other.coins { return @coins < other.coins }
  }

  if @points != other.points { return @points < other.points }
  @reserve_coins < other.reserve_coins
}

pub fn Cost.plus(self, other: Cost) -> Cost {
  proved require @is_modest(), other.is_modest(), @coins + other.coins <= u32.max_value()

  Cost {
    coins: @coins + other.coins,
    reserve_coins: @reserve_coins + other.reserve_coins,
    points: @points + other.points,
  }
}

// True of the cost of any payout, whose points are far below an overflow.
pub spec fn Cost.is_modest(self) -> Bool { @reserve_coins <= @coins and 0 <= @points <= 1 << 40 }

// Returns the most coins that a search for this goal may take from a tube.
pub fn most_coins(goal: Goal, tube: Tube) -> u16 {
  if goal == :fewest_coins_above_reserves { tube.spare() } else { tube.available() }
}

// Returns the cost of dropping this many coins from a tube.
pub fn of_dropping(tube: Tube, coins: u16) -> Cost {
  claim result.coins == coins
  claim result.reserve_coins == rules.reserve_coins_from(tube, coins)
  claim result.points == rules.points_from(tube, coins)

  reserve = Int(tube.reserve)
  nearly_out = taken_below(tube, coins, reserve + nearly_out_margin)
  low = taken_below(tube, coins, reserve + low_margin) - nearly_out
  plentiful = Int(coins) - low - nearly_out

  Cost {
    coins,
    reserve_coins: u32(taken_below(tube, coins, reserve)),
    points: plentiful * plentiful_points + low * low_points + nearly_out * nearly_out_points,
  }
}

// Returns whether a handful is more than 4.5 times the fewest coins that would do. That's as far
// as points can stretch one, so it takes a reserve to cause a fistful.
pub fn is_fistful(coins: Size, fewest: Size) -> Bool {
  coins * plentiful_points > fewest * nearly_out_points
}

// Returns how many of the dropped coins leave the tube with fewer than `level`.
fn taken_below(tube: Tube, coins: u16, level: Size) -> Int {
  above_level = max(Int(tube.count) - level, 0)
  max(Int(coins) - above_level, 0)
}
