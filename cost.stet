// Decides which of two exact payouts is the better one.

// What a payout costs the machine and its customer. Lower is better.
pub data Cost { points: Int }

pub const free = Cost { points: 0 }

// Stands for an amount that can't be paid. Any real cost is lower.
pub const unpayable = Cost { points: Int.max_value() }

pub fn Cost.is_below(self, other: Cost) -> Bool { @points < other.points }

pub fn Cost.plus(self, other: Cost) -> Cost { Cost { points: @points + other.points } }

// Returns the cost of dropping this many coins.
pub fn of_dropping(coins: u16) -> Cost { Cost { points: coins } }
