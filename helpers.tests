// Makes the tubes and the scratch that the tests pass to the library.

import ./cost { Cost }
import ./tube { Tube }

// Makes tubes from each one's value and count. They all get the same reserve.
pub fn tubes_of(stock: [(u32, u16)], reserve: u16 = 0) -> List<Tube> {
  stock.map(((value, count)) => Tube { value, count, reserve })
}

pub fn stocked(nickels: u16, dimes: u16, quarters: u16, reserve: u16 = 0) -> List<Tube> {
  tubes_of([(5, nickels), (10, dimes), (25, quarters)], reserve)
}

// Returns scratch that's full of leftovers, which would mislead a search that trusted them.
pub fn used_scratch(size: Int) -> List<Cost> {
  List.filled(size, Cost { coins: 0, reserve_coins: 0, points: -7 })
}
