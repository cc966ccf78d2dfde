// What the firmware knows about a kind of money that a customer might insert.

import ./tube { Tube }
import ./unit { Money }

pub data Kind {
  // What one coin or note is worth, in the same unit as the prices.
  value: u32,
  // The position of the tube that it would drop into just now, or none for the cash box.
  tube: u32? = none,
}

pub Kind is Money {
  fn worth(self) -> u32 { @value }
}

// Returns whether this kind goes to the cash box, or to a tube that's there and holds its value.
pub fn Kind.is_routed_rightly(self, tubes: [Tube]) -> Bool {
  at = @tube else return true
  at < tubes.size and tubes[at].value == @value
}

// Returns whether one more piece of this kind could be paid out again.
pub fn Kind.adds_to_stock(self, tubes: [Tube]) -> Bool {
  require @is_routed_rightly(tubes)

  at = @tube else return false
  not tubes[at].is_jammed and tubes[at].count < u16.max_value()
}
