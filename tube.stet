// What the firmware knows about a coin tube.

import ./unit { Money }

pub data Tube {
  // What one coin is worth, in the same unit as the amount owed. Use 0 for a slot with no tube.
  value: u32,
  // How many coins the tube holds.
  count: u16,
  // How many coins the operator wants left in the tube. It may be more than `count`.
  reserve: u16 = 0,
  // Whether the tube can't drop coins just now.
  is_jammed: Bool = false,
}

pub Tube is Money {
  fn worth(self) -> u32 { @value }
}

// Returns the most coins that a plan may take from this tube.
pub fn Tube.available(self) -> u16 {
  if @is_jammed or @value == 0 { 0 } else { @count }
}

// Returns the most coins that a plan can take from this tube and leave its reserve alone.
pub fn Tube.spare(self) -> u16 {
  if @available() > @reserve { @available() - @reserve } else { 0 }
}
