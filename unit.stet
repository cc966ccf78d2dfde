// Finds the unit in which to count amounts. A larger one needs less scratch and less time.

// An amount that others are counted in, such as 5 cents.
pub type Unit = u32 where it > 0

// A tube or a kind, each of whose pieces is worth the same.
pub trait Money { worth(self) -> u32 }

// Returns the largest amount that divides what each item is worth.
pub fn common_unit<T: Money>(items: [T]) -> Unit {
  claim every item in items { item.worth() % result == 0 }
  claim every unit: Unit {
    if every item in items { item.worth() % unit == 0 } { unit <= result }
  }

  var divisor: u32 = 0
  for at, item in items {
    invariant every i in 0..at { divides(divisor, items[i].worth()) }
    invariant every unit: Unit {
      if every other in items { other.worth() % unit == 0 } { divisor % unit == 0 }
    }

    divisor = u32(Int(divisor).gcd(item.worth()))
  }

  // With nothing to divide, any unit will do, and the largest needs the least scratch.
  if divisor == 0 { u32.max_value() } else { divisor }
}

spec fn divides(divisor: Int, number: Int) -> Bool {
  if divisor == 0 { number == 0 } else { number % divisor == 0 }
}
