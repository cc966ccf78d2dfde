// The terms in which the claims state the rules for taking money. None of this is built, and it
// calls none of the code that it judges.

import ./kind { Kind }
import ./rules { can_be_paid }
import ./tube { Tube }
import ./unit { Unit }

// Whether a piece of this kind should be taken.
pub spec fn should_take(credit: Int, tubes: [Tube], prices: [u32], kind: Kind) -> Bool {
  new_credit = credit + kind.value
  stock = with_piece(tubes, kind)

  is_below_highest(credit, prices)
    and new_credit < 1 << 32
    and can_be_paid(new_credit, stock)
    and (is_below_highest(new_credit, prices)
      or any price in prices { can_be_paid(new_credit - price, stock) })
}

pub spec fn is_below_highest(credit: Int, prices: [u32]) -> Bool {
  any price in prices { credit < price }
}

// Whether a credit is low enough to have come from a piece that was taken below some price.
pub spec fn is_within_reach(credit: Int, prices: [u32], kinds: [Kind]) -> Bool {
  credit == 0 or any kind in kinds {
    any price in prices { price > 0 and credit - kind.value < price }
  }
}

// The tubes, once a piece of this kind has dropped.
pub spec fn with_piece(tubes: [Tube], kind: Kind) -> [Tube] {
  claim rules.has_only_gained(result, tubes)

  at = kind.tube else return tubes
  tube = tubes.get(at) else return tubes
  if tube.is_jammed or tube.count == 65_535 { return tubes }
  tubes.with_item_at(at, Tube { ..tube, count: u16(tube.count + 1) })
}

pub spec fn has_wrong_tube(kind: Kind, tubes: [Tube]) -> Bool {
  kind.tube is some(at) and (at >= tubes.size or tubes[at].value != kind.value)
}

// Whether change is assured for a price, when `due` is what the credit falls short of it by.
pub spec fn should_assure(due: Int, tubes: [Tube], kinds: [Kind], takes: [Bool]) -> Bool {
  if due <= 0 {
    can_be_paid(-due, tubes)
  } else {
    takes.has(true) and every_way_has_change(due, tubes, kinds, takes)
  }
}

// The values of the pieces that a customer inserts, in order.
pub spec data Way { pieces: List<u32> }

pub spec fn every_way_has_change(due: Int, tubes: [Tube], kinds: [Kind], takes: [Bool]) -> Bool {
  every way: Way {
    if just_covers(way, due, kinds, takes) { can_be_paid(way.pieces.sum() - due, tubes) }
  }
}

// Whether the pieces are all of kinds that are taken, and stop as soon as `due` is covered.
pub spec fn just_covers(way: Way, due: Int, kinds: [Kind], takes: [Bool]) -> Bool {
  way.pieces.size > 0
    and way.pieces[..way.pieces.size - 1].sum() < due <= way.pieces.sum()
    and every piece in way.pieces { is_taken(piece, kinds, takes) }
}

pub spec fn is_taken(value: u32, kinds: [Kind], takes: [Bool]) -> Bool {
  any at in 0..min(kinds.size, takes.size) { takes[at] and kinds[at].value == value }
}

// Whether every kind is worth a whole number of `unit`.
pub spec fn is_common_unit(unit: Unit, kinds: [Kind]) -> Bool {
  every kind in kinds { kind.value % unit == 0 }
}
