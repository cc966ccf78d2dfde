// The lemmas and terms that only the proofs about taking money use.

part of intake

// Whether `payable` can answer for every amount up to `most`.
spec fn knows(payable: Payable, most: Int, tubes: [Tube]) -> Bool {
  search.is_found(payable.unit, payable.row, most, tubes)
}

// A payout either does without the new piece, or is that piece and a payout of the rest.
proof fn one_more_coin(owed: Int, tubes: [Tube], kind: Kind) {
  require kind.value > 0, kind.is_routed_rightly(tubes)

  spec stock = intake_rules.with_piece(tubes, kind)
  claim can_be_paid(owed, stock)
    == (can_be_paid(owed, tubes)
      or (kind.adds_to_stock(tubes) and can_be_paid(owed - kind.value, tubes)))

  if kind.tube is some(at) and kind.adds_to_stock(tubes) {
    prove every drops: List<u16> {
      if rules.is_exact_payout(owed, tubes, drops) { can_be_paid(owed, stock) }
    } by {
      payout_carries_over(owed, tubes, stock, drops, at, drops[at])
    }

    prove every drops: List<u16> {
      if rules.is_exact_payout(owed - kind.value, tubes, drops) { can_be_paid(owed, stock) }
    } by {
      payout_carries_over(owed - kind.value, tubes, stock, drops, at, u16(drops[at] + 1))
    }

    prove every drops: List<u16> {
      if rules.is_exact_payout(owed, stock, drops) {
        can_be_paid(owed, tubes) or can_be_paid(owed - kind.value, tubes)
      }
    } by {
      payout_carries_over(owed, stock, tubes, drops, at, u16(max(drops[at] - 1, 0)))
    }
  }
}

// A payout still works if only one tube differs, and that gives a share that it can.
proof fn payout_carries_over(
  owed: Int,
  tubes: [Tube],
  others: [Tube],
  drops: List<u16>,
  at: Int,
  coins: u16,
) {
  require rules.is_exact_payout(owed, tubes, drops), 0 <= at < tubes.size, others.size == tubes.size
  require every i in 0..tubes.size { i == at or others[i] == tubes[i] }
  require others[at].value == tubes[at].value, rules.can_drop(others[at], coins)
  claim can_be_paid(owed + (coins - drops[at]) * tubes[at].value, others)

  rules.paid_with_share(tubes, others, drops, at, coins, tubes.size)
}

// Whether every way to cover `due` that starts with this piece has change.
spec fn has_change_after(
  piece: u32,
  due: Int,
  tubes: [Tube],
  kinds: [Kind],
  takes: [Bool],
) -> Bool {
  if piece >= due {
    can_be_paid(piece - due, tubes)
  } else {
    every_way_has_change(due - piece, tubes, kinds, takes)
  }
}

// The ways to cover an amount can be told apart by their first piece.
proof fn by_first_piece(due: Int, tubes: [Tube], kinds: [Kind], takes: [Bool]) {
  require due > 0, takes.size == kinds.size
  claim every_way_has_change(due, tubes, kinds, takes) == every at in 0..kinds.size {
    if takes[at] { has_change_after(kinds[at].value, due, tubes, kinds, takes) }
  }

  if every_way_has_change(due, tubes, kinds, takes) {
    prove every at in 0..kinds.size {
      if takes[at] { has_change_after(kinds[at].value, due, tubes, kinds, takes) }
    } by {
      starts_with(kinds[at].value, due, tubes, kinds, takes)
    }
  } else if every at in 0..kinds.size {
    if takes[at] { has_change_after(kinds[at].value, due, tubes, kinds, takes) }
  } {
    prove every way: Way {
      if just_covers(way, due, kinds, takes) { can_be_paid(way.pieces.sum() - due, tubes) }
    } by {
      goes_on(way, due, tubes, kinds, takes)
    }
  }
}

// If every way has change, so do those that start with this piece.
proof fn starts_with(piece: u32, due: Int, tubes: [Tube], kinds: [Kind], takes: [Bool]) {
  require due > 0, intake_rules.is_taken(piece, kinds, takes)
  require every_way_has_change(due, tubes, kinds, takes)
  claim has_change_after(piece, due, tubes, kinds, takes)

  if piece >= due {
    // The piece is a whole way by itself.
    prove just_covers(Way { pieces: [piece] }, due, kinds, takes)
  } else {
    prove every rest: Way {
      if just_covers(rest, due - piece, kinds, takes) {
        can_be_paid(rest.pieces.sum() - (due - piece), tubes)
      }
    } by {
      prove just_covers(Way { pieces: [piece] + rest.pieces }, due, kinds, takes)
    }
  }
}

// A way has change if all those that start with its first piece do.
proof fn goes_on(way: Way, due: Int, tubes: [Tube], kinds: [Kind], takes: [Bool]) {
  require just_covers(way, due, kinds, takes)
  require has_change_after(way.pieces[0], due, tubes, kinds, takes)
  claim can_be_paid(way.pieces.sum() - due, tubes)

  if way.pieces.size > 1 {
    prove just_covers(Way { pieces: way.pieces[1..] }, due - way.pieces[0], kinds, takes)
  }
}

// The second row shrinks with a lower price, and with a larger unit.
pub proof fn steps_are_at_most(due: u32, kinds: [Kind], most: u32, unit: Unit) {
  require due <= most, intake_rules.is_common_unit(unit, kinds)
  claim steps_in(due, kinds) <= Int(most).ceil_div(unit)
}
