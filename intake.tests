import ./change
import ./helpers { stocked, used_scratch }

const nickel = Kind { value: 5, tube: 0 }
const dime = Kind { value: 10, tube: 1 }
const quarter = Kind { value: 25, tube: 2 }
const one_dollar = Kind { value: 100 }
const five_dollars = Kind { value: 500 }
const usual_kinds = [nickel, dime, quarter, one_dollar, five_dollars]

// The values of the kinds that are taken, and the prices that are assured.
data Answers { taken: List<u32>, assured: List<u32> }

// Asks with just enough scratch.
fn ask(credit: u32, tubes: [Tube], prices: [u32], kinds: [Kind] = usual_kinds) -> Answers {
  size = max(change.intake_scratch_size(prices, kinds, tubes), change.scratch_size(credit, tubes))
  var scratch = used_scratch(size)
  var takes = List.filled(kinds.size, true), assured = List.filled(prices.size, true)
  change.what_to_take(credit, tubes, prices, kinds, edit scratch, edit takes, edit assured)
  Answers { taken: chosen(kinds.map(kind => kind.value), takes), assured: chosen(prices, assured) }
}

fn chosen(amounts: [u32], answers: [Bool]) -> List<u32> {
  var kept = List<u32>()
  for at, amount in amounts {
    if answers[at] { kept.push(amount) }
  }

  kept
}

test "a well stocked machine takes everything" {
  expect ask(0, stocked(40, 40, 40), [125, 135])
    == Answers { taken: [5, 10, 25, 100, 500], assured: [125, 135] }
}

test "a note that couldn't be paid back is refused, whatever the reserves" {
  expect ask(0, stocked(4, 4, 8, reserve: each(0, 10)), [125, 135])
    == Answers { taken: [5, 10, 25, 100], assured: [125, 135] }
}

test "with only quarters, a dollar is taken, and only a multiple of 25 is assured" {
  expect ask(0, stocked(0, 0, 20), [125, 135], [quarter, one_dollar])
    == Answers { taken: [25, 100], assured: [125] }
}

test "a note that could be paid back is refused if it could buy nothing" {
  expect ask(0, stocked(0, 0, 20), [135]) == Answers { taken: [5, 10, 25, 100], assured: [] }
  expect ask(0, stocked(0, 0, 20), [135, 150])
    == Answers { taken: [5, 10, 25, 100, 500], assured: [] }
}

test "a free item counts as something that a note could buy" {
  tubes = [Tube { value: 25, count: 20 }]
  expect ask(0, tubes, [135], [five_dollars]) == Answers { taken: [], assured: [] }
  expect ask(0, tubes, [135, 0], [five_dollars]) == Answers { taken: [500], assured: [0] }
}

test "a coin is its own refund, unless it goes to the cash box or a jammed tube" {
  kinds = [quarter, Kind { value: 10 }, one_dollar]
  var tubes = stocked(0, 0, 0)
  expect ask(0, tubes, [50], kinds) == Answers { taken: [25], assured: [50] }

  tubes[2].is_jammed = true
  expect ask(0, tubes, [50], kinds) == Answers { taken: [], assured: [] }
}

test "the credit so far has to be paid back too, and nothing is taken at the highest price" {
  prices: List<u32> = [100, 125, 90]
  expect ask(100, stocked(0, 0, 4), prices, [quarter, one_dollar])
    == Answers { taken: [25], assured: [100, 125] }
  expect ask(125, stocked(0, 0, 5), prices, [quarter, one_dollar])
    == Answers { taken: [], assured: [100, 125] }
}

test "coins that aren't yet inserted don't count as stock" {
  expect ask(0, stocked(0, 0, 0), [10], [nickel, dime]) == Answers { taken: [5, 10], assured: [] }
  expect ask(0, stocked(1, 0, 0), [10], [nickel, dime]) == Answers { taken: [5, 10], assured: [10] }
}

test "a sum that the kinds can't make doesn't spoil an assurance" {
  // After 5, 10 or 15, a quarter would leave more than the one nickel, but no dime is taken.
  expect ask(0, stocked(1, 0, 0), [20], [quarter, Kind { value: 10 }]).assured == [20]
}

test "a piece that's no multiple of the tubes' coins is taken if it rounds off the credit" {
  expect ask(2, stocked(9, 0, 0), [5, 6, 8, 11], [Kind { value: 3 }, nickel])
    == Answers { taken: [3], assured: [5, 8, 11] }
}

test "prices and kinds may repeat" {
  expect ask(0, stocked(0, 0, 0), [50, 30, 50], [quarter, Kind { value: 25 }, quarter])
    == Answers { taken: [25, 25], assured: [50, 50] }
}

test "a coin can be its own change" {
  expect ask(10, stocked(0, 1, 0), [10, 20], [quarter]).taken == [25]
  expect ask(10, stocked(0, 1, 0), [15, 20], [quarter]).taken == []
}

// It takes a credit of 65,535 coins for this to alter an answer, so that's left to largest.c.
test "a tube whose count can go no higher acts as the cash box" {
  expect nickel.adds_to_stock(stocked(65_534, 0, 0))
  expect not nickel.adds_to_stock(stocked(65_535, 0, 0))
}

test "a piece is refused if the new credit wouldn't fit in an amount" {
  third = u32.max_value() / 3
  kinds = [Kind { value: third, tube: 0 }, Kind { value: 2 * third }]
  expect ask(2 * third, [Tube { value: third, count: 9 }], [3 * third], kinds)
    == Answers { taken: [third], assured: [3 * third] }
}

test "with no prices, or only free ones, every kind is refused" {
  expect ask(0, stocked(40, 40, 40), []) == Answers { taken: [], assured: [] }
  expect ask(0, stocked(40, 40, 40), [0]) == Answers { taken: [], assured: [0] }
}

test "a wrong kind fails the call, which then refuses everything and assures nothing" {
  (wrong, problem) = each(
    (Kind { value: 10, tube: 2 }, change.Problem.wrong_kind_tube),
    (Kind { value: 10, tube: 3 }, change.Problem.wrong_kind_tube),
    (Kind { value: 0 }, change.Problem.wrong_kind_value),
  )
  kinds = [nickel, wrong, quarter, one_dollar, five_dollars]
  expect problem_with(0, kinds, 999, 5, 2) == problem
  expect ask(0, stocked(40, 40, 40), [], kinds) fails _
}

test "too little scratch, or room for the wrong number of answers, fails the call" {
  size = change.intake_scratch_size([125, 135], usual_kinds, stocked(40, 40, 40))
  expect problem_with(0, usual_kinds, each(0, size - 1), 5, 2) == :scratch_too_small
  expect problem_with(u32(5 * size), usual_kinds, size, 5, 2) == :scratch_too_small
  expect problem_with(0, usual_kinds, size, each(0, 4, 6), 2) == :wrong_answers_size
  expect problem_with(0, usual_kinds, size, 5, each(0, 1, 3)) == :wrong_answers_size
}

test "of several faults, the room comes first, then a kind's value, its tube, and the scratch" {
  misrouted = Kind { value: 10, tube: 2 }
  worthless = Kind { value: 0 }
  expect problem_with(0, [misrouted, worthless], 0, 2, 2, prices: [125]) == :wrong_answers_size
  expect problem_with(0, [misrouted, worthless], 0, 2, 1, prices: [125]) == :wrong_kind_value
  expect problem_with(0, [misrouted, one_dollar], 0, 2, 1, prices: [125]) == :wrong_kind_tube
  expect problem_with(0, [dime, one_dollar], 0, 2, 1, prices: [125]) == :scratch_too_small
}

// Asks a well stocked machine, and checks that a call that fails wipes the answers from before.
fn problem_with(
  credit: u32,
  kinds: [Kind],
  size: Int,
  kind_answers: Int,
  price_answers: Int,
  prices: [u32] = [125, 135],
) -> change.Problem? {
  tubes = stocked(40, 40, 40)
  var scratch = used_scratch(size), takes = List.filled(kind_answers, true)
  var assured = List.filled(price_answers, true)
  change.what_to_take(
    credit,
    tubes,
    prices,
    kinds,
    edit scratch,
    edit takes,
    edit assured,
  ) catch problem {
    expect not takes.has(true) and not assured.has(true)
    return problem
  }

  none
}

// The model follows "Taking money" in README.md. It really adds each piece to its tube, and follows
// the customer forwards, a piece at a time.

fn payable_amounts(tubes: [Tube]) -> Set<Int> {
  var amounts = Set.of([0])
  for tube in tubes {
    if tube.is_jammed { continue }
    for _ in 0..tube.count {
      amounts.extend(amounts.keys().map(amount => amount + tube.value))
    }
  }

  amounts
}

fn with_piece(take tubes: List<Tube>, kind: Kind) -> List<Tube> {
  if kind.tube is some(at) and not tubes[at].is_jammed and tubes[at].count < 65_535 {
    tubes[at].count += 1
  }

  tubes
}

fn model_takes(credit: Int, tubes: [Tube], prices: [u32], kind: Kind) -> Bool {
  highest = prices.max() else return false
  new_credit = credit + kind.value
  payable = payable_amounts(with_piece(tubes, kind))
  credit < highest
    and new_credit < 1 << 32
    and payable.has(new_credit)
    and (new_credit < highest or prices.any(price => payable.has(new_credit - price)))
}

fn model_assures(credit: Int, tubes: [Tube], price: u32, taken: [u32]) -> Bool {
  if credit < price and taken.is_empty() { return false }

  payable = payable_amounts(tubes)
  var to_visit: List<Int> = [credit], seen = Set<Int>()
  while to_visit.pop() is some(total) {
    if seen.has(total) { continue }
    seen.add(total)
    if total < price {
      for value in taken { to_visit.push(total + value) }
    } else if not payable.has(total - price) {
      return false
    }
  }

  true
}

fn model_answers(credit: u32, tubes: [Tube], prices: [u32], kinds: [Kind]) -> Answers {
  taken = kinds.filter(kind => model_takes(credit, tubes, prices, kind)).map(kind => kind.value)
  Answers { taken, assured: prices.filter(price => model_assures(credit, tubes, price, taken)) }
}

// Small numbers make it likely that the answers are mixed.
type Small = u8 where it <= 15
data DrawnTube { value: Small, count: Small, reserve: Small, jam: Small, is_routed_to: Bool }

type Drawn { tubes: List<DrawnTube>, notes: List<Small>, prices: List<Small> }
  where tubes.size <= 4 and notes.size <= 3 and prices.size <= 4

data Machine { tubes: List<Tube>, prices: List<u32>, kinds: List<Kind> }

// Makes a machine whose amounts are all multiples of `scale`, and at most 15 times it.
fn Drawn.machine(self, scale: u32) -> Machine {
  tubes = @tubes.map(tube => Tube {
    value: tube.value % 7 * scale,
    count: tube.count % 6,
    reserve: tube.reserve,
    is_jammed: tube.jam % 8 == 7,
  })

  var kinds = @notes.map(note => Kind { value: note * scale })
  for at, tube in tubes {
    kinds.push(Kind {
      value: tube.value,
      tube: if @tubes[at].is_routed_to { u32(at) } else { none },
    })
  }

  kinds.retain(kind => kind.value > 0)
  Machine { tubes, prices: @prices.map(price => price * scale), kinds }
}

test "the answers are the model's, at any credit" (drawn: Drawn) {
  // At the largest scale, 15 is the largest amount, so a new credit often doesn't fit.
  for scale in [1, u32.max_value() / 15] {
    Machine { tubes, prices, kinds } = drawn.machine(scale)
    for units in u32(0)..=15 {
      credit = units * scale
      expect ask(credit, tubes, prices, kinds) == model_answers(credit, tubes, prices, kinds)
    }
  }
}

test "the answers are the model's when the amounts have no unit in common" (drawn: Drawn) {
  tubes = drawn.machine(2).tubes
  prices = drawn.machine(1).prices
  kinds = drawn.machine(3).kinds.map(kind => Kind { value: kind.value })
  for credit in u32(0)..=15 {
    expect ask(credit, tubes, prices, kinds) == model_answers(credit, tubes, prices, kinds)
  }
}

test "the answers are the model's as the usual tubes run out" {
  tubes = stocked(each(0, 1, 4), each(0, 1, 4), each(0, 3, 20))
  prices: List<u32> = [135, 60, 125, 99]
  for credit in u32(0)..=150 by 25 {
    expect ask(credit, tubes, prices) == model_answers(credit, tubes, prices, usual_kinds)
  }
}

// Follows a customer through every way of inserting what's taken, with scratch that was sized once.
// `promised` is the prices that were assured earlier on, with the kinds that were then taken.
fn follow(machine: Machine, credit: u32, promised: [Answers], edit scratch: [Cost], turns: Size) {
  max_depth 9

  Machine { tubes, prices, kinds } = machine
  var takes = List.filled(kinds.size, true), assured = List.filled(prices.size, true)
  var drops = List.filled(tubes.size, u16(0))
  change.what_to_take(credit, tubes, prices, kinds, edit scratch, edit takes, edit assured)

  // The refund, and the change for any price that's just been covered as promised.
  change.plan(credit, tubes, edit scratch, edit drops)
  now = Answers {
    taken: chosen(kinds.map(kind => kind.value), takes),
    assured: chosen(prices, assured),
  }

  var promises = promised + [now]
  for edit promise in promises {
    for price in promise.assured {
      if credit >= price { change.plan(credit - price, tubes, edit scratch, edit drops) }
    }

    promise.assured.retain(price => credit < price)
  }

  if turns == 0 { return }
  for at, kind in kinds {
    if not takes[at] { continue }
    after = Machine { ..machine, tubes: with_piece(tubes, kind) }
    kept = promises.filter(promise => promise.taken.has(kind.value))
    follow(after, credit + kind.value, kept, edit scratch, turns - 1)
  }
}

test "a customer can always get a refund, and gets the change that was assured" (drawn: Drawn) {
  machine = drawn.machine(5)

  // The size is asked for before the machine is stocked, and with everything going to the cash box.
  fitted = machine.tubes.map(tube => Tube { value: tube.value, count: 0 })
  unrouted = machine.kinds.map(kind => Kind { value: kind.value })
  var scratch = used_scratch(change.intake_scratch_size(machine.prices, unrouted, fitted))
  follow(machine, 0, [], edit scratch, 3)
}

test "scratch is sized for the most credit, and for the ways to the highest price" {
  // The most credit is 134 + 500, and 0 to 130 can be inserted without covering 135.
  expect change.intake_scratch_size([125, 135], usual_kinds, stocked(0, 0, 0)) == 127 + 27
  expect change.intake_scratch_size([], [], []) == 1
}
