import ./change

const nickel = Kind { value: 5, tube: 0 }
const dime = Kind { value: 10, tube: 1 }
const quarter = Kind { value: 25, tube: 2 }
const one_dollar = Kind { value: 100 }
const five_dollars = Kind { value: 500 }
const usual_kinds = [nickel, dime, quarter, one_dollar, five_dollars]

fn stocked(nickels: u16, dimes: u16, quarters: u16, reserve: u16 = 0) -> List<Tube> {
  [
    Tube { value: 5, count: nickels, reserve },
    Tube { value: 10, count: dimes, reserve },
    Tube { value: 25, count: quarters, reserve },
  ]
}

// Returns scratch that's full of leftovers, which would mislead a search that trusted them.
fn used_scratch(size: Int) -> List<Cost> {
  List.filled(size, Cost { counted_coins: -7, points: -7 })
}

// The values of the kinds that are taken.
data Answers { taken: List<u32> }

// Asks with just enough scratch.
fn ask(credit: u32, tubes: [Tube], prices: [u32], kinds: [Kind] = usual_kinds) -> Answers {
  size = max(change.intake_scratch_size(prices, kinds, tubes), change.scratch_size(credit, tubes))
  var scratch = used_scratch(size), takes = List.filled(kinds.size, true)
  change.what_to_take(credit, tubes, prices, kinds, edit scratch, edit takes)
  Answers { taken: chosen(kinds.map(kind => kind.value), takes) }
}

fn chosen(amounts: [u32], answers: [Bool]) -> List<u32> {
  var kept = List<u32>()
  for at, amount in amounts {
    if answers[at] { kept.push(amount) }
  }

  kept
}

test "a well stocked machine takes everything" {
  expect ask(0, stocked(40, 40, 40), [125, 135]) == Answers { taken: [5, 10, 25, 100, 500] }
}

test "a note that couldn't be paid back is refused, whatever the reserves" {
  expect ask(0, stocked(4, 4, 8, each(0, 10)), [125, 135]) == Answers { taken: [5, 10, 25, 100] }
}

test "with only quarters, a dollar is taken" {
  expect ask(0, stocked(0, 0, 20), [125, 135], [quarter, one_dollar])
    == Answers { taken: [25, 100] }
}

test "a note that could be paid back is refused if it could buy nothing" {
  expect ask(0, stocked(0, 0, 20), [135]) == Answers { taken: [5, 10, 25, 100] }
  expect ask(0, stocked(0, 0, 20), [135, 150]) == Answers { taken: [5, 10, 25, 100, 500] }
}

test "a coin is its own refund, unless it goes to the cash box or a jammed tube" {
  kinds = [quarter, Kind { value: 10 }, one_dollar]
  var tubes = stocked(0, 0, 0)
  expect ask(0, tubes, [50], kinds) == Answers { taken: [25] }

  tubes[2].is_jammed = true
  expect ask(0, tubes, [50], kinds) == Answers { taken: [] }
}

test "the credit so far has to be paid back too, and nothing is taken at the highest price" {
  prices: List<u32> = [100, 125, 90]
  expect ask(100, stocked(0, 0, 4), prices, [quarter, one_dollar]) == Answers { taken: [25] }
  expect ask(125, stocked(0, 0, 5), prices, [quarter, one_dollar]) == Answers { taken: [] }
}

test "an empty machine takes a nickel or a dime towards ten cents" {
  expect ask(0, stocked(0, 0, 0), [10], [nickel, dime]) == Answers { taken: [5, 10] }
  expect ask(0, stocked(1, 0, 0), [10], [nickel, dime]) == Answers { taken: [5, 10] }
}

test "a coin can be its own change" {
  expect ask(10, stocked(0, 1, 0), [10, 20], [quarter]).taken == [25]
  expect ask(10, stocked(0, 1, 0), [15, 20], [quarter]).taken == []
}

// It takes a credit of 65,535 coins for this to alter an answer, so that's left to limits.c.
test "a tube whose count can go no higher acts as the cash box" {
  expect nickel.adds_to_stock(stocked(65_534, 0, 0))
  expect not nickel.adds_to_stock(stocked(65_535, 0, 0))
}

test "a piece is refused if the new credit wouldn't fit in an amount" {
  third = u32.max_value() / 3
  kinds = [Kind { value: third, tube: 0 }, Kind { value: 2 * third }]
  expect ask(2 * third, [Tube { value: third, count: 9 }], [3 * third], kinds).taken == [third]
}

test "with no prices, or only free ones, every kind is refused" {
  expect ask(0, stocked(40, 40, 40), []) == Answers { taken: [] }
  expect ask(0, stocked(40, 40, 40), [0]) == Answers { taken: [] }
}

test "a wrong kind fails the call, which then refuses everything" {
  (wrong, problem) = each(
    (Kind { value: 10, tube: 2 }, change.Problem.wrong_kind_tube),
    (Kind { value: 10, tube: 3 }, change.Problem.wrong_kind_tube),
    (Kind { value: 0 }, change.Problem.wrong_kind_value),
  )
  kinds = [nickel, wrong, quarter, one_dollar, five_dollars]
  expect problem_with(0, kinds, 999, 5) == problem
  expect ask(0, stocked(40, 40, 40), [], kinds) fails _
}

test "too little scratch, or room for the wrong number of answers, fails the call" {
  size = change.intake_scratch_size([125, 135], usual_kinds, stocked(40, 40, 40))
  expect problem_with(0, usual_kinds, each(0, size - 1), 5) == :scratch_too_small
  expect problem_with(u32(5 * size), usual_kinds, size, 5) == :scratch_too_small
  expect problem_with(0, usual_kinds, size, each(0, 4, 6)) == :wrong_answers_size
}

// Asks a well stocked machine, and checks that a call that fails wipes the answers from before.
fn problem_with(credit: u32, kinds: [Kind], size: Int, kind_answers: Int) -> change.Problem? {
  tubes = stocked(40, 40, 40)
  var scratch = used_scratch(size), takes = List.filled(kind_answers, true)
  change.what_to_take(credit, tubes, [125, 135], kinds, edit scratch, edit takes) catch problem {
    expect not takes.has(true)
    return problem
  }

  none
}
