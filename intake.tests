import ./change

const nickel = Kind { value: 5, tube: 0 }
const dime = Kind { value: 10, tube: 1 }
const quarter = Kind { value: 25, tube: 2 }
const one_dollar = Kind { value: 100 }
const five_dollars = Kind { value: 500 }
const usual_kinds = [nickel, dime, quarter, one_dollar, five_dollars]

fn stocked(nickels: u16, dimes: u16, quarters: u16, reserve: u16 = 0) -> List<Tube> {
  [
    Tube { value: 5, count: nickels, reserve },
    Tube { value: 10, count: dimes, reserve },
    Tube { value: 25, count: quarters, reserve },
  ]
}

// Returns scratch that's full of leftovers, which would mislead a search that trusted them.
fn used_scratch(size: Int) -> List<Cost> {
  List.filled(size, Cost { counted_coins: -7, points: -7 })
}

// The values of the kinds that are taken, and the prices that are assured.
data Answers { taken: List<u32>, assured: List<u32> }

// Asks with just enough scratch.
fn ask(credit: u32, tubes: [Tube], prices: [u32], kinds: [Kind] = usual_kinds) -> Answers {
  size = max(change.intake_scratch_size(prices, kinds, tubes), change.scratch_size(credit, tubes))
  var scratch = used_scratch(size)
  var takes = List.filled(kinds.size, true), assured = List.filled(prices.size, true)
  change.what_to_take(credit, tubes, prices, kinds, edit scratch, edit takes, edit assured)
  Answers { taken: chosen(kinds.map(kind => kind.value), takes), assured: chosen(prices, assured) }
}

fn chosen(amounts: [u32], answers: [Bool]) -> List<u32> {
  var kept = List<u32>()
  for at, amount in amounts {
    if answers[at] { kept.push(amount) }
  }

  kept
}

test "a well stocked machine takes everything" {
  expect ask(0, stocked(40, 40, 40), [125, 135])
    == Answers { taken: [5, 10, 25, 100, 500], assured: [125, 135] }
}

test "a note that couldn't be paid back is refused, whatever the reserves" {
  expect ask(0, stocked(4, 4, 8, each(0, 10)), [125, 135])
    == Answers { taken: [5, 10, 25, 100], assured: [125, 135] }
}

test "with only quarters, a dollar is taken, and only a multiple of 25 is assured" {
  expect ask(0, stocked(0, 0, 20), [125, 135], [quarter, one_dollar])
    == Answers { taken: [25, 100], assured: [125] }
}

test "a note that could be paid back is refused if it could buy nothing" {
  expect ask(0, stocked(0, 0, 20), [135]) == Answers { taken: [5, 10, 25, 100], assured: [] }
  expect ask(0, stocked(0, 0, 20), [135, 150])
    == Answers { taken: [5, 10, 25, 100, 500], assured: [] }
}

test "a coin is its own refund, unless it goes to the cash box or a jammed tube" {
  kinds = [quarter, Kind { value: 10 }, one_dollar]
  var tubes = stocked(0, 0, 0)
  expect ask(0, tubes, [50], kinds) == Answers { taken: [25], assured: [50] }

  tubes[2].is_jammed = true
  expect ask(0, tubes, [50], kinds) == Answers { taken: [], assured: [] }
}

test "the credit so far has to be paid back too, and nothing is taken at the highest price" {
  prices: List<u32> = [100, 125, 90]
  expect ask(100, stocked(0, 0, 4), prices, [quarter, one_dollar])
    == Answers { taken: [25], assured: [100, 125] }
  expect ask(125, stocked(0, 0, 5), prices, [quarter, one_dollar])
    == Answers { taken: [], assured: [100, 125] }
}

test "coins that aren't yet inserted don't count as stock" {
  expect ask(0, stocked(0, 0, 0), [10], [nickel, dime]) == Answers { taken: [5, 10], assured: [] }
  expect ask(0, stocked(1, 0, 0), [10], [nickel, dime]) == Answers { taken: [5, 10], assured: [10] }
}

test "a sum that the kinds can't make doesn't spoil an assurance" {
  // After 5, 10 or 15, a quarter would leave more than the one nickel, but no dime is taken.
  expect ask(0, stocked(1, 0, 0), [20], [quarter, Kind { value: 10 }]).assured == [20]
}

test "a piece that's no multiple of the tubes' coins is taken if it rounds off the credit" {
  expect ask(2, stocked(9, 0, 0), [5, 6, 8, 11], [Kind { value: 3 }, nickel])
    == Answers { taken: [3], assured: [5, 8, 11] }
}

test "prices and kinds may repeat" {
  expect ask(0, stocked(0, 0, 0), [50, 30, 50], [quarter, Kind { value: 25 }, quarter])
    == Answers { taken: [25, 25], assured: [50, 50] }
}

test "a coin can be its own change" {
  expect ask(10, stocked(0, 1, 0), [10, 20], [quarter]).taken == [25]
  expect ask(10, stocked(0, 1, 0), [15, 20], [quarter]).taken == []
}

// It takes a credit of 65,535 coins for this to alter an answer, so that's left to limits.c.
test "a tube whose count can go no higher acts as the cash box" {
  expect nickel.adds_to_stock(stocked(65_534, 0, 0))
  expect not nickel.adds_to_stock(stocked(65_535, 0, 0))
}

test "a piece is refused if the new credit wouldn't fit in an amount" {
  third = u32.max_value() / 3
  kinds = [Kind { value: third, tube: 0 }, Kind { value: 2 * third }]
  expect ask(2 * third, [Tube { value: third, count: 9 }], [3 * third], kinds)
    == Answers { taken: [third], assured: [3 * third] }
}

test "with no prices, or only free ones, every kind is refused" {
  expect ask(0, stocked(40, 40, 40), []) == Answers { taken: [], assured: [] }
  expect ask(0, stocked(40, 40, 40), [0]) == Answers { taken: [], assured: [0] }
}

test "a wrong kind fails the call, which then refuses everything and assures nothing" {
  (wrong, problem) = each(
    (Kind { value: 10, tube: 2 }, change.Problem.wrong_kind_tube),
    (Kind { value: 10, tube: 3 }, change.Problem.wrong_kind_tube),
    (Kind { value: 0 }, change.Problem.wrong_kind_value),
  )
  kinds = [nickel, wrong, quarter, one_dollar, five_dollars]
  expect problem_with(0, kinds, 999, 5, 2) == problem
  expect ask(0, stocked(40, 40, 40), [], kinds) fails _
}

test "too little scratch, or room for the wrong number of answers, fails the call" {
  size = change.intake_scratch_size([125, 135], usual_kinds, stocked(40, 40, 40))
  expect problem_with(0, usual_kinds, each(0, size - 1), 5, 2) == :scratch_too_small
  expect problem_with(u32(5 * size), usual_kinds, size, 5, 2) == :scratch_too_small
  expect problem_with(0, usual_kinds, size, each(0, 4, 6), 2) == :wrong_answers_size
  expect problem_with(0, usual_kinds, size, 5, each(0, 1, 3)) == :wrong_answers_size
}

// Asks a well stocked machine, and checks that a call that fails wipes the answers from before.
fn problem_with(
  credit: u32,
  kinds: [Kind],
  size: Int,
  kind_answers: Int,
  price_answers: Int,
) -> change.Problem? {
  tubes = stocked(40, 40, 40)
  var scratch = used_scratch(size), takes = List.filled(kind_answers, true)
  var assured = List.filled(price_answers, true)
  change.what_to_take(
    credit,
    tubes,
    [125, 135],
    kinds,
    edit scratch,
    edit takes,
    edit assured,
  ) catch problem {
    expect not takes.has(true) and not assured.has(true)
    return problem
  }

  none
}
