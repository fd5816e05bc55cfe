// Tests the search with prices that are finer than a cent.

import random
import ./backsolve { Engine, Options }
import ./engines { FakeEngine, Rules, exempt, sample, total_of }
import ./findings { Invoice, Nearest }
import ./helpers {
  answer, at_prices, exact_prices, from_cents, line, locked, prices_of, totals_found, untaxed,
}
import ./invoice { Decimal6, LineItem, Money, Price, Quantity }
import ./samples { few_units, invoice_allowing_places, many_units }
import ./stages { stages_for }

with Engine = FakeEngine { rules: :by_line }

fn drafts() -> List<List<Price>> { Engine.total.calls.map(call => prices_of(call.args.lines)) }

test "trailing zeros aren't used places" {
  prices: List<Price> = [0, 100, 24.37, 24.370, -73.335, 0.0035, 23.31286, 0.000001, -10.000001]
  expect prices.map(price => Int(places_used(price.units))) == [2, 2, 2, 2, 3, 4, 5, 6, 6]
}

test "a line is scaled in the places that it starts with" {
  lines = [untaxed(1_000_000, 0.0035, max_places: 6), untaxed(1, 500.00, max_places: 6)]
  expect exact_prices(lines, 4_800.00) == [0.0042, 600.00]
}

test "a line's lowest price is one step in its last place" {
  lines = [untaxed(1_000_000, 0.0035, max_places: 4), untaxed(-1, -500.00, max_places: 2)]
  expect answer(lines, 0).outcome == :nearest(Nearest {
    below: none,
    above: Invoice {
      lines: [untaxed(1_000_000, 0.0001, max_places: 4), untaxed(-1, -0.01, max_places: 2)],
      total: 100.01,
    },
  })
}

test "scaling ends when the highest price is at the limit, though another has more steps" {
  lines = [untaxed(1, 1_000.00, max_places: 2), untaxed(1, 1.000001, max_places: 6)]
  expect answer(lines, 99_000_000_000).outcome is :nearest(sides)
    and sides.below is some(below)
    and prices_of(below.lines) == [10_000_000_000, 10_000_010]
}

test "a fine price rises by 10,000.00 before a total that stands still ends the search" {
  _ = answer([line(1, 0.000001, sample, 6)], 10.00)
  expect drafts().map(draft => draft[0]).max() is some(highest) and 10_000 < highest < 50_000
}

test "a fine price can stand in for one that isn't known" {
  expect exact_prices([untaxed(0.000001, 0.000001, max_places: 6)], 0.01) == [5_000.00]
}

// The most places that any draft gave this line.
fn most_places(at: Size) -> Int? {
  drafts().map(draft => Int(places_used(draft[at].units))).max()
}

test "a third place is used when cents aren't enough, and a fourth isn't tried" {
  expect exact_prices([untaxed(3, 100.00, max_places: 6)], 220.01) == [73.338]
  expect most_places(0) == 3
}

test "a line that leaves its places unset stays in cents" {
  item = LineItem { price: 100.00, quantity: 3, tax_category: exempt, is_locked: false }
  expect answer([item], 220.01).outcome == :nearest(Nearest {
    below: at_prices([item], [73.33], 219.99),
    above: at_prices([item], [73.34], 220.02),
  })
}

test "fuel is exact at five places, and not at four" {
  expect exact_prices([line(850.5, 24.37, max_places: 6)], 23_000.00) == [23.31286]

  fuel = line(850.5, 24.37, max_places: 4)
  expect answer([fuel], 23_000.00).outcome == :nearest(Nearest {
    below: at_prices([fuel], [23.3128], 22_999.95),
    above: at_prices([fuel], [23.3129], 23_000.04),
  })
}

test "a plain price wins, although a finer one would need less adjustment" {
  expect exact_prices([untaxed(4, 25.00, max_places: 6)], 90.00) == [22.50]
  expect most_places(0) == 2
}

test "each line keeps to its own places" {
  held = locked(untaxed(10, 1.2345, max_places: 6))
  prices = exact_prices(
    [untaxed(1_000, 5.00, max_places: 2), untaxed(1_000, 2.00, max_places: 6), held],
    6_500.00,
  )
  expect prices == [4.63, 1.85765, 1.2345]
  expect most_places(0) == 2 and most_places(1) == 5
}

test "prices under a cent keep their proportions" {
  lines = [untaxed(1_000_000, 0.0035, max_places: 6), untaxed(1_000_000, 0.0105, max_places: 6)]
  expect exact_prices(lines, 12_610.00) == [0.00315, 0.00946]

  // The second price's share is three times the first's.
  for draft in drafts() {
    (cheap, dear) = (F64(draft[0]), F64(draft[1]))
    expect 3.0 * (cheap - 0.0002) / 1.02 <= (dear + 0.0002) / 0.98
    expect (dear - 0.0002) / 1.02 <= 3.0 * (cheap + 0.0002) / 0.98
  }
}

test "a total that no price reaches gets the nearest ones at plain prices" {
  item = line(1, 100.00, max_places: 6)
  expect answer([item], 100.01).outcome == :nearest(Nearest {
    below: at_prices([item], [86.21], 100.00),
    above: at_prices([item], [86.22], 100.02),
  })

  expect most_places(0) == 6 and Engine.total.calls.size < 1_000
}

test "a limit is closed in on in the finest steps"
    with Engine = FakeEngine { rules: :by_line, highest: 1_999.99 } {
  item = untaxed(1_000, 1.50, max_places: 6)
  expect answer([item], 2_500.00).outcome
    == :nearest(Nearest { below: at_prices([item], [1.99999], 1_999.99), above: none })
  expect drafts().has([1.999994]) and drafts().has([1.999995])
}

test "a stage that gives no adjustable line another place costs no calls" {
  held = locked(untaxed(1, 5.00, max_places: 6))
  lines = [
    untaxed(3, 100.00, max_places: 2),
    held,
    untaxed(0, 5.00, max_places: 6),
    untaxed(1, 0, max_places: 6),
  ]
  plain = lines.map(each => LineItem { ..each, max_places: 2 })
  expect answer(lines, 225.01).engine_calls == answer(plain, 225.01).engine_calls

  expect stages_for(lines + [untaxed(1, 0.0035, max_places: 5)]) == [2, 5]
}

// In whole cents, these only come to even totals.
fn pairs(max_places: Places) -> List<LineItem> {
  prices: List<Price> = [100.00, 200.00, 300.00, 400.00, 500.00, 600.00]
  prices.map(price => untaxed(2, price, i32(max_places)))
}

test "a total that takes all the calls in cents leaves the finer stages their turn" {
  options = Options { max_engine_calls: each(100, 500, 2_000) }
  plain = answer(pairs(2), 4_000.01, options)
  expect plain.outcome is :nearest(_) and plain.engine_calls == options.max_engine_calls

  prices = exact_prices(pairs(each(3, 6)), 4_000.01, options)
  expect prices.all(price => places_used(price.units) <= 3)
}

test "the last stage has its turn when every earlier one would take all the calls" {
  lines = pairs(6).map(each => LineItem { ..each, quantity: 2_000 })
  expect exact_prices(lines, 4_000_000.01).any(price => places_used(price.units) == 6)
  expect Engine.total.calls.size > 1_600
}

test "a limit that's just enough for scaling in cents still gives the plain price" {
  max_engine_calls = answer([untaxed(4, 25.00, max_places: 2)], 90.00).engine_calls
  expect exact_prices([untaxed(4, 25.00, max_places: 6)], 90.00, Options { max_engine_calls })
    == [22.50]
}

test "a combination of cents is preferred to finer prices" {
  expect exact_prices(
    [untaxed(13, 100.00, max_places: 6), untaxed(15, 100.00, max_places: 6)],
    2_800.01,
  ) == [100.07, 99.94]
}

test "a failure in a later stage fails the call" {
  lines = [untaxed(3, 100.00, max_places: 6)]
  calls_needed = answer(lines, 220.01).engine_calls
  replies = Engine.total.calls.map(call => call.result else :failed)
  for reply in replies[..calls_needed - 1] { Engine.total.answer_next(reply) }
  Engine.total.answer_next(:failed)
  expect answer(lines, 220.01) fails :engine_failed
  expect Engine.total.calls.size == 2 * calls_needed
}

// The seed is fixed, since the search is bounded and does miss a few.
test "totals that finer prices reach are seldom missed" {
  set_time_limit(120s)
  rules = each(Rules.all)
  var rng = random.new(1)
  for round in 0..300 {
    (lines, target) = invoice_allowing_places(edit rng, rules, [few_units, many_units][round % 2])
    expect totals_found(rules, lines, target) == (some(target), some(target))
  }
}

// Halves its way to the lowest price of so many places whose total is at least the target.
fn can_reach(item: LineItem, places: Int, target: Money) -> Bool {
  step = Int(10).pow(6 - places)
  var low = 0, high = 10 * item.price.units / step
  while high - low > 1 {
    middle = (low + high) / 2
    total = total_of(:by_line, [LineItem { ..item, price: Decimal6.units(middle * step) }])
    if total < target { low = middle } else { high = middle }
  }

  total_of(:by_line, [LineItem { ..item, price: Decimal6.units(high * step) }]) == target
}

test "a single line is exact if any price is, and has the fewest places that will do" (seed: u64) {
  var rng = random.new(seed)
  tenths = if rng.below(2) == 0 { 20 + 10 * rng.below(49) } else { 1 + rng.below(200_000) }
  item = line(Quantity.units(tenths * 100_000), from_cents(1_000 + rng.below(9_000)), max_places: 6)
  target = Money.units(total_of(:by_line, [item]).units * (50 + rng.below(100)) / 100)
  fewest = [2, 3, 4, 5, 6].filter(places => can_reach(item, places, target)).min()
  match answer([item], target).outcome {
    :exact(found) => expect fewest == Int(places_used(found.lines[0].price.units))
    :nearest(_) => expect fewest is none
  }
}
