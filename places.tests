// Tests the search with prices that are finer than a cent.

import ./backsolve { Answer, Context, Engine, Options, solve }
import ./engines { FakeEngine, exempt, line, sample }
import ./findings { Invoice, Nearest }
import ./invoice { LineItem, Money, Price, Quantity }

with Engine = FakeEngine { rules: :by_line }

fn untaxed(quantity: Quantity, price: Price, max_places: Places = 6) -> LineItem {
  line(quantity, price, exempt, max_places)
}

fn answer(lines: [LineItem], target: Money, options: Options = Options {}) -> Answer {
  solve(Context(0), lines, target, options)
}

fn prices_of(lines: [LineItem]) -> List<Price> { lines.map(each => each.price) }

fn exact_prices(lines: [LineItem], target: Money, options: Options = Options {}) -> List<Price> {
  :exact(found) = answer(lines, target, options).outcome else panic("it wasn't exact")
  prices_of(found.lines)
}

fn drafts() -> List<List<Price>> { Engine.total.calls.map(call => prices_of(call.args.lines)) }

test "trailing zeros aren't used places" {
  prices: List<Price> = [0, 100, 24.37, 24.370, -73.335, 0.0035, 23.31286, 0.000001, -10.000001]
  expect prices.map(price => Int(places_used(price.units))) == [2, 2, 2, 2, 3, 4, 5, 6, 6]
}

test "a line is scaled in the places that it starts with" {
  lines = [untaxed(1_000_000, 0.0035), untaxed(1, 500.00)]
  expect exact_prices(lines, 4_800.00) == [0.0042, 600.00]
}

test "a line's lowest price is one step in its last place" {
  lines = [untaxed(1_000_000, 0.0035, 4), untaxed(-1, -500.00, 2)]
  expect answer(lines, 0).outcome == :nearest(Nearest {
    below: none,
    above: Invoice { lines: [untaxed(1_000_000, 0.0001, 4), untaxed(-1, -0.01, 2)], total: 100.01 },
  })
}

test "scaling ends when the highest price is at the limit, though another has more steps" {
  lines = [untaxed(1, 1_000.00, 2), untaxed(1, 1.000001)]
  expect answer(lines, 99_000_000_000).outcome is :nearest(sides)
    and sides.below is some(below)
    and prices_of(below.lines) == [10_000_000_000, 10_000_010]
}

test "a fine price rises by 10,000.00 before a total that stands still ends the search" {
  _ = answer([line(1, 0.000001, sample, 6)], 10.00)
  expect drafts().map(draft => draft[0]).max() is some(highest) and 10_000 < highest < 50_000
}

test "a fine price can stand in for one that isn't known" {
  expect exact_prices([untaxed(0.000001, 0.000001)], 0.01) == [5_000.00]
}
