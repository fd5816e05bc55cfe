// Short ways for the tests to write a line, call the library and read its answer.

import ./backsolve { Answer, Context, Engine, Options, solve }
import ./engines { FakeEngine, Rules, exempt, vat }
import ./findings { Invoice, Nearest, Outcome }
import ./invoice { Decimal6, LineItem, Money, PlacesOrZero, Price, Quantity }
import ./proportions { Drift }

pub fn line(
  quantity: Quantity,
  price: Price,
  tax_category: Int = vat,
  max_places: PlacesOrZero = 0,
  floor: Price = 0,
) -> LineItem {
  LineItem { price, quantity, tax_category, is_locked: false, max_places, floor }
}

pub fn untaxed(
  quantity: Quantity,
  price: Price,
  max_places: PlacesOrZero = 0,
  floor: Price = 0,
) -> LineItem {
  line(quantity, price, exempt, max_places, floor)
}

pub fn locked(item: LineItem) -> LineItem { LineItem { ..item, is_locked: true } }

// A locked line that adds just this amount to the total.
pub fn fixed(amount: Price) -> LineItem { locked(untaxed(1, amount)) }

pub fn cut_to(price: Price, places: Int) -> Price {
  Decimal6.units(price.units - price.units % Int(10).pow(6 - places))
}

pub fn from_cents(cents: Int) -> Price { Decimal6.units(cents * 10_000) }

pub fn in_cents(price: Price) -> Int {
  require price.units % 10_000 == 0

  price.units / 10_000
}

pub fn prices_of(lines: [LineItem]) -> List<Price> { lines.map(each => each.price) }

pub fn answer(lines: [LineItem], target: Money, options: Options = Options {}) -> Answer {
  solve(Context(0), lines, target, options)
}

pub fn outcome(lines: [LineItem], target: Money, drift: Drift = 200) -> Outcome {
  answer(lines, target, Options { max_drift: drift }).outcome
}

pub fn exact_prices(
  lines: [LineItem],
  target: Money,
  options: Options = Options {},
) -> List<Price> {
  :exact(found) = answer(lines, target, options).outcome else panic("it wasn't exact")
  prices_of(found.lines)
}

// Returns the nearest totals below and above a target that wasn't reached.
pub fn nearest_totals(lines: [LineItem], target: Money) -> (Money?, Money?) {
  :nearest(sides) = answer(lines, target).outcome else panic("it was exact")
  (sides.below?.total, sides.above?.total)
}

// The lines keep everything but their prices, so comparing with this checks their floors too.
pub fn at_prices(lines: [LineItem], prices: [Price], total: Money) -> Invoice {
  Invoice {
    lines: List.filled_by(lines.size, i => LineItem { ..lines[i], price: prices[i] }),
    total,
  }
}

pub fn only_above(lines: [LineItem], prices: [Price], total: Money) -> Outcome {
  :nearest(Nearest { below: none, above: at_prices(lines, prices, total) })
}

pub fn only_below(lines: [LineItem], prices: [Price], total: Money) -> Outcome {
  :nearest(Nearest { below: at_prices(lines, prices, total), above: none })
}

pub fn finest_step(item: LineItem) -> Int { Int(10).pow(6 - max(item.max_places, 2)) }

// Returns the answer's totals below and above the target. If it's exact, both are the target.
pub fn totals_found(
  rules: Rules,
  lines: [LineItem],
  target: Money,
  max_drift: Drift = 200,
) -> (Money?, Money?) {
  with Engine = FakeEngine { rules } {
    match answer(lines, target, Options { max_drift }).outcome {
      :exact(found) => (found.total, found.total)
      :nearest(sides) => (sides.below?.total, sides.above?.total)
    }
  }
}
