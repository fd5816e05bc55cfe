// Tax engines for the tests. They share no arithmetic with the library.

import random
import ./backsolve { Context, Engine, Reply }
import ./invoice { Decimal6, LineItem, Money, PlacesOrZero, Price, Quantity }
import ./places { Places }

// Tax categories.
pub const vat = 0  // IVA of 16%.
pub const exempt = 1
pub const fees = 2    // IVA of 16%, less two thirds of that and 10% ISR, which are withheld.
pub const sample = 3  // Shown on the invoice, but not charged.

pub type Rules =
  | by_line     // Each line's amount and taxes are rounded.
  | by_invoice  // Only each category's sums are.
  | cash        // As by_line, and then the total is rounded to 50 cents.
  | threshold   // As by_line, but 4.65% of a total over 5,000.00 is withheld.

// It declines a total that's below `lowest` or above `highest`.
pub data FakeEngine { rules: Rules, lowest: Money? = none, highest: Money? = none }

pub FakeEngine is Engine {
  fn total(self, _context: Context, lines: [LineItem]) -> Reply {
    total = total_by(@rules, lines) else return :failed
    if (@lowest else total) <= total <= (@highest else total) { :total(total) } else { :declined }
  }
}

pub fn line(
  quantity: Quantity,
  price: Price,
  tax_category: Int = vat,
  max_places: PlacesOrZero = 0,
) -> LineItem {
  LineItem { price: price, quantity, tax_category, is_locked: false, max_places }
}

pub fn locked(quantity: Quantity, price: Price) -> LineItem {
  LineItem { ..line(quantity, price), is_locked: true }
}

// Few generated prices have just the places that their line allows, so tests draw one of these.
pub data AnyLine {
  price: Price,
  places: Places,
  quantity: Quantity,
  tax_category: Int,
  is_locked: Bool,
  max_places: PlacesOrZero,
}

pub fn AnyLine.item(self) -> LineItem {
  price = cut_to(@price, min(@places, max(@max_places, 2)))
  LineItem { ..line(@quantity, price, @tax_category, @max_places), is_locked: @is_locked }
}

// Gives the line the highest floor that it can have, up to `wanted`. For a discount that's none.
pub fn with_floor(item: LineItem, wanted: Price) -> LineItem {
  LineItem { ..item, floor: cut_to(max(min(wanted, item.price), 0), max(item.max_places, 2)) }
}

// A fifth of the lines get no floor, a fifth start on theirs, and the rest may fall by up to half.
pub fn with_usual_floors(edit rng: random.Rng, lines: [LineItem]) -> List<LineItem> {
  lines.map(item => {
    kind = rng.below(5)
    per_mille = if kind < 2 { 1_000 * kind } else { 500 + rng.below(500) }
    with_floor(item, Decimal6.units(item.price.units * per_mille / 1_000))
  })
}

pub fn cut_to(price: Price, places: Int) -> Price {
  Decimal6.units(price.units - price.units % Int(10).pow(6 - places))
}

pub fn from_cents(cents: Int) -> Price { Decimal6.units(cents * 10_000) }

pub fn in_cents(price: Price) -> Int {
  require price.units % 10_000 == 0

  price.units / 10_000
}

// Returns none if the total doesn't fit in 64 bits.
pub fn total_by(rules: Rules, lines: [LineItem]) -> Money? {
  plain = lines.sum(line => taxed(unrounded_amount(line), line.tax_category))
  cents = match rules {
    :by_line => plain
    :by_invoice => [vat, exempt, fees].sum(category => {
      taxed(lines.filter(line => line.tax_category == category).sum(unrounded_amount), category)
    })
    :cash => rounded(plain, 50) * 50
    :threshold => if plain > 500_000 { plain - rounded(plain * 465, 10_000) } else { plain }
  }

  Money.units(try Int.of(cents))
}

fn unrounded_amount(line: LineItem) -> i128 { i128(line.price.units) * line.quantity.units }

fn taxed(unrounded: i128, category: Int) -> i128 {
  amount = rounded(unrounded, 10_000_000_000)
  with_vat = amount + rounded(amount * 16, 100)
  if category == vat { return with_vat }
  if category == fees {
    return with_vat - rounded(amount * 32, 300) - rounded(amount, 10)
  }

  if category == sample { 0 } else { amount }
}

// Divides, and rounds a half away from zero.
fn rounded(n: i128, divisor: i128) -> i128 { n.sign() * ((n.abs() + divisor / 2) / divisor) }
