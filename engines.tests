// Tax engines for the tests. They share no arithmetic with the library.

import ./backsolve { Context, Engine, Reply }
import ./invoice { LineItem, Money }

// Tax categories.
pub const vat = 0  // IVA of 16%.
pub const exempt = 1
pub const fees = 2    // IVA of 16%, less two thirds of that and 10% ISR, which are withheld.
pub const sample = 3  // Shown on the invoice, but not charged.

pub type Rules =
  | by_line     // Each line's amount and taxes are rounded.
  | by_invoice  // Only each category's sums are.
  | cash        // As by_line, and then the total is rounded to 50 cents.
  | threshold   // As by_line, but 4.65% of a total over 5,000.00 is withheld.

// It declines a total that's below `lowest` or above `highest`.
pub data FakeEngine { rules: Rules, lowest: Money? = none, highest: Money? = none }

pub FakeEngine is Engine {
  fn total(self, _context: Context, lines: [LineItem]) -> Reply {
    total = total_by(@rules, lines) else return :failed
    if (@lowest else total) <= total <= (@highest else total) { :total(total) } else { :declined }
  }
}

// An engine that prices the totals on the same side of `limit` as `priced`.
pub fn limited_to(limit: Money, priced: Money, rules: Rules) -> FakeEngine {
  if limit < priced {
    FakeEngine { rules, lowest: limit }
  } else {
    FakeEngine { rules, highest: limit }
  }
}

// Returns none if the total doesn't fit in 64 bits.
pub fn total_by(rules: Rules, lines: [LineItem]) -> Money? {
  plain = lines.sum(line => taxed(unrounded_amount(line), line.tax_category))
  cents = match rules {
    :by_line => plain
    :by_invoice => [vat, exempt, fees].sum(category => {
      taxed(lines.filter(line => line.tax_category == category).sum(unrounded_amount), category)
    })
    :cash => rounded(plain, 50) * 50
    :threshold => if plain > 500_000 { plain - rounded(plain * 465, 10_000) } else { plain }
  }

  Money.units(try Int.of(cents))
}

// The same, of lines that are known to be small enough.
pub fn total_of(rules: Rules, lines: [LineItem]) -> Money {
  total_by(rules, lines) else panic("it's small")
}

fn unrounded_amount(line: LineItem) -> i128 { i128(line.price.units) * line.quantity.units }

fn taxed(unrounded: i128, category: Int) -> i128 {
  amount = rounded(unrounded, 10_000_000_000)
  with_vat = amount + rounded(amount * 16, 100)
  if category == vat { return with_vat }
  if category == fees {
    return with_vat - rounded(amount * 32, 300) - rounded(amount, 10)
  }

  if category == sample { 0 } else { amount }
}

// Divides, and rounds a half away from zero.
fn rounded(n: i128, divisor: i128) -> i128 { n.sign() * ((n.abs() + divisor / 2) / divisor) }
