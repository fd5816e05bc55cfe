// Tests the search with an engine that withholds 4.65% of a total over 5,000.00.

import random
import ./backsolve { Engine, Options }
import ./engines { FakeEngine, fees, total_of }
import ./helpers { answer, exact_prices, fixed, from_cents, in_cents, line, outcome, untaxed }
import ./invoice { LineItem, Money, Quantity }
import ./samples { few_units, plant, repriced }

with Engine = FakeEngine { rules: :threshold }

test "a withholding's threshold doesn't hide the target" {
  // Raising this price also takes the total past the target, but by a jump.
  expect exact_prices([untaxed(1, 4_990.00)], 4_900.00) == [4_900.00]
  expect exact_prices([untaxed(1, 4_990.00)], 5_721.00) == [6_000.00]
}

test "scaling doesn't pass an exact price on its way to a threshold" {
  rent = fixed(5_100.00)
  expect exact_prices([rent, untaxed(1, -400.00)], 4_950.00) == [5_100.00, -150.00]
  expect exact_prices([untaxed(1, 4_200.00)], 4_950.00) == [4_950.00]
}

test "a total that's jumped over on one side of a threshold is reached on the other" {
  // Without the withholding, three units can't come to this.
  expect exact_prices([untaxed(3, 1_630.00)], 4_900.01) == [1_712.99]
}

test "cents are still combined when a threshold is close by" {
  expect exact_prices([line(7, 52.51), line(24, 161.81)], 4_930.78) == [52.12, 161.91]

  // Rounding takes this one to 5,000.00 first, and then back a cent.
  rent = fixed(4_337.86)
  expect exact_prices([line(0.25, 833.46, fees), rent], 4_999.99) == [2_778.18, 4_337.86]
}

test "an exact invoice is found when rounding takes the total to and fro over a threshold" {
  rent = fixed(4_129.10)
  expect outcome([line(0.25, 4_750.46, fees), rent], 4_767.51) is :exact(_)
}

// Returns an invoice that comes to `gross` before any threshold, and the same one with its unlocked
// prices all multiplied by one factor, with no rounding.
fn invoice_and_scaled(edit rng: random.Rng, gross: Money) -> (List<LineItem>, List<LineItem>) {
  size = 1 + rng.below(3)
  most_per_line = if rng.below(2) == 0 { 20_000 } else { 400_000 / size }
  sign = if rng.below(4) == 0 { -1 } else { 1 }
  var lines = List.filled_by(size, _ => {
    quantity = few_units[rng.below(few_units.size)]
    dimes = 1 + rng.below(most_per_line * 100_000 / quantity.units)
    line(quantity, from_cents(sign * dimes * 10), rng.below(3))
  })

  lines.push(fixed(from_cents((gross - total_of(:by_line, lines)).units)))

  tenths = 1 + rng.below(20)
  scaled = repriced(lines, each => from_cents(in_cents(each.price) * tenths / 10))
  (lines, scaled)
}

fn is_withheld_from(lines: [LineItem]) -> Bool {
  total_of(:threshold, lines) != total_of(:by_line, lines)
}

test "a total that scaling alone reaches is reached, however near a threshold it is" (seed: u64) {
  var rng = random.new(seed)
  for reach in [1, 100, 30_000] {
    gross = Money.units(500_000 - reach + rng.below(2 * reach + 1))
    (planted, lines) = invoice_and_scaled(edit rng, gross)

    // With fees, rounding can take the total a cent backward, and so to and fro over the threshold.
    if (gross - 5_000.00).abs() <= 0.01 and lines.any(each => each.tax_category == fees) {
      continue
    }

    options = Options { max_engine_calls: Int.max_value() }
    found = answer(lines, total_of(:threshold, planted), options).outcome
    expect found is :exact(_)

    // And prices aren't taken across the threshold for nothing.
    if is_withheld_from(planted) == is_withheld_from(lines) {
      expect found is :exact(exact) and is_withheld_from(exact.lines) == is_withheld_from(lines)
    }
  }
}

test "a threshold that's near the total doesn't hide a combination of cents" (seed: u64) {
  var rng = random.new(seed)
  quantities: [Quantity; 7] = [3, 7, 12, 13, 24, 50, 144]
  size = 2 + rng.below(2)
  var lines = List.filled_by(size, _ => {
    untaxed(quantities[rng.below(quantities.size)], from_cents(20_000 + rng.below(20_000)))
  })

  // The total is 20.00 to 60.00 under the threshold, and the planted one is within 15.00 of that.
  gross = Money.units(498_000 - rng.below(4_000))
  lines.push(fixed(from_cents((gross - total_of(:by_line, lines)).units)))

  planted = plant(edit rng, lines, 3, (each, cents) => each.price + from_cents(cents))
  found = answer(lines, total_of(:threshold, planted)).outcome
  expect found is :exact(exact) and not is_withheld_from(exact.lines)
}
