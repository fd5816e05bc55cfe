// Tests the search with lines that have a floor under their price.

import random
import ./backsolve { Engine, Options }
import ./engines { FakeEngine, Rules, total_of }
import ./findings { Nearest }
import ./helpers {
  answer, at_prices, fixed, from_cents, in_cents, line, locked, only_above, only_below, outcome,
  totals_found, untaxed,
}
import ./invoice { LineItem, Money, Price, Quantity }
import ./proportions { Drift }
import ./samples { drifts, few_units, floored_invoice, plant, scaled_to_floors, with_floor }

with Engine = FakeEngine { rules: :by_line }

fn expect_exact(lines: [LineItem], target: Money, prices: [Price], drift: Drift = 200) {
  expect outcome(lines, target, drift) == :exact(at_prices(lines, prices, target))
}

fn drafted_prices(at: Size) -> List<Price> {
  Engine.total.calls.map(call => call.args.lines[at].price)
}

fn is_in_cents(price: Price) -> Bool { price.units % 10_000 == 0 }

test "a price may be right on its floor, and no lower" {
  lines = [untaxed(4, 25.00, floor: 22.50)]
  expect_exact(lines, 90.00, [22.50])
  expect outcome(lines, 89.96) == only_above(lines, [22.50], 90.00)
}

test "a line stays on its floor, and the others make up the rest of the cut" {
  lines = [untaxed(1, 100.00, floor: 95.50), untaxed(1, 200.00)]
  expect_exact(lines, 285.00, [95.50, 189.50])
  expect_exact(lines, 95.51, [95.50, 0.01], drift: 10_000)
  expect_exact([untaxed(1, 100.00), untaxed(1, 200.00)], 285.00, [95.00, 190.00])
}

test "with a line on its floor, the others make up a cut only as far as the drift lets them" {
  lines = [untaxed(1, 100.00, floor: 95.00), untaxed(1, 200.00)]
  expect_exact(lines, 278.00, [95.00, 183.00])
  expect outcome(lines, each(277.00, 200.00, 95.01)) == only_above(lines, [95.00, 182.50], 277.50)
}

test "the caller's drift says how far the other lines fall once one is on its floor" {
  lines = [untaxed(1, 100.00, floor: 95.00), untaxed(1, 200.00)]
  expect outcome(lines, 200.00, drift: 0) == only_above(lines, [95.00, 189.94], 284.94)
  expect_exact(lines, 200.00, [95.00, 105.00], drift: 3_000)
}

test "the other lines go on falling when the dearest is on its floor" {
  lines = [untaxed(1, 200.00, floor: 199.00), untaxed(1, 100.00)]
  expect_exact(lines, 295.00, [199.00, 96.00])
  expect_exact(lines, 209.00, [199.00, 10.00], drift: 10_000)
}

test "a target that's under all the floors gets their total" {
  lines = [line(10, 50.00, floor: 45.00), line(5, 20.00, floor: 18.00), locked(line(1, 30.00))]
  expect outcome(lines, 600.00) == only_above(lines, [45.00, 18.00, 30.00], 661.20)
}

test "a floor may be finer than a cent" {
  expect_exact([line(850.5, 24.37, max_places: 6, floor: 23.3125)], 23_000.00, [23.31286])

  fuel = [line(850.5, 24.37, max_places: 6, floor: 23.3129)]
  expect outcome(fuel, 23_000.00) == only_above(fuel, [23.3129], 23_000.04)
}

test "a line with fewer places than its floor stops at the next price above it" {
  expect_exact([untaxed(1, 100.00, max_places: 6, floor: 90.004)], 90.00, [90.004])
  expect drafted_prices(0).filter(is_in_cents).min() == 90.01
}

test "a floor doesn't change the places that its line starts with" {
  expect_exact([untaxed(1, 100.00, max_places: 6, floor: 90.004)], 95.00, [95.00])
  expect drafted_prices(0).all(is_in_cents)
}

test "a line that starts on its floor can only rise" {
  lines = [untaxed(2, 100.00, floor: 100.00)]
  expect_exact(lines, 220.00, [110.00])
  expect outcome(lines, 190.00) == only_above(lines, [100.00], 200.00)
}

test "a return's floor limits how high the total goes" {
  lines = [fixed(500.00), untaxed(-2, 100.00, floor: 90.00)]
  expect outcome(lines, 330.00) == only_below(lines, [500.00, 90.00], 320.00)
}

test "a floor on a line that can't change doesn't hold up the others" {
  rest = untaxed(1, 200.00)
  expect_exact([locked(untaxed(1, 100.00, floor: 95.00)), rest], 150.00, [100.00, 50.00])
  expect_exact([untaxed(0, 100.00, floor: 95.00), rest], 50.00, [100.00, 50.00])
}

test "a floor on a credit note holds up its other returns" {
  lines = [untaxed(-1, 100.00, floor: 95.00), untaxed(-1, 200.00)]
  expect_exact(lines, -278.00, [95.00, 183.00])
  expect outcome(lines, -200.00) == only_below(lines, [95.00, 182.50], -277.50)
}

test "a floor under a cent holds up the others, with two of its own steps to spare" {
  lines = [untaxed(1_000_000, 0.0035, max_places: 4, floor: 0.0033), untaxed(1, 500.00)]
  expect outcome(lines, 3_000.00) == only_above(lines, [0.0033, 425.48], 3_725.48)
  expect outcome(lines, 3_000.00, drift: 0) == only_above(lines, [0.0033, 442.84], 3_742.84)
}

test "a floor that's at the limit on prices lets the others fall, but not rise out of proportion" {
  lines = [untaxed(1, 10_000_000_000, floor: 10_000_000_000), untaxed(1, 100.00)]
  expect_exact(lines, 10_000_000_097, [10_000_000_000, 97.00])
  expect_exact(lines, 10_000_000_050, [10_000_000_000, 50.00], drift: 10_000)
  expect outcome(lines, 10_000_000_200)
    == only_below(lines, [10_000_000_000, 102.05], 10_000_000_102.05)
}

test "a line leaves its floor to make an invoice exact, but only if that's in proportion" {
  lines = [untaxed(1, 100.00, floor: 95.50), untaxed(3, 200.00)]
  expect_exact(lines, 647.51, [95.51, 184.00])
  expect outcome(lines, 645.89) == :nearest(Nearest {
    below: at_prices(lines, [95.50, 183.46], 645.88),
    above: at_prices(lines, [95.50, 183.47], 645.91),
  })
}

test "a floor doesn't rule out a price above it that's in proportion" {
  // The first line's share is 95.00, and the drift lets it be 96.50.
  floor: Price = each(0, 95.50)
  expect_exact([untaxed(1, 100.00, floor: floor), untaxed(1_000, 2.00)], 1_996.50, [96.50, 1.90])
}

test "cents are combined without going under a floor" {
  // With no floor, it's 9.99 and 10.01.
  expect_exact([untaxed(3, 10.00, floor: 10.00), untaxed(4, 10.00)], 70.01, [10.03, 9.98])
}

test "cents are counted from a floor that's a little above its line's share" {
  lines = [untaxed(13, 1_000.00, floor: 915.00), untaxed(15, 1_000.00)]
  expect_exact(lines, 25_395.01, [915.07, 899.94])
}

test "lines that are held on their floors don't crowd the others out of combinations" {
  lines = List.filled_by(20, i => untaxed(Quantity.units((i + 1) * 100_000), 10.00, floor: 10.00))
    + [untaxed(13, 200.00), untaxed(15, 200.00)]
  expect outcome(lines, 5_581.81) is :exact(_)
  expect outcome(lines, 3_010.01, drift: 3_330) is :exact(_)
}

test "scaling doesn't keep asking about a draft that the floors hold still" {
  _ = outcome([untaxed(2, 100.00, floor: 100.00)], 190.00)

  // It's the original lines, and then the lowest prices on the way up and on the way down.
  expect drafted_prices(0).count(price => price == 100.00) == 3
}

test "the lowest total is where a charge meets its floor, and a discount has used its drift" {
  lines = [untaxed(1, 100.00, floor: 90.00), untaxed(1, -10.00)]
  expect_exact(lines, 81.00, [90.00, -9.00])
  expect outcome(lines, each(80.00, 20.00)) == only_above(lines, [90.00, -9.38], 80.62)
}

test "with a discount, a floor doesn't lose an exact invoice that keeps to it" {
  expect_exact([untaxed(3, 35.00, floor: 28.00), untaxed(1, -26.78)], 62.57, [28.00, -21.43])

  fuel = [untaxed(10_000, 24.37, floor: 23.00), untaxed(1, -5_000.00)]
  expect_exact(fuel, 225_270.00, [23.00, -4_730.00])
}

test "with a discount, two floors that are met at different factors don't lose an exact invoice" {
  lines = [untaxed(1_000, 18.79, floor: 17.49), line(250, 27.02, floor: 25.54), line(1, -6_532.97)]
  expect_exact(lines, 17_734.23, [17.74, 25.61, -6_407.47])
}

test "a discount or a return uses the drift to make up a cut that a floor stops" {
  expect_exact([untaxed(1, 100.00, floor: 90.00), untaxed(1, -10.00)], 80.90, [90.00, -9.10])
  expect_exact([untaxed(1, 100.00, floor: 90.00), untaxed(-1, 10.00)], 80.90, [90.00, 9.10])
}

test "many different floors don't each cost calls" {
  lines = List.filled_by(1_000, i => untaxed(1, 100.00, floor: from_cents(8_000 + i)))
  expect outcome(lines, 85_000.00, drift: 1_000) is :exact(_) and Engine.total.calls.size < 150
}

test "a target is reached although the total passes a limit and turns back on the way"
    with Engine = FakeEngine { rules: :by_line, highest: 1_010.00 } {
  // As prices fall, the total goes from 1,000.00 up to 1,100.00, down to 900.00 and up to 1,250.00.
  lines = [
    untaxed(1, 2_000.00, floor: 2_000.00),
    untaxed(-1, 2_000.00, floor: 1_800.00),
    untaxed(1, 1_500.00, floor: 1_050.00),
    untaxed(1, -500.00),
  ]
  expect_exact(lines, 900.00, [2_000.00, 1_800.00, 1_050.00, -350.00], drift: 10_000)
}

// Once a charge or a return is on its floor, the other lines can take the total the other way.
test "a total that scaling to the floors reaches is reached, even near a threshold" {
  set_time_limit(120s)
  rules = each(Rules.by_line, Rules.threshold)
  max_drift = each(drifts)
  var rng = random.new(u64(each(1..=10)))
  for _ in 0..200 {
    var lines = floored_invoice(edit rng)
    percent = 40 + rng.below(70)
    gross = Money.units(470_000 + rng.below(60_000))
    rest = gross - total_of(:by_line, scaled_to_floors(lines, percent, max_drift))
    lines.push(fixed(from_cents(rest.units)))
    target = total_of(rules, scaled_to_floors(lines, percent, max_drift))
    options = Options { max_engine_calls: Int.max_value(), max_drift }
    with Engine = FakeEngine { rules } {
      expect answer(lines, target, options).outcome is :exact(_)
    }
  }
}

test "a target that's under the floors gets a total as low as scaling to them gives" (seed: u64) {
  set_time_limit(120s)
  max_drift = each(drifts)
  var rng = random.new(seed)
  lines = floored_invoice(edit rng)
  totals = List.filled_by(100, i => total_of(:by_line, scaled_to_floors(lines, i + 1, max_drift)))
  lowest = totals.min() else panic("there are 100")

  // A cent on each of 18 taxed units is allowed for rounding.
  expect totals_found(:by_line, lines, lowest - 100.00, max_drift).1 is some(above)
    and above <= lowest + 0.21
}

// Its first line has the signs that are given, and the other one to four are charges.
fn invoice_led_by(edit rng: random.Rng, price_sign: Int, quantity_sign: Int) -> List<LineItem> {
  size = 2 + rng.below(4)
  var lines = List.filled_by(size, _ => {
    cents = 500 + rng.below(if rng.below(2) == 0 { 5_000 } else { 200_000 })
    line(few_units[rng.below(few_units.size)], from_cents(cents), rng.below(2))
  })

  lines[0].price *= price_sign
  lines[0].quantity *= quantity_sign
  lines
}

// In the next two tests, the seed is fixed, since the search is bounded and does miss a few.
test "floors don't lose an exact invoice that keeps to them, whatever the lines' signs" {
  set_time_limit(120s)
  (price_sign, quantity_sign) = each((1, 1), (-1, 1), (1, -1))
  var rng = random.new(1)
  for _ in 0..1_000 {
    lines = invoice_led_by(edit rng, price_sign, quantity_sign)
    target = Money.units(total_of(:by_line, lines).units * (700 + rng.below(270)) / 1_000)
    :exact(found) = answer(lines, target, Options { max_engine_calls: 200 }).outcome else continue
    floored = List.filled_by(lines.size, i => {
      with_floor(lines[i], found.lines[i].price - from_cents(max(rng.below(20) - 9, 0)))
    })

    expect totals_found(:by_line, floored, target) == (some(target), some(target))
  }
}

test "a total that's reachable anywhere in the drift, right on the floors, is seldom missed" {
  set_time_limit(120s)
  (price_sign, quantity_sign) = each((1, 1), (-1, 1), (1, -1))
  var rng = random.new(1), misses = 0
  for _ in 0..1_000 {
    lines = invoice_led_by(edit rng, price_sign, quantity_sign)
    percent = 70 + rng.below(28)
    planted = plant(edit rng, lines, 200, (each, drift) => {
      from_cents(in_cents(each.price) * percent * (10_000 + drift) / 1_000_000)
    })

    floored = List.filled_by(lines.size, i => {
      if i == 1 or rng.below(3) > 0 { with_floor(lines[i], planted[i].price) } else { lines[i] }
    })

    target = total_of(:by_line, planted)
    if totals_found(:by_line, floored, target) != (some(target), some(target)) { misses += 1 }
  }

  expect misses <= 2  // That's how many it misses with charges alone.
}
