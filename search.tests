// The rules in NOTES.md would let a search find very little. These tests compare its answers with
// what can be reached, on invoices that have discounts, returns and large quantities.

import random
import ./backsolve { Context, Engine, Options, Reply }
import ./engines { FakeEngine, Rules, exempt, total_of }
import ./helpers { answer, cut_to, fixed, from_cents, in_cents, line, totals_found }
import ./invoice { Decimal6, LineItem, Money, Quantity }
import ./places { places_used }
import ./samples {
  drifts, few_units, floored_invoice, invoice_allowing_places, many_units, mixed_invoice, plant,
  plant_near, scaled_to_floors, with_floor,
}

with Engine = FakeEngine { rules: :by_line }

// Without tax, changes of whole cents move the total by just the multiples of the quantities'
// greatest common divisor. These prices are high enough that the drift doesn't get in the way.
test "whole quantities reach the nearest totals that any prices could" {
  set_time_limit(120s)
  quantities: List<Int> = each([4, 6], [250, 365], [1_000, 1_728], [6, 10, 15], [144, 600, 1_000])
  (price_sign, quantity_sign) = each((1, 1), (-1, 1), (1, -1))
  lines = List.filled_by(quantities.size, i => {
    cents = if i == 0 { price_sign * 20_000 } else { 90_000 }
    units = if i == 0 { quantity_sign * quantities[i] } else { quantities[i] }
    line(Quantity.units(units * 1_000_000), from_cents(cents), exempt)
  })

  step = quantities[0].gcd(quantities[1]).gcd(quantities[quantities.size - 1])
  for offset in 0..3 {
    cents = total_of(:by_line, lines).units * 9 / 10 + 37 * offset
    below = Money.units(cents / step * step)
    above = Money.units(cents.round_up(step))
    expect totals_found(:by_line, lines, Money.units(cents)) == (some(below), some(above))
  }
}

// Returns the totals of every invoice that scales the prices by up to two, in steps of half a cent
// or less, and rounds each one down or up. No price is more than 3.00.
fn totals_in_proportion(rules: Rules, lines: [LineItem]) -> List<Money> {
  var totals = List<Money>()
  for factor in 1..=1_200 {
    for rounded_up in 0..(1 << lines.size) {
      draft = List.filled_by(lines.size, i => {
        cents = in_cents(lines[i].price) * factor / 600 + ((rounded_up >> i) & 1)
        LineItem { ..lines[i], price: from_cents(max(cents, 1)) }
      })

      totals.push(total_of(rules, draft))
    }
  }

  totals
}

test "the answer is as good as trying all the prices that are in proportion" {
  set_time_limit(120s)
  rules = each(Rules.by_line, Rules.by_invoice)
  size = each(2, 3)
  quantities: [Quantity; 8] = [1, 2, 3, 12, 0.25, 2.375, 144, 1_728]
  var rng = random.new(1)
  for _ in 0..12 {
    lines = List.filled_by(size, _ => {
      line(quantities[rng.below(quantities.size)], from_cents(100 + rng.below(200)), rng.below(3))
    })

    totals = totals_in_proportion(rules, lines)
    for _ in 0..8 {
      // A reachable total or one a cent from it, from the middle of the factors.
      target = totals[totals.size / 4 + rng.below(totals.size / 2)] + Money.units(rng.below(3) - 1)
      (some(below), some(above)) = totals_found(rules, lines, target) else panic("a side is empty")
      if totals.has(target) { expect below == target }

      // With more lines, an estimate that's a cent out can hide a total that's a cent nearer.
      if size == 2 { expect not totals.any(total => below < total < above) }
    }
  }
}

// Counts the targets that are missed, of 300 that prices within two cents of scaled ones reach.
fn count_misses(rules: Rules, quantities: [Quantity]) -> Int {
  var rng = random.new(1), misses = 0
  for round in 0..300 {
    lines = mixed_invoice(edit rng, 1 + round % 6, quantities)
    percent = 70 + rng.below(60)
    planted = plant_near(edit rng, lines, percent, 100)
    target = total_of(rules, planted)
    if totals_found(rules, lines, target) != (some(target), some(target)) { misses += 1 }
  }

  misses
}

// The search is bounded, so it does miss some. A cent on a line of thousands of units is worth many
// on the others, and so the planted prices can be hundreds of cents from where the total crosses
// the target. The one miss with few units runs out of engine calls. The counts are today's, so that
// a change can't make the search worse unnoticed.
test "reachable totals are seldom missed, with discounts, returns and large quantities" {
  set_time_limit(120s)
  (rules, with_few, with_many) = each(
    (Rules.by_line, 0, 10),
    (Rules.by_invoice, 1, 11),
    (Rules.cash, 0, 2),
    (Rules.threshold, 0, 10),
  )

  expect count_misses(rules, few_units) <= with_few
  expect count_misses(rules, many_units) <= with_many
}

// The seed is fixed, since the search is bounded and does miss a few.
test "totals that finer prices reach are seldom missed" {
  set_time_limit(120s)
  rules = each(Rules.all)
  var rng = random.new(1)
  for round in 0..300 {
    (lines, target) = invoice_allowing_places(edit rng, rules, [few_units, many_units][round % 2])
    expect totals_found(rules, lines, target) == (some(target), some(target))
  }
}

// Halves its way to the lowest price of so many places whose total is at least the target.
fn can_reach(item: LineItem, places: Int, target: Money) -> Bool {
  step = Int(10).pow(6 - places)
  var low = 0, high = 10 * item.price.units / step
  while high - low > 1 {
    middle = (low + high) / 2
    total = total_of(:by_line, [LineItem { ..item, price: Decimal6.units(middle * step) }])
    if total < target { low = middle } else { high = middle }
  }

  total_of(:by_line, [LineItem { ..item, price: Decimal6.units(high * step) }]) == target
}

test "a single line is exact if any price is, and has the fewest places that will do" (seed: u64) {
  var rng = random.new(seed)
  tenths = if rng.below(2) == 0 { 20 + 10 * rng.below(49) } else { 1 + rng.below(200_000) }
  item = line(Quantity.units(tenths * 100_000), from_cents(1_000 + rng.below(9_000)), max_places: 6)
  target = Money.units(total_of(:by_line, [item]).units * (50 + rng.below(100)) / 100)
  fewest = [2, 3, 4, 5, 6].filter(places => can_reach(item, places, target)).min()
  match answer([item], target).outcome {
    :exact(found) => expect fewest == Int(places_used(found.lines[0].price.units))
    :nearest(_) => expect fewest is none
  }
}

// Once a charge or a return is on its floor, the other lines can take the total the other way.
test "a total that scaling to the floors reaches is reached, even near a threshold" {
  set_time_limit(120s)
  rules = each(Rules.by_line, Rules.threshold)
  max_drift = each(drifts)
  var rng = random.new(u64(each(1..=10)))
  for _ in 0..200 {
    var lines = floored_invoice(edit rng)
    percent = 40 + rng.below(70)
    gross = Money.units(470_000 + rng.below(60_000))
    rest = gross - total_of(:by_line, scaled_to_floors(lines, percent, max_drift))
    lines.push(fixed(from_cents(rest.units)))
    target = total_of(rules, scaled_to_floors(lines, percent, max_drift))
    options = Options { max_engine_calls: Int.max_value(), max_drift }
    with Engine = FakeEngine { rules } {
      expect answer(lines, target, options).outcome is :exact(_)
    }
  }
}

test "a target that's under the floors gets a total as low as scaling to them gives" (seed: u64) {
  set_time_limit(120s)
  max_drift = each(drifts)
  var rng = random.new(seed)
  lines = floored_invoice(edit rng)
  totals = List.filled_by(100, i => total_of(:by_line, scaled_to_floors(lines, i + 1, max_drift)))
  lowest = totals.min() else panic("there are 100")

  // A cent on each of 18 taxed units is allowed for rounding.
  expect totals_found(:by_line, lines, lowest - 100.00, max_drift).1 is some(above)
    and above <= lowest + 0.21
}

// Its first line has the signs that are given, and the other one to four are charges.
fn invoice_led_by(edit rng: random.Rng, price_sign: Int, quantity_sign: Int) -> List<LineItem> {
  size = 2 + rng.below(4)
  var lines = List.filled_by(size, _ => {
    cents = 500 + rng.below(if rng.below(2) == 0 { 5_000 } else { 200_000 })
    line(few_units[rng.below(few_units.size)], from_cents(cents), rng.below(2))
  })

  lines[0].price *= price_sign
  lines[0].quantity *= quantity_sign
  lines
}

// In these two, the seed is fixed, since the search is bounded and does miss a few.
test "floors don't lose an exact invoice that keeps to them, whatever the lines' signs" {
  set_time_limit(120s)
  (price_sign, quantity_sign) = each((1, 1), (-1, 1), (1, -1))
  var rng = random.new(1)
  for _ in 0..1_000 {
    lines = invoice_led_by(edit rng, price_sign, quantity_sign)
    target = Money.units(total_of(:by_line, lines).units * (700 + rng.below(270)) / 1_000)
    :exact(found) = answer(lines, target, Options { max_engine_calls: 200 }).outcome else continue
    floored = List.filled_by(lines.size, i => {
      with_floor(lines[i], found.lines[i].price - from_cents(max(rng.below(20) - 9, 0)))
    })

    expect totals_found(:by_line, floored, target) == (some(target), some(target))
  }
}

test "a total that's reachable anywhere in the drift, right on the floors, is seldom missed" {
  set_time_limit(120s)
  (price_sign, quantity_sign) = each((1, 1), (-1, 1), (1, -1))
  var rng = random.new(1), misses = 0
  for _ in 0..1_000 {
    lines = invoice_led_by(edit rng, price_sign, quantity_sign)
    percent = 70 + rng.below(28)
    planted = plant(edit rng, lines, 200, (each, drift) => {
      from_cents(in_cents(each.price) * percent * (10_000 + drift) / 1_000_000)
    })

    floored = List.filled_by(lines.size, i => {
      if i == 1 or rng.below(3) > 0 { with_floor(lines[i], planted[i].price) } else { lines[i] }
    })

    target = total_of(:by_line, planted)
    if totals_found(:by_line, floored, target) != (some(target), some(target)) { misses += 1 }
  }

  expect misses <= 2  // That's how many it misses with charges alone.
}

// Returns two to four taxed lines whose prices use so many places, and the same lines at prices in
// cents that are near one factor. Each price and each amount is 17.00 or more.
fn invoice_using_places(
  edit rng: random.Rng,
  places: Int,
  quantities: [Quantity],
) -> (List<LineItem>, List<LineItem>) {
  size = 2 + rng.below(3)
  lines = List.filled_by(size, _ => {
    quantity = quantities[rng.below(quantities.size)]
    least = 17_000_000 * Int(1_000_000).ceil_div(quantity.units)
    line(quantity, cut_to(Decimal6.units(least + rng.below(100 * least)), places), max_places: 6)
  })

  percent = 70 + rng.below(60)
  planted = plant(edit rng, lines, 10, (each, drift) => {
    cut_to(Decimal6.units(each.price.units / 100 * percent / 10_000 * (10_000 + drift)), 2)
  })

  (lines, planted)
}

test "reachable totals are reached, however fine the original prices or small the quantities" {
  set_time_limit(120s)
  places = each(2..=6)
  quantities: List<Quantity> = each([1], [1, 2, 3, 7, 10], [0.0001, 0.001, 0.002, 0.03, 1])
  var rng = random.new(1)
  for _ in 0..200 {
    (lines, planted) = invoice_using_places(edit rng, places, quantities)
    expect answer(lines, total_of(:by_line, planted)).outcome is :exact(_)
  }
}

// It adds 16% to each unit price, and rounds that to the cent before it multiplies.
type ShelfPriceEngine {}

ShelfPriceEngine is Engine {
  fn total(self, _context: Context, lines: [LineItem]) -> Reply { :total(shelf_total(lines)) }
}

fn shelf_total(lines: [LineItem]) -> Money {
  Money.units(
    lines.sum(
      each => (each.price.units * 116 + 500_000) / 1_000_000 * each.quantity.units / 1_000_000
    )
  )
}

test "they're reached with an engine that rounds unit prices too"
    with Engine = ShelfPriceEngine {} {
  set_time_limit(120s)
  places = each(3..=6)
  var rng = random.new(1), misses = 0
  for _ in 0..200 {
    (lines, planted) = invoice_using_places(edit rng, places, [1, 2, 3, 7, 10])
    target = shelf_total(planted)
    if answer(lines, target).outcome is :exact(_) { continue }

    // Cents of a price have only a share of each stage's calls, which is now and then too few.
    misses += 1
    options = Options { max_engine_calls: 20_000 }
    expect answer(lines, target, options).outcome is :exact(_)
  }

  expect misses <= 1
}
