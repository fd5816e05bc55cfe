// The rules in NOTES.md would let a search find very little. These tests compare its answers with
// what can be reached, on invoices that have discounts, returns and large quantities.

import random
import ./backsolve { Engine }
import ./engines { FakeEngine, Rules, exempt, total_of }
import ./helpers { answer, from_cents, in_cents, line, totals_found }
import ./invoice { LineItem, Money, Quantity }
import ./samples {
  few_units, many_units, mixed_invoice, plant_near, usual_invoice, usual_quantities,
}

with Engine = FakeEngine { rules: :by_line }

// Without tax, changes of whole cents move the total by just the multiples of the quantities'
// greatest common divisor. These prices are high enough that the drift doesn't get in the way.
test "whole quantities reach the nearest totals that any prices could" {
  set_time_limit(120s)
  quantities: List<Int> = each([4, 6], [250, 365], [1_000, 1_728], [6, 10, 15], [144, 600, 1_000])
  (price_sign, quantity_sign) = each((1, 1), (-1, 1), (1, -1))
  lines = List.filled_by(quantities.size, i => {
    cents = if i == 0 { price_sign * 20_000 } else { 90_000 }
    units = if i == 0 { quantity_sign * quantities[i] } else { quantities[i] }
    line(Quantity.units(units * 1_000_000), from_cents(cents), exempt)
  })

  step = quantities[0].gcd(quantities[1]).gcd(quantities[quantities.size - 1])
  for offset in 0..3 {
    cents = total_of(:by_line, lines).units * 9 / 10 + 37 * offset
    below = Money.units(cents / step * step)
    above = Money.units(cents.round_up(step))
    expect totals_found(:by_line, lines, Money.units(cents)) == (some(below), some(above))
  }
}

test "a single line's answer is the one that trying every price gives" {
  rules = each(Rules.by_line, Rules.cash)
  quantity = each(usual_quantities[..8])
  category = each(0..3)
  totals = List.filled_by(2_000, i => {
    total_of(rules, [line(quantity, from_cents(i + 1), category)])
  })

  for cents in 300..340 {
    target = Money.units(cents)
    with Engine = FakeEngine { rules } {
      match answer([line(quantity, 2.00, category)], target).outcome {
        :exact(_) => expect totals.has(target)
        :nearest(sides) => {
          expect not totals.has(target)
          expect sides.below?.total == totals.filter(total => total < target).max()
          expect sides.above?.total == totals.filter(total => total > target).min()
        }
      }
    }
  }
}

// Returns the totals of every invoice that scales the prices by up to two, in steps of half a cent
// or less, and rounds each one down or up. No price is more than 3.00.
fn totals_in_proportion(rules: Rules, lines: [LineItem]) -> List<Money> {
  var totals = List<Money>()
  for factor in 1..=1_200 {
    for rounded_up in 0..(1 << lines.size) {
      draft = List.filled_by(lines.size, i => {
        cents = in_cents(lines[i].price) * factor / 600 + ((rounded_up >> i) & 1)
        LineItem { ..lines[i], price: from_cents(max(cents, 1)) }
      })

      totals.push(total_of(rules, draft))
    }
  }

  totals
}

test "the answer is as good as trying all the prices that are in proportion" {
  set_time_limit(120s)
  rules = each(Rules.by_line, Rules.by_invoice)
  size = each(2, 3)
  quantities: [Quantity; 8] = [1, 2, 3, 12, 0.25, 2.375, 144, 1_728]
  var rng = random.new(1)
  for _ in 0..12 {
    lines = List.filled_by(size, _ => {
      line(quantities[rng.below(quantities.size)], from_cents(100 + rng.below(200)), rng.below(3))
    })

    totals = totals_in_proportion(rules, lines)
    for _ in 0..8 {
      // A reachable total or one a cent from it, from the middle of the factors.
      target = totals[totals.size / 4 + rng.below(totals.size / 2)] + Money.units(rng.below(3) - 1)
      (some(below), some(above)) = totals_found(rules, lines, target) else panic("a side is empty")
      if totals.has(target) { expect below == target }

      // With more lines, an estimate that's a cent out can hide a total that's a cent nearer.
      if size == 2 { expect not totals.any(total => below < total < above) }
    }
  }
}

// These targets are the totals of invoices a few cents from a scaled one, so each can be reached.
test "a total that's a few cents from the proportions is reached" {
  set_time_limit(120s)
  rules = each(Rules.all)
  var rng = random.new(1)
  for round in 0..200 {
    var lines = usual_invoice(edit rng, 1 + round % 6)
    for edit each in lines {
      each.quantity = each.quantity.abs()
      each.price = each.price.abs() + 10.00
    }

    percent = 70 + rng.below(60)
    planted = plant_near(edit rng, lines, percent, 100)
    target = total_of(rules, planted)
    with Engine = FakeEngine { rules } { expect answer(lines, target).outcome is :exact(_) }
  }
}

// Counts the targets that are missed, of 300 that prices within two cents of scaled ones reach.
fn count_misses(rules: Rules, quantities: [Quantity]) -> Int {
  var rng = random.new(1), misses = 0
  for round in 0..300 {
    lines = mixed_invoice(edit rng, 1 + round % 6, quantities)
    percent = 70 + rng.below(60)
    planted = plant_near(edit rng, lines, percent, 100)
    target = total_of(rules, planted)
    if totals_found(rules, lines, target) != (some(target), some(target)) { misses += 1 }
  }

  misses
}

// The search is bounded, so it does miss some. A cent on a line of thousands of units is worth many
// on the others, and so the planted prices can be hundreds of cents from where the total crosses
// the target. The one miss with few units runs out of engine calls. The counts are today's, so that
// a change can't make the search worse unnoticed.
test "reachable totals are seldom missed, with discounts, returns and large quantities" {
  set_time_limit(120s)
  (rules, with_few, with_many) = each(
    (Rules.by_line, 0, 10),
    (Rules.by_invoice, 1, 11),
    (Rules.cash, 0, 2),
    (Rules.threshold, 0, 10),
  )

  expect count_misses(rules, few_units) <= with_few
  expect count_misses(rules, many_units) <= with_many
}
