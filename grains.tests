// Tests the search where a step barely moves the total, because an original price is finer than a
// cent or a quantity is very small.

import random
import ./backsolve { Context, Engine, Options, Reply }
import ./engines { FakeEngine, total_of }
import ./helpers { answer, cut_to, line }
import ./invoice { Decimal6, LineItem, Money, Price, Quantity }
import ./samples { plant }

with Engine = FakeEngine { rules: :by_line }

test "original prices that are finer than a cent don't miss easy exact invoices" {
  set_time_limit(120s)
  prices: List<Price> = each([86.206897, 215.517241], [86.2069, 215.5172])
  lines = prices.map(price => line(1, price, max_places: 6))
  expect answer(lines, Money.units(100 * each(300..=349))).outcome is :exact(_)
}

test "very small quantities don't miss easy exact invoices" {
  expect answer([line(0.002, 12_000.00), line(0.001, 39_000.00)], 65.77).outcome is :exact(_)
}

// Returns two to four taxed lines whose prices use so many places, and the same lines at prices in
// cents that are near one factor. Each price and each amount is 17.00 or more.
fn invoice_using_places(
  edit rng: random.Rng,
  places: Int,
  quantities: [Quantity],
) -> (List<LineItem>, List<LineItem>) {
  size = 2 + rng.below(3)
  lines = List.filled_by(size, _ => {
    quantity = quantities[rng.below(quantities.size)]
    least = 17_000_000 * Int(1_000_000).ceil_div(quantity.units)
    line(quantity, cut_to(Decimal6.units(least + rng.below(100 * least)), places), max_places: 6)
  })

  percent = 70 + rng.below(60)
  planted = plant(edit rng, lines, 10, (each, drift) => {
    cut_to(Decimal6.units(each.price.units / 100 * percent / 10_000 * (10_000 + drift)), 2)
  })

  (lines, planted)
}

test "reachable totals are reached, however fine the original prices or small the quantities" {
  set_time_limit(120s)
  places = each(2..=6)
  quantities: List<Quantity> = each([1], [1, 2, 3, 7, 10], [0.0001, 0.001, 0.002, 0.03, 1])
  var rng = random.new(1)
  for _ in 0..200 {
    (lines, planted) = invoice_using_places(edit rng, places, quantities)
    expect answer(lines, total_of(:by_line, planted)).outcome is :exact(_)
  }
}

// It adds 16% to each unit price, and rounds that to the cent before it multiplies.
type ShelfPriceEngine {}

ShelfPriceEngine is Engine {
  fn total(self, _context: Context, lines: [LineItem]) -> Reply { :total(shelf_total(lines)) }
}

fn shelf_total(lines: [LineItem]) -> Money {
  Money.units(
    lines.sum(
      each => (each.price.units * 116 + 500_000) / 1_000_000 * each.quantity.units / 1_000_000
    )
  )
}

test "fine original prices reach their totals with an engine that rounds unit prices"
    with Engine = ShelfPriceEngine {} {
  set_time_limit(120s)
  places = each(3..=6)
  var rng = random.new(1), misses = 0
  for _ in 0..200 {
    (lines, planted) = invoice_using_places(edit rng, places, [1, 2, 3, 7, 10])
    target = shelf_total(planted)
    if answer(lines, target).outcome is :exact(_) { continue }

    // Cents of a price have only a part of each stage's calls, which is now and then too few.
    misses += 1
    options = Options { max_engine_calls: 20_000 }
    expect answer(lines, target, options).outcome is :exact(_)
  }

  expect misses <= 1
}
