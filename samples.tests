// Draws invoices for the tests.

import random
import ./engines { Rules, total_of }
import ./helpers { cut_to, finest_step, from_cents, in_cents, line }
import ./invoice { Decimal6, LineItem, Money, PlacesOrZero, Price, Quantity }
import ./places { Places }
import ./proportions { Drift }

// Few generated prices have just the places that their line allows, so tests draw one of these.
pub data AnyLine {
  price: Price,
  places: Places,
  quantity: Quantity,
  tax_category: Int,
  is_locked: Bool,
  max_places: PlacesOrZero,
}

pub fn AnyLine.item(self) -> LineItem {
  price = cut_to(@price, min(@places, max(@max_places, 2)))
  LineItem { ..line(@quantity, price, @tax_category, @max_places), is_locked: @is_locked }
}

// Gives the line the highest floor that it can have, up to `wanted`. For a discount that's none.
pub fn with_floor(item: LineItem, wanted: Price) -> LineItem {
  LineItem { ..item, floor: cut_to(max(min(wanted, item.price), 0), max(item.max_places, 2)) }
}

// A fifth of the lines get no floor, a fifth start on theirs, and the rest may fall by up to half.
pub fn with_usual_floors(edit rng: random.Rng, lines: [LineItem]) -> List<LineItem> {
  lines.map(item => {
    kind = rng.below(5)
    per_mille = if kind < 2 { 1_000 * kind } else { 500 + rng.below(500) }
    with_floor(item, Decimal6.units(item.price.units * per_mille / 1_000))
  })
}

// Gives each line the price that's worked out for it, unless it's locked.
pub fn repriced(lines: [LineItem], price_for: fn(LineItem) -> Price) -> List<LineItem> {
  lines.map(each => {
    price = price_for(each)
    if each.is_locked { each } else { LineItem { ..each, price } }
  })
}

// Plants prices for the search to find, so that their total is known to be reachable. Each is
// worked out from its line and an offset, which is drawn from within `spread` of zero.
pub fn plant(
  edit rng: random.Rng,
  lines: [LineItem],
  spread: Int,
  price_for: fn(LineItem, Int) -> Price,
) -> List<LineItem> {
  repriced(lines, each => price_for(each, rng.below(2 * spread + 1) - spread))
}

// Plants prices at `parts` in `whole` of the originals, give or take two of their finest steps.
pub fn plant_near(
  edit rng: random.Rng,
  lines: [LineItem],
  parts: Int,
  whole: Int,
) -> List<LineItem> {
  plant(edit rng, lines, 2, (each, offset) => {
    step = finest_step(each)
    Decimal6.units((each.price.units / step * parts / whole + offset) * step)
  })
}

pub const usual_quantities: [Quantity; 10] = [1, 1, 2, 3, 7, 12, 0.25, 2.375, 144, -1]

pub fn usual_invoice(edit rng: random.Rng, size: Size) -> List<LineItem> {
  List.filled_by(size, _ => {
    cents = 1 + rng.below(if rng.below(2) == 0 { 2_000 } else { 200_000 })
    LineItem {
      price: from_cents(if rng.below(10) == 0 { -cents } else { cents }),
      quantity: usual_quantities[rng.below(usual_quantities.size)],
      tax_category: rng.below(3),
      is_locked: rng.below(4) == 0,
    }
  })
}

pub const few_units: [Quantity; 9] = [1, 1, 2, 3, 7, 12, 0.25, 2.375, 144]
pub const many_units: [Quantity; 9] = [1, 3, 0.25, 250, 365, 1_000, 1_728, 12_500.5, 100_000]

// A quarter of the lines are discounts, a quarter are returns, and a quarter are locked.
pub fn mixed_invoice(edit rng: random.Rng, size: Size, quantities: [Quantity]) -> List<LineItem> {
  List.filled_by(size, _ => {
    cents = 1_000 + rng.below(if rng.below(2) == 0 { 2_000 } else { 200_000 })
    quantity = quantities[rng.below(quantities.size)]
    LineItem {
      price: from_cents(if rng.below(4) == 0 { -cents } else { cents }),
      quantity: if rng.below(4) == 0 { -quantity } else { quantity },
      tax_category: rng.below(3),
      is_locked: rng.below(4) == 0,
    }
  })
}

// Returns an invoice, and what it comes to at 5% to 300% of its prices.
pub fn invoice_and_target(edit rng: random.Rng, rules: Rules) -> (List<LineItem>, Money) {
  size = 1 + rng.below(6)
  lines = mixed_invoice(edit rng, size, few_units)
  percent = 5 + rng.below(296)
  planted = plant_near(edit rng, lines, percent, 100)
  (lines, total_of(rules, planted))
}

// Returns an invoice in whole cents whose lines allow 2 to 6 places, and what it comes to at 70% to
// 130% of its prices, in all the places that they allow.
pub fn invoice_allowing_places(
  edit rng: random.Rng,
  rules: Rules,
  quantities: [Quantity],
) -> (List<LineItem>, Money) {
  size = 1 + rng.below(6)
  plain = mixed_invoice(edit rng, size, quantities)
  lines = plain.map(each => LineItem { ..each, max_places: i32(2 + rng.below(5)) })
  factor = 700_000 + rng.below(600_000)
  planted = plant_near(edit rng, lines, factor, 1_000_000)
  (lines, total_of(rules, planted))
}

// Its prices are whole, so that scaling them by hundredths needs no rounding.
pub fn floored_invoice(edit rng: random.Rng) -> List<LineItem> {
  size = 2 + rng.below(5)
  mixed = mixed_invoice(edit rng, size, [1, 2, 3])
  whole =
    mixed.map(each => LineItem { ..each, price: from_cents(in_cents(each.price) / 100 * 100) })
  with_usual_floors(edit rng, whole)
}

// Multiplies the unlocked prices by so many hundredths, and stops each at its floor. If that's out
// of proportion, it takes the fewest hundredths that the drift allows.
pub fn scaled_to_floors(lines: [LineItem], wanted: Int, drift: Drift) -> List<LineItem> {
  var percent = wanted
  for item in lines.filter(item => item.floor > 0 and not item.is_locked) {
    least =
      (item.floor.units * 100 * (10_000 - drift)).ceil_div(item.price.units * (10_000 + drift))
    percent = max(percent, least)
  }

  repriced(lines, each => {
    share = from_cents(in_cents(each.price) * percent / 100)
    if each.floor > 0 { max(share, each.floor) } else { share }
  })
}

// At the last of these, the lines can fall any distance from one another.
pub const drifts: [Drift; 3] = [200, 2_000, 10_000]
