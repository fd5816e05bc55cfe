// Draws invoices for the tests.

import random
import ./helpers { cut_to, finest_step, line }
import ./invoice { Decimal6, LineItem, PlacesOrZero, Price, Quantity }
import ./places { Places }

// Few generated prices have just the places that their line allows, so tests draw one of these.
pub data AnyLine {
  price: Price,
  places: Places,
  quantity: Quantity,
  tax_category: Int,
  is_locked: Bool,
  max_places: PlacesOrZero,
}

pub fn AnyLine.item(self) -> LineItem {
  price = cut_to(@price, min(@places, max(@max_places, 2)))
  LineItem { ..line(@quantity, price, @tax_category, @max_places), is_locked: @is_locked }
}

// Gives the line the highest floor that it can have, up to `wanted`. For a discount that's none.
pub fn with_floor(item: LineItem, wanted: Price) -> LineItem {
  LineItem { ..item, floor: cut_to(max(min(wanted, item.price), 0), max(item.max_places, 2)) }
}

// A fifth of the lines get no floor, a fifth start on theirs, and the rest may fall by up to half.
pub fn with_usual_floors(edit rng: random.Rng, lines: [LineItem]) -> List<LineItem> {
  lines.map(item => {
    kind = rng.below(5)
    per_mille = if kind < 2 { 1_000 * kind } else { 500 + rng.below(500) }
    with_floor(item, Decimal6.units(item.price.units * per_mille / 1_000))
  })
}

// Gives each line the price that's worked out for it, unless it's locked.
pub fn repriced(lines: [LineItem], price_for: fn(LineItem) -> Price) -> List<LineItem> {
  lines.map(each => {
    price = price_for(each)
    if each.is_locked { each } else { LineItem { ..each, price } }
  })
}

// Plants prices for the search to find, so that their total is known to be reachable. Each is
// worked out from its line and an offset, which is drawn from within `spread` of zero.
pub fn plant(
  edit rng: random.Rng,
  lines: [LineItem],
  spread: Int,
  price_for: fn(LineItem, Int) -> Price,
) -> List<LineItem> {
  repriced(lines, each => price_for(each, rng.below(2 * spread + 1) - spread))
}

// Plants prices at `parts` in `whole` of the originals, give or take two of their finest steps.
pub fn plant_near(
  edit rng: random.Rng,
  lines: [LineItem],
  parts: Int,
  whole: Int,
) -> List<LineItem> {
  plant(edit rng, lines, 2, (each, offset) => {
    step = finest_step(each)
    Decimal6.units((each.price.units / step * parts / whole + offset) * step)
  })
}
