// Draws invoices for the tests.

import random
import ./helpers { cut_to, line }
import ./invoice { Decimal6, LineItem, PlacesOrZero, Price, Quantity }
import ./places { Places }

// Few generated prices have just the places that their line allows, so tests draw one of these.
pub data AnyLine {
  price: Price,
  places: Places,
  quantity: Quantity,
  tax_category: Int,
  is_locked: Bool,
  max_places: PlacesOrZero,
}

pub fn AnyLine.item(self) -> LineItem {
  price = cut_to(@price, min(@places, max(@max_places, 2)))
  LineItem { ..line(@quantity, price, @tax_category, @max_places), is_locked: @is_locked }
}

// Gives the line the highest floor that it can have, up to `wanted`. For a discount that's none.
pub fn with_floor(item: LineItem, wanted: Price) -> LineItem {
  LineItem { ..item, floor: cut_to(max(min(wanted, item.price), 0), max(item.max_places, 2)) }
}

// A fifth of the lines get no floor, a fifth start on theirs, and the rest may fall by up to half.
pub fn with_usual_floors(edit rng: random.Rng, lines: [LineItem]) -> List<LineItem> {
  lines.map(item => {
    kind = rng.below(5)
    per_mille = if kind < 2 { 1_000 * kind } else { 500 + rng.below(500) }
    with_floor(item, Decimal6.units(item.price.units * per_mille / 1_000))
  })
}
