// What it means for prices to stay close to their original proportions. It's only for claims.

part proofs/proportions

import ./invoice {
  LineItem, Steps, adjustable_prices, changeable, in_millionths, keeps_terms, max_price, step_sizes,
}
import ./places { last_place_value }

// In hundredths of a percent.
pub type Drift = Int where 0 <= it <= 10_000

pub spec data Factor { numerator: Int, denominator: Int } where numerator >= 1 and denominator >= 1

// A price's share is its original times the factor. This says that it's within the drift of that,
// plus two steps in the last place that the line starts with. Prices are in millionths, and
// everything is multiplied by the denominator, to keep to whole numbers.
pub spec fn is_near_share(was: LineItem, price: Int, factor: Factor, drift: Drift) -> Bool {
  opaque
  share = was.price.units.abs() * factor.numerator
  gap = (price * factor.denominator - share).abs()
  (gap - leeway(was) * factor.denominator) * 10_000 <= share * drift
}

spec fn leeway(was: LineItem) -> Int { 2 * last_place_value(was.price.units) }

// There's one factor for the whole invoice, and each price that may change is near its share.
pub spec fn keeps_proportions(original: [LineItem], draft: [LineItem], drift: Drift) -> Bool {
  opaque
  draft.size == original.size
    and any factor: Factor { lines_are_near(original, draft, factor, drift) }
}

spec fn lines_are_near(
  original: [LineItem],
  draft: [LineItem],
  factor: Factor,
  drift: Drift,
) -> Bool {
  draft.size == original.size and every i, was in original {
    was.is_locked
      or was.quantity == 0
      or was.price == 0
      or is_near_share(was, draft[i].price.units.abs(), factor, drift)
  }
}

// The same, of just the lines that may change, and their new prices.
pub spec fn in_proportion(original: [LineItem], prices: [Int], drift: Drift) -> Bool {
  opaque
  any factor: Factor { prices_are_near(original, prices, factor, drift) }
}

pub spec fn prices_are_near(
  original: [LineItem],
  prices: [Int],
  factor: Factor,
  drift: Drift,
) -> Bool {
  prices.size == original.size
    and every i in 0..original.size { is_near_share(original[i], prices[i], factor, drift) }
}

// The lines that may change, what a step is worth on each in some stage, and the drift.
pub spec data Grid { lines: List<LineItem>, sizes: List<Int>, drift: Drift }

pub spec fn grid_in(lines: [LineItem], stage: Int, drift: Drift) -> Grid {
  Grid { lines: changeable(lines), sizes: step_sizes(lines, stage), drift }
}

// These prices, in steps, keep the proportions, the floors and the limit on prices.
pub spec fn Grid.allows(self, prices: [Steps]) -> Bool {
  proposed = in_millionths(prices, @sizes)
  prices.size == @lines.size == @sizes.size
    and in_proportion(@lines, proposed, @drift)
    and every i, line in @lines { line.floor.units <= proposed[i] <= max_price }
}

// What the rule means for two lines: one can't overtake one that cost as much or more,
// by more than both are allowed to stray.
pub proof fn cheaper_lines_stay_cheaper(
  original: [LineItem],
  draft: [LineItem],
  drift: Drift,
  cheap: Size,
  dear: Size,
) {
  require keeps_proportions(original, draft, drift)
  require cheap < original.size == draft.size and dear < original.size
  require every i in [cheap, dear] { not original[i].is_locked and original[i].quantity != 0 }
  require 0 < original[cheap].price <= original[dear].price

  spec cheap_now = draft[cheap].price.units.abs()
  spec dear_now = draft[dear].price.units.abs()
  spec is_in_order = (cheap_now - leeway(original[cheap])) * (10_000 - drift)
    <= (dear_now + leeway(original[dear])) * (10_000 + drift)
  claim is_in_order

  prove every factor: Factor {
    if lines_are_near(original, draft, factor, drift) { is_in_order }
  } by {
    shares_keep_order(original[cheap], cheap_now, original[dear], dear_now, factor, drift)
  }
}
