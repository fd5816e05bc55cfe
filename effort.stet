// What the search has to have tried before it gives up. It's only for claims.
//
// Prices here are in the steps of `grid`.

import ./invoice { Money, Steps, adjustable_prices, in_millionths, max_price }
import ./pricer { Call }
import ./proportions { Grid }
import ./trial { Trial }

// The search hit the target, or narrowed down a place where the total jumps over it, or else found
// the total on one side of it with both the lowest prices and much higher ones. Where declined
// drafts were in the way, it closed in on those. If there were none, that excuses nothing.
pub spec fn tried_enough(original: [Int], target: Money, grid: Grid, calls: [Call]) -> Bool {
  opaque
  (any call in calls { call.reply == :total(target) })
    or found_crossing(target, grid, calls)
    or any side: Int {
      tried_lowest(side, target, grid, calls) and tried_high(original, side, target, grid, calls)
    }
}

spec fn has_prices(call: Call, prices: [Steps], grid: Grid) -> Bool {
  prices.size == grid.sizes.size
    and adjustable_prices(call.draft) == in_millionths(prices, grid.sizes)
}

pub spec fn was_tried(trial: Trial, target: Money, grid: Grid, calls: [Call]) -> Bool {
  opaque
  any call in calls {
    has_prices(call, trial.prices, grid)
      and call.reply is :total(total)
      and total.units - target.units == trial.miss
  }
}

pub spec fn was_declined(prices: [Steps], grid: Grid, calls: [Call]) -> Bool {
  opaque
  any call in calls { has_prices(call, prices, grid) and call.reply is :declined }
}

// The engine declined the draft that's next above these prices, or next below them.
pub spec fn borders_decline(prices: [Steps], grid: Grid, calls: [Call], is_above: Bool) -> Bool {
  any declined: List<Steps> {
    was_declined(declined, grid, calls)
      and are_neighbors(prices, declined)
      and if is_above { are_no_higher(prices, declined) } else { are_no_higher(declined, prices) }
  }
}

pub spec fn are_no_higher(a: [Steps], b: [Steps]) -> Bool {
  opaque
  a.size == b.size and every i in 0..a.size { a[i] <= b[i] }
}

pub spec fn found_crossing(target: Money, grid: Grid, calls: [Call]) -> Bool {
  any short: Trial, reached: Trial {
    was_tried(short, target, grid, calls)
      and was_tried(reached, target, grid, calls)
      and short.miss.sign() != reached.miss.sign()
      and (are_neighbors(short.prices, reached.prices)
        or surround_declines(short.prices, reached.prices, grid, calls))
  }
}

// Declined drafts begin right above `low`, and end right below `high`.
pub spec fn surround_declines(low: [Steps], high: [Steps], grid: Grid, calls: [Call]) -> Bool {
  borders_decline(low, grid, calls, is_above: true)
    and borders_decline(high, grid, calls, is_above: false)
}

// They differ by no more than one step, on one line.
pub spec fn are_neighbors(a: [Steps], b: [Steps]) -> Bool {
  opaque
  a.size == b.size and any line in 0..a.size {
    (a[line] - b[line]).abs() <= 1 and every i in 0..a.size { i == line or a[i] == b[i] }
  }
}

pub spec fn tried_lowest(side: Int, target: Money, grid: Grid, calls: [Call]) -> Bool {
  any trial: Trial {
    was_tried(trial, target, grid, calls)
      and trial.miss.sign() == side
      and (are_lowest(trial.prices, grid)
        or (declined_lowest(grid, calls)
          and borders_decline(trial.prices, grid, calls, is_above: false)))
  }
}

pub spec fn tried_high(
  original: [Int],
  side: Int,
  target: Money,
  grid: Grid,
  calls: [Call],
) -> Bool {
  any trial: Trial {
    was_tried(trial, target, grid, calls)
      and trial.miss.sign() == side
      and (are_high(original, trial.prices, grid)
        or (declined_high(original, grid, calls)
          and borders_decline(trial.prices, grid, calls, is_above: true)))
  }
}

pub spec fn declined_lowest(grid: Grid, calls: [Call]) -> Bool {
  any prices: List<Steps> {
    was_declined(prices, grid, calls) and are_lowest(prices, grid)
  }
}

pub spec fn declined_high(original: [Int], grid: Grid, calls: [Call]) -> Bool {
  any prices: List<Steps> {
    was_declined(prices, grid, calls) and are_high(original, prices, grid)
  }
}

// The floors and the drift allow no invoice in which any price is lower.
pub spec fn are_lowest(prices: [Steps], grid: Grid) -> Bool {
  opaque
  every other: List<Steps> {
    if grid.allows(other) { are_no_higher(prices, other) }
  }
}

// Every price is at least doubled, or else one has reached the limit.
pub spec fn are_high(original: [Int], prices: [Steps], grid: Grid) -> Bool {
  opaque
  prices.size == original.size == grid.sizes.size
    and ((any i in 0..prices.size { prices[i] * grid.sizes[i] == max_price })
      or every i in 0..prices.size { prices[i] >= 2 * original[i] })
}
