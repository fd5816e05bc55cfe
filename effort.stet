// What the search has to have tried before it gives up. It's only for claims.
//
// Prices here are in steps, and `grids` says what a step is worth on each line. A price that's
// under its line's floor stands for the floor, so one step is always the lowest that's allowed.

import ./invoice { Grid, Money, Steps, adjustable_prices, in_millionths, max_price }
import ./pricer { Call }
import ./trial { Trial }

// The search hit the target, or narrowed down a place where the total jumps over it, or else found
// the total on one side of it with both the lowest prices and much higher ones. Where declined
// drafts were in the way, it closed in on those. If there were none, that excuses nothing.
pub spec fn tried_enough(original: [Int], target: Money, grids: [Grid], calls: [Call]) -> Bool {
  opaque
  (any call in calls { call.reply == :total(target) })
    or found_crossing(target, grids, calls)
    or any side: Int {
      tried_lowest(side, target, grids, calls) and tried_high(original, side, target, grids, calls)
    }
}

spec fn has_prices(call: Call, prices: [Steps], grids: [Grid]) -> Bool {
  prices.size == grids.size and adjustable_prices(call.draft) == in_millionths(prices, grids)
}

pub spec fn was_tried(trial: Trial, target: Money, grids: [Grid], calls: [Call]) -> Bool {
  opaque
  any call in calls {
    has_prices(call, trial.prices, grids)
      and call.reply is :total(total)
      and total.units - target.units == trial.miss
  }
}

pub spec fn was_declined(prices: [Steps], grids: [Grid], calls: [Call]) -> Bool {
  opaque
  any call in calls { has_prices(call, prices, grids) and call.reply is :declined }
}

// The engine declined the draft that's next above these prices, or next below them.
pub spec fn borders_decline(prices: [Steps], grids: [Grid], calls: [Call], is_above: Bool) -> Bool {
  any declined: List<Steps> {
    was_declined(declined, grids, calls)
      and are_neighbors(prices, declined)
      and if is_above { are_no_higher(prices, declined) } else { are_no_higher(declined, prices) }
  }
}

pub spec fn are_no_higher(a: [Steps], b: [Steps]) -> Bool {
  opaque
  a.size == b.size and every i in 0..a.size { a[i] <= b[i] }
}

pub spec fn found_crossing(target: Money, grids: [Grid], calls: [Call]) -> Bool {
  any short: Trial, reached: Trial {
    was_tried(short, target, grids, calls)
      and was_tried(reached, target, grids, calls)
      and short.miss.sign() != reached.miss.sign()
      and (are_neighbors(short.prices, reached.prices)
        or surround_declines(short.prices, reached.prices, grids, calls))
  }
}

// Declined drafts begin right above `low`, and end right below `high`.
pub spec fn surround_declines(low: [Steps], high: [Steps], grids: [Grid], calls: [Call]) -> Bool {
  borders_decline(low, grids, calls, is_above: true)
    and borders_decline(high, grids, calls, is_above: false)
}

// They differ by no more than one step, on one line.
pub spec fn are_neighbors(a: [Steps], b: [Steps]) -> Bool {
  opaque
  a.size == b.size and any line in 0..a.size {
    (a[line] - b[line]).abs() <= 1 and every i in 0..a.size { i == line or a[i] == b[i] }
  }
}

pub spec fn tried_lowest(side: Int, target: Money, grids: [Grid], calls: [Call]) -> Bool {
  any trial: Trial {
    was_tried(trial, target, grids, calls)
      and trial.miss.sign() == side
      and (are_lowest(trial.prices)
        or (declined_lowest(grids, calls)
          and borders_decline(trial.prices, grids, calls, is_above: false)))
  }
}

pub spec fn tried_high(
  original: [Int],
  side: Int,
  target: Money,
  grids: [Grid],
  calls: [Call],
) -> Bool {
  any trial: Trial {
    was_tried(trial, target, grids, calls)
      and trial.miss.sign() == side
      and (are_high(original, trial.prices, grids)
        or (declined_high(original, grids, calls)
          and borders_decline(trial.prices, grids, calls, is_above: true)))
  }
}

pub spec fn declined_lowest(grids: [Grid], calls: [Call]) -> Bool {
  any prices: List<Steps> { was_declined(prices, grids, calls) and are_lowest(prices) }
}

pub spec fn declined_high(original: [Int], grids: [Grid], calls: [Call]) -> Bool {
  any prices: List<Steps> {
    was_declined(prices, grids, calls) and are_high(original, prices, grids)
  }
}

pub spec fn are_lowest(prices: [Steps]) -> Bool {
  opaque
  every steps in prices { steps == 1 }
}

// Every price is at least doubled, or else one has reached the limit.
pub spec fn are_high(original: [Int], prices: [Steps], grids: [Grid]) -> Bool {
  opaque
  prices.size == original.size == grids.size
    and ((any i in 0..prices.size { prices[i] * grids[i].step_size == max_price })
      or every i in 0..prices.size { prices[i] >= 2 * original[i] })
}
