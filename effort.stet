// What the search has to have tried before it gives up. It's only for claims.
//
// Prices here are in steps, and `sizes` says what a step is worth on each line.

import ./invoice { Money, Steps, adjustable_prices, in_millionths, max_price }
import ./pricer { Call }
import ./trial { Trial }

// The search hit the target, or narrowed down a place where the total jumps over it, or else found
// the total on one side of it with both the lowest prices and much higher ones. Where declined
// drafts were in the way, it closed in on those. If there were none, that excuses nothing.
pub spec fn tried_enough(original: [Int], target: Money, sizes: [Int], calls: [Call]) -> Bool {
  opaque
  (any call in calls { call.reply == :total(target) })
    or found_crossing(target, sizes, calls)
    or any side: Int {
      tried_lowest(side, target, sizes, calls) and tried_high(original, side, target, sizes, calls)
    }
}

spec fn has_prices(call: Call, prices: [Steps], sizes: [Int]) -> Bool {
  prices.size == sizes.size and adjustable_prices(call.draft) == in_millionths(prices, sizes)
}

pub spec fn was_tried(trial: Trial, target: Money, sizes: [Int], calls: [Call]) -> Bool {
  opaque
  any call in calls {
    has_prices(call, trial.prices, sizes)
      and call.reply is :total(total)
      and total.units - target.units == trial.miss
  }
}

pub spec fn was_declined(prices: [Steps], sizes: [Int], calls: [Call]) -> Bool {
  opaque
  any call in calls { has_prices(call, prices, sizes) and call.reply is :declined }
}

// The engine declined the draft that's next above these prices, or next below them.
pub spec fn borders_decline(prices: [Steps], sizes: [Int], calls: [Call], is_above: Bool) -> Bool {
  any declined: List<Steps> {
    was_declined(declined, sizes, calls)
      and are_neighbors(prices, declined)
      and if is_above { are_no_higher(prices, declined) } else { are_no_higher(declined, prices) }
  }
}

pub spec fn are_no_higher(a: [Steps], b: [Steps]) -> Bool {
  opaque
  a.size == b.size and every i in 0..a.size { a[i] <= b[i] }
}

pub spec fn found_crossing(target: Money, sizes: [Int], calls: [Call]) -> Bool {
  any short: Trial, reached: Trial {
    was_tried(short, target, sizes, calls)
      and was_tried(reached, target, sizes, calls)
      and short.miss.sign() != reached.miss.sign()
      and (are_neighbors(short.prices, reached.prices)
        or surround_declines(short.prices, reached.prices, sizes, calls))
  }
}

// Declined drafts begin right above `low`, and end right below `high`.
pub spec fn surround_declines(low: [Steps], high: [Steps], sizes: [Int], calls: [Call]) -> Bool {
  borders_decline(low, sizes, calls, is_above: true)
    and borders_decline(high, sizes, calls, is_above: false)
}

// They differ by no more than one step, on one line.
pub spec fn are_neighbors(a: [Steps], b: [Steps]) -> Bool {
  opaque
  a.size == b.size and any line in 0..a.size {
    (a[line] - b[line]).abs() <= 1 and every i in 0..a.size { i == line or a[i] == b[i] }
  }
}

pub spec fn tried_lowest(side: Int, target: Money, sizes: [Int], calls: [Call]) -> Bool {
  any trial: Trial {
    was_tried(trial, target, sizes, calls)
      and trial.miss.sign() == side
      and (are_lowest(trial.prices)
        or (declined_lowest(sizes, calls)
          and borders_decline(trial.prices, sizes, calls, is_above: false)))
  }
}

pub spec fn tried_high(
  original: [Int],
  side: Int,
  target: Money,
  sizes: [Int],
  calls: [Call],
) -> Bool {
  any trial: Trial {
    was_tried(trial, target, sizes, calls)
      and trial.miss.sign() == side
      and (are_high(original, trial.prices, sizes)
        or (declined_high(original, sizes, calls)
          and borders_decline(trial.prices, sizes, calls, is_above: true)))
  }
}

pub spec fn declined_lowest(sizes: [Int], calls: [Call]) -> Bool {
  any prices: List<Steps> { was_declined(prices, sizes, calls) and are_lowest(prices) }
}

pub spec fn declined_high(original: [Int], sizes: [Int], calls: [Call]) -> Bool {
  any prices: List<Steps> {
    was_declined(prices, sizes, calls) and are_high(original, prices, sizes)
  }
}

pub spec fn are_lowest(prices: [Steps]) -> Bool {
  opaque
  every steps in prices { steps == 1 }
}

// Every price is at least doubled, or else one has reached the limit.
pub spec fn are_high(original: [Int], prices: [Steps], sizes: [Int]) -> Bool {
  opaque
  prices.size == original.size == sizes.size
    and ((any i in 0..prices.size { prices[i] * sizes[i] == max_price })
      or every i in 0..prices.size { prices[i] >= 2 * original[i] })
}
