// What the search has to have tried before it gives up. It's only for claims.

import ./invoice { Steps, Money, adjustable_steps, max_steps }
import ./pricer { Call }
import ./trial { Trial }

// The search hit the target, or narrowed down a place where the total jumps over it, or else found
// the total on one side of it with both the lowest prices and much higher ones. Where declined
// drafts were in the way, it closed in on those. If there were none, that excuses nothing.
pub spec fn tried_enough(original: [Int], target: Money, calls: [Call]) -> Bool {
  (any hit: Trial { was_tried(hit, target, calls) and hit.miss == 0 })
    or found_crossing(target, calls)
    or any side: Int {
      tried_lowest(side, target, calls) and tried_high(original, side, target, calls)
    }
}

pub spec fn was_tried(trial: Trial, target: Money, calls: [Call]) -> Bool {
  opaque
  any call in calls {
    adjustable_steps(call.draft) == trial.prices
      and call.reply is :total(total)
      and total.units - target.units == trial.miss
  }
}

pub spec fn was_declined(prices: [Steps], calls: [Call]) -> Bool {
  opaque
  any call in calls {
    adjustable_steps(call.draft) == prices and call.reply is :declined
  }
}

// The engine declined the draft that's next above these prices, or next below them.
pub spec fn borders_decline(prices: [Steps], calls: [Call], is_above: Bool) -> Bool {
  any declined: List<Steps> {
    was_declined(declined, calls)
      and are_neighbors(prices, declined)
      and if is_above { are_no_higher(prices, declined) } else { are_no_higher(declined, prices) }
  }
}

pub spec fn are_no_higher(a: [Steps], b: [Steps]) -> Bool {
  opaque
  a.size == b.size and every i in 0..a.size { a[i] <= b[i] }
}

pub spec fn found_crossing(target: Money, calls: [Call]) -> Bool {
  any short: Trial, reached: Trial {
    was_tried(short, target, calls)
      and was_tried(reached, target, calls)
      and short.miss.sign() != reached.miss.sign()
      and (are_neighbors(short.prices, reached.prices)
        or surround_declines(short.prices, reached.prices, calls))
  }
}

// Declined drafts begin right above `low`, and end right below `high`.
pub spec fn surround_declines(low: [Steps], high: [Steps], calls: [Call]) -> Bool {
  borders_decline(low, calls, is_above: true) and borders_decline(high, calls, is_above: false)
}

// They differ by no more than one step, on one line.
pub spec fn are_neighbors(a: [Steps], b: [Steps]) -> Bool {
  opaque
  a.size == b.size and any line in 0..a.size {
    (a[line] - b[line]).abs() <= 1 and every i in 0..a.size { i == line or a[i] == b[i] }
  }
}

pub spec fn tried_lowest(side: Int, target: Money, calls: [Call]) -> Bool {
  any trial: Trial {
    was_tried(trial, target, calls)
      and trial.miss.sign() == side
      and (are_lowest(trial.prices)
        or (declined_lowest(calls) and borders_decline(trial.prices, calls, is_above: false)))
  }
}

pub spec fn tried_high(original: [Int], side: Int, target: Money, calls: [Call]) -> Bool {
  any trial: Trial {
    was_tried(trial, target, calls)
      and trial.miss.sign() == side
      and (are_high(original, trial.prices)
        or (declined_high(original, calls)
          and borders_decline(trial.prices, calls, is_above: true)))
  }
}

pub spec fn declined_lowest(calls: [Call]) -> Bool {
  any prices: List<Steps> { was_declined(prices, calls) and are_lowest(prices) }
}

pub spec fn declined_high(original: [Int], calls: [Call]) -> Bool {
  any prices: List<Steps> { was_declined(prices, calls) and are_high(original, prices) }
}

pub spec fn are_lowest(prices: [Steps]) -> Bool {
  opaque
  every steps in prices { steps == 1 }
}

// Every price is at least doubled, or else one has reached the limit.
pub spec fn are_high(original: [Int], prices: [Steps]) -> Bool {
  opaque
  prices.size == original.size
    and (prices.has(max_steps) or every i in 0..prices.size { prices[i] >= 2 * original[i] })
}
