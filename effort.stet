// What the search has to have tried before it gives up. It's only for claims.

import ./invoice { Cents, Money, adjustable_cents, max_cents }
import ./pricer { Call }
import ./trial { Trial }

// The search hit the target, or narrowed down a place where the total jumps over it, or else found
// the total on one side of it with both the lowest prices and much higher ones.
pub spec fn tried_enough(original: [Int], target: Money, calls: [Call]) -> Bool {
  (any hit: Trial { was_tried(hit, target, calls) and hit.miss == 0 })
    or found_crossing(target, calls)
    or any side: Int {
      tried_lowest(side, target, calls) and tried_high(original, side, target, calls)
    }
}

pub spec fn was_tried(trial: Trial, target: Money, calls: [Call]) -> Bool {
  opaque
  any call in calls {
    adjustable_cents(call.draft) == trial.prices
      and call.reply is :total(total)
      and total.units - target.units == trial.miss
  }
}

pub spec fn found_crossing(target: Money, calls: [Call]) -> Bool {
  any short: Trial, reached: Trial {
    was_tried(short, target, calls)
      and was_tried(reached, target, calls)
      and short.miss.sign() != reached.miss.sign()
      and are_neighbors(short.prices, reached.prices)
  }
}

// They differ by no more than one cent, on one line.
pub spec fn are_neighbors(a: [Cents], b: [Cents]) -> Bool {
  opaque
  a.size == b.size and any line in 0..a.size {
    (a[line] - b[line]).abs() <= 1 and every i in 0..a.size { i == line or a[i] == b[i] }
  }
}

pub spec fn tried_lowest(side: Int, target: Money, calls: [Call]) -> Bool {
  any trial: Trial {
    was_tried(trial, target, calls) and trial.miss.sign() == side and are_lowest(trial.prices)
  }
}

pub spec fn tried_high(original: [Int], side: Int, target: Money, calls: [Call]) -> Bool {
  any trial: Trial {
    was_tried(trial, target, calls)
      and trial.miss.sign() == side
      and are_high(original, trial.prices)
  }
}

pub spec fn are_lowest(prices: [Cents]) -> Bool {
  opaque
  every cents in prices { cents == 1 }
}

// Every price is at least doubled, or else one has reached the limit.
pub spec fn are_high(original: [Int], prices: [Cents]) -> Bool {
  opaque
  prices.size == original.size
    and (prices.has(max_cents) or every i in 0..prices.size { prices[i] >= 2 * original[i] })
}
