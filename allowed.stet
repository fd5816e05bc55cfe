// Why the pricer may be given the prices that the search proposes. It's only for claims.
//
// `Pricer.miss_of` requires `Request.allows`, which is the rule on proportions and floors in the
// caller's terms. The proofs only reach that through `are_allowed`, which is the same rule in a
// stage's steps, by `same_rule_in_steps`. That has an upper and a lower bound on each price, which
// bands are worked out from. Prices are shown to be allowed by where they came from:
//
// - The original prices are, by `original_is_allowed`.
// - Scaled prices meet `is_scaling`, and are allowed by `scaling_is_allowed`.
// - Refined prices fit bands in which all prices are allowed, as the builders in bands.stet claim.
//
// A name that ends in `_at` is about a given factor, where the name without that is about any one.

part proofs/allowed

import ./invoice {
  Adjustable, LineItem, Steps, changeable, describes, in_millionths, max_price, step_sizes,
}
import ./places { last_place_value }
import ./pricer { Request }
import ./proportions { Drift, Factor, grid_in, is_near_share, prices_are_near }
import ./trial { Band, are_open_above, fits, highs_of, lows_of }

// These are the two sides of `is_near_share`, in steps.
pub spec fn is_low_enough(line: Adjustable, steps: Int, factor: Factor, drift: Drift) -> Bool {
  (steps - 2 * line.fineness) * factor.denominator * 10_000
    <= line.steps * factor.numerator * (10_000 + drift)
}

pub spec fn is_high_enough(line: Adjustable, steps: Int, factor: Factor, drift: Drift) -> Bool {
  (steps + 2 * line.fineness) * factor.denominator * 10_000
    >= line.steps * factor.numerator * (10_000 - drift)
}

pub spec fn is_allowed_at(line: Adjustable, steps: Int, factor: Factor, drift: Drift) -> Bool {
  opaque
  line.floor <= steps <= line.most_steps()
    and is_low_enough(line, steps, factor, drift)
    and is_high_enough(line, steps, factor, drift)
}

pub spec fn are_allowed_at(
  lines: [Adjustable],
  prices: [Int],
  factor: Factor,
  drift: Drift,
) -> Bool {
  prices.size == lines.size
    and every i, line in lines { is_allowed_at(line, prices[i], factor, drift) }
}

pub spec fn are_allowed(lines: [Adjustable], prices: [Int], drift: Drift) -> Bool {
  opaque
  any factor: Factor { are_allowed_at(lines, prices, factor, drift) }
}

pub spec fn is_at_most(factor: Factor, other: Factor) -> Bool {
  factor.numerator * other.denominator <= other.numerator * factor.denominator
}

// The price is within a step of its share, unless an end of its band has stopped it. Only the
// lower end can do that if `is_open`.
pub spec fn tracks_share(
  original: Int,
  steps: Int,
  band: Band,
  factor: Factor,
  is_open: Bool,
) -> Bool {
  opaque
  excess = steps * factor.denominator - original * factor.numerator
  (steps == band.low or excess <= factor.denominator)
    and ((steps == band.high and not is_open) or excess >= -factor.denominator)
}

pub spec fn is_scaling_at(base: [Steps], bands: [Band], prices: [Steps], factor: Factor) -> Bool {
  base.size == bands.size == prices.size and every i, steps in base {
    tracks_share(steps, prices[i], bands[i], factor, are_open_above(bands))
  }
}

pub spec fn has_one_factor(base: [Steps], bands: [Band], prices: [Steps]) -> Bool {
  opaque
  any factor: Factor { is_scaling_at(base, bands, prices, factor) }
}

// What's known of each set of prices that scaling tries. By itself, it doesn't make them allowed.
pub spec fn is_scaling(base: [Steps], bands: [Band], prices: [Steps]) -> Bool {
  fits(prices, bands) and has_one_factor(base, bands, prices)
}

// Scaling knows nothing of the drift, so it requires this of its bands.
pub spec fn allows_scaling(request: Request, base: [Steps], bands: [Band]) -> Bool {
  bands.size == request.size() and every prices: List<Steps> {
    if is_scaling(base, bands, prices) { request.allows(prices) }
  }
}

pub spec fn steps_of(lines: [Adjustable]) -> [Steps] { lines.map(line => line.steps) }
