// Scaled prices, changed a little, are in proportion, and so are the lines that are given them.

part of proportions

// Scaling leaves each price within a step of its share.
pub spec fn is_within_a_step(original: Int, steps: Int, factor: Factor) -> Bool {
  opaque
  (steps * factor.denominator - original * factor.numerator).abs() <= factor.denominator
}

pub spec fn is_scaled_by(original: [Int], prices: [Int], factor: Factor) -> Bool {
  prices.size == original.size
    and every i in 0..original.size { is_within_a_step(original[i], prices[i], factor) }
}

pub spec fn is_scaled(original: [Int], prices: [Int]) -> Bool {
  opaque
  any factor: Factor { is_scaled_by(original, prices, factor) }
}

pub proof fn originals_are_scaled(original: [Int]) {
  claim is_scaled(original, original)

  prove is_scaled_by(original, original, Factor { numerator: 1, denominator: 1 })
}

// That leaves the drift for refining, and all but one step of the two that the line starts with.
pub spec fn is_small_change(scaled: Int, steps: Int, fineness: Int, drift: Drift) -> Bool {
  ((steps - scaled).abs() - (2 * fineness - 1)) * 10_000 <= (scaled - 1) * drift
}

pub proof fn small_changes_keep_proportions(
  lines: [LineItem],
  stage: Int,
  adjustable: [Adjustable],
  scaled: [Steps],
  prices: [Steps],
  drift: Drift,
) {
  spec original = adjustable_steps(lines, stage)
  spec proposed = in_millionths(prices, step_sizes(lines, stage))

  require describes(adjustable, lines, stage)
  require is_scaled(original, scaled) and prices.size == scaled.size == adjustable.size
  require every i, line in adjustable {
    is_small_change(scaled[i], prices[i], line.fineness, drift)
  }

  claim in_proportion(changeable(lines), proposed, drift)

  prove every factor: Factor {
    if is_scaled_by(original, scaled, factor) {
      prices_are_near(changeable(lines), proposed, factor, drift)
    }
  } by {
    prove every i, was in changeable(lines) { is_near_share(was, proposed[i], factor, drift) } by {
      small_change_is_near(was, adjustable[i], scaled[i], prices[i], factor, drift)
    }
  }
}

proof fn small_change_is_near(
  was: LineItem,
  line: Adjustable,
  scaled: Steps,
  steps: Steps,
  factor: Factor,
  drift: Drift,
) {
  require line.steps * line.step_size == was.price.units.abs()
  require line.fineness * line.step_size == last_place_value(was.price.units)
  require is_within_a_step(line.steps, scaled, factor)
  require is_small_change(scaled, steps, line.fineness, drift)
  claim is_near_share(was, steps * line.step_size, factor, drift)

  // It holds in steps, and so it does when both sides are multiplied by a step's size.
  spec size = line.step_size
  spec share = line.steps * factor.numerator
  spec gap = (steps * factor.denominator - share).abs()
  spec excess = gap - 2 * line.fineness * factor.denominator
  small_change_in_steps(share, factor.denominator, scaled, steps, line.fineness, drift)
  prove excess * size * 10_000 <= share * size * drift
}

proof fn small_change_in_steps(
  share: Int,
  d: Int,
  scaled: Int,
  steps: Int,
  fineness: Int,
  drift: Drift,
) {
  require d >= 1
    and (scaled * d - share).abs() <= d
    and is_small_change(scaled, steps, fineness, drift)
  claim ((steps * d - share).abs() - 2 * fineness * d) * 10_000 <= share * drift

  spec change = (steps - scaled).abs()
  prove (change + 1 - 2 * fineness) * d * 10_000 <= (scaled - 1) * d * drift
}

pub proof fn lines_follow_prices(original: [LineItem], draft: [LineItem], drift: Drift) {
  require keeps_terms(original, draft)
  require in_proportion(changeable(original), adjustable_prices(draft), drift)
  claim keeps_proportions(original, draft, drift)

  prove every factor: Factor {
    if prices_are_near(changeable(original), adjustable_prices(draft), factor, drift) {
      lines_are_near(original, draft, factor, drift)
    }
  } by {
    lines_follow_prices_at(original, draft, factor, drift)
  }
}

proof fn lines_follow_prices_at(
  original: [LineItem],
  draft: [LineItem],
  factor: Factor,
  drift: Drift,
) {
  require keeps_terms(original, draft)
  require prices_are_near(changeable(original), adjustable_prices(draft), factor, drift)
  claim lines_are_near(original, draft, factor, drift)

  if original.size > 0 {
    last = original.size - 1
    invoice.changeable_by_last(original)
    lines_follow_prices_at(original[..last], draft[..last], factor, drift)
  }
}

proof fn shares_keep_order(
  cheap: LineItem,
  cheap_now: Int,
  dear: LineItem,
  dear_now: Int,
  factor: Factor,
  drift: Drift,
) {
  require 0 < cheap.price <= dear.price
  require is_near_share(cheap, cheap_now, factor, drift)
    and is_near_share(dear, dear_now, factor, drift)
  claim (cheap_now - leeway(cheap)) * (10_000 - drift)
    <= (dear_now + leeway(dear)) * (10_000 + drift)

  spec d = factor.denominator
  spec share = dear.price.units * factor.numerator
  prove (cheap_now - leeway(cheap)) * d * 10_000 <= share * (10_000 + drift)
  prove share * (10_000 - drift) <= (dear_now + leeway(dear)) * d * 10_000
}
