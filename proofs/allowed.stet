// The lemmas that allowed.stet describes.

part of allowed

pub proof fn same_rule_in_steps(request: Request, lines: [Adjustable]) {
  require describes(lines, request.lines, request.stage)
  claim every prices: List<Steps> {
    if prices.size == lines.size {
      request.allows(prices) == are_allowed(lines, prices, request.drift)
    }
  } by {
    same_rule_for_prices(request.lines, request.stage, lines, prices, request.drift)
  }
}

proof fn same_rule_for_prices(
  items: [LineItem],
  stage: Int,
  lines: [Adjustable],
  prices: [Steps],
  drift: Drift,
) {
  require describes(lines, items, stage) and prices.size == lines.size
  claim grid_in(items, stage, drift).allows(prices) == are_allowed(lines, prices, drift)

  spec proposed = in_millionths(prices, step_sizes(items, stage))
  spec are_in_range = every i, was in changeable(items) {
    was.floor.units <= proposed[i] <= max_price
  }

  prove every factor: Factor {
    (are_in_range and prices_are_near(changeable(items), proposed, factor, drift))
      == are_allowed_at(lines, prices, factor, drift)
  } by {
    prove every i, was in changeable(items) {
      is_allowed_at(lines[i], prices[i], factor, drift)
        == (was.floor.units <= proposed[i] <= max_price
          and is_near_share(was, proposed[i], factor, drift))
    } by {
      same_rule_on_a_line(was, stage, lines[i], prices[i], factor, drift)
    }
  }
}

proof fn same_rule_on_a_line(
  was: LineItem,
  stage: Int,
  line: Adjustable,
  steps: Steps,
  factor: Factor,
  drift: Drift,
) {
  require line.step_size == was.step_in(stage) and line.floor == was.lowest_in(stage)
  require line.steps * line.step_size == was.price.units.abs()
  require line.fineness * line.step_size == last_place_value(was.price.units)

  spec price = steps * line.step_size
  claim (line.floor <= steps <= line.most_steps()) == (was.floor.units <= price <= max_price)
  claim (is_low_enough(line, steps, factor, drift) and is_high_enough(line, steps, factor, drift))
    == is_near_share(was, price, factor, drift)
}

pub proof fn original_is_allowed(request: Request, lines: [Adjustable], original: [Steps]) {
  require describes(lines, request.lines, request.stage) and original == request.original()
  claim request.allows(original)

  same_rule_in_steps(request, lines)
  prove are_allowed_at(lines, original, Factor { numerator: 1, denominator: 1 }, request.drift)
}

pub proof fn base_is_scaling(base: [Steps], bands: [Band]) {
  require fits(base, bands)
  claim is_scaling(base, bands, base)

  prove is_scaling_at(base, bands, base, Factor { numerator: 1, denominator: 1 })
}

// Prices that are scaled between two allowed invoices are allowed too, by the middle one of the
// three factors.
pub proof fn scaling_is_allowed(
  request: Request,
  lines: [Adjustable],
  original: [Steps],
  bands: [Band],
) {
  spec drift = request.drift

  require describes(lines, request.lines, request.stage) and original == request.original()
  require bands.size == lines.size
    and every i, line in lines { bands[i].step_size == line.step_size }
  require are_allowed(lines, lows_of(bands), drift)
  require are_open_above(bands) or are_allowed(lines, highs_of(bands), drift)

  claim allows_scaling(request, original, bands)

  prove every prices: List<Steps> {
    if is_scaling(original, bands, prices) { request.allows(prices) }
  } by {
    same_rule_for_prices(request.lines, request.stage, lines, prices, drift)
    scaled_prices_are_allowed(lines, original, bands, prices, drift)
  }
}

proof fn scaled_prices_are_allowed(
  lines: [Adjustable],
  original: [Steps],
  bands: [Band],
  prices: [Steps],
  drift: Drift,
) {
  require bands.size == original.size == lines.size and is_scaling(original, bands, prices)
  require every i, line in lines {
    bands[i].step_size == line.step_size and original[i] == line.steps
  }

  require are_allowed(lines, lows_of(bands), drift)
  require are_open_above(bands) or are_allowed(lines, highs_of(bands), drift)
  claim are_allowed(lines, prices, drift)

  spec is_open = are_open_above(bands)
  prove every low: Factor, scaled: Factor, high: Factor {
    if are_allowed_at(lines, lows_of(bands), low, drift)
        and is_scaling_at(original, bands, prices, scaled)
        and (is_open or are_allowed_at(lines, highs_of(bands), high, drift)) {
      are_allowed(lines, prices, drift)
    }
  } by {
    prove every i, line in lines {
      is_allowed_at(line, prices[i], clamped(scaled, low, high, is_open), drift)
    } by {
      scaled_price_is_allowed(line, bands[i], prices[i], scaled, low, high, is_open, drift)
    }
  }
}

spec fn clamped(factor: Factor, low: Factor, high: Factor, is_open: Bool) -> Factor {
  lifted = if is_at_most(factor, low) { low } else { factor }
  if is_open or is_at_most(lifted, high) { lifted } else { high }
}

proof fn scaled_price_is_allowed(
  line: Adjustable,
  band: Band,
  steps: Steps,
  scaled: Factor,
  low: Factor,
  high: Factor,
  is_open: Bool,
  drift: Drift,
) {
  require band.low <= steps <= band.high and band.step_size == line.step_size
  require tracks_share(line.steps, steps, band, scaled, is_open)
  require is_allowed_at(line, band.low, low, drift)
  require is_open or is_allowed_at(line, band.high, high, drift)
  claim is_allowed_at(line, steps, clamped(scaled, low, high, is_open), drift)

  spec lifted = clamped(scaled, low, high, true)
  prove steps == band.low or is_low_enough(line, steps, scaled, drift)
  prove (steps == band.high and not is_open) or is_high_enough(line, steps, scaled, drift)
  prove is_high_enough(line, steps, low, drift)
    and (is_open or is_low_enough(line, steps, high, drift))
  if is_at_most(scaled, low) {
    shares_grow(line, steps, scaled, low, drift)
  } else {
    shares_grow(line, steps, low, scaled, drift)
  }

  if not is_at_most(lifted, high) { shares_grow(line, steps, high, lifted, drift) }
}

pub proof fn shares_grow(line: Adjustable, steps: Int, less: Factor, more: Factor, drift: Drift) {
  require is_at_most(less, more)
  claim if is_low_enough(line, steps, less, drift) { is_low_enough(line, steps, more, drift) }
  claim if is_high_enough(line, steps, more, drift) { is_high_enough(line, steps, less, drift) }
}
