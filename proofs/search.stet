// Each part of the search is given only prices that keep their proportions.

part of search

spec fn are_in_range(prices: [Steps], lines: [Adjustable]) -> Bool {
  prices.size == lines.size and every i, line in lines { prices[i] * line.step_size <= max_price }
}

proof fn small_changes_are_allowed(
  request: Request,
  lines: [Adjustable],
  scaled: [Steps],
  prices: [Steps],
) {
  require describes(lines, request.lines, request.stage) and are_in_range(prices, lines)
  require is_scaled(request.original(), scaled) and scaled.size == lines.size
  require every i, line in lines {
    is_small_change(scaled[i], prices[i], line.fineness, request.drift)
  }

  require every i, line in lines { prices[i] >= line.floor }
  claim request.allows(prices)

  small_changes_keep_proportions(request.lines, request.stage, lines, scaled, prices, request.drift)
}

proof fn original_is_allowed(request: Request, lines: [Adjustable], original: [Steps]) {
  require describes(lines, request.lines, request.stage) and original == request.original()
  claim request.allows(original)

  originals_are_scaled(original)
  small_changes_are_allowed(request, lines, original, original)
}

proof fn rule_in_steps(request: Request, lines: [Adjustable]) {
  require describes(lines, request.lines, request.stage)
  claim every prices: List<Steps> {
    if prices.size == lines.size {
      request.allows(prices) == are_allowed(lines, prices, request.drift)
    }
  } by {
    same_rule_in_steps(request.lines, request.stage, lines, prices, request.drift)
  }
}

// Prices that are scaled between two allowed invoices are allowed too, by the middle one of the
// three factors.
proof fn scaling_is_allowed(
  request: Request,
  lines: [Adjustable],
  original: [Steps],
  bands: [Band],
) {
  spec drift = request.drift

  require describes(lines, request.lines, request.stage) and original == request.original()
  require bands.size == lines.size
    and every i, line in lines { bands[i].step_size == line.step_size }
  require are_allowed(lines, lows_of(bands), drift)
  require are_open_above(bands) or are_allowed(lines, highs_of(bands), drift)

  claim allows_scaling(request, original, bands)

  prove every prices: List<Steps> {
    if is_scaling(original, bands, prices) { request.allows(prices) }
  } by {
    same_rule_in_steps(request.lines, request.stage, lines, prices, drift)
    scaled_prices_are_allowed(lines, original, bands, prices, drift)
  }
}

proof fn scaled_prices_are_allowed(
  lines: [Adjustable],
  original: [Steps],
  bands: [Band],
  prices: [Steps],
  drift: Drift,
) {
  require bands.size == original.size == lines.size and is_scaling(original, bands, prices)
  require every i, line in lines {
    bands[i].step_size == line.step_size and original[i] == line.steps
  }

  require are_allowed(lines, lows_of(bands), drift)
  require are_open_above(bands) or are_allowed(lines, highs_of(bands), drift)
  claim are_allowed(lines, prices, drift)

  spec is_open = are_open_above(bands)
  prove every low: Factor, scaled: Factor, high: Factor {
    if are_allowed_at(lines, lows_of(bands), low, drift)
        and is_scaling_by(original, bands, prices, scaled)
        and (is_open or are_allowed_at(lines, highs_of(bands), high, drift)) {
      are_allowed(lines, prices, drift)
    }
  } by {
    prove every i, line in lines {
      is_allowed_at(line, prices[i], clamped(scaled, low, high, is_open), drift)
    } by {
      scaled_price_is_allowed(line, bands[i], prices[i], scaled, low, high, is_open, drift)
    }
  }
}

spec fn clamped(factor: Factor, low: Factor, high: Factor, is_open: Bool) -> Factor {
  lifted = if is_at_most(factor, low) { low } else { factor }
  if is_open or is_at_most(lifted, high) { lifted } else { high }
}

proof fn scaled_price_is_allowed(
  line: Adjustable,
  band: Band,
  steps: Steps,
  scaled: Factor,
  low: Factor,
  high: Factor,
  is_open: Bool,
  drift: Drift,
) {
  require band.low <= steps <= band.high and band.step_size == line.step_size
  require tracks_share(line.steps, steps, band, scaled, is_open)
  require is_allowed_at(line, band.low, low, drift)
  require is_open or is_allowed_at(line, band.high, high, drift)
  claim is_allowed_at(line, steps, clamped(scaled, low, high, is_open), drift)

  spec lifted = clamped(scaled, low, high, true)
  prove steps == band.low or is_low_enough(line, steps, scaled, drift)
  prove (steps == band.high and not is_open) or is_high_enough(line, steps, scaled, drift)
  prove is_high_enough(line, steps, low, drift)
    and (is_open or is_low_enough(line, steps, high, drift))
  if is_at_most(scaled, low) {
    shares_grow(line, steps, scaled, low, drift)
  } else {
    shares_grow(line, steps, low, scaled, drift)
  }

  if not is_at_most(lifted, high) { shares_grow(line, steps, high, lifted, drift) }
}

spec fn is_narrow(band: Band, scaled: Steps, line: Adjustable, drift: Drift) -> Bool {
  band.step_size == line.step_size
    and band.low >= line.floor
    and is_small_change(scaled, band.low, line.fineness, drift)
    and is_small_change(scaled, band.high, line.fineness, drift)
}

proof fn bands_are_allowed(request: Request, lines: [Adjustable], scaled: [Steps], bands: [Band]) {
  require describes(lines, request.lines, request.stage) and is_scaled(request.original(), scaled)
  require bands.size == scaled.size == lines.size
  require every i in 0..bands.size { is_narrow(bands[i], scaled[i], lines[i], request.drift) }
  claim request.allows_all_in(bands)

  prove every prices: List<Steps> {
    if fits(prices, bands) { request.allows(prices) }
  } by {
    small_changes_are_allowed(request, lines, scaled, prices)
  }
}

proof fn free_prices_are_scaled(original: [Steps], widest: [Band], prices: [Steps]) {
  require are_open_above(widest) and is_scaling(original, widest, prices)
  require every i, steps in prices { not (1 < steps == widest[i].low) }
  claim is_scaled(original, prices)
}

// The first call stands for the original prices, in any stage's steps.
proof fn original_was_tried(pricer: Pricer, lines: [Adjustable], original: Trial) {
  require describes(lines, pricer.request.lines, pricer.request.stage)
  require original.prices == pricer.request.original() and pricer.began_with(original.miss)
  claim pricer.has_tried(original)
}

spec fn tried_enough_at(stage: Int, pricer: Pricer) -> Bool {
  lines = pricer.request.lines
  tried_enough(
    adjustable_steps(lines, stage),
    pricer.findings.target,
    grid_in(lines, stage, pricer.request.drift),
    pricer.history,
  )
}

proof fn exact_is_enough(pricer: Pricer) {
  claim if pricer.findings.exact is not none { tried_enough_at(last_stage, pricer) }
}

proof fn same_steps_need_same_effort(stage: Int, other: Int, pricer: Pricer) {
  require have_same_steps(pricer.request.lines, stage, other)
  claim tried_enough_at(stage, pricer) == tried_enough_at(other, pricer)
}

proof fn effort_is_kept(before: Pricer, after: Pricer, original: [Int]) {
  require before.has_tried_enough(original)
  require if before.findings.exact is not none { after.findings.exact is not none }
  require identical(after.request, before.request)
    and after.findings.target == before.findings.target
  require every trial: Trial {
    if before.has_tried(trial) { after.has_tried(trial) }
  }

  require every prices: List<Steps> {
    if before.has_declined(prices) { after.has_declined(prices) }
  }

  claim after.has_tried_enough(original)
}
