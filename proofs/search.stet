// Each part of the search is given only prices that keep their proportions.

part of search

spec fn are_in_range(prices: [Steps], lines: [Adjustable]) -> Bool {
  prices.size == lines.size and every i, line in lines { prices[i] * line.step_size <= max_price }
}

proof fn small_changes_are_allowed(
  request: Request,
  lines: [Adjustable],
  scaled: [Steps],
  prices: [Steps],
) {
  require describes(lines, request.lines, request.stage) and are_in_range(prices, lines)
  require is_scaled(request.original(), scaled) and scaled.size == lines.size
  require every i, line in lines {
    is_small_change(scaled[i], prices[i], line.fineness, request.drift)
  }

  claim request.allows(prices)

  small_changes_keep_proportions(request.lines, request.stage, lines, scaled, prices, request.drift)
}

proof fn original_is_allowed(request: Request, lines: [Adjustable], original: [Steps]) {
  require describes(lines, request.lines, request.stage) and original == request.original()
  claim request.allows(original)

  originals_are_scaled(original)
  small_changes_are_allowed(request, lines, original, original)
}

proof fn scaling_is_allowed(
  request: Request,
  lines: [Adjustable],
  original: [Steps],
  bands: [Band],
) {
  require describes(lines, request.lines, request.stage) and original == request.original()
  require bands.size == original.size and is_unbounded(bands)
  claim allows_scaling(request, original, bands)

  prove every prices: List<Steps> {
    if is_scaling(original, bands, prices) { request.allows(prices) }
  } by {
    small_changes_are_allowed(request, lines, prices, prices)
  }
}

spec fn is_narrow(band: Band, scaled: Steps, line: Adjustable, drift: Drift) -> Bool {
  band.step_size == line.step_size
    and band.floor == line.floor
    and is_small_change(scaled, band.low, line.fineness, drift)
    and is_small_change(scaled, band.high, line.fineness, drift)
}

proof fn bands_are_allowed(request: Request, lines: [Adjustable], scaled: [Steps], bands: [Band]) {
  require describes(lines, request.lines, request.stage) and is_scaled(request.original(), scaled)
  require bands.size == scaled.size == lines.size
  require every i in 0..bands.size { is_narrow(bands[i], scaled[i], lines[i], request.drift) }
  claim request.allows_all_in(bands)

  prove every prices: List<Steps> {
    if fits(prices, bands) { request.allows(prices) }
  } by {
    small_changes_are_allowed(request, lines, scaled, prices)
  }
}

// The first call stands for the original prices, in any stage's steps.
proof fn original_was_tried(pricer: Pricer, lines: [Adjustable], original: Trial) {
  require describes(lines, pricer.request.lines, pricer.request.stage)
  require original.prices == pricer.request.original() and pricer.began_with(original.miss)
  claim pricer.has_tried(original)
}

spec fn tried_enough_at(stage: Int, pricer: Pricer) -> Bool {
  lines = pricer.request.lines
  tried_enough(
    adjustable_steps(lines, stage),
    pricer.findings.target,
    grid_in(lines, stage, pricer.request.drift),
    pricer.history,
  )
}

proof fn exact_is_enough(pricer: Pricer) {
  claim if pricer.findings.exact is not none { tried_enough_at(last_stage, pricer) }
}

proof fn same_steps_need_same_effort(stage: Int, other: Int, pricer: Pricer) {
  require have_same_steps(pricer.request.lines, stage, other)
  claim tried_enough_at(stage, pricer) == tried_enough_at(other, pricer)
}

proof fn effort_is_kept(before: Pricer, after: Pricer, original: [Int]) {
  require before.has_tried_enough(original)
  require if before.findings.exact is not none { after.findings.exact is not none }
  require identical(after.request, before.request)
    and after.findings.target == before.findings.target
  require every trial: Trial {
    if before.has_tried(trial) { after.has_tried(trial) }
  }

  require every prices: List<Steps> {
    if before.has_declined(prices) { after.has_declined(prices) }
  }

  claim after.has_tried_enough(original)
}
