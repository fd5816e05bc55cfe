// Once the search has tried enough, it stays so, through later calls and later stages.

part of search

// The first call stands for the original prices, in any stage's steps.
proof fn original_was_tried(pricer: Pricer, lines: [Adjustable], original: Trial) {
  require describes(lines, pricer.request.lines, pricer.request.stage)
  require original.prices == pricer.request.original() and pricer.began_with(original.miss)
  claim pricer.has_tried(original)
}

spec fn tried_enough_at(stage: Int, pricer: Pricer) -> Bool {
  lines = pricer.request.lines
  tried_enough(
    adjustable_steps(lines, stage),
    pricer.findings.target,
    grid_in(lines, stage, pricer.request.drift),
    pricer.history,
  )
}

proof fn exact_is_enough(pricer: Pricer) {
  claim if pricer.findings.exact is not none { tried_enough_at(last_stage, pricer) }
}

proof fn same_steps_need_same_effort(stage: Int, other: Int, pricer: Pricer) {
  require have_same_steps(pricer.request.lines, stage, other)
  claim tried_enough_at(stage, pricer) == tried_enough_at(other, pricer)
}

proof fn effort_is_kept(before: Pricer, after: Pricer, original: [Int]) {
  require before.has_tried_enough(original)
  require if before.findings.exact is not none { after.findings.exact is not none }
  require identical(after.request, before.request)
    and after.findings.target == before.findings.target
  require every trial: Trial {
    if before.has_tried(trial) { after.has_tried(trial) }
  }

  require every prices: List<Steps> {
    if before.has_declined(prices) { after.has_declined(prices) }
  }

  claim after.has_tried_enough(original)
}

// A scaled price that no floor holds up is within a step of its share. So the prices in a narrow
// band around it are allowed at the factor that it was scaled by.
proof fn narrow_bands_are_allowed(
  lines: [Adjustable],
  original: [Steps],
  scaled: [Steps],
  widest: [Band],
  bands: [Band],
  drift: Drift,
) {
  require lines.size == original.size == bands.size
  require are_open_above(widest) and is_scaling(original, widest, scaled)
  require every i, line in lines {
    original[i] == line.steps
      and line.floor <= scaled[i] <= line.most_steps()
      and not (1 < scaled[i] == widest[i].low)
      and bands[i] == band_around(scaled[i], line, drift)
  }

  claim every other: List<Steps> {
    if fits(other, bands) { are_allowed(lines, other, drift) }
  }

  prove every other: List<Steps>, factor: Factor {
    if fits(other, bands) and is_scaling_at(original, widest, scaled, factor) {
      are_allowed_at(lines, other, factor, drift)
    }
  } by {
    prove every i, line in lines { is_allowed_at(line, other[i], factor, drift) } by {
      narrow_band_is_allowed(line, scaled[i], widest[i], other[i], factor, drift)
    }
  }
}

proof fn narrow_band_is_allowed(
  line: Adjustable,
  scaled: Steps,
  widest: Band,
  steps: Steps,
  factor: Factor,
  drift: Drift,
) {
  require line.floor <= scaled <= line.most_steps()
  require tracks_share(line.steps, scaled, widest, factor, is_open: true)
  require not (1 < scaled == widest.low)

  spec band = band_around(scaled, line, drift)

  require band.low <= steps <= band.high

  claim is_allowed_at(line, steps, factor, drift)

  spec d = factor.denominator
  spec share = line.steps * factor.numerator
  spec change = (steps - scaled).abs()
  prove (scaled * d - share).abs() <= d
  prove (change + 1 - 2 * line.fineness) * 10_000 <= (scaled - 1) * drift
  prove (change + 1 - 2 * line.fineness) * d * 10_000 <= (scaled - 1) * d * drift
  prove ((steps * d - share).abs() - 2 * line.fineness * d) * 10_000 <= share * drift
}
