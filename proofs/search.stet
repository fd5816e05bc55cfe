// What a stage's attempts rely on, and why a search that has tried enough stays so.

part of search

// It's the space of the pricer's stage, and scaling in it only gives prices that are allowed.
spec fn Space.suits(self, pricer: Pricer) -> Bool {
  describes(@lines, pricer.request.lines, pricer.request.stage)
    and @original.prices == pricer.request.original()
    and @original.prices == steps_of(@lines)
    and fits(@original.prices, @widest)
    and are_open_above(@widest)
    and allows_scaling(pricer.request, @original.prices, @widest)
    and pricer.has_tried(@original)
}

// The engine has priced this trial, whose prices are the original ones, scaled.
spec fn Space.has_scaled(self, trial: Trial, pricer: Pricer) -> Bool {
  is_scaling(@original.prices, @widest, trial.prices) and pricer.has_tried(trial)
}

// The first call stands for the original prices, in any stage's steps.
proof fn original_was_tried(pricer: Pricer, lines: [Adjustable], original: Trial) {
  require describes(lines, pricer.request.lines, pricer.request.stage)
  require original.prices == pricer.request.original() and pricer.began_with(original.miss)
  claim pricer.has_tried(original)
}

spec fn tried_enough_at(stage: Int, pricer: Pricer) -> Bool {
  lines = pricer.request.lines
  tried_enough(
    adjustable_steps(lines, stage),
    pricer.findings.target,
    grid_in(lines, stage, pricer.request.drift),
    pricer.history,
  )
}

proof fn exact_is_enough(pricer: Pricer) {
  claim if pricer.findings.exact is not none { tried_enough_at(last_stage, pricer) }
}

proof fn same_steps_need_same_effort(stage: Int, other: Int, pricer: Pricer) {
  require have_same_steps(pricer.request.lines, stage, other)
  claim tried_enough_at(stage, pricer) == tried_enough_at(other, pricer)
}

proof fn effort_is_kept(before: Pricer, after: Pricer, original: [Int]) {
  require before.has_tried_enough(original)
  require if before.findings.exact is not none { after.findings.exact is not none }
  require identical(after.request, before.request)
    and after.findings.target == before.findings.target
  require every trial: Trial {
    if before.has_tried(trial) { after.has_tried(trial) }
  }

  require every prices: List<Steps> {
    if before.has_declined(prices) { after.has_declined(prices) }
  }

  claim after.has_tried_enough(original)
}
