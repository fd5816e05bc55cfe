// Once the search has tried enough, it stays so, through later calls and later stages.

part of search

// The first call stands for the original prices, in any stage's steps.
proof fn original_was_tried(pricer: Pricer, lines: [Adjustable], original: Trial) {
  require describes(lines, pricer.request.lines, pricer.request.stage)
  require original.prices == pricer.request.original() and pricer.began_with(original.miss)
  claim pricer.has_tried(original)
}

spec fn tried_enough_at(stage: Int, pricer: Pricer) -> Bool {
  lines = pricer.request.lines
  tried_enough(
    adjustable_steps(lines, stage),
    pricer.findings.target,
    grid_in(lines, stage, pricer.request.drift),
    pricer.history,
  )
}

proof fn exact_is_enough(pricer: Pricer) {
  claim if pricer.findings.exact is not none { tried_enough_at(last_stage, pricer) }
}

proof fn same_steps_need_same_effort(stage: Int, other: Int, pricer: Pricer) {
  require have_same_steps(pricer.request.lines, stage, other)
  claim tried_enough_at(stage, pricer) == tried_enough_at(other, pricer)
}

proof fn effort_is_kept(before: Pricer, after: Pricer, original: [Int]) {
  require before.has_tried_enough(original)
  require if before.findings.exact is not none { after.findings.exact is not none }
  require identical(after.request, before.request)
    and after.findings.target == before.findings.target
  require every trial: Trial {
    if before.has_tried(trial) { after.has_tried(trial) }
  }

  require every prices: List<Steps> {
    if before.has_declined(prices) { after.has_declined(prices) }
  }

  claim after.has_tried_enough(original)
}
