// Which stages an invoice is searched in, and which of them a draft is from.

import ./invoice { LineItem, changeable, fits_stage }
import ./places { Stage, first_stage, last_stage, places_used }

// After the first, a stage is only searched if it gives an adjustable line another place.
pub fn stages_for(lines: [LineItem]) -> List<Stage> {
  claim result.size > 0 and have_same_steps(lines, result[result.size - 1], last_stage)

  var stages: List<Stage> = [first_stage]
  for earlier in first_stage..last_stage {
    invariant stages.size > 0 and have_same_steps(lines, stages[stages.size - 1], earlier)

    stage: Stage = earlier + 1
    if lines.any(line => line.gains_a_place(stage)) { stages.push(stage) }
  }

  stages
}

pub spec fn have_same_steps(lines: [LineItem], stage: Int, other: Int) -> Bool {
  every line in changeable(lines) { line.step_in(stage) == line.step_in(other) }
}

// A draft is from the first stage that could have made it, even if a later one happened on it.
pub fn stage_of(original: [LineItem], draft: [LineItem]) -> Stage {
  proved require draft.size == original.size
  claim result == earliest_stage(original, draft)

  var latest: Stage = first_stage
  for i, line in draft {
    invariant every done in 0..i { fits_stage(original[done], draft[done], latest) }
    invariant latest == first_stage
      or any done in 0..i { not fits_stage(original[done], draft[done], latest - 1) }

    places = places_used(line.price.units)
    if places > places_used(original[i].price.units) { latest = max(latest, places) }
  }

  latest
}

// The same, for claims.
pub spec fn earliest_stage(original: [LineItem], draft: [LineItem]) -> Int {
  opaque
  if could_make(2, original, draft) { return 2 }
  if could_make(3, original, draft) { return 3 }
  if could_make(4, original, draft) { return 4 }
  if could_make(5, original, draft) { 5 } else { 6 }
}

spec fn could_make(stage: Int, original: [LineItem], draft: [LineItem]) -> Bool {
  draft.size == original.size and every i, line in draft { fits_stage(original[i], line, stage) }
}
