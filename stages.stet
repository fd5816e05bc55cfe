// Which stages an invoice is searched in, and which of them a draft is from.

import ./invoice { LineItem }
import ./places { Stage, first_stage, last_place_value, last_stage, place_value, places_used }

// After the first, a stage is only searched if it gives an adjustable line another place.
pub fn stages_for(lines: [LineItem]) -> List<Stage> {
  var stages: List<Stage> = [first_stage]
  for stage in first_stage + 1..=last_stage {
    if lines.any(line => line.gains_a_place(stage)) { stages.push(stage) }
  }

  stages
}

// A draft is from the first stage that could have made it, even if a later one happened on it.
pub fn stage_of(original: [LineItem], draft: [LineItem]) -> Stage {
  proved require draft.size == original.size
  claim every stage: Stage { fits_stage(original, draft, stage) == (result <= stage) }

  var latest: Stage = first_stage
  for i, line in draft {
    places = places_used(line.price.units)
    if places > places_used(original[i].price.units) { latest = max(latest, places) }
  }

  latest
}

// No price has more places than the stage works at, unless its line starts with as many.
pub spec fn fits_stage(original: [LineItem], draft: [LineItem], stage: Stage) -> Bool {
  opaque
  draft.size == original.size and every i, line in draft {
    last_place_value(line.price.units)
      >= min(place_value(stage), last_place_value(original[i].price.units))
  }
}
