// A stretch that can't be narrowed any further counts as a crossing.

part of narrowing

proof fn neighbors_cross(path: Path, a: Point, b: Point, pricer: Pricer) {
  require are_open_above(path.bands) and a.is_known(path, pricer) and b.is_known(path, pricer)
  require a.trial.miss.sign() != b.trial.miss.sign()
  require (a.position - b.position).abs() == 1
    or (a.is_blocked(b.position, path, pricer) and b.is_blocked(a.position, path, pricer))
  claim pricer.has_found_crossing()

  // Either point may come first on the path.
  if (a.position - b.position).abs() != 1 {
    blocked_borders_decline(path, a, b.position, pricer)
    blocked_borders_decline(path, b, a.position, pricer)
  } else if a.position < b.position {
    steps_are_small(path, a.position, a.trial.prices, b.trial.prices)
  } else {
    steps_are_small(path, b.position, b.trial.prices, a.trial.prices)
  }
}

pub proof fn blocked_borders_decline(path: Path, point: Point, goal: Position, pricer: Pricer) {
  require are_open_above(path.bands) and point.is_known(path, pricer)
  require point.is_blocked(goal, path, pricer)

  spec is_above = goal > point.position
  claim borders_decline(point.trial.prices, pricer.request.grid(), pricer.history, is_above)

  spec next = if is_above { point.position + 1 } else { point.position - 1 }
  prove every declined: List<Steps> {
    if path.is_at(next, declined) and pricer.has_declined(declined) {
      borders_decline(point.trial.prices, pricer.request.grid(), pricer.history, is_above)
    }
  } by {
    // Either draft may come first on the path.
    if is_above {
      steps_are_small(path, point.position, point.trial.prices, declined)
    } else {
      steps_are_small(path, next, declined, point.trial.prices)
    }
  }
}
