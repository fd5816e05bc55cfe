// What is known of the prices on a path.

part of scaling

pub spec fn sizes_of(bands: [Band]) -> [Int] { bands.map(band => band.step_size) }

// They hold every price that the request allows.
pub spec fn are_widest(bands: [Band], pricer: Pricer) -> Bool {
  are_open_above(bands)
    and sizes_of(bands) == pricer.request.grid().sizes
    and are_lowest(lows_of(bands), pricer.request.grid())
    and (have_a_floor(bands) or every band in bands { band.low == 1 })
}

spec fn is_highest(price: Int, base: [Steps], bands: [Band]) -> Bool {
  opaque
  base.size == bands.size
    and (every i, steps in base { steps * bands[i].step_size <= price })
    and any i, steps in base { steps * bands[i].step_size == price }
}

spec fn Path.may_give(self, prices: [Steps]) -> Bool { is_scaling(@base, @bands, prices) }

spec fn Path.reaches(self, position: Int) -> Bool {
  @base.size <= position <= @most_steps() * @base.size
}

// The lines are at one of two factors, so each is near its share by the factor halfway between.
proof fn path_is_scaled(path: Path, step: Steps, moved_on: Int, prices: [Steps]) {
  require prices.size == path.base.size
  require step < path.most_steps() or (step == path.most_steps() and moved_on == 0)
  require every i, steps in path.base {
    prices[i]
      == scale_price(steps, if i < moved_on { step + 1 } else { step }, path.lead, path.bands[i])
  }

  claim has_one_factor(path.base, path.bands, prices)

  // Past the end of the path, a share could be out of range.
  spec lower = if moved_on == 0 { step - 1 } else { Int(step) }
  spec halfway = Factor { numerator: 2 * lower + 1, denominator: 2 * path.lead }
  spec is_open = are_open_above(path.bands)
  prove every i, steps in path.base {
    tracks_share(steps, prices[i], path.bands[i], halfway, is_open)
  } by {
    price_tracks_share(path, i, lower, if i < moved_on { step + 1 } else { step })
  }
}

proof fn price_tracks_share(path: Path, line: Size, lower: Int, to: Steps) {
  require line < path.base.size and 0 <= lower < path.most_steps() and lower <= to <= lower + 1

  spec steps = path.base[line]
  spec band = path.bands[line]
  spec halfway = Factor { numerator: 2 * lower + 1, denominator: 2 * path.lead }
  claim tracks_share(
    steps,
    scale_price(steps, to, path.lead, band),
    band,
    halfway,
    are_open_above(path.bands),
  )

  if are_open_above(path.bands) { share_is_in_range(path, lower, steps, band) }
}

proof fn share_is_in_range(path: Path, to: Int, steps: Steps, band: Band) {
  require 0 <= to < path.most_steps()
  require steps * band.step_size <= path.highest and band.high * band.step_size == max_price
  claim steps * to < band.high * path.lead

  prove to * path.highest < path.lead * max_price
  prove to * (steps * band.step_size) <= to * path.highest
}

proof fn highest_ends_at_limit(path: Path, steps: Steps, band: Band) {
  require steps * band.step_size == path.highest and band.high * band.step_size == max_price
  claim scale_price(steps, path.most_steps(), path.lead, band) == band.high

  prove band.high * path.lead <= steps * path.most_steps()
}

spec fn Path.is_at(self, position: Position, prices: [Steps]) -> Bool {
  opaque
  prices.size == @base.size and every i, steps in @base {
    prices[i] == scale_price(steps, @turn(position, i), @lead, @bands[i])
  }
}

// What the lead's price would be, at the factor that this line has reached.
spec fn Path.turn(self, position: Position, line: Int) -> Int {
  position / @base.size + if line < position % @base.size { 1 } else { 0 }
}

// The engine has priced the path at this point.
spec fn Point.is_known(self, path: Path, pricer: Pricer) -> Bool {
  path.reaches(@position)
    and path.may_give(@trial.prices)
    and path.is_at(@position, @trial.prices)
    and pricer.has_tried(@trial)
}

spec fn Path.is_declined_at(self, position: Int, pricer: Pricer) -> Bool {
  @reaches(position)
    and any prices: List<Steps> { @is_at(position, prices) and pricer.has_declined(prices) }
}

// The engine has declined the path one step from this point, on the way to `goal`.
spec fn Point.is_blocked(self, goal: Position, path: Path, pricer: Pricer) -> Bool {
  goal != @position
    and path.is_declined_at(if goal > @position { @position + 1 } else { @position - 1 }, pricer)
}

spec fn is_on_the_way(from: Int, position: Int, to: Int) -> Bool {
  from <= position <= to or to <= position <= from
}

// Toward `end`, the total stayed on this side of the target as far as it's worth going.
spec fn Path.stayed_short(self, end: Position, side: Int, pricer: Pricer) -> Bool {
  (if end == @base.size {
    tried_lowest(side, pricer.findings.target, pricer.request.grid(), pricer.history)
  })
    and (if end == @most_steps() * @base.size {
      tried_high(@base, side, pricer.findings.target, pricer.request.grid(), pricer.history)
    })
}

proof fn origin_is_base(path: Path) {
  require fits(path.base, path.bands)
  claim path.is_at(path.origin(), path.base)
}

proof fn bottom_is_lowest(path: Path, prices: [Steps]) {
  require prices == lows_of(path.bands)
  claim path.is_at(path.base.size, prices) and path.may_give(prices)

  path_is_scaled(path, 1, 0, prices)
}

proof fn nothing_to_scale(start: Trial, pricer: Pricer) {
  require start.prices.is_empty() and pricer.has_tried(start)
  claim pricer.has_tried_enough(start.prices)

  prove tried_lowest(
    start.miss.sign(),
    pricer.findings.target,
    pricer.request.grid(),
    pricer.history,
  )
}

proof fn neighbors_cross(path: Path, a: Point, b: Point, pricer: Pricer) {
  require are_open_above(path.bands) and a.is_known(path, pricer) and b.is_known(path, pricer)
  require a.trial.miss.sign() != b.trial.miss.sign()
  require (a.position - b.position).abs() == 1
    or (a.is_blocked(b.position, path, pricer) and b.is_blocked(a.position, path, pricer))
  claim pricer.has_found_crossing()

  // Either point may come first on the path.
  if (a.position - b.position).abs() != 1 {
    blocked_borders_decline(path, a, b.position, pricer)
    blocked_borders_decline(path, b, a.position, pricer)
  } else if a.position < b.position {
    steps_are_small(path, a.position, a.trial.prices, b.trial.prices)
  } else {
    steps_are_small(path, b.position, b.trial.prices, a.trial.prices)
  }
}

proof fn blocked_borders_decline(path: Path, point: Point, goal: Position, pricer: Pricer) {
  require are_open_above(path.bands) and point.is_known(path, pricer)
  require point.is_blocked(goal, path, pricer)

  spec is_above = goal > point.position
  claim borders_decline(point.trial.prices, pricer.request.grid(), pricer.history, is_above)

  spec next = if is_above { point.position + 1 } else { point.position - 1 }
  prove every declined: List<Steps> {
    if path.is_at(next, declined) and pricer.has_declined(declined) {
      borders_decline(point.trial.prices, pricer.request.grid(), pricer.history, is_above)
    }
  } by {
    // Either draft may come first on the path.
    if is_above {
      steps_are_small(path, point.position, point.trial.prices, declined)
    } else {
      steps_are_small(path, next, declined, point.trial.prices)
    }
  }
}

// A far end that was declined counts as tried, once the search has closed in on the way to it.
proof fn limit_is_as_far(path: Path, point: Point, declined: Position, pricer: Pricer) {
  require are_widest(path.bands, pricer) and point.is_known(path, pricer)
  require point.is_blocked(declined, path, pricer) and path.is_declined_at(declined, pricer)

  spec side = point.trial.miss.sign()
  spec is_high = declined == path.most_steps() * path.base.size or declined >= 2 * path.origin()
  claim if declined == path.base.size {
    tried_lowest(side, pricer.findings.target, pricer.request.grid(), pricer.history)
  }

  claim if is_high and declined > point.position {
    tried_high(path.base, side, pricer.findings.target, pricer.request.grid(), pricer.history)
  }

  blocked_borders_decline(path, point, declined, pricer)
  declined_ends_are_far(path, declined, pricer)
}

proof fn declined_ends_are_far(path: Path, position: Position, pricer: Pricer) {
  require are_widest(path.bands, pricer) and path.is_declined_at(position, pricer)

  spec is_high = position == path.most_steps() * path.base.size or position >= 2 * path.origin()
  spec ends_count = (if position == path.base.size {
    declined_lowest(pricer.request.grid(), pricer.history)
  })
    and (if is_high {
      declined_high(path.base, pricer.request.grid(), pricer.history)
    })

  claim ends_count

  prove every prices: List<Steps> {
    if path.is_at(position, prices) and pricer.has_declined(prices) { ends_count }
  } by {
    ends_are_far(path, position, prices, pricer.request.grid())
  }
}

proof fn steps_are_small(path: Path, position: Position, here: [Steps], next: [Steps]) {
  require are_open_above(path.bands) and path.reaches(position) and path.reaches(position + 1)
  require path.is_at(position, here) and path.is_at(position + 1, next)
  claim are_neighbors(here, next) and are_neighbors(next, here) and are_no_higher(here, next)

  // Only this line moves on to the next factor.
  spec line = position % path.base.size
  turn_is_a_step(path.base[line], path.turn(position, line), path.lead, path.bands[line])
}

proof fn turn_is_a_step(steps: Steps, to: Steps, from: Steps, band: Band) {
  require steps <= from and to < max_price
  claim 0 <= scale_price(steps, to + 1, from, band) - scale_price(steps, to, from, band) <= 1
}

proof fn doubling_doubles(steps: Steps, to: Steps, from: Steps, band: Band) {
  require to >= 2 * from
  claim scale_price(steps, to, from, band) >= min(2 * steps, band.high)
}

proof fn ends_are_far(path: Path, position: Position, prices: [Steps], grid: Grid) {
  require are_open_above(path.bands) and path.reaches(position) and path.is_at(position, prices)
  require sizes_of(path.bands) == grid.sizes and are_lowest(lows_of(path.bands), grid)
  claim if position == path.base.size { are_lowest(prices, grid) }
  claim if position == path.most_steps() * path.base.size { are_high(path.base, prices, grid) }

  claim if position >= 2 * path.origin() { are_high(path.base, prices, grid) }

  prove if position == path.base.size { prices == lows_of(path.bands) }

  if position >= 2 * path.origin() {
    prove every i, steps in path.base {
      prices[i] == path.bands[i].high or prices[i] >= 2 * steps
    } by {
      doubling_doubles(steps, path.turn(position, i), path.lead, path.bands[i])
    }
  }

  if position == path.most_steps() * path.base.size {
    prove every i, steps in path.base {
      if steps * path.bands[i].step_size == path.highest { prices[i] == path.bands[i].high }
    } by {
      highest_ends_at_limit(path, steps, path.bands[i])
    }
  }
}

// The miss and the gain add up to a 64-bit number, so their product is at most 2^126.
proof fn parts_of_stride_fit(miss: Int, gain: Int, stride: Int) {
  require 0 <= miss < 8 * gain and miss + gain < 1 << 64 and stride >= 0
  claim 0 <= miss * (stride % gain) <= 1 << 126
  claim 0 <= miss * (stride % gain) / gain <= miss
  claim 0 <= miss * (stride / gain) <= 8 * stride

  prove (miss - gain) * (miss - gain) >= 0
}
