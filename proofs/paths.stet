// What is known of the prices on a path.

part of paths

pub spec fn sizes_of(bands: [Band]) -> [Int] { bands.map(band => band.step_size) }

spec fn is_highest(price: Int, base: [Steps], bands: [Band]) -> Bool {
  opaque
  base.size == bands.size
    and (every i, steps in base { steps * bands[i].step_size <= price })
    and any i, steps in base { steps * bands[i].step_size == price }
}

pub spec fn Path.may_give(self, prices: [Steps]) -> Bool { is_scaling(@base, @bands, prices) }

pub spec fn Path.reaches(self, position: Int) -> Bool {
  @base.size <= position <= @most_steps() * @base.size
}

// The lines are at one of two factors, so each is near its share by the factor halfway between.
proof fn path_is_scaled(path: Path, step: Steps, moved_on: Int, prices: [Steps]) {
  require prices.size == path.base.size
  require step < path.most_steps() or (step == path.most_steps() and moved_on == 0)
  require every i, steps in path.base {
    prices[i]
      == scale_price(steps, if i < moved_on { step + 1 } else { step }, path.lead, path.bands[i])
  }

  claim has_one_factor(path.base, path.bands, prices)

  // Past the end of the path, a share could be out of range.
  spec lower = if moved_on == 0 { step - 1 } else { Int(step) }
  spec halfway = Factor { numerator: 2 * lower + 1, denominator: 2 * path.lead }
  spec is_open = are_open_above(path.bands)
  prove every i, steps in path.base {
    tracks_share(steps, prices[i], path.bands[i], halfway, is_open)
  } by {
    price_tracks_share(path, i, lower, if i < moved_on { step + 1 } else { step })
  }
}

proof fn price_tracks_share(path: Path, line: Size, lower: Int, to: Steps) {
  require line < path.base.size and 0 <= lower < path.most_steps() and lower <= to <= lower + 1

  spec steps = path.base[line]
  spec band = path.bands[line]
  spec halfway = Factor { numerator: 2 * lower + 1, denominator: 2 * path.lead }
  claim tracks_share(
    steps,
    scale_price(steps, to, path.lead, band),
    band,
    halfway,
    are_open_above(path.bands),
  )

  if are_open_above(path.bands) { share_is_in_range(path, lower, steps, band) }
}

proof fn share_is_in_range(path: Path, to: Int, steps: Steps, band: Band) {
  require 0 <= to < path.most_steps()
  require steps * band.step_size <= path.highest and band.high * band.step_size == max_price
  claim steps * to < band.high * path.lead

  prove to * path.highest < path.lead * max_price
  prove to * (steps * band.step_size) <= to * path.highest
}

proof fn highest_ends_at_limit(path: Path, steps: Steps, band: Band) {
  require steps * band.step_size == path.highest and band.high * band.step_size == max_price
  claim scale_price(steps, path.most_steps(), path.lead, band) == band.high

  prove band.high * path.lead <= steps * path.most_steps()
}

pub spec fn Path.is_at(self, position: Position, prices: [Steps]) -> Bool {
  opaque
  prices.size == @base.size and every i, steps in @base {
    prices[i] == scale_price(steps, @turn(position, i), @lead, @bands[i])
  }
}

// What the lead's price would be, at the factor that this line has reached.
spec fn Path.turn(self, position: Position, line: Int) -> Int {
  position / @base.size + if line < position % @base.size { 1 } else { 0 }
}

// The engine has priced the path at this point.
pub spec fn Point.is_known(self, path: Path, pricer: Pricer) -> Bool {
  path.reaches(@position)
    and path.may_give(@trial.prices)
    and path.is_at(@position, @trial.prices)
    and pricer.has_tried(@trial)
}

pub spec fn Path.is_declined_at(self, position: Int, pricer: Pricer) -> Bool {
  @reaches(position)
    and any prices: List<Steps> { @is_at(position, prices) and pricer.has_declined(prices) }
}

// The engine has declined the path one step from this point, on the way to `goal`.
pub spec fn Point.is_blocked(self, goal: Position, path: Path, pricer: Pricer) -> Bool {
  goal != @position
    and path.is_declined_at(if goal > @position { @position + 1 } else { @position - 1 }, pricer)
}

pub spec fn is_on_the_way(from: Int, position: Int, to: Int) -> Bool {
  from <= position <= to or to <= position <= from
}

pub proof fn origin_is_base(path: Path) {
  require fits(path.base, path.bands)
  claim path.is_at(path.origin(), path.base)
}

pub proof fn bottom_is_lowest(path: Path, prices: [Steps]) {
  require prices == lows_of(path.bands)
  claim path.is_at(path.base.size, prices) and path.may_give(prices)

  path_is_scaled(path, 1, 0, prices)
}

pub proof fn steps_are_small(path: Path, position: Position, here: [Steps], next: [Steps]) {
  require are_open_above(path.bands) and path.reaches(position) and path.reaches(position + 1)
  require path.is_at(position, here) and path.is_at(position + 1, next)
  claim are_neighbors(here, next) and are_neighbors(next, here) and are_no_higher(here, next)

  // Only this line moves on to the next factor.
  spec line = position % path.base.size
  turn_is_a_step(path.base[line], path.turn(position, line), path.lead, path.bands[line])
}

proof fn turn_is_a_step(steps: Steps, to: Steps, from: Steps, band: Band) {
  require steps <= from and to < max_price
  claim 0 <= scale_price(steps, to + 1, from, band) - scale_price(steps, to, from, band) <= 1
}

proof fn doubling_doubles(steps: Steps, to: Steps, from: Steps, band: Band) {
  require to >= 2 * from
  claim scale_price(steps, to, from, band) >= min(2 * steps, band.high)
}

pub proof fn ends_are_far(path: Path, position: Position, prices: [Steps], grid: Grid) {
  require are_open_above(path.bands) and path.reaches(position) and path.is_at(position, prices)
  require sizes_of(path.bands) == grid.sizes and are_lowest(lows_of(path.bands), grid)
  claim if position == path.base.size { are_lowest(prices, grid) }
  claim if position == path.most_steps() * path.base.size { are_high(path.base, prices, grid) }

  claim if position >= 2 * path.origin() { are_high(path.base, prices, grid) }

  prove if position == path.base.size { prices == lows_of(path.bands) }

  if position >= 2 * path.origin() {
    prove every i, steps in path.base {
      prices[i] == path.bands[i].high or prices[i] >= 2 * steps
    } by {
      doubling_doubles(steps, path.turn(position, i), path.lead, path.bands[i])
    }
  }

  if position == path.most_steps() * path.base.size {
    prove every i, steps in path.base {
      if steps * path.bands[i].step_size == path.highest { prices[i] == path.bands[i].high }
    } by {
      highest_ends_at_limit(path, steps, path.bands[i])
    }
  }
}
