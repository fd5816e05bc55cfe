// Why the prices in each kind of band are allowed.

part of bands

spec fn Rate.factor(self) -> Factor {
  Factor { numerator: 10_000 * @numerator, denominator: @denominator }
}

spec fn is_band_at(band: Band, line: Adjustable, rate: Rate, drift: Drift) -> Bool {
  band.floor == line.floor and band.step_size == line.step_size and every steps: Int {
    is_allowed_at(line, steps, rate.factor(), drift) == (band.low <= steps <= band.high)
  }
}

// At any lower rate, this price would be too high.
spec fn Rate.is_least_for(self, line: Adjustable, steps: Int, drift: Drift) -> Bool {
  @numerator == steps - 2 * line.fineness and @denominator == line.steps * (10_000 + drift)
}

spec fn Rate.is_greatest_for(self, line: Adjustable, steps: Int, drift: Drift) -> Bool {
  @numerator == steps + 2 * line.fineness and @denominator == line.steps * (10_000 - drift)
}

// The least rate for `prices` is no more than any factor at which they're low enough.
proof fn least_rate_suits(
  lines: [Adjustable],
  prices: [Steps],
  rate: Rate,
  other: [Int],
  factor: Factor,
  drift: Drift,
) {
  require prices.size == lines.size and are_allowed_at(lines, other, factor, drift)
  require every i, line in lines { is_low_enough(line, prices[i], factor, drift) }
  require rate == tiny_rate or any i, line in lines { rate.is_least_for(line, prices[i], drift) }
  claim every i, line in lines { is_high_enough(line, other[i], rate.factor(), drift) }
}

proof fn greatest_rate_suits(
  lines: [Adjustable],
  prices: [Steps],
  rate: Rate,
  lower: [Steps],
  drift: Drift,
) {
  require prices.size == lower.size == lines.size
    and are_no_higher(lower, prices)
    and are_allowed(lines, lower, drift)
  require rate == huge_rate or any i, line in lines { rate.is_greatest_for(line, prices[i], drift) }

  spec suits = every i, line in lines { is_low_enough(line, lower[i], rate.factor(), drift) }
  claim suits

  if rate != huge_rate {
    prove every factor: Factor {
      if are_allowed_at(lines, lower, factor, drift) { suits }
    } by {
      prove is_at_most(factor, rate.factor())
      prove every i, line in lines { is_low_enough(line, lower[i], rate.factor(), drift) } by {
        shares_grow(line, lower[i], factor, rate.factor(), drift)
      }
    }
  }
}

// At the least rate for the floors, each line has a price that's under its original, if its own
// floor is.
proof fn floors_leave_room(lines: [Adjustable], floors: [Steps], rate: Rate, drift: Drift) {
  require floors.size == lines.size and every i, line in lines {
    floors[i] == line.floor <= line.steps <= line.most_steps()
      and is_low_enough(line, floors[i], rate.factor(), drift)
  }

  require rate == tiny_rate or any i, line in lines { rate.is_least_for(line, floors[i], drift) }

  spec step_less = lines.map(line => max(line.steps - 1, line.floor))
  spec inside =
    range_list(0, lines.size).map(i => min(step_less[i], highest_at(lines[i], rate, drift)))
  claim are_allowed_at(lines, inside, rate.factor(), drift)
  claim if lines.all(line => line.floor == 1) {
    every line in lines { is_allowed_at(line, 1, rate.factor(), drift) }
  }

  spec one = Factor { numerator: 1, denominator: 1 }
  least_rate_suits(lines, floors, rate, step_less, one, drift)
}

// A scaled price that no floor holds up is within a step of its share. So the prices in a narrow
// band around it are allowed at the factor that it was scaled by.
proof fn narrow_bands_are_allowed(
  lines: [Adjustable],
  scaled: [Steps],
  widest: [Band],
  bands: [Band],
  drift: Drift,
) {
  require lines.size == bands.size
  require are_open_above(widest) and is_scaling(steps_of(lines), widest, scaled)
  require every i, line in lines {
    line.floor <= scaled[i] <= line.most_steps()
      and not is_held_up(scaled[i], widest[i])
      and bands[i] == narrow_band(scaled[i], line, drift)
  }

  claim every other: List<Steps> {
    if fits(other, bands) { are_allowed(lines, other, drift) }
  }

  prove every other: List<Steps>, factor: Factor {
    if fits(other, bands) and is_scaling_at(steps_of(lines), widest, scaled, factor) {
      are_allowed_at(lines, other, factor, drift)
    }
  } by {
    prove every i, line in lines { is_allowed_at(line, other[i], factor, drift) } by {
      narrow_band_is_allowed(line, scaled[i], widest[i], other[i], factor, drift)
    }
  }
}

proof fn narrow_band_is_allowed(
  line: Adjustable,
  scaled: Steps,
  widest: Band,
  steps: Steps,
  factor: Factor,
  drift: Drift,
) {
  require line.floor <= scaled <= line.most_steps()
  require tracks_share(line.steps, scaled, widest, factor, is_open: true)
  require not is_held_up(scaled, widest)

  spec band = narrow_band(scaled, line, drift)

  require band.low <= steps <= band.high

  claim is_allowed_at(line, steps, factor, drift)

  spec d = factor.denominator
  spec change = (steps - scaled).abs()
  prove (change + 1 - 2 * line.fineness) * d * 10_000 <= (scaled - 1) * d * drift
}
