// The rule on proportions and floors, in a stage's steps and one side at a time.

part of bands

pub spec fn is_low_enough(line: Adjustable, steps: Int, factor: Factor, drift: Drift) -> Bool {
  (steps - 2 * line.fineness) * factor.denominator * 10_000
    <= line.steps * factor.numerator * (10_000 + drift)
}

pub spec fn is_high_enough(line: Adjustable, steps: Int, factor: Factor, drift: Drift) -> Bool {
  (steps + 2 * line.fineness) * factor.denominator * 10_000
    >= line.steps * factor.numerator * (10_000 - drift)
}

pub spec fn is_allowed_at(line: Adjustable, steps: Int, factor: Factor, drift: Drift) -> Bool {
  opaque
  line.floor <= steps <= line.most_steps()
    and is_low_enough(line, steps, factor, drift)
    and is_high_enough(line, steps, factor, drift)
}

pub spec fn are_allowed_at(
  lines: [Adjustable],
  prices: [Int],
  factor: Factor,
  drift: Drift,
) -> Bool {
  prices.size == lines.size
    and every i, line in lines { is_allowed_at(line, prices[i], factor, drift) }
}

pub spec fn are_allowed(lines: [Adjustable], prices: [Int], drift: Drift) -> Bool {
  opaque
  any factor: Factor { are_allowed_at(lines, prices, factor, drift) }
}

pub proof fn same_rule_in_steps(
  items: [LineItem],
  stage: Int,
  lines: [Adjustable],
  prices: [Steps],
  drift: Drift,
) {
  require describes(lines, items, stage) and prices.size == lines.size
  claim grid_in(items, stage, drift).allows(prices) == are_allowed(lines, prices, drift)

  spec proposed = in_millionths(prices, step_sizes(items, stage))
  spec are_in_range = every i, was in changeable(items) {
    was.floor.units <= proposed[i] <= max_price
  }

  prove every factor: Factor {
    (are_in_range and prices_are_near(changeable(items), proposed, factor, drift))
      == are_allowed_at(lines, prices, factor, drift)
  } by {
    prove every i, was in changeable(items) {
      is_allowed_at(lines[i], prices[i], factor, drift)
        == (was.floor.units <= proposed[i] <= max_price
          and is_near_share(was, proposed[i], factor, drift))
    } by {
      same_rule_on_a_line(was, stage, lines[i], prices[i], factor, drift)
    }
  }
}

proof fn same_rule_on_a_line(
  was: LineItem,
  stage: Int,
  line: Adjustable,
  steps: Steps,
  factor: Factor,
  drift: Drift,
) {
  require line.step_size == was.step_in(stage) and line.floor == was.lowest_in(stage)
  require line.steps * line.step_size == was.price.units.abs()
  require line.fineness * line.step_size == last_place_value(was.price.units)

  spec price = steps * line.step_size
  claim (line.floor <= steps <= line.most_steps()) == (was.floor.units <= price <= max_price)
  claim (is_low_enough(line, steps, factor, drift) and is_high_enough(line, steps, factor, drift))
    == is_near_share(was, price, factor, drift)
}

pub spec fn is_at_most(factor: Factor, other: Factor) -> Bool {
  factor.numerator * other.denominator <= other.numerator * factor.denominator
}

pub proof fn shares_grow(line: Adjustable, steps: Int, less: Factor, more: Factor, drift: Drift) {
  require is_at_most(less, more)
  claim if is_low_enough(line, steps, less, drift) { is_low_enough(line, steps, more, drift) }
  claim if is_high_enough(line, steps, more, drift) { is_high_enough(line, steps, less, drift) }
}

spec fn Rate.factor(self) -> Factor {
  Factor { numerator: 10_000 * @numerator, denominator: @denominator }
}

spec fn is_band_at(band: Band, line: Adjustable, rate: Rate, drift: Drift) -> Bool {
  band.floor == line.floor and band.step_size == line.step_size and every steps: Int {
    is_allowed_at(line, steps, rate.factor(), drift) == (band.low <= steps <= band.high)
  }
}

// At any lower rate, this price would be too high.
spec fn Rate.is_least_for(self, line: Adjustable, steps: Int, drift: Drift) -> Bool {
  @numerator == steps - 2 * line.fineness and @denominator == line.steps * (10_000 + drift)
}

spec fn Rate.is_greatest_for(self, line: Adjustable, steps: Int, drift: Drift) -> Bool {
  @numerator == steps + 2 * line.fineness and @denominator == line.steps * (10_000 - drift)
}

// The least rate for `prices` is no more than any factor at which they're low enough.
proof fn least_rate_suits(
  lines: [Adjustable],
  prices: [Steps],
  rate: Rate,
  other: [Int],
  factor: Factor,
  drift: Drift,
) {
  require prices.size == lines.size and are_allowed_at(lines, other, factor, drift)
  require every i, line in lines { is_low_enough(line, prices[i], factor, drift) }
  require rate == tiny_rate or any i, line in lines { rate.is_least_for(line, prices[i], drift) }
  claim every i, line in lines { is_high_enough(line, other[i], rate.factor(), drift) }

  if rate != tiny_rate { prove is_at_most(rate.factor(), factor) }
}

proof fn greatest_rate_suits(
  lines: [Adjustable],
  prices: [Steps],
  rate: Rate,
  lower: [Steps],
  drift: Drift,
) {
  require prices.size == lower.size == lines.size
    and are_no_higher(lower, prices)
    and are_allowed(lines, lower, drift)
  require rate == huge_rate or any i, line in lines { rate.is_greatest_for(line, prices[i], drift) }

  spec suits = every i, line in lines { is_low_enough(line, lower[i], rate.factor(), drift) }
  claim suits

  if rate != huge_rate {
    prove every factor: Factor {
      if are_allowed_at(lines, lower, factor, drift) { suits }
    } by {
      prove is_at_most(factor, rate.factor())
      prove every i, line in lines { is_low_enough(line, lower[i], rate.factor(), drift) } by {
        shares_grow(line, lower[i], factor, rate.factor(), drift)
      }
    }
  }
}

// At the least rate for the floors, each line has a price that's under its original, if its own
// floor is.
proof fn floors_leave_room(lines: [Adjustable], floors: [Steps], rate: Rate, drift: Drift) {
  require floors.size == lines.size and every i, line in lines {
    floors[i] == line.floor <= line.steps <= line.most_steps()
      and is_low_enough(line, floors[i], rate.factor(), drift)
  }

  require rate == tiny_rate or any i, line in lines { rate.is_least_for(line, floors[i], drift) }

  spec step_less = lines.map(line => max(line.steps - 1, line.floor))
  spec inside =
    range_list(0, lines.size).map(i => min(step_less[i], highest_at(lines[i], rate, drift)))
  claim are_allowed_at(lines, inside, rate.factor(), drift)
  claim if lines.all(line => line.floor == 1) {
    every line in lines { is_allowed_at(line, 1, rate.factor(), drift) }
  }

  spec one = Factor { numerator: 1, denominator: 1 }
  least_rate_suits(lines, floors, rate, step_less, one, drift)
}
