// Builds the bands that say how far prices may go, while they keep their floors and proportions.

part proofs/bands

import ./allowed {
  are_allowed, are_allowed_at, is_allowed_at, is_at_most, is_high_enough, is_low_enough, is_scaling,
  is_scaling_at, steps_of, tracks_share, shares_grow,
}
import ./effort { are_no_higher }
import ./invoice { Adjustable, Steps, max_price }
import ./proportions { Drift, Factor }
import ./trial { Band, are_open_above, fits, have_a_floor, highs_of, lows_of }

// A common factor, divided by 10,000. So a price times this, times 10,000 plus or minus the drift,
// is as far as the drift takes that price's share.
type Rate { numerator: Numerator, denominator: Denominator }

const max_numerator = max_price + 20_000
const max_denominator = i128(max_price) * 20_000

type Numerator = i128 where 1 <= it <= max_numerator
type Denominator = i128 where 1 <= it <= max_denominator

const tiny_rate = Rate { numerator: 1, denominator: max_denominator }
const huge_rate = Rate { numerator: max_numerator, denominator: 1 }

// The lowest rate at which none of these prices is too far above its share.
fn least_rate(lines: [Adjustable], prices: [Steps], drift: Drift) -> Rate {
  proved require prices.size == lines.size
  claim every i, line in lines { is_low_enough(line, prices[i], result.factor(), drift) }
  claim result == tiny_rate or any i, line in lines { result.is_least_for(line, prices[i], drift) }

  var rate = tiny_rate
  for i, line in lines {
    invariant every done in 0..i {
      is_low_enough(lines[done], prices[done], rate.factor(), drift)
    }

    numerator: i128 = prices[i] - 2 * line.fineness
    denominator = i128(line.steps) * (10_000 + drift)
    if numerator * rate.denominator > rate.numerator * denominator {
      next = Rate { numerator, denominator }
      prove every done in 0..i {
        is_low_enough(lines[done], prices[done], next.factor(), drift)
      } by {
        shares_grow(lines[done], prices[done], rate.factor(), next.factor(), drift)
      }

      rate = next
    }
  }

  rate
}

// The highest rate at which none of these prices is too far below its share.
fn greatest_rate(lines: [Adjustable], prices: [Steps], drift: Drift) -> Rate {
  proved require prices.size == lines.size
  claim every i, line in lines { is_high_enough(line, prices[i], result.factor(), drift) }
  claim result == huge_rate
    or any i, line in lines { result.is_greatest_for(line, prices[i], drift) }

  var rate = huge_rate
  for i, line in lines {
    invariant every done in 0..i {
      is_high_enough(lines[done], prices[done], rate.factor(), drift)
    }

    numerator: i128 = prices[i] + 2 * line.fineness
    denominator = i128(line.steps) * (10_000 - drift)
    if numerator * rate.denominator < rate.numerator * denominator {
      next = Rate { numerator, denominator }
      prove every done in 0..i {
        is_high_enough(lines[done], prices[done], next.factor(), drift)
      } by {
        shares_grow(lines[done], prices[done], next.factor(), rate.factor(), drift)
      }

      rate = next
    }
  }

  rate
}

fn highest_at(line: Adjustable, rate: Rate, drift: Drift) -> Steps {
  claim every steps: Int {
    (steps <= result)
      == (steps <= line.most_steps() and is_low_enough(line, steps, rate.factor(), drift))
  }

  claim result == line.most_steps() or is_high_enough(line, result, rate.factor(), drift)

  share = rate.numerator * line.steps * (10_000 + drift)
  Int(min(share / rate.denominator + 2 * line.fineness, line.most_steps()))
}

// Every price that the line may have at this rate. There has to be one.
fn band_at(line: Adjustable, rate: Rate, drift: Drift) -> Band {
  proved require any steps: Int { is_allowed_at(line, steps, rate.factor(), drift) }
  claim is_band_at(result, line, rate, drift)

  share = rate.numerator * line.steps * (10_000 - drift)
  lowest = (share + rate.denominator - 1) / rate.denominator - 2 * line.fineness
  prove every steps: Int {
    (steps >= lowest) == is_high_enough(line, steps, rate.factor(), drift)
  }

  Band(line, Int(max(lowest, line.floor)), highest_at(line, rate, drift))
}

fn bands_at(lines: [Adjustable], rate: Rate, drift: Drift) -> List<Band> {
  proved require any prices: List<Int> { are_allowed_at(lines, prices, rate.factor(), drift) }
  claim result.size == lines.size
    and every i, line in lines { is_band_at(result[i], line, rate, drift) }

  lines.map(line => band_at(line, rate, drift))
}

// Every price that each line can have. One line's floor holds up the others too.
pub fn widest_bands(lines: [Adjustable], drift: Drift) -> List<Band> {
  proved require every line in lines { line.floor <= line.steps <= line.most_steps() }
  claim result.size == lines.size and every i, line in lines {
    result[i].high == line.most_steps()
      and result[i].floor == line.floor
      and result[i].step_size == line.step_size
      and result[i].low <= max(line.steps - 1, line.floor)
  }

  claim have_a_floor(result) or every band in result { band.low == 1 }

  // The lowest prices are allowed, and no allowed price is lower.
  claim are_allowed(lines, lows_of(result), drift)
  claim every other: List<Steps> {
    if are_allowed(lines, other, drift) { are_no_higher(lows_of(result), other) }
  }

  floors = lines.map(line => line.floor)
  rate = least_rate(lines, floors, drift)
  proof floors_leave_room(lines, floors, rate, drift)
  bands =
    bands_at(lines, rate, drift).map(band => Band { ..band, high: max_price / band.step_size })
  prove are_allowed_at(lines, lows_of(bands), rate.factor(), drift)
  prove every other: List<Steps>, factor: Factor {
    if are_allowed_at(lines, other, factor, drift) { are_no_higher(lows_of(bands), other) }
  } by {
    least_rate_suits(lines, floors, rate, other, factor, drift)
  }

  bands
}

// Bands around scaled prices, in which any others keep their proportions and floors too.
pub fn bands_around(
  lines: [Adjustable],
  scaled: [Steps],
  widest: [Band],
  drift: Drift,
) -> List<Band> {
  proved require scaled.size == lines.size and are_allowed(lines, scaled, drift)
  proved require are_open_above(widest) and is_scaling(steps_of(lines), widest, scaled)
  claim fits(scaled, result)
  claim every other: List<Steps> {
    if fits(other, result) { are_allowed(lines, other, drift) }
  }

  if is_any_held_up(scaled, widest) { return bands_holding(lines, scaled, drift) }

  bands = List.filled_by(lines.size, i => narrow_band(scaled[i], lines[i], drift))
  proof narrow_bands_are_allowed(lines, scaled, widest, bands, drift)
  bands
}

// Whether floors have stopped a scaled price, which may then have used some of its drift already.
// A price that's stopped at one step hasn't, since it's still within a step of its share.
fn is_held_up(steps: Steps, widest: Band) -> Bool { steps == widest.low and steps > 1 }

fn is_any_held_up(scaled: [Steps], widest: [Band]) -> Bool {
  proved require scaled.size == widest.size
  claim result or every i, steps in scaled { not is_held_up(steps, widest[i]) }

  for i, steps in scaled {
    if is_held_up(steps, widest[i]) { return true }
  }

  false
}

// A scaled price may be a step above its exact share, so the drift is taken on one step less.
fn narrow_band(steps: Steps, line: Adjustable, drift: Drift) -> Band {
  require line.floor <= steps <= line.most_steps()
  claim result.low <= steps <= result.high

  width = 2 * line.fineness - 1 + Int(i128(steps - 1) * drift / 10_000)
  Band(line, max(steps - width, line.floor), min(steps + width, line.most_steps()))
}

// Bands that hold these prices, and in which any others are in proportion too. Their factor is
// halfway between the lowest and the highest that the prices allow, to leave room both ways.
pub fn bands_holding(lines: [Adjustable], prices: [Steps], drift: Drift) -> List<Band> {
  proved require prices.size == lines.size and are_allowed(lines, prices, drift)
  claim fits(prices, result)
  claim every other: List<Steps> {
    if fits(other, result) { are_allowed(lines, other, drift) }
  }

  greatest = greatest_rate(lines, prices, drift)
  proof greatest_rate_suits(lines, prices, greatest, prices, drift)
  prove are_allowed_at(lines, prices, greatest.factor(), drift)
  halfway: List<Steps> =
    List.filled_by(lines.size, i => (prices[i] + highest_at(lines[i], greatest, drift)) / 2)
  prove are_no_higher(prices, halfway) and are_allowed_at(lines, halfway, greatest.factor(), drift)
  rate = least_rate(lines, halfway, drift)
  proof least_rate_suits(lines, halfway, rate, prices, greatest.factor(), drift)
  prove are_allowed_at(lines, prices, rate.factor(), drift)
  bands = bands_at(lines, rate, drift)
  prove every other: List<Steps> {
    if fits(other, bands) { are_allowed_at(lines, other, rate.factor(), drift) }
  }

  bands
}

// Bands in which either the credits or the charges rise from these prices as far as their
// proportions allow, while the others stay as they are.
pub fn rising_bands(
  lines: [Adjustable],
  prices: [Steps],
  drift: Drift,
  of_credits: Bool,
) -> List<Band> {
  proved require prices.size == lines.size and are_allowed(lines, prices, drift)
  claim lows_of(result) == prices and are_allowed(lines, highs_of(result), drift)
  claim result.size == lines.size
    and every i, line in lines { result[i].step_size == line.step_size }

  limits: List<Steps> = List.filled_by(lines.size, i => {
    if lines[i].is_credit == of_credits { lines[i].most_steps() } else { prices[i] }
  })

  rate = greatest_rate(lines, limits, drift)
  proof greatest_rate_suits(lines, limits, rate, prices, drift)
  bands = List.filled_by(
    lines.size,
    i => Band(lines[i], prices[i], min(limits[i], highest_at(lines[i], rate, drift))),
  )
  prove are_allowed_at(lines, highs_of(bands), rate.factor(), drift)
  bands
}

// The same bands, but with each line that's heavier than `limit` held still at its price.
pub fn lighter_bands(
  lines: [Adjustable],
  prices: [Steps],
  bands: [Band],
  limit: u64,
) -> List<Band> {
  proved require lines.size == bands.size and fits(prices, bands)
  claim fits(prices, result)
  claim every other: List<Steps> {
    if fits(other, result) { fits(other, bands) }
  }

  List.filled_by(lines.size, i => {
    if lines[i].weight <= limit {
      bands[i]
    } else {
      Band { ..bands[i], low: prices[i], high: prices[i] }
    }
  })
}
