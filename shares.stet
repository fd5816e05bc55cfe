// Works out how far prices may go, while they keep both their floors and their proportions.

import ./invoice { Adjustable, Steps, max_price }
import ./proportions { Drift }
import ./trial { Band }

// A common factor, divided by 10,000. So a price times this, times 10,000 plus or minus the drift,
// is as far as the drift takes that price's share.
type Rate { numerator: Numerator, denominator: Denominator }

const max_numerator = max_price + 20_000
const max_denominator = i128(max_price) * 20_000

type Numerator = i128 where 1 <= it <= max_numerator
type Denominator = i128 where 1 <= it <= max_denominator

// The lowest rate at which none of these prices is too far above its share.
fn least_rate(lines: [Adjustable], prices: [Steps], drift: Drift) -> Rate {
  proved require prices.size == lines.size

  var rate = Rate { numerator: 1, denominator: max_denominator }
  for i, line in lines {
    numerator: i128 = prices[i] - 2 * line.fineness
    denominator = i128(line.steps) * (10_000 + drift)
    if numerator * rate.denominator > rate.numerator * denominator {
      rate = Rate { numerator, denominator }
    }
  }

  rate
}

// The highest rate at which none of these prices is too far below its share.
fn greatest_rate(lines: [Adjustable], prices: [Steps], drift: Drift) -> Rate {
  proved require prices.size == lines.size

  var rate = Rate { numerator: max_numerator, denominator: 1 }
  for i, line in lines {
    numerator: i128 = prices[i] + 2 * line.fineness
    denominator = i128(line.steps) * (10_000 - drift)
    if numerator * rate.denominator < rate.numerator * denominator {
      rate = Rate { numerator, denominator }
    }
  }

  rate
}

fn lowest_at(line: Adjustable, rate: Rate, drift: Drift) -> Steps {
  share = rate.numerator * line.steps * (10_000 - drift)
  lowest = (share + rate.denominator - 1) / rate.denominator - 2 * line.fineness
  Int(min(max(lowest, line.floor), line.most_steps()))
}

fn highest_at(line: Adjustable, rate: Rate, drift: Drift) -> Steps {
  share = rate.numerator * line.steps * (10_000 + drift)
  Int(min(share / rate.denominator + 2 * line.fineness, line.most_steps()))
}

// Every price that each line can have. One line's floor holds up the others too.
pub fn widest_bands(lines: [Adjustable], drift: Drift) -> List<Band> {
  rate = least_rate(lines, lines.map(line => line.floor), drift)
  lines.map(line => Band(line, lowest_at(line, rate, drift), line.most_steps()))
}

// Bands that hold these prices, and in which any others are in proportion too. Their factor is
// halfway between the lowest and the highest that the prices allow, to leave room both ways.
pub fn bands_holding(lines: [Adjustable], prices: [Steps], drift: Drift) -> List<Band> {
  proved require prices.size == lines.size

  greatest = greatest_rate(lines, prices, drift)
  halfway: List<Steps> =
    List.filled_by(lines.size, i => (prices[i] + highest_at(lines[i], greatest, drift)) / 2)
  rate = least_rate(lines, halfway, drift)
  lines.map(line => Band(line, lowest_at(line, rate, drift), highest_at(line, rate, drift)))
}

// Bands in which either the credits or the charges rise from these prices as far as their
// proportions allow, while the others stay as they are.
pub fn rising_bands(
  lines: [Adjustable],
  prices: [Steps],
  drift: Drift,
  of_credits: Bool,
) -> List<Band> {
  proved require prices.size == lines.size

  limits: List<Steps> = List.filled_by(lines.size, i => {
    if lines[i].is_credit == of_credits { lines[i].most_steps() } else { prices[i] }
  })

  rate = greatest_rate(lines, limits, drift)
  List.filled_by(
    lines.size,
    i => Band(lines[i], prices[i], min(limits[i], highest_at(lines[i], rate, drift))),
  )
}
