// Decides which prices the engine is asked about, and in what order.

import ./invoice { Adjustable, Cents, max_cents }
import ./nudging { nudge }
import ./pricer { Pricer }
import ./scaling { scale }
import ./trial { Band, Trial, fits }

// In hundredths of a percent.
pub type Drift = Int where 0 <= it <= 10_000

pub fn search(lines: [Adjustable], drift: Drift, edit pricer: Pricer) {
  proved require lines.size == pricer.request.size()
  claim pricer.follows(old pricer) and pricer.call_count > 0

  prices = lines.map(line => line.cents)
  miss = pricer.miss_of(prices)
  scaled =
    scale(Trial { prices, miss }, lines.map(_ => Band { low: 1, high: max_cents }), edit pricer)

  // These prices keep the proportions, so all that follows stays near them.
  bands = scaled.prices.map(cents => band_around(cents, drift))
  refined = scale_lighter_lines(lines, scaled, bands, edit pricer)
  nudge(lines, refined, bands, edit pricer)
}

// A scaled price may be a cent above its exact share, so the drift is taken on one cent less.
fn band_around(cents: Cents, drift: Drift) -> Band {
  claim result.low <= cents <= result.high

  width = 1 + (cents - 1) * drift / 10_000
  Band { low: max(cents - width, 1), high: min(cents + width, max_cents) }
}

// A cent on a line of 1,000 units moves the total by 10.00 or so, which may be far past the target.
// So this holds the lines with the largest quantities still, scales the others to make up the rest,
// and repeats that with ever smaller quantities.
fn scale_lighter_lines(
  lines: [Adjustable],
  take start: Trial,
  bands: [Band],
  edit pricer: Pricer,
) -> Trial {
  proved require lines.size == start.prices.size == bands.size == pricer.request.size()
  proved require fits(start.prices, bands)
  claim pricer.follows(old pricer)
  claim if succeeds { fits(result.prices, bands) }

  var best = start, heaviest = heaviest_up_to(lines, Int.max_value())
  while best.miss != 0 and heaviest is some(held) {
    invariant fits(best.prices, bands)
    decreases heaviest else 0

    limit = held / 2
    free = List.filled_by(lines.size, i => {
      if lines[i].weight <= limit {
        bands[i]
      } else {
        Band { low: best.prices[i], high: best.prices[i] }
      }
    })

    best = scale(best, free, edit pricer)
    heaviest = heaviest_up_to(lines, limit)
  }

  best
}

fn heaviest_up_to(lines: [Adjustable], limit: Int) -> Int? {
  claim if result is some(weight) { 1 <= weight <= limit }

  lines.map(line => line.weight).filter(weight => weight <= limit).max()
}
