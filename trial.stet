// What the parts of the search have in common.

import ./invoice { Adjustable, Steps, max_price }
import ./places { StepSize }

// A total minus the target, in cents.
pub type Miss = i128 where -0xffff_ffff_ffff_ffff <= it <= 0xffff_ffff_ffff_ffff

// A price for each adjustable line, and how the engine's total for them missed the target.
pub data Trial { prices: List<Steps>, miss: Miss }

// The prices that one line may be given, and that line's floor and step.
pub data Band { low: Steps, high: Steps, floor: Steps, step_size: StepSize }
  where low <= high and i128(high) * step_size <= max_price

pub fn Band.new(line: Adjustable, low: Steps, high: Steps) -> Band {
  require low <= high <= line.most_steps()

  Band { low, high, floor: line.floor, step_size: line.step_size }
}

// There's a price for each band, and it's in that band.
pub spec fn fits(prices: [Steps], bands: [Band]) -> Bool {
  prices.size == bands.size
    and every i in 0..bands.size { bands[i].low <= prices[i] <= bands[i].high }
}

pub spec fn lows_of(bands: [Band]) -> [Steps] { bands.map(band => band.low) }

pub spec fn highs_of(bands: [Band]) -> [Steps] { bands.map(band => band.high) }
