// What the parts of the search have in common.

import ./invoice { Adjustable, Steps, max_price }
import ./places { StepSize }

// A total minus the target, in cents.
pub type Miss = i128 where -0xffff_ffff_ffff_ffff <= it <= 0xffff_ffff_ffff_ffff

// A price for each adjustable line, and how the engine's total for them missed the target.
pub data Trial { prices: List<Steps>, miss: Miss }

// The prices that one line may be given. Bands are built in bands.stet.
pub data Band {
  low: Steps,
  high: Steps,
  // The line's own floor. `low` can be above it, as when another line's floor holds this one up,
  // so `low` doesn't show whether there's a floor, or where the line meets it.
  floor: Steps,
  step_size: StepSize,
} where low <= high and i128(high) * step_size <= max_price

pub fn Band.new(line: Adjustable, low: Steps, high: Steps) -> Band {
  require low <= high <= line.most_steps()

  Band { low, high, floor: line.floor, step_size: line.step_size }
}

// No price is under one step, so a floor of one step is the same as none.
pub fn Band.has_floor(self) -> Bool { @floor > 1 }

// Whether a falling price meets its line's own floor, after it has had some room to fall.
pub fn Band.falls_to_floor(self) -> Bool { @has_floor() and @low == @floor < @high }

pub fn Band.has_floor_at_price_limit(self) -> Bool { @floor == max_price / @step_size }

pub fn have_a_floor(bands: [Band]) -> Bool { bands.any(band => band.has_floor()) }

// There's a price for each band, and it's in that band.
pub spec fn fits(prices: [Steps], bands: [Band]) -> Bool {
  prices.size == bands.size
    and every i in 0..bands.size { bands[i].low <= prices[i] <= bands[i].high }
}

pub spec fn lows_of(bands: [Band]) -> [Steps] { bands.map(band => band.low) }

pub spec fn highs_of(bands: [Band]) -> [Steps] { bands.map(band => band.high) }

// Only the limit on prices stops a line from rising, though floors may stop it from falling.
pub spec fn are_open_above(bands: [Band]) -> Bool {
  every band in bands {
    band.high * band.step_size == max_price and (band.low < band.high or band.floor == band.high)
  }
}
