// What the parts of the search have in common.

import ./invoice { Adjustable, Steps, max_price }
import ./places { StepSize }

// A total minus the target, in cents.
pub type Miss = i128 where -0xffff_ffff_ffff_ffff <= it <= 0xffff_ffff_ffff_ffff

// A price for each adjustable line, and how the engine's total for them missed the target.
pub data Trial { prices: List<Steps>, miss: Miss }

// The prices that may be proposed for one line. All those up to `floor` give it the same price.
pub data Band { low: Steps, high: Steps, floor: Steps, step_size: StepSize }
  where low <= high and i128(high) * step_size <= max_price

// Every price that has this line's steps.
pub fn widest_band(line: Adjustable) -> Band {
  Band { low: 1, high: max_price / line.step_size, floor: line.floor, step_size: line.step_size }
}

// The part in which each step changes the line's price. If there's none, it's just the top.
pub fn Band.from_floor(self) -> Band { Band { ..self, low: @floor.clamp(@low, @high) } }

// There's a price for each band, and it's in that band.
pub spec fn fits(prices: [Steps], bands: [Band]) -> Bool {
  prices.size == bands.size
    and every i in 0..bands.size { bands[i].low <= prices[i] <= bands[i].high }
}
