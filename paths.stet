// Lays the scaled prices out in a line, so that scaling is a search for one position.

part proofs/paths

import ./allowed { allows_scaling, has_one_factor, is_scaling, tracks_share }
import ./effort { are_high, are_lowest, are_neighbors, are_no_higher }
import ./invoice { Steps, max_lines, max_price }
import ./pricer { Pricer }
import ./proportions { Factor, Grid }
import ./trial { Band, Trial, are_open_above, fits, lows_of }

// The scaled prices, laid out so that each position differs from the next by at most one step on
// one line. Of the prices that can move, the one with the most steps is the `lead`, and sets the
// factor. At position `steps * base.size` the lead is at `steps`, and from there the lines take
// turns to move to the factor at which it's one step more.
pub type Path {
  pub readonly base: [Steps],
  pub readonly bands: [Band],
  pub readonly lead: Steps,
  // The highest price that can move, in millionths. It's not the lead if another has finer steps.
  pub readonly highest: Millionths,
} where 1 <= base.size <= max_lines and bands.size == base.size and lead <= highest
  claim @base.has(@lead)
  claim every i, band in @bands { band.low == band.high or @base[i] <= @lead }
  claim if are_open_above(@bands) {
    (every steps in @base { steps <= @lead }) and is_highest(@highest, @base, @bands)
  }

pub type Millionths = Int where 1 <= it <= max_price

pub const max_position = i128(max_price) * max_lines

pub type Position = i128 where 0 <= it <= max_position

pub data Point { position: Position, trial: Trial }

// Returns the path of the lines that can move, and its lead's band. Returns none if no line can.
pub fn path_through(base: [Steps], bands: [Band]) -> (Path, Band)? {
  proved require base.size == bands.size <= max_lines
  proved require every i, band in bands { base[i] * band.step_size <= max_price }
  claim if result is none and are_open_above(bands) { bands.is_empty() }
  claim if result is some((path, band)) {
    identical(path.base, base)
      and identical(path.bands, bands)
      and bands.has(band)
      and (if fits(base, bands) { band.low <= path.lead <= band.high })
      and (if are_open_above(bands) { path.lead * max_price <= band.high * path.highest })
  }

  // A line whose floor is the limit on prices counts too, since it ends the others' rise.
  movable = List
    .filled_by(bands.size, i => i)
    .filter(i => bands[i].low < bands[i].high or bands[i].has_floor_at_price_limit())
  lead = try movable.max_by(i => base[i])
  highest = try movable.map(i => base[i] * bands[i].step_size).max()
  (Path { base, bands, lead: base[lead], highest }, bands[lead])
}

pub fn Path.position_of(self, lead_steps: Steps) -> Position { i128(lead_steps) * @base.size }

pub fn Path.origin(self) -> Position { @position_of(@lead) }

// A change of 10,000.00 moves the amount of even the smallest quantity.
pub const telling_change: Millionths = 10_000_000_000

// Returns how many steps the lead takes while the highest price rises by `rise`, rounded up.
pub fn Path.steps_for(self, rise: Millionths) -> Steps {
  claim never panics
  claim (result - 1) * @highest < @lead * rise <= result * @highest

  Int((i128(@lead) * rise + @highest - 1) / @highest)
}

// The lead's price when the highest one reaches the limit.
pub fn Path.most_steps(self) -> Steps {
  claim result >= @lead

  @steps_for(max_price)
}

pub fn Path.prices_at(self, position: Position) -> List<Steps> {
  proved require @reaches(position)
  claim @may_give(result) and @is_at(position, result)

  lead_steps = Int(position / @base.size)
  moved_on = Int(position % @base.size)
  prices = List.filled_by(@base.size, i => {
    scale_price(@base[i], if i < moved_on { lead_steps + 1 } else { lead_steps }, @lead, @bands[i])
  })

  proof path_is_scaled(self, lead_steps, moved_on, prices)
  prices
}

// This bounds the calls that many different floors can cost.
const max_bends = 16

// Where a line meets its floor, the total changes pace. It may even turn back, as when a discount
// goes on shrinking. Returns those positions, or an even sample of them with the first and last.
pub fn Path.bends(self) -> List<i128> {
  claim if fits(@base, @bands) {
    every bend in result { @reaches(bend) }
  }

  var bends = List<i128>()
  for i, band in @bands {
    invariant if fits(@base, @bands) {
      every bend in bends { @reaches(bend) }
    }

    if band.falls_to_floor() { bends.push(i128(band.floor) * @lead / @base[i] * @base.size) }
  }

  bends.sort()
  bends.dedup()
  prove if fits(@base, @bands) {
    every i in 0..bends.size { @reaches(bends[i]) }
  }

  if bends.size <= max_bends { return bends }
  List.filled_by(max_bends, i => bends[i * (bends.size - 1) / (max_bends - 1)])
}

// Has the engine price the path at `position`, unless the prices there are those of `a` or `b`.
// Returns none if it declines.
pub fn Path.visit(self, position: Position, a: Point, b: Point, edit pricer: Pricer) -> Point? {
  proved require allows_scaling(pricer.request, @base, @bands) and @reaches(position)
  proved require pricer.has_tried(a.trial) and pricer.has_tried(b.trial)
  claim pricer.follows(old pricer, has_stopped: fails)
  claim if succeeds and result is some(point) {
    point.position == position and point.is_known(self, pricer)
  }

  claim if succeeds and result is none { @is_declined_at(position, pricer) }

  prices = @prices_at(position)
  miss = if prices == a.trial.prices {
    a.trial.miss
  } else if prices == b.trial.prices {
    b.trial.miss
  } else {
    try pricer.miss_of(prices)
  }

  Point { position, trial: Trial { prices, miss } }
}

// Returns `steps` scaled as it would be if the lead went from `from` to `to`.
fn scale_price(steps: Steps, to: Steps, from: Steps, band: Band) -> Steps {
  claim band.low <= result <= band.high

  rounded = (i128(steps) * to + from / 2) / from
  Int(rounded.clamp(band.low, band.high))
}
