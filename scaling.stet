// Scales prices up or down together, until the total crosses the target.

part proofs/scaling

import ./allowed { allows_scaling, base_is_scaling, has_one_factor, is_scaling, tracks_share }
import ./effort {
  are_high, are_lowest, are_neighbors, are_no_higher, borders_decline, declined_high,
  declined_lowest, tried_high, tried_lowest,
}
import ./invoice { Steps, max_lines, max_price }
import ./pricer { Pricer }
import ./proportions { Factor, Grid }
import ./trial { Band, Miss, Trial, are_open_above, fits, have_a_floor, lows_of }

// The scaled prices, laid out so that each position differs from the next by at most one step on
// one line. Of the prices that can move, the one with the most steps is the `lead`, and sets the
// factor. At position `steps * base.size` the lead is at `steps`, and from there the lines take
// turns to move to the factor at which it's one step more.
type Path {
  base: [Steps],
  bands: [Band],
  lead: Steps,
  // The highest price that can move, in millionths. It's not the lead if another has finer steps.
  highest: Millionths,
} where 1 <= base.size <= max_lines and bands.size == base.size and lead <= highest
  claim @base.has(@lead)
  claim every i, band in @bands { band.low == band.high or @base[i] <= @lead }
  claim if are_open_above(@bands) {
    (every steps in @base { steps <= @lead }) and is_highest(@highest, @base, @bands)
  }

type Millionths = Int where 1 <= it <= max_price

const max_position = i128(max_price) * max_lines

type Position = i128 where 0 <= it <= max_position
type Stride = i128 where 1 <= it <= max_position

type Point { position: Position, trial: Trial }

// Returns the path of the lines that can move, and its lead's band. Returns none if no line can.
fn path_through(base: [Steps], bands: [Band]) -> (Path, Band)? {
  proved require base.size == bands.size <= max_lines
  proved require every i, band in bands { base[i] * band.step_size <= max_price }
  claim if result is none and are_open_above(bands) { bands.is_empty() }
  claim if result is some((path, band)) {
    identical(path.base, base)
      and identical(path.bands, bands)
      and bands.has(band)
      and (if fits(base, bands) { band.low <= path.lead <= band.high })
      and (if are_open_above(bands) { path.lead * max_price <= band.high * path.highest })
  }

  // A line whose floor is the limit on prices counts too, since it ends the others' rise.
  movable = List
    .filled_by(bands.size, i => i)
    .filter(i => bands[i].low < bands[i].high or bands[i].has_floor_at_price_limit())
  lead = try movable.max_by(i => base[i])
  highest = try movable.map(i => base[i] * bands[i].step_size).max()
  (Path { base, bands, lead: base[lead], highest }, bands[lead])
}

fn Path.position_of(self, lead_steps: Steps) -> Position { i128(lead_steps) * @base.size }

fn Path.origin(self) -> Position { @position_of(@lead) }

// Returns how many steps the lead takes while the highest price rises by `rise`, rounded up.
fn Path.steps_for(self, rise: Millionths) -> Steps {
  claim never panics
  claim (result - 1) * @highest < @lead * rise <= result * @highest

  Int((i128(@lead) * rise + @highest - 1) / @highest)
}

// The lead's price when the highest one reaches the limit.
fn Path.most_steps(self) -> Steps {
  claim result >= @lead

  @steps_for(max_price)
}

fn Path.prices_at(self, position: Position) -> List<Steps> {
  proved require @reaches(position)
  claim @may_give(result) and @is_at(position, result)

  lead_steps = Int(position / @base.size)
  moved_on = Int(position % @base.size)
  prices = List.filled_by(@base.size, i => {
    scale_price(@base[i], if i < moved_on { lead_steps + 1 } else { lead_steps }, @lead, @bands[i])
  })

  proof path_is_scaled(self, lead_steps, moved_on, prices)
  prices
}

// This bounds the calls that many different floors can cost.
const max_bends = 16

// Where a line meets its floor, the total changes pace. It may even turn back, as when a discount
// goes on shrinking. Returns those positions, or an even sample of them with the first and last.
fn Path.bends(self) -> List<i128> {
  claim if fits(@base, @bands) {
    every bend in result { @reaches(bend) }
  }

  var bends = List<i128>()
  for i, band in @bands {
    invariant if fits(@base, @bands) {
      every bend in bends { @reaches(bend) }
    }

    if band.falls_to_floor() { bends.push(i128(band.floor) * @lead / @base[i] * @base.size) }
  }

  bends.sort()
  bends.dedup()
  prove if fits(@base, @bands) {
    every i in 0..bends.size { @reaches(bends[i]) }
  }

  if bends.size <= max_bends { return bends }
  List.filled_by(max_bends, i => bends[i * (bends.size - 1) / (max_bends - 1)])
}

// Returns the first bend after `from`, on the way to `to`.
fn next_bend(bends: [i128], from: Position, to: Position) -> Position? {
  claim if result is some(bend) { bend != from and is_on_the_way(from, bend, to) }

  ahead = bends.filter(bend => from < bend <= to or to <= bend < from)
  try ahead.min_by(bend => (bend - from).abs())
}

// Has the engine price the path at `position`, unless the prices there are those of `a` or `b`.
// Returns none if it declines.
fn Path.visit(self, position: Position, a: Point, b: Point, edit pricer: Pricer) -> Point? {
  proved require allows_scaling(pricer.request, @base, @bands) and @reaches(position)
  proved require pricer.has_tried(a.trial) and pricer.has_tried(b.trial)
  claim pricer.follows(old pricer, has_stopped: fails)
  claim if succeeds and result is some(point) {
    point.position == position and point.is_known(self, pricer)
  }

  claim if succeeds and result is none { @is_declined_at(position, pricer) }

  prices = @prices_at(position)
  miss = if prices == a.trial.prices {
    a.trial.miss
  } else if prices == b.trial.prices {
    b.trial.miss
  } else {
    try pricer.miss_of(prices)
  }

  Point { position, trial: Trial { prices, miss } }
}

// Halves the way from `priced` to a position that the engine declined, until a priced point is next
// to a declined one. Returns the priced one.
fn close_in(path: Path, priced: Point, declined: Position, edit pricer: Pricer) -> Point {
  proved require allows_scaling(pricer.request, path.base, path.bands)
  proved require priced.is_known(path, pricer) and path.is_declined_at(declined, pricer)
  claim pricer.follows(old pricer, has_stopped: fails)
  claim if succeeds {
    result.is_known(path, pricer)
      and is_on_the_way(priced.position, result.position, declined)
      and (if priced.position != declined {
        result.position != declined and result.is_blocked(declined, path, pricer)
      })
  }

  claim if succeeds and result.position == priced.position { result.trial == priced.trial }

  var near = priced, far = declined
  while (far - near.position).abs() > 1 {
    invariant near.is_known(path, pricer) and path.is_declined_at(far, pricer)
    invariant is_on_the_way(priced.position, near.position, far)
      and is_on_the_way(priced.position, far, declined)

    halfway = (near.position + far) / 2
    if path.visit(halfway, near, near, edit pricer) is some(point) {
      near = point
    } else {
      far = halfway
    }
  }

  near
}

// Returns the point halfway between two others, or if the engine declines that, another between
// them. Returns none if it finds only declined drafts there, right up to both.
fn point_between(path: Path, a: Point, b: Point, edit pricer: Pricer) -> Point? {
  proved require allows_scaling(pricer.request, path.base, path.bands)
  proved require a.is_known(path, pricer) and b.is_known(path, pricer)
  proved require (a.position - b.position).abs() > 1
  claim pricer.follows(old pricer, has_stopped: fails)
  claim if succeeds {
    match result {
      some(point) => point.is_known(path, pricer)
        and min(a.position, b.position) < point.position < max(a.position, b.position)
      none => a.is_blocked(b.position, path, pricer) and b.is_blocked(a.position, path, pricer)
    }
  }

  halfway = (a.position + b.position) / 2
  if path.visit(halfway, a, b, edit pricer) is some(point) { return point }

  from_a = close_in(path, a, halfway, edit pricer)
  if from_a.position != a.position { return from_a }

  from_b = close_in(path, b, halfway, edit pricer)
  if from_b.position != b.position { from_b } else { none }
}

// Returns `steps` scaled as it would be if the lead went from `from` to `to`.
fn scale_price(steps: Steps, to: Steps, from: Steps, band: Band) -> Steps {
  claim band.low <= result <= band.high

  rounded = (i128(steps) * to + from / 2) / from
  Int(rounded.clamp(band.low, band.high))
}

// `has_crossed` says whether scaling found the total on both sides of the target.
pub data Scaled { trial: Trial, has_crossed: Bool = false }

// Returns the scaled prices that came nearest where the total crosses the target or the engine
// begins to decline, or `start` if none were nearer than that. Each price stays in its band.
pub fn scale(take start: Trial, bands: [Band], edit pricer: Pricer) -> Scaled {
  require start.prices.size == bands.size
  proved require fits(start.prices, bands) and allows_scaling(pricer.request, start.prices, bands)
  proved require pricer.has_tried(start)
  claim pricer.follows(old pricer, has_stopped: fails)
  claim if succeeds {
    is_scaling(start.prices, bands, result.trial.prices) and pricer.has_tried(result.trial)
  }

  claim if succeeds and are_widest(bands, pricer) { pricer.has_tried_enough(start.prices) }

  proof base_is_scaling(start.prices, bands)
  if start.miss == 0 { return Scaled { trial: start } }

  proof if bands.is_empty() { nothing_to_scale(start, pricer) }
  (path, lead_band) = path_through(start.prices, bands) else return Scaled { trial: start }

  // The lead may stop at its floor, or because of another's, before the other lines do.
  bottom = path.position_of(if have_a_floor(bands) { 1 } else { lead_band.low })
  top = path.position_of(min(lead_band.high, path.most_steps()))

  // Higher prices usually mean a higher total, but not if they're discounts or if they set off a
  // withholding. So the likelier way is only tried first.
  var best = copy start, has_crossed = false
  origin = Point { position: path.origin(), trial: start }
  proof origin_is_base(path)
  ends = if start.miss < 0 { [top, bottom] } else { [bottom, top] }
  for done, end in ends {
    invariant if are_widest(bands, pricer) {
      pricer.has_found_crossing()
        or every i in 0..done { path.stayed_short(ends[i], start.miss.sign(), pricer) }
    }

    ending = find_crossing(path, origin, end, edit pricer)
    if ending is :crossing(_) { has_crossed = true }
    found = match ending {
      :crossing(trial) | :limit(trial) => trial
      :nothing => continue
    }

    if found.miss.abs() < best.miss.abs() { best = found }
    if best.miss == 0 { break }
  }

  Scaled { trial: best, has_crossed }
}

// A change of 10,000.00 moves the amount of even the smallest quantity.
const telling_change: Millionths = 10_000_000_000

// Where a withholding sets in, the total drops, so it can meet the target on both sides of that.
// This scales up from the lowest prices, and down from far above both `original` and `scaled`, and
// returns the first crossing that each comes to. If the engine declines one of those ends, it
// starts from as near to it as the engine allows.
pub fn outermost_crossings(
  original: Trial,
  scaled: [Steps],
  bands: [Band],
  edit pricer: Pricer,
) -> List<Trial> {
  proved require are_open_above(bands) and fits(original.prices, bands)
  proved require allows_scaling(pricer.request, original.prices, bands)
    and pricer.has_tried(original)
  claim pricer.follows(old pricer, has_stopped: fails)
  claim if succeeds {
    every found in result {
      is_scaling(original.prices, bands, found.prices) and pricer.has_tried(found)
    }
  }

  base = original.prices
  (path, _) = path_through(base, bands) else return []
  furthest = max(path.lead, scaled.max() else path.lead)
  far_above = furthest + max(furthest, path.steps_for(telling_change))
  bottom = path.position_of(1)
  top = path.position_of(min(far_above, path.most_steps()))
  origin = Point { position: path.origin(), trial: original }
  proof base_is_scaling(base, bands)
  proof origin_is_base(path)

  var crossings = List<Trial>()
  for (position, end) in [(bottom, top), (top, bottom)] {
    prices = path.prices_at(position)
    start = match pricer.miss_of(prices) {
      some(miss) => Point { position, trial: Trial { prices, miss } }
      none => close_in(path, origin, position, edit pricer)
    }

    if start.trial.miss == 0 { continue }  // The pricer keeps it, and there's nothing to refine.
    if find_crossing(path, start, end, edit pricer) is :crossing(found) { crossings.push(found) }
  }

  crossings
}

// Returns the places where falling prices may stop or turn the total back, if the engine prices
// them. Those are the bends, from the highest down, and then the lowest prices.
pub fn turning_points(base: [Steps], bands: [Band], edit pricer: Pricer) -> List<Trial> {
  proved require fits(base, bands) and allows_scaling(pricer.request, base, bands)
  claim pricer.follows(old pricer, has_stopped: fails)
  claim if succeeds {
    every found in result {
      pricer.request.allows(found.prices) and pricer.has_tried(found)
    }
  }

  (path, _) = path_through(base, bands) else return []
  var trials = List<Trial>()
  for position in path.bends().reversed() + [path.position_of(1)] {
    prices = path.prices_at(position)
    if trials.last()?.prices == prices { continue }
    if pricer.miss_of(prices) is some(miss) { trials.push(Trial { prices, miss }) }
  }

  trials
}

// Scales `base` up from `lowest`, which is the bottom of the bands. Returns the prices that came
// nearest where the total crosses the target, if it does.
pub fn scale_up(base: [Steps], lowest: Trial, bands: [Band], edit pricer: Pricer) -> Trial? {
  proved require lowest.prices == lows_of(bands) and pricer.has_tried(lowest)
  proved require base.size == bands.size
    and every i, band in bands { base[i] * band.step_size <= max_price }
  proved require allows_scaling(pricer.request, base, bands)
    and pricer.request.allows(lowest.prices)
  claim pricer.follows(old pricer, has_stopped: fails)
  claim if succeeds and result is some(found) {
    pricer.request.allows(found.prices) and pricer.has_tried(found)
  }

  if lowest.miss == 0 { return lowest }

  (path, _) = try path_through(base, bands)
  start = Point { position: path.position_of(1), trial: lowest }
  proof bottom_is_lowest(path, lowest.prices)
  :crossing(found) =
    find_crossing(path, start, path.position_of(path.most_steps()), edit pricer) else return none
  found
}

// What striding came to. A `limit` is the last draft that the engine priced, short of the target.
type Ending = crossing(Trial) | limit(Trial) | nothing

// Strides from `start` toward `end`, until it reaches the target.
fn find_crossing(path: Path, start: Point, end: Position, edit pricer: Pricer) -> Ending {
  proved require allows_scaling(pricer.request, path.base, path.bands)
  proved require start.is_known(path, pricer) and path.reaches(end)
  claim pricer.follows(old pricer, has_stopped: fails)
  claim if succeeds and result is :crossing(found) | :limit(found) {
    path.may_give(found.prices) and pricer.has_tried(found)
  }

  claim if succeeds and are_widest(path.bands, pricer) and start.position == path.origin() {
    if result is not :crossing(_) {
      path.stayed_short(end, start.trial.miss.sign(), pricer)
    } else {
      pricer.has_found_crossing()
    }
  }

  first_miss = start.trial.miss
  long_way: Stride = path.position_of(max(path.lead, path.steps_for(telling_change)))
  var near = copy start, stride: Stride = path.base.size
  var bends = path.bends(), has_closed_in = false
  while near.position != end {
    invariant near.is_known(path, pricer) and near.trial.miss.sign() == first_miss.sign()
    invariant is_on_the_way(start.position, near.position, end)
    invariant if has_closed_in { stride >= long_way }
    decreases 2 * max(end - near.position, near.position - end)
      + bends.size
      + if has_closed_in { 0 } else { 1 }

    reach: Position = end.clamp(near.position - stride, near.position + stride)
    bend = next_bend(bends, near.position, reach)
    position = bend else reach
    priced = path.visit(position, start, near, edit pricer)
    if priced is none and has_closed_in and bend is not none {
      bends.retain(other => other != position)
      continue
    }

    far = priced else close_in(path, near, position, edit pricer)
    miss = far.trial.miss
    if miss.sign() != first_miss.sign() { return :crossing(bisect(path, near, far, edit pricer)) }

    has_jumped_away = near.trial.miss.abs() <= min(first_miss.abs(), miss.abs() / 2)
    if has_jumped_away and look_back(path, near, far, edit pricer) is some(reached) {
      return :crossing(bisect(path, near, reached, edit pricer))
    }

    if far.position == near.position and stride >= long_way and bend is none {
      proof if are_widest(path.bands, pricer) { limit_is_as_far(path, near, position, pricer) }
      return :limit(near.trial)
    }

    proof if are_widest(path.bands, pricer) {
      ends_are_far(path, far.position, far.trial.prices, pricer.request.grid())
    }

    // Going on the wrong way would only hand the engine prices large enough to overflow it.
    has_gone_far = (far.position - start.position).abs() >= long_way
    if has_gone_far and miss.abs() >= first_miss.abs() { return :nothing }

    has_closed_in = far.position != position
    if has_closed_in {
      // There may be priced drafts past declined ones, as when a withholding brings the total back
      // within a limit. So after a decline, it looks from a long way off.
      stride = max(stride, long_way)
    } else if bend is none {
      stride = next_stride(stride, near.trial.miss, miss)
    } else {
      stride = path.base.size  // The pace so far says nothing of the pace past a bend.
    }

    near = far
  }

  proof if are_widest(path.bands, pricer) {
    ends_are_far(path, end, near.trial.prices, pricer.request.grid())
  }

  :nothing
}

// Strides grow, but only to half of what the last one suggests is left to the target. One that went
// well past the target could also pass a threshold, where the total falls short again.
fn next_stride(stride: Stride, miss_before: Miss, miss_after: Miss) -> Stride {
  longest = min(4 * stride, max_position)
  gain = miss_before.abs() - miss_after.abs()
  if gain <= 0 { return longest }

  // This is the miss times the stride over twice the gain, in parts that fit in 128 bits.
  miss = miss_after.abs()
  if miss >= 8 * gain { return longest }
  proof parts_of_stride_fit(miss, gain, stride)
  left = miss * (stride / gain) + miss * (stride % gain) / gain
  (left / 2).clamp(1, longest)
}

// The total was near the target at `short`, and has jumped away by `past`. This closes in on the
// jump, and returns a point on the way that reaches the target, if it meets one.
fn look_back(path: Path, short: Point, past: Point, edit pricer: Pricer) -> Point? {
  proved require allows_scaling(pricer.request, path.base, path.bands)
  proved require short.is_known(path, pricer) and past.is_known(path, pricer)
  claim pricer.follows(old pricer, has_stopped: fails)
  claim if succeeds and result is some(reached) {
    reached.is_known(path, pricer)
      and reached.trial.miss.sign() != short.trial.miss.sign()
      and reached.position != short.position
  }

  var near = short, far = past
  while (far.position - near.position).abs() > 1 {
    invariant min(short.position, far.position)
      <= near.position
      <= max(short.position, far.position)

    middle = try point_between(path, near, far, edit pricer)
    if middle.trial.miss.sign() != near.trial.miss.sign() { return middle }
    if middle.trial.miss.abs() <= near.trial.miss.abs() { near = middle } else { far = middle }
  }

  none
}

// Narrows a stretch that falls short of the target at one end, and reaches it at the other, to one
// step on one line. It goes on past an exact total, since prices nearer the start may be exact too.
// If declined drafts hide the crossing, it narrows the stretch to those.
fn bisect(path: Path, take short: Point, take reached: Point, edit pricer: Pricer) -> Trial {
  proved require allows_scaling(pricer.request, path.base, path.bands)
  proved require short.is_known(path, pricer) and reached.is_known(path, pricer)
  proved require short.trial.miss.sign() != reached.trial.miss.sign()
    and short.position != reached.position
  claim pricer.follows(old pricer, has_stopped: fails)
  claim if succeeds { path.may_give(result.prices) and pricer.has_tried(result) }
  claim if succeeds and are_open_above(path.bands) { pricer.has_found_crossing() }

  var near = short, far = reached
  while (far.position - near.position).abs() > 1 {
    // The total crosses the target somewhere between the two.
    invariant near.trial.miss.sign() != far.trial.miss.sign() and near.position != far.position

    middle = point_between(path, near, far, edit pricer) else break
    if middle.trial.miss.sign() == near.trial.miss.sign() { near = middle } else { far = middle }
  }

  proof if are_open_above(path.bands) { neighbors_cross(path, near, far, pricer) }
  if far.trial.miss.abs() < near.trial.miss.abs() { far.trial } else { near.trial }
}
