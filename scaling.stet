// Scales prices up or down together, until the total crosses the target. These are the places that
// scaling can start from: given prices, the far ends, the turning points, and the bottom of bands.

import ./allowed { allows_scaling, base_is_scaling, is_scaling }
import ./effort { tried_lowest }
import ./invoice { Steps, max_price }
import ./narrowing { close_in }
import ./paths { Point, bottom_is_lowest, origin_is_base, path_through, telling_change }
import ./pricer { Pricer }
import ./striding { are_widest, find_crossing, stayed_short }
import ./trial { Band, Trial, are_open_above, fits, have_a_floor, lows_of }

// `has_crossed` says whether scaling found the total on both sides of the target.
pub data Scaled { trial: Trial, has_crossed: Bool = false }

// Returns the scaled prices that came nearest where the total crosses the target or the engine
// begins to decline, or `start` if none were nearer than that. Each price stays in its band.
pub fn scale(take start: Trial, bands: [Band], edit pricer: Pricer) -> Scaled {
  require start.prices.size == bands.size
  proved require fits(start.prices, bands) and allows_scaling(pricer.request, start.prices, bands)
  proved require pricer.has_tried(start)
  claim pricer.follows(old pricer, has_stopped: fails)
  claim if succeeds {
    is_scaling(start.prices, bands, result.trial.prices) and pricer.has_tried(result.trial)
  }

  claim if succeeds and are_widest(bands, pricer) { pricer.has_tried_enough(start.prices) }

  proof base_is_scaling(start.prices, bands)
  if start.miss == 0 { return Scaled { trial: start } }

  proof if bands.is_empty() { nothing_to_scale(start, pricer) }
  (path, lead_band) = path_through(start.prices, bands) else return Scaled { trial: start }

  // The lead may stop at its floor, or because of another's, before the other lines do.
  bottom = path.position_of(if have_a_floor(bands) { 1 } else { lead_band.low })
  top = path.position_of(min(lead_band.high, path.most_steps()))

  // Higher prices usually mean a higher total, but not if they're discounts or if they set off a
  // withholding. So the likelier way is only tried first.
  var best = copy start, has_crossed = false
  origin = Point { position: path.origin(), trial: start }
  proof origin_is_base(path)
  ends = if start.miss < 0 { [top, bottom] } else { [bottom, top] }
  for done, end in ends {
    invariant if are_widest(bands, pricer) {
      pricer.has_found_crossing()
        or every i in 0..done { stayed_short(path, ends[i], start.miss.sign(), pricer) }
    }

    ending = find_crossing(path, origin, end, edit pricer)
    if ending is :crossing(_) { has_crossed = true }
    found = match ending {
      :crossing(trial) | :limit(trial) => trial
      :nothing => continue
    }

    if found.miss.abs() < best.miss.abs() { best = found }
    if best.miss == 0 { break }
  }

  // The total stayed on one side of the target at both ends, unless it crossed.
  prove if are_widest(bands, pricer) and not pricer.has_found_crossing() and best.miss != 0 {
    stayed_short(path, path.base.size, start.miss.sign(), pricer)
      and stayed_short(path, path.position_of(path.most_steps()), start.miss.sign(), pricer)
  }

  Scaled { trial: best, has_crossed }
}

// Where a withholding sets in, the total drops, so it can meet the target on both sides of that.
// This scales up from the lowest prices, and down from far above both `original` and `scaled`, and
// returns the first crossing that each comes to. If the engine declines one of those ends, it
// starts from as near to it as the engine allows.
pub fn outermost_crossings(
  original: Trial,
  scaled: [Steps],
  bands: [Band],
  edit pricer: Pricer,
) -> List<Trial> {
  proved require are_open_above(bands) and fits(original.prices, bands)
  proved require allows_scaling(pricer.request, original.prices, bands)
    and pricer.has_tried(original)
  claim pricer.follows(old pricer, has_stopped: fails)
  claim if succeeds {
    every found in result {
      is_scaling(original.prices, bands, found.prices) and pricer.has_tried(found)
    }
  }

  base = original.prices
  (path, _) = path_through(base, bands) else return []
  furthest = max(path.lead, scaled.max() else path.lead)
  far_above = furthest + max(furthest, path.steps_for(telling_change))
  bottom = path.position_of(1)
  top = path.position_of(min(far_above, path.most_steps()))
  origin = Point { position: path.origin(), trial: original }
  proof base_is_scaling(base, bands)
  proof origin_is_base(path)

  var crossings = List<Trial>()
  for (position, end) in [(bottom, top), (top, bottom)] {
    prices = path.prices_at(position)
    start = match pricer.miss_of(prices) {
      some(miss) => Point { position, trial: Trial { prices, miss } }
      none => close_in(path, origin, position, edit pricer)
    }

    if start.trial.miss == 0 { continue }  // The pricer keeps it, and there's nothing to refine.
    if find_crossing(path, start, end, edit pricer) is :crossing(found) { crossings.push(found) }
  }

  crossings
}

// Returns the places where falling prices may stop or turn the total back, if the engine prices
// them. Those are the bends, from the highest down, and then the lowest prices.
pub fn turning_points(base: [Steps], bands: [Band], edit pricer: Pricer) -> List<Trial> {
  proved require fits(base, bands) and allows_scaling(pricer.request, base, bands)
  claim pricer.follows(old pricer, has_stopped: fails)
  claim if succeeds {
    every found in result {
      pricer.request.allows(found.prices) and pricer.has_tried(found)
    }
  }

  (path, _) = path_through(base, bands) else return []
  var trials = List<Trial>()
  for position in path.bends().reversed() + [path.position_of(1)] {
    prices = path.prices_at(position)
    if trials.last()?.prices == prices { continue }
    if pricer.miss_of(prices) is some(miss) { trials.push(Trial { prices, miss }) }
  }

  trials
}

// Scales `base` up from `lowest`, which is the bottom of the bands. Returns the prices that came
// nearest where the total crosses the target, if it does.
pub fn scale_up(base: [Steps], lowest: Trial, bands: [Band], edit pricer: Pricer) -> Trial? {
  proved require lowest.prices == lows_of(bands) and pricer.has_tried(lowest)
  proved require base.size == bands.size
    and every i, band in bands { base[i] * band.step_size <= max_price }
  proved require allows_scaling(pricer.request, base, bands)
    and pricer.request.allows(lowest.prices)
  claim pricer.follows(old pricer, has_stopped: fails)
  claim if succeeds and result is some(found) {
    pricer.request.allows(found.prices) and pricer.has_tried(found)
  }

  if lowest.miss == 0 { return lowest }

  (path, _) = try path_through(base, bands)
  start = Point { position: path.position_of(1), trial: lowest }
  proof bottom_is_lowest(path, lowest.prices)
  :crossing(found) =
    find_crossing(path, start, path.position_of(path.most_steps()), edit pricer) else return none
  found
}

proof fn nothing_to_scale(start: Trial, pricer: Pricer) {
  require start.prices.is_empty() and pricer.has_tried(start)
  claim pricer.has_tried_enough(start.prices)

  prove tried_lowest(
    start.miss.sign(),
    pricer.findings.target,
    pricer.request.grid(),
    pricer.history,
  )
}
