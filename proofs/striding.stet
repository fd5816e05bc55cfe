// Striding that ends without a crossing has gone far enough.

part of striding

// They hold every price that the request allows.
pub spec fn are_widest(bands: [Band], pricer: Pricer) -> Bool {
  are_open_above(bands)
    and sizes_of(bands) == pricer.request.grid().sizes
    and are_lowest(lows_of(bands), pricer.request.grid())
    and (have_a_floor(bands) or every band in bands { band.low == 1 })
}

// The leg set out from `near` toward `reach`, and ended where it was aimed or just before a
// decline.
spec fn Leg.leads_from(self, near: Point, reach: Position, path: Path, pricer: Pricer) -> Bool {
  @aim != near.position
    and is_on_the_way(near.position, @aim, reach)
    and (@is_to_bend or @aim == reach)
    and @far.is_known(path, pricer)
    and is_on_the_way(near.position, @far.position, @aim)
    and (@far.position != near.position or @far.trial == near.trial)
    and (@far.position == @aim
      or (path.is_declined_at(@aim, pricer) and @far.is_blocked(@aim, path, pricer)))
}

// Toward `end`, the total stayed on this side of the target as far as it's worth going.
pub spec fn stayed_short(path: Path, end: Position, side: Int, pricer: Pricer) -> Bool {
  (if end == path.base.size {
    tried_lowest(side, pricer.findings.target, pricer.request.grid(), pricer.history)
  })
    and (if end == path.most_steps() * path.base.size {
      tried_high(path.base, side, pricer.findings.target, pricer.request.grid(), pricer.history)
    })
}

// A far end that was declined counts as tried, once the search has closed in on the way to it.
proof fn limit_is_as_far(path: Path, point: Point, declined: Position, pricer: Pricer) {
  require are_widest(path.bands, pricer) and point.is_known(path, pricer)
  require point.is_blocked(declined, path, pricer) and path.is_declined_at(declined, pricer)

  spec side = point.trial.miss.sign()
  spec is_high = declined == path.most_steps() * path.base.size or declined >= 2 * path.origin()
  claim if declined == path.base.size {
    tried_lowest(side, pricer.findings.target, pricer.request.grid(), pricer.history)
  }

  claim if is_high and declined > point.position {
    tried_high(path.base, side, pricer.findings.target, pricer.request.grid(), pricer.history)
  }

  blocked_borders_decline(path, point, declined, pricer)
  declined_ends_are_far(path, declined, pricer)
}

proof fn declined_ends_are_far(path: Path, position: Position, pricer: Pricer) {
  require are_widest(path.bands, pricer) and path.is_declined_at(position, pricer)

  spec is_high = position == path.most_steps() * path.base.size or position >= 2 * path.origin()
  spec ends_count = (if position == path.base.size {
    declined_lowest(pricer.request.grid(), pricer.history)
  })
    and (if is_high {
      declined_high(path.base, pricer.request.grid(), pricer.history)
    })

  claim ends_count

  prove every prices: List<Steps> {
    if path.is_at(position, prices) and pricer.has_declined(prices) { ends_count }
  } by {
    ends_are_far(path, position, prices, pricer.request.grid())
  }
}

// The miss and the gain add up to a 64-bit number, so their product is at most 2^126.
proof fn parts_of_stride_fit(miss: Int, gain: Int, stride: Int) {
  require 0 <= miss < 8 * gain and miss + gain < 1 << 64 and stride >= 0
  claim 0 <= miss * (stride % gain) <= 1 << 126
  claim 0 <= miss * (stride % gain) / gain <= miss
  claim 0 <= miss * (stride / gain) <= 8 * stride

  prove (miss - gain) * (miss - gain) >= 0
}
