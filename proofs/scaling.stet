// What is known of the prices on a path.

part of scaling

pub spec fn is_unbounded(bands: [Band]) -> Bool {
  every band in bands { band.low == 1 and band.high == max_cents }
}

// What's known of each set of prices that scaling tries.
pub spec fn is_scaling(base: [Cents], bands: [Band], prices: [Cents]) -> Bool {
  fits(prices, bands) and (if is_unbounded(bands) { is_scaled(base, prices) })
}

pub spec fn allows_scaling(request: Request, base: [Cents], bands: [Band]) -> Bool {
  bands.size == request.size() and every prices: List<Cents> {
    if is_scaling(base, bands, prices) { request.allows(prices) }
  }
}

spec fn Path.may_give(self, prices: [Cents]) -> Bool { is_scaling(@base, @bands, prices) }

spec fn Path.reaches(self, position: Int) -> Bool {
  @base.size <= position <= max_cents * @base.size
}

// The lines are at one of two factors, so each is near its share by the factor halfway between.
proof fn path_is_scaled(path: Path, step: Cents, moved_on: Int, prices: [Cents]) {
  require is_unbounded(path.bands) and prices.size == path.base.size
  require step < max_cents or moved_on == 0
  require every i, cents in path.base {
    prices[i]
      == scale_price(cents, if i < moved_on { step + 1 } else { step }, path.lead, path.bands[i])
  }

  claim is_scaled(path.base, prices)

  spec halfway = Factor { numerator: 2 * step + 1, denominator: 2 * path.lead }
  prove every i, cents in path.base { is_within_a_cent(cents, prices[i], halfway) } by {
    near_halfway(cents, if i < moved_on { step + 1 } else { step }, step, path.lead, path.bands[i])
  }

  prove is_scaled_by(path.base, prices, halfway)
}

proof fn near_halfway(cents: Cents, to: Cents, step: Cents, from: Cents, band: Band) {
  require cents <= from and step <= to <= step + 1 and band.low == 1 and band.high == max_cents
  claim is_within_a_cent(cents, scale_price(cents, to, from, band), Factor {
    numerator: 2 * step + 1,
    denominator: 2 * from,
  })

  cases to == step
}
