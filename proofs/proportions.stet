// Lines that are given prices in proportion keep their proportions, and cheaper ones stay cheaper.

part of proportions

pub proof fn lines_follow_prices(original: [LineItem], draft: [LineItem], drift: Drift) {
  require keeps_terms(original, draft)
  require in_proportion(changeable(original), adjustable_prices(draft), drift)
  claim keeps_proportions(original, draft, drift)

  prove every factor: Factor {
    if prices_are_near(changeable(original), adjustable_prices(draft), factor, drift) {
      lines_are_near(original, draft, factor, drift)
    }
  } by {
    lines_follow_prices_at(original, draft, factor, drift)
  }
}

proof fn lines_follow_prices_at(
  original: [LineItem],
  draft: [LineItem],
  factor: Factor,
  drift: Drift,
) {
  require keeps_terms(original, draft)
  require prices_are_near(changeable(original), adjustable_prices(draft), factor, drift)
  claim lines_are_near(original, draft, factor, drift)

  if original.size > 0 {
    last = original.size - 1
    invoice.changeable_by_last(original)
    lines_follow_prices_at(original[..last], draft[..last], factor, drift)
  }
}

proof fn shares_keep_order(
  cheap: LineItem,
  cheap_now: Int,
  dear: LineItem,
  dear_now: Int,
  factor: Factor,
  drift: Drift,
) {
  require 0 < cheap.price <= dear.price
  require is_near_share(cheap, cheap_now, factor, drift)
    and is_near_share(dear, dear_now, factor, drift)
  claim (cheap_now - leeway(cheap)) * (10_000 - drift)
    <= (dear_now + leeway(dear)) * (10_000 + drift)

  spec d = factor.denominator
  spec share = dear.price.units * factor.numerator
  prove (cheap_now - leeway(cheap)) * d * 10_000 <= share * (10_000 + drift)
  prove share * (10_000 - drift) <= (dear_now + leeway(dear)) * d * 10_000
}
