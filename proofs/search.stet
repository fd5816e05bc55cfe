// Each part of the search is given only prices that keep their proportions.

part of search

proof fn scaling_is_allowed(request: Request, original: [Steps], bands: [Band]) {
  require original == adjustable_steps(request.lines)
  require bands.size == original.size and is_unbounded(bands)
  claim request.allows(original) and allows_scaling(request, original, bands)

  originals_are_scaled(original)
  prove every prices: List<Steps> {
    if is_scaling(original, bands, prices) { request.allows(prices) }
  } by {
    small_changes_keep_proportions(original, prices, prices, request.drift)
  }
}

spec fn is_narrow(band: Band, scaled: Steps, drift: Drift) -> Bool {
  is_small_change(scaled, band.low, drift) and is_small_change(scaled, band.high, drift)
}

proof fn bands_are_allowed(request: Request, original: [Steps], scaled: [Steps], bands: [Band]) {
  require original == adjustable_steps(request.lines) and is_scaled(original, scaled)
  require bands.size == scaled.size == original.size
  require every i in 0..bands.size { is_narrow(bands[i], scaled[i], request.drift) }
  claim request.allows_all_in(bands)

  prove every prices: List<Steps> {
    if fits(prices, bands) { request.allows(prices) }
  } by {
    small_changes_keep_proportions(original, scaled, prices, request.drift)
  }
}
