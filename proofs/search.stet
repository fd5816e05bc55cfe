// Each part of the search is given only prices that keep their proportions.

part of search

proof fn scaling_is_allowed(
  request: Request,
  lines: [Adjustable],
  original: [Steps],
  bands: [Band],
) {
  require describes(lines, request.lines, request.stage) and original == request.original()
  require bands.size == original.size and is_unbounded(bands)
  claim request.allows(original) and allows_scaling(request, original, bands)

  originals_are_scaled(original)
  prove every prices: List<Steps> {
    if is_scaling(original, bands, prices) { request.allows(prices) }
  } by {
    small_changes_keep_proportions(
      request.lines, request.stage, lines, prices, prices, request.drift,
    )
  }
}

spec fn is_narrow(band: Band, scaled: Steps, line: Adjustable, drift: Drift) -> Bool {
  is_small_change(scaled, band.low, line.fineness, drift)
    and is_small_change(scaled, band.high, line.fineness, drift)
}

proof fn bands_are_allowed(request: Request, lines: [Adjustable], scaled: [Steps], bands: [Band]) {
  require describes(lines, request.lines, request.stage) and is_scaled(request.original(), scaled)
  require bands.size == scaled.size == lines.size
  require every i in 0..bands.size { is_narrow(bands[i], scaled[i], lines[i], request.drift) }
  claim request.allows_all_in(bands)

  prove every prices: List<Steps> {
    if fits(prices, bands) { request.allows(prices) }
  } by {
    small_changes_keep_proportions(
      request.lines, request.stage, lines, scaled, prices, request.drift,
    )
  }
}
