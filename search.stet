// Decides which prices the engine is asked about, and in what order.

import ./invoice { Adjustable, Cents, max_cents }
import ./scaling { scale }
import ./trial { Band, Miss, Stop, Trial }

pub fn search(lines: [Adjustable], miss_of: fn([Cents]) -> Miss fails Stop) {
  prices = lines.map(line => line.cents)
  miss = miss_of(prices)
  _ = scale(Trial { prices, miss }, lines.map(_ => Band { low: 1, high: max_cents }), miss_of)
}
