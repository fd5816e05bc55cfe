import ./engines { FakeEngine, fees, sample, total_by }
import ./helpers {
  answer, exact_prices, fixed, line, locked, nearest_totals, only_below, prices_of, untaxed,
}

with Engine = FakeEngine { rules: :by_line }

test "an invoice that's already right is left alone, after one call" {
  expect exact_prices([line(2, 50.00), untaxed(1, 10.00)], 126.00) == [50.00, 10.00]
  expect Engine.total.calls.size == 1
}

test "prices are scaled up or down in proportion" {
  lines = [line(1, 100.00), line(1, 300.00)]
  expect exact_prices(lines, 580.00) == [125.00, 375.00]
  expect exact_prices(lines, 116.00) == [25.00, 75.00]
}

test "a locked line keeps its price, and the others make up for it" {
  expect exact_prices([locked(line(1, 100.00)), line(1, 100.00)], 290.00) == [100.00, 150.00]
}

test "a line of no units, or a free one, is left as it is while the others are scaled" {
  lines = [line(0, 70.00), line(1, 100.00), line(3, 0)]
  expect exact_prices(lines, 232.00) == [70.00, 200.00, 0]
}

test "withholdings are the engine's business" {
  expect exact_prices([line(1, 9_000.00, fees)], 9_533.33) == [10_000.00]
}

test "equal lines share out the last few cents" {
  lines = List.filled(4, untaxed(1, 10.00))
  expect exact_prices(lines, 44.02) == [11.01, 11.01, 11.00, 11.00]
}

test "a discount that's the only adjustable line grows to lower the total" {
  expect exact_prices([locked(line(1, 100.00)), line(1, -10.00)], 92.80) == [100.00, -20.00]
}

test "of a run of exact prices, the one nearest the original wins" {
  lines = [untaxed(0.1, 100.00)]
  expect exact_prices(lines, 11.00) == [109.95]
  expect exact_prices(lines, 9.00) == [90.04]
}

test "a price of one cent can stand in for one that isn't known" {
  expect exact_prices([untaxed(0.001, 0.01)], 5.00) == [4_995.00]
}

test "a line of few units makes up what a line of many jumps over" {
  // A cent on the first line is 10.00, and the target is partway up that step.
  lines = [untaxed(1_000, 0.50), untaxed(1, 500.00)]
  expect exact_prices(lines, 1_008.00) == [0.50, 508.00]
}

test "a line of few units makes up a jump only within the drift" {
  lines = [untaxed(1_000, 500.00), untaxed(1, 100.00)]
  expect nearest_totals(lines, 500_104.00) == (some(500_102.00), some(500_108.00))
  expect exact_prices(lines, 500_104.00, Options { max_drift: 400 }) == [500.00, 104.00]
}

test "a cent up on one line and down on another reaches what scaling can't" {
  lines = [untaxed(3, 10.00), untaxed(4, 10.00)]
  expect exact_prices(lines, 70.01) == [9.99, 10.01]
}

test "large quantities can take a combination of many cents" {
  // 7 × 13 - 15 × 6 is 1, and no smaller changes come to that.
  lines = [untaxed(13, 100.00), untaxed(15, 100.00)]
  expect exact_prices(lines, 2_800.01) == [100.07, 99.94]
  expect Engine.total.calls.size < 50
}

test "of two exact combinations of one size, the one that moves less money wins" {
  // A cent more on the last line and less on the third is exact too.
  lines = [5, 6, 8, 9].map(units => untaxed(invoice.Quantity.units(units * 1_000_000), 10.00))
  expect exact_prices(lines, 280.01) == [9.99, 10.01, 10.00, 10.00]
  expect Engine.total.calls.count(call => call.result == some(:total(280.01))) == 2
}

test "a total that rounding jumps over gets the nearest on either side" {
  // 100.03 comes to 116.03, and 100.04 to 116.05.
  expect nearest_totals([line(1, 90.00)], 116.04) == (some(116.03), some(116.05))
}

test "a target below the locked lines has only a total above it" {
  expect nearest_totals([locked(line(1, 100.00)), line(1, 50.00)], 80.00) == (none, some(116.01))
}

test "an invoice with nothing to adjust is priced as it is" {
  expect nearest_totals([locked(line(1, 100.00)), line(1, 0)], 200.00) == (some(116.00), none)
  expect nearest_totals([], -1.00) == (none, some(0))
  expect exact_prices([], 0) == []
}

test "prices that don't move the total aren't raised without end" {
  expect nearest_totals([line(1, 50.00, sample)], 10.00) == (some(0), none)
  expect Engine.total.calls.all(call => call.args.lines[0].price < 50_000)
}

test "a charge and a discount that nearly cancel are scaled as far as it takes" {
  lines = [untaxed(1, 100.00), untaxed(1, -99.99)]
  expect exact_prices(lines, 1.00) == [9_850.04, -9_849.04]
}

// It gives zero for a negative total.
type NoRefundEngine {}

NoRefundEngine is Engine {
  fn total(self, _context: Context, lines: [LineItem]) -> Reply {
    :total(max(total_by(:by_line, lines) else return :failed, 0))
  }
}

test "a charge outgrows a large credit, unless the total stands still on the way" {
  lines = [untaxed(1, 10_000.00), fixed(-30_000.00)]
  expect exact_prices(lines, 1_000.00) == [31_000.00, -30_000.00]

  with Engine = NoRefundEngine {} {
    found = answer(lines, 1_000.00)
    expect found.outcome == only_below(lines, prices_of(lines), 0) and not found.is_cut_short
  }
}

test "a search that runs out of calls says so, and gives what it has" {
  lines = [line(1, 100.00)]
  cut = answer(lines, 580.00, Options { max_engine_calls: 1 })
  expect cut.is_cut_short and cut.engine_calls == 1
  expect cut.outcome is :nearest(sides) and sides.below == Invoice { lines, total: 116.00 }
  expect not answer(lines, 116.00, Options { max_engine_calls: 1 }).is_cut_short
}

test "an engine that fails isn't called again" {
  Engine.total.answer_next(:total(1.00))
  Engine.total.answer_next(:failed)
  expect answer([line(1, 100.00)], 580.00) fails :engine_failed
  expect Engine.total.calls.size == 2
}

// This takes every part of the search, and isn't exact until the last.
const three_parts = [untaxed(13, 100.00), untaxed(15, 100.00), untaxed(40, 100.00)]

test "the engine's failure is reported at once, on whichever call it comes" {
  calls_needed = answer(three_parts, 7_000.01).engine_calls
  replies = Engine.total.calls.map(call => call.result else :failed)
  good_calls = each(0..calls_needed)
  for reply in replies[..good_calls] { Engine.total.answer_next(reply) }
  Engine.total.answer_next(:failed)
  expect answer(three_parts, 7_000.01) fails :engine_failed
  expect Engine.total.calls.size - calls_needed == good_calls + 1
}

test "the limit on calls holds on whichever call it's reached" {
  calls_needed = answer(three_parts, 7_000.01).engine_calls
  limit = each(1..=calls_needed)
  cut = answer(three_parts, 7_000.01, Options { max_engine_calls: limit })
  expect Engine.total.calls.size - calls_needed == limit
  expect cut.is_cut_short == (limit < calls_needed)
}

test "totals at the ends of 64 bits don't overflow" {
  Engine.total.answer_next(:total(Money.units(Int.min_value())))
  expect nearest_totals([line(1, 100.00)], Money.units(Int.max_value()))
    == (some(11_600_000_000.00), none)
}
