// Tests the search with engines that decline some drafts.

import ./backsolve { Answer, Context, Engine, Options, Reply }
import ./engines { FakeEngine, total_by }
import ./findings { Invoice, Nearest }
import ./helpers { answer, fixed, untaxed }
import ./invoice { LineItem }

with Engine = FakeEngine { rules: :by_line, lowest: 0 }

test "declining a negative total doesn't lose the nearest totals" {
  expect answer([untaxed(3, 100.00), fixed(-50.00)], 220.01).outcome == :nearest(Nearest {
    below: Invoice { lines: [untaxed(3, 90.00), fixed(-50.00)], total: 220.00 },
    above: Invoice { lines: [untaxed(3, 90.01), fixed(-50.00)], total: 220.03 },
  })
}

test "declining a negative total doesn't lose an exact invoice" {
  expect answer([untaxed(3, 10.00), untaxed(4, 9.00), fixed(-5.00)], 65.01).outcome is :exact(_)
}

test "a target that's right on the lowest total is reached" {
  expect answer([fixed(1_000.00), untaxed(1, -100.00)], 0).outcome
    == :exact(Invoice { lines: [fixed(1_000.00), untaxed(1, -1_000.00)], total: 0 })
}

test "a target that's below the lowest total gets that total" {
  found = answer([fixed(1_000.00), untaxed(1, -100.00)], -10.00)
  lowest = Invoice { lines: [fixed(1_000.00), untaxed(1, -1_000.00)], total: 0 }
  expect found.outcome == :nearest(Nearest { below: none, above: lowest })
  expect found.declined_drafts >= 1 and not found.is_cut_short
}

test "a target just under the highest total is reached, and one above it gets that total"
    with Engine = FakeEngine { rules: :by_line, highest: 2_000.00 } {
  expect answer([untaxed(1, 100.00)], 1_999.99).outcome
    == :exact(Invoice { lines: [untaxed(1, 1_999.99)], total: 1_999.99 })

  highest = Invoice { lines: [untaxed(1, 2_000.00)], total: 2_000.00 }
  expect answer([untaxed(1, 100.00)], 2_500.00).outcome
    == :nearest(Nearest { below: highest, above: none })
}

test "cents are combined to reach a target that's right on a limit" {
  lines = [untaxed(13, 110.00), untaxed(15, 110.00), fixed(-2_800.01)]
  found = answer(lines, 0)
  expect found.outcome is :exact(_) and found.engine_calls < 150
}

test "a target is reached past the drafts that a withholding takes outside a limit" {
  // Prices from 5,000.01 to 5,191.39 come to less than this engine allows.
  with Engine = FakeEngine { rules: :threshold, lowest: 4_950.00 } {
    expect answer([untaxed(1, 4_990.00)], 95_350.00).outcome is :exact(_)
  }

  // Prices from 5,900.01 to 6,000.00 come to more.
  with Engine = FakeEngine { rules: :threshold, lowest: 0, highest: 4_900.00 } {
    expect answer([untaxed(1, 6_010.00), fixed(-1_000.00)], 4_000.00).outcome is :exact(_)
  }
}

test "the other side of a threshold is still tried when the far prices are declined"
    with Engine = FakeEngine { rules: :threshold, lowest: 0, highest: 8_000.00 } {
  // Three units come to the first total only with the withholding, and to the second only without.
  expect answer([untaxed(3, 1_730.00), fixed(-300.00)], 4_900.01).outcome is :exact(_)
  expect answer([untaxed(3, 1_900.00), fixed(-300.00)], 4_900.02).outcome is :exact(_)
}

test "declining the original lines fails the call at once" {
  expect answer([untaxed(1, 100.00), fixed(-300.00)], 50.00) fails :original_declined
  expect Engine.total.calls.size == 1
}

test "a failure after a decline is still a failure" {
  Engine.total.answer_next(:total(100.00))
  Engine.total.answer_next(:declined)
  Engine.total.answer_next(:failed)
  expect answer([untaxed(1, 100.00)], 77.77) fails :engine_failed
  expect Engine.total.calls.size == 3
}

test "declined drafts count toward the limit on calls" {
  lines = [untaxed(1, 100.00)]
  Engine.total.answer_next(:total(100.00))
  for _ in 0..4 { Engine.total.answer_next(:declined) }
  expect answer(lines, 90.00, Options { max_engine_calls: 5 }) == Answer {
    outcome: :nearest(Nearest { below: none, above: Invoice { lines, total: 100.00 } }),
    engine_calls: 5,
    is_cut_short: true,
    declined_drafts: 4,
  }

  expect Engine.total.calls.size == 5
}

// It prices any lines the first time that it sees them, and declines them after that.
type OnceOnlyEngine { seen: List<List<LineItem>> = [] }

OnceOnlyEngine is Engine {
  fn total(edit self, _context: Context, lines: [LineItem]) -> Reply {
    if @seen.any(draft => draft == lines) { return :declined }
    @seen.push(lines)
    :total(total_by(:by_line, lines) else return :failed)
  }
}

test "a total stands although the engine later declines the same lines"
    with Engine = OnceOnlyEngine {} {
  lines = [untaxed(2, 100.00, floor: 100.00)]
  found = answer(lines, 190.00)
  expect found.outcome == :nearest(Nearest { below: none, above: Invoice { lines, total: 200.00 } })
  expect found.declined_drafts >= 1
}
