// Pins the drafts and answers for fixed samples, so that no change can alter them unnoticed.

import random
import ./backsolve { Engine, Options }
import ./engines { FakeEngine, Rules, limited_to, total_of }
import ./findings { Invoice, Outcome }
import ./helpers { answer, in_cents }
import ./invoice { LineItem, Money, Price }
import ./samples {
  few_units, invoice_allowing_places, invoice_and_target, many_units, mixed_invoice,
}

with Engine = FakeEngine { rules: :by_line }

data Case { engine: FakeEngine, lines: List<LineItem>, target: Money, options: Options }

// Solves a case for each of 100 rounds. Returns how many drafts there were, and the sums of the
// prices in the drafts and in the answers, with each price counted by `size_of`.
fn sums_over(size_of: fn(Price) -> Int, case_for: fn(Int) -> Case) -> (Int, Int, Int) {
  var answered = 0
  for round in 0..100 {
    case = case_for(round)
    with Engine = copy case.engine {
      for found in invoices_in(answer(case.lines, case.target, case.options).outcome) {
        answered += found.lines.sum(each => size_of(each.price))
      }
    }
  }

  drafts = Engine.total.calls.map(call => call.args.lines.sum(each => size_of(each.price)))
  (drafts.size, drafts.sum(), answered)
}

fn invoices_in(outcome: Outcome) -> List<Invoice> {
  match outcome {
    :exact(found) => [found]
    :nearest(sides) => [sides.below, sides.above].filter_map(found => found)
  }
}

// The target is within a cent of `reachable`, and the engine has a limit within 10.00 of that.
fn case_near_limit(
  edit rng: random.Rng,
  rules: Rules,
  round: Int,
  lines: [LineItem],
  reachable: Money,
) -> Case {
  target = reachable + Money.units(rng.below(3) - 1)
  limit = target + Money.units(rng.below(2_001) - 1_000)
  options = Options { max_engine_calls: 600, max_drift: [0, 200, 10_000][round % 3] }
  Case { engine: limited_to(limit, total_of(rules, lines), rules), lines, target, options }
}

// These sums were taken before an engine could decline.
test "an engine that never declines sees the same drafts as it always has" {
  (rules, calls, cents) = each(
    (Rules.by_line, 4_546, 557_690_500),
    (Rules.by_invoice, 4_646, 584_743_484),
    (Rules.cash, 21_699, 3_492_867_225),
    (Rules.threshold, 4_502, 559_642_818),
  )

  var rng = random.new(1)
  (draft_count, drafted_cents, _) = sums_over(in_cents, round => {
    lines = mixed_invoice(edit rng, 1 + round % 4, few_units)
    target = Money.units(total_of(rules, lines).units * (5 + rng.below(296)) / 100)
    Case { engine: FakeEngine { rules }, lines, target, options: Options { max_engine_calls: 300 } }
  })

  expect (draft_count, drafted_cents) == (calls, cents)
}

// These sums were taken when prices were in cents.
test "lines that allow two places get the same drafts and answers as they always have" {
  set_time_limit(120s)
  (rules, calls, drafted_cents, answered_cents) = each(
    (Rules.by_line, 13238, 1493605773, 11966766),
    (Rules.by_invoice, 13572, 1497635040, 10963605),
    (Rules.cash, 24251, 2997492895, 14144897),
    (Rules.threshold, 12985, 1542151463, 11966711),
  )

  var rng = random.new(2)
  sums = sums_over(in_cents, round => {
    (lines, reachable) = invoice_and_target(edit rng, rules)
    case_near_limit(edit rng, rules, round, lines, reachable)
  })

  expect sums == (calls, drafted_cents, answered_cents)
}

// These sums were taken before a line could have a floor.
test "lines with no floor get the same drafts and answers as they always have" {
  set_time_limit(120s)
  (rules, calls, drafted_units, answered_units) = each(
    (Rules.by_line, 28748, 32219375945643, 88464470743),
    (Rules.by_invoice, 28929, 32242693596512, 89183964643),
    (Rules.cash, 45749, 53913846856023, 128940299720),
    (Rules.threshold, 29008, 32551283975829, 89649963133),
  )

  var rng = random.new(3)
  sums = sums_over(
    price => price.units,
    round => {
      (lines, reachable) =
        invoice_allowing_places(edit rng, rules, [few_units, many_units][round % 2])
      case_near_limit(edit rng, rules, round, lines, reachable)
    },
  )

  expect sums == (calls, drafted_units, answered_units)
}
