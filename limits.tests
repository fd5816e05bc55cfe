// Tests the search on drawn invoices, with engines that decline the totals beyond a limit.

import random
import ./backsolve { Engine, Options }
import ./engines { FakeEngine, Rules, limited_to, total_of }
import ./helpers { answer, finest_step, totals_found }
import ./invoice { Decimal6, LineItem, Money }
import ./proportions { Drift }
import ./samples {
  drifts, floored_invoice, invoice_allowing_places, invoice_and_target, many_units,
  scaled_to_floors,
}

with Engine = FakeEngine { rules: :by_line }

// Returns the totals of each two drafts that the engine saw, if they differ by one line's finest
// step and it priced the first.
fn neighboring_totals(rules: Rules) -> List<(Money, Money)> {
  seen = Set.of(Engine.total.calls.map(call => call.args.lines.map(each => each.price.units)))
  var pairs = List<(Money, Money)>()
  for call in Engine.total.calls {
    some(:total(total)) = call.result else continue
    for i in 0..call.args.lines.size {
      for change in [-1, 1] {
        var other = copy call.args.lines
        other[i].floor = 0  // The change may go under it.
        other[i].price += Decimal6.units(change * finest_step(other[i]))
        if seen.has(other.map(each => each.price.units)) {
          pairs.push((total, total_of(rules, other)))
        }
      }
    }
  }

  pairs
}

fn expect_reached_or_narrowed(
  rules: Rules,
  lines: [LineItem],
  target: Money,
  max_drift: Drift = 200,
) {
  expect answer(lines, target, Options { max_drift }).outcome is :exact(_)
    or neighboring_totals(rules).any(((a, b)) => min(a, b) < target < max(a, b))
}

test "a target that's within a limit, or on it, is reached or narrowed to a cent" (
  rules: Rules,
  seed: u64,
) {
  var rng = random.new(seed)
  (lines, target) = invoice_and_target(edit rng, rules)
  original = total_of(rules, lines)
  margin = [0, 1, 100, 30_000][rng.below(4)]
  limit = target + Money.units((target - original).units.sign() * margin)
  with Engine = limited_to(limit, original, rules) {
    expect_reached_or_narrowed(rules, lines, target)
  }
}

test "a target that's within a limit, or on it, is reached or narrowed to the finest step" (
  rules: Rules,
  seed: u64,
) {
  set_time_limit(120s)
  var rng = random.new(seed)
  (lines, planted) = invoice_allowing_places(edit rng, rules, many_units)
  original = total_of(rules, lines)
  way = (planted - original).units.sign()
  target = planted - Money.units(way * rng.below(2))
  limit = planted + Money.units(way * [0, 1, 100, 30_000][rng.below(4)])
  with Engine = limited_to(limit, original, rules) {
    expect_reached_or_narrowed(rules, lines, target)
  }
}

// With two limits, the total can leave by one and come back through a window that's too narrow to
// find. So there's one here, which is either past the target or behind the original total.
test "with floors, a target that's within a limit is reached or narrowed to a cent" (seed: u64) {
  set_time_limit(120s)
  max_drift = each(drifts)
  var rng = random.new(seed)
  lines = floored_invoice(edit rng)
  original = total_of(:by_line, lines)
  target = total_of(:by_line, scaled_to_floors(lines, 5 + rng.below(105), max_drift))
  margin = Money.units([0, 1, 100, 30_000][rng.below(4)])
  engine = if rng.below(2) == 0 {
    FakeEngine { rules: :by_line, lowest: min(original, target) - margin }
  } else {
    FakeEngine { rules: :by_line, highest: max(original, target) + margin }
  }

  with Engine = engine {
    expect_reached_or_narrowed(:by_line, lines, target, max_drift)
  }
}

// Half of the drafts around such a target are declined. The seed is fixed, since the search is
// bounded and does miss a few.
test "a limit that's right on the target seldom hides an exact invoice" {
  set_time_limit(120s)
  rules = each(Rules.all)
  var rng = random.new(1)
  for _ in 0..300 {
    (lines, target) = invoice_and_target(edit rng, rules)
    if totals_found(rules, lines, target) != (some(target), some(target)) { continue }
    with Engine = limited_to(target, total_of(rules, lines), rules) {
      expect answer(lines, target).outcome is :exact(_)
    }
  }
}

// Puts a limit somewhere between the original total and the target.
fn expect_closing_in(
  edit rng: random.Rng,
  rules: Rules,
  lines: [LineItem],
  target: Money,
  max_drift: Drift = 200,
) {
  original = total_of(rules, lines)
  limit = original + Money.units((target - original).units * (1 + rng.below(99)) / 100)
  if limit == original { return }  // No price moves the total.

  with Engine = limited_to(limit, original, rules) {
    expect answer(lines, target, Options { max_drift }).outcome is :nearest(_)
    expect neighboring_totals(rules).any(((_, other)) => {
      if target < limit { other < limit } else { other > limit }
    })
  }
}

test "the search closes in on a limit that the target is beyond" (rules: Rules, seed: u64) {
  set_time_limit(120s)
  var rng = random.new(seed)
  (lines, target) = invoice_and_target(edit rng, rules)
  expect_closing_in(edit rng, rules, lines, target)
}

test "the search closes in on a limit in the finest steps" (rules: Rules, seed: u64) {
  set_time_limit(120s)
  var rng = random.new(seed)
  (lines, target) = invoice_allowing_places(edit rng, rules, many_units)
  expect_closing_in(edit rng, rules, lines, target)
}

test "with floors, the search closes in on a limit that the target is beyond" (seed: u64) {
  set_time_limit(120s)
  max_drift = each(drifts)
  var rng = random.new(seed)
  lines = floored_invoice(edit rng)
  target = total_of(:by_line, scaled_to_floors(lines, 5 + rng.below(105), max_drift))
  expect_closing_in(edit rng, :by_line, lines, target, max_drift)
}
