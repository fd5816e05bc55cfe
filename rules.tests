// Holds each answer against the rules in NOTES.md, using the engine's own record of its calls.

import random
import ./backsolve { CallLimit, Context, Engine, Options, Reply }
import ./engines { FakeEngine, Rules, total_by, total_of }
import ./findings { Invoice }
import ./helpers { answer, cut_to, line }
import ./invoice { Decimal6, LineItem, Money, Price }
import ./proportions { Drift }
import ./samples { AnyLine, usual_invoice, with_floor, with_usual_floors }

with Engine = FakeEngine { rules: :by_line }

fn money_moved(original: [LineItem], draft: [LineItem]) -> i128 {
  var moved: i128 = 0
  for i, was in original {
    quantity = i128(was.quantity.units)
    moved += (quantity * draft[i].price.units - quantity * was.price.units).abs()
  }

  moved
}

// It goes by the digits that are printed, so as to share no arithmetic with the library.
fn places_of(price: Price) -> Int {
  digits = price.text()
  var places = 6
  while places > 2 and digits[digits.size - 7 + places] == '0' { places -= 1 }
  places
}

// The most places that a price has, of those that have more than they started with.
fn stage_of(original: [LineItem], draft: [LineItem]) -> Int {
  gained =
    List.filled_by(draft.size, i => (places_of(original[i].price), places_of(draft[i].price)))
  gained.filter(((was, now)) => now > was).map(((_, now)) => now).max() else 2
}

// Whether one factor puts each unlocked price within two steps and the drift of its share.
fn is_in_proportion(original: [LineItem], draft: [LineItem], drift: Drift) -> Bool {
  slack = F64(drift) / 10_000.0
  var least = 0.0, most = F64.infinity()
  for i, was in original {
    if was.is_locked or was.price == 0 or was.quantity == 0 { continue }
    step = F64(10).powi(6 - places_of(was.price))
    before = F64(was.price.units.abs()) / step
    after = F64(draft[i].price.units.abs()) / step
    least = max(least, (after - 2.0) / (before * (1.0 + slack)))
    if slack < 1.0 { most = min(most, (after + 2.0) / (before * (1.0 - slack))) }
  }

  least <= most * (1.0 + 4.0 * F64.epsilon())
}

test "the check of proportions makes no exception for a price on its floor" {
  original = [LineItem { ..line(1, 100.00), floor: 90.00 }, line(1, 100.00)]
  expect is_in_proportion(original, [line(1, 90.00), line(1, 87.00)], 200)
  expect not is_in_proportion(original, [line(1, 90.00), line(1, 50.00)], 200)
  expect not is_in_proportion(original, [line(1, 90.01), line(1, 50.00)], 200)
  expect not is_in_proportion(original, [line(1, 90.00), line(1, 100.00)], 200)
}

test "the check of proportions allows two steps and the drift on each line, and no more" {
  original = [line(1, 100.00), line(1, 100.00)]
  expect is_in_proportion(original, [line(1, 49.98), line(1, 50.02)], 0)
  expect not is_in_proportion(original, [line(1, 49.98), line(1, 50.03)], 0)
  expect is_in_proportion(original, [line(1, 48.98), line(1, 51.02)], 200)
  expect not is_in_proportion(original, [line(1, 48.98), line(1, 51.03)], 200)

  fine = List.filled(2, line(1, 0.0035, max_places: 6))
  expect is_in_proportion(fine, [fine[0], LineItem { ..fine[0], price: 0.0039 }], 0)
  expect not is_in_proportion(fine, [fine[0], LineItem { ..fine[0], price: 0.003901 }], 0)
}

fn expect_terms_kept(original: [LineItem], draft: [LineItem]) {
  expect draft.size == original.size
  for i, was in original {
    is_fixed = was.is_locked or was.quantity == 0
    expect draft[i] == if is_fixed { was } else { LineItem { ..was, price: draft[i].price } }
    expect draft[i].price.units.sign() == was.price.units.sign()
    expect places_of(draft[i].price) <= max(was.max_places, 2)
    expect was.floor == 0 or draft[i].price >= was.floor
  }
}

fn expect_rules_kept(lines: [LineItem], target: Money, options: Options) {
  given = answer(lines, target, options) catch problem {
    replies = Engine.total.calls.filter_map(call => call.result)
    match problem {
      :engine_failed => expect replies.find(:failed) == replies.size - 1
      :original_declined => expect replies == [:declined]
    }

    return
  }

  calls = Engine.total.calls
  var priced = List<Invoice>()
  for call in calls {
    expect_terms_kept(lines, call.args.lines)
    expect is_in_proportion(lines, call.args.lines, options.max_drift)
    expect call.result != some(:failed)
    if call.result is some(:total(total)) { priced.push(Invoice { lines: call.args.lines, total }) }
  }

  expect priced[0].lines == lines and (priced[0].total != target or calls.size == 1)
  expect given.engine_calls == calls.size and calls.size <= options.max_engine_calls
  expect given.declined_drafts == calls.size - priced.size
  expect not given.is_cut_short or calls.size == options.max_engine_calls

  if calls.find_where(call => call.result == some(:total(target))) is some(first_hit) {
    var plainest_hit = 6
    for call in calls[first_hit..] {
      stage = stage_of(lines, call.args.lines)
      expect stage <= plainest_hit
      if call.result == some(:total(target)) { plainest_hit = stage }
    }
  }

  ranked = priced.sorted_by(each => money_moved(lines, each.lines))
  hits = ranked.filter(each => each.total == target)
  match given.outcome {
    :exact(found) => expect hits.first() == found
    :nearest(sides) => {
      expect hits.is_empty()
      highest_below = priced.map(each => each.total).filter(total => total < target).max()
      lowest_above = priced.map(each => each.total).filter(total => total > target).min()
      plainest = ranked.sorted_by(each => stage_of(lines, each.lines))
      expect sides.below == plainest.first_where(each => each.total == highest_below)
      expect sides.above == plainest.first_where(each => each.total == lowest_above)
    }
  }
}

test "the rules hold for any input in cents" (
  rules: Rules,
  drawn: List<AnyLine>,
  target: Money,
  options: Options,
) {
  lines = drawn.map(each => AnyLine { ..each, max_places: 2 }.item())

  // A test can record 256 MiB of calls, and a line takes 40 bytes.
  max_engine_calls = min(options.max_engine_calls, 6_000_000 / (lines.size + 4))
  with Engine = FakeEngine { rules } {
    expect_rules_kept(lines, target, Options { ..options, max_engine_calls })
  }
}

// It checks each draft as it comes, so that a test needn't record them.
type CheckingEngine { original: List<LineItem>, drift: Drift, call_count: Int = 0 }

CheckingEngine is Engine {
  fn total(edit self, _context: Context, lines: [LineItem]) -> Reply {
    @call_count += 1
    expect_terms_kept(@original, lines)
    expect is_in_proportion(@original, lines, @drift)
    :total(total_by(:cash, lines) else return :failed)
  }
}

test "the drafts keep the rules in a search that's too long to record" {
  set_time_limit(120s)
  lines = List.filled(151, line(411_554_740.152125, 429_496.72, tax_category: 10))
  options = Options { max_engine_calls: Int.max_value(), max_drift: 9_001 }
  with Engine = CheckingEngine { original: lines, drift: options.max_drift } {
    // In the end, the high prices overflow the engine's total.
    expect answer(lines, 64_255_333_601_702_365.88, options) fails :engine_failed
    expect Engine.call_count == 44_660
  }
}

// With no limit, each stage can ask about 200,000 combinations, more than a test can record.
type ModestLimit = CallLimit where it <= 5_000

test "the rules hold for any lines with finer prices" (
  rules: Rules,
  drawn: List<AnyLine>,
  target: Money,
  max_engine_calls: ModestLimit,
  max_drift: Drift,
) {
  set_time_limit(120s)
  lines = drawn.map(each => each.item())
  options = Options { max_engine_calls, max_drift }
  with Engine = FakeEngine { rules } { expect_rules_kept(lines, target, options) }
}

test "the rules hold for usual invoices" (rules: Rules, seed: u64, is_rushed: Bool) {
  var rng = random.new(seed)
  size = 1 + rng.below(8)
  lines = usual_invoice(edit rng, size)
  total = total_of(rules, lines)
  target = Money.units(total.units * (50 + rng.below(100)) / 100 + rng.below(100))
  options = Options { max_engine_calls: if is_rushed { 1 + rng.below(60) } else { 2_000 } }
  with Engine = FakeEngine { rules } { expect_rules_kept(lines, target, options) }
}

// It declines a negative total, and some of the other drafts, by a lottery on their prices.
type ChoosyEngine { declined_percent: Int }

ChoosyEngine is Engine {
  fn total(self, _context: Context, lines: [LineItem]) -> Reply {
    total = total_by(:by_line, lines) else return :failed
    var lottery = random.new(u64.wrap(lines.sum(each => each.price.units) + total.units))
    if total < 0 or lottery.below(100) < @declined_percent { :declined } else { :total(total) }
  }
}

test "the rules hold for an engine that declines here and there" (seed: u64, is_rushed: Bool) {
  var rng = random.new(seed)
  size = 1 + rng.below(4)
  lines = usual_invoice(edit rng, size)
  target = Money.units(rng.below(1_000_000) - 100_000)
  options = Options { max_engine_calls: if is_rushed { 1 + rng.below(60) } else { 2_000 } }
  with Engine = ChoosyEngine { declined_percent: [0, 5, 50][rng.below(3)] } {
    expect_rules_kept(lines, target, options)
  }
}

// Its totals have nothing to do with the lines, so every estimate is wrong.
type ErraticEngine { rng: random.Rng, declined_percent: Int }

ErraticEngine is Engine {
  fn total(edit self, _context: Context, _lines: [LineItem]) -> Reply {
    if @rng.below(500) == 0 { return :failed }
    if @rng.below(100) < @declined_percent { return :declined }
    :total(Money.units(@rng.below(100)))
  }
}

test "the rules hold for an engine that answers at random" (seed: u64) {
  var rng = random.new(seed)
  lines = usual_invoice(edit rng, 4)
  declined_percent = each(0, 5, 50)
  with Engine = ErraticEngine { rng, declined_percent } {
    expect_rules_kept(lines, 0.50, Options {})
  }
}

// Each line allows 2 to 6 places, and a quarter of them start with more than cents if they can.
fn usual_invoice_with_places(edit rng: random.Rng) -> List<LineItem> {
  size = 1 + rng.below(5)
  usual_invoice(edit rng, size).map(each => {
    max_places = i32(2 + rng.below(5))
    fraction = Decimal6.units(if rng.below(4) == 0 { rng.below(10_000) } else { 0 })
    LineItem { ..each, price: cut_to(each.price + fraction, max_places), max_places }
  })
}

test "the rules hold for usual invoices with finer prices" (
  rules: Rules,
  seed: u64,
  is_rushed: Bool,
) {
  set_time_limit(120s)
  var rng = random.new(seed)
  lines = usual_invoice_with_places(edit rng)
  total = total_of(rules, lines)
  target = Money.units(total.units * (50 + rng.below(100)) / 100 + rng.below(100))
  options = Options {
    max_engine_calls: if is_rushed { 1 + rng.below(200) } else { 2_000 },
    max_drift: [0, 200][rng.below(2)],
  }

  with Engine = FakeEngine { rules } { expect_rules_kept(lines, target, options) }
}

test "the rules hold for finer prices, with engines that decline or answer at random" (
  seed: u64,
  is_erratic: Bool,
) {
  set_time_limit(120s)
  var rng = random.new(seed)
  lines = usual_invoice_with_places(edit rng)
  declined_percent = [0, 5, 50][rng.below(3)]
  if is_erratic {
    with Engine = ErraticEngine { rng, declined_percent } {
      expect_rules_kept(lines, 0.50, Options { max_engine_calls: 200 })
    }
  } else {
    target = Money.units(rng.below(1_000_000) - 100_000)
    with Engine = ChoosyEngine { declined_percent } { expect_rules_kept(lines, target, Options {}) }
  }
}

test "the rules hold for any lines with floors" (
  rules: Rules,
  drawn: List<(AnyLine, Price)>,
  target: Money,
  max_engine_calls: ModestLimit,
  max_drift: Drift,
) {
  set_time_limit(120s)
  lines = drawn.map(((each, floor)) => with_floor(each.item(), floor.abs()))
  options = Options { max_engine_calls, max_drift }
  with Engine = FakeEngine { rules } { expect_rules_kept(lines, target, options) }
}

test "the rules hold for usual invoices with floors" (rules: Rules, seed: u64) {
  set_time_limit(120s)
  var rng = random.new(seed)
  plain = usual_invoice_with_places(edit rng)
  lines = with_usual_floors(edit rng, plain)
  total = total_of(rules, lines)
  target = Money.units(total.units * (50 + rng.below(60)) / 100 + rng.below(100))
  options = Options { max_drift: [0, 200][rng.below(2)] }
  with Engine = FakeEngine { rules } { expect_rules_kept(lines, target, options) }
}

test "the rules hold for floors, with an engine that declines here and there" (seed: u64) {
  set_time_limit(120s)
  var rng = random.new(seed)
  plain = usual_invoice_with_places(edit rng)
  lines = with_usual_floors(edit rng, plain)
  target = Money.units(rng.below(300_000) - 100_000)
  with Engine = ChoosyEngine { declined_percent: [0, 5, 50][rng.below(3)] } {
    expect_rules_kept(lines, target, Options {})
  }
}

// It gives the target for one draft, whatever that comes to.
type WhimsicalEngine { target: Money, calls_until_hit: Int }

WhimsicalEngine is Engine {
  fn total(edit self, _context: Context, lines: [LineItem]) -> Reply {
    @calls_until_hit -= 1
    total = total_by(:by_line, lines) else return :failed
    :total(if @calls_until_hit == 0 { @target } else { total })
  }
}

// Some of a finer stage's drafts have plain prices, so this also makes those the exact one.
test "no finer draft follows an exact one, on whichever call that comes" {
  with Engine = WhimsicalEngine { target: 100.01, calls_until_hit: each(1..=400) } {
    expect_rules_kept([line(1, 100.00, max_places: 6)], 100.01, Options {})
  }
}
