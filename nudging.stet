// Tries small combinations of changes up and down, the smallest first.
//
// Each line moves by whole notches, and the grain says how large those are. The finest grain goes
// first. Where its notches barely move the total, grains of about a cent follow.
//
// There are far too many combinations to put to the engine, so this measures what a notch does on
// each line, and asks only about those that look promising. An estimate never stands in for a
// total.

import ./budget { Budget }
import ./invoice { Adjustable, Steps, Weight, max_price }
import ./places { first_stage, step_size_of }
import ./pricer { Pricer }
import ./trial { Band, Miss, Trial, fits }

// These bound the work that's done between engine calls.
const max_levers = 16
const max_combinations = 200_000

// A line's effect is measured over this many notches if its band allows, to even out the rounding.
const probe_notches = 256

// How many of its steps a line is nudged by at a time.
type Notch = Steps

// What a notch is sized by. A fine price or a small quantity can take thousands of steps to move a
// total that's rounded to cents, and an engine may round either amounts or unit prices.
type Grain = steps | cents_of_amount | cents_of_price

// With fewer calls than this, a grain would do little more than measure its lines.
const least_grain_calls = 100

type Room = Int where 0 <= it <= max_price
type Change = Int where -max_price <= it <= max_price

// Estimates are whole numbers, of which this many make a cent. They can't be floats, because a
// library that has any sets its own rounding mode during a call, and the engine would run in that.
const parts_of_cent: i128 = 1 << 40

const max_effect: i128 = (1 << 65) * parts_of_cent
const max_estimate: i128 = (max_combinations + 2) * max_effect

type Effect = i128 where -max_effect <= it <= max_effect
type Estimate = i128 where -max_estimate <= it <= max_estimate
type Doubt = i128 where 0 <= it <= 2 * max_estimate

// A line that's nudged, how many notches it may go each way, and how far one moves the total.
type Lever { line: Size, notch: Notch, room_down: Room, room_up: Room, effect: Effect }

type Nudge { lever: Size, notches: Change }

// The nudges are in the levers' order, and none is zero. `estimate` is the miss that's expected.
type Combination { nudges: List<Nudge>, estimate: Estimate }

// However the lever is moved from `start`, its line stays in its band.
spec fn Lever.keeps_to(self, start: [Steps], bands: [Band]) -> Bool {
  @line < start.size == bands.size
    and start[@line] - @room_down * @notch >= bands[@line].low
    and start[@line] + @room_up * @notch <= bands[@line].high
}

spec fn Combination.has_room(self, levers: [Lever]) -> Bool {
  every each in @nudges {
    each.lever < levers.size
      and -levers[each.lever].room_down <= each.notches <= levers[each.lever].room_up
  }
}

// What the engine's answers have shown so far: the nearest miss or decline on each side, and the
// largest error in an estimate.
type Experience {
  below: Estimate = -max_estimate,
  above: Estimate = max_estimate,
  doubt: Doubt = 0,
}

fn Experience.note(edit self, estimate: Estimate, miss: Miss) {
  actual = miss * parts_of_cent
  if miss < 0 { @below = max(@below, actual) }
  if miss > 0 { @above = min(@above, actual) }
  @doubt = max(@doubt, (actual - estimate).abs())
}

// A decline is taken for the engine's limit, so no nearer total is expected past it, as seen from
// the start. Otherwise every combination past a limit would look promising, and use up the calls.
fn Experience.note_decline(edit self, estimate: Estimate, start_miss: Miss) {
  if not @below < estimate < @above { return }
  if start_miss > 0 { @below = estimate } else { @above = estimate }
}

// Whether a combination could hit the target, or should come a whole cent nearer than any so far.
fn Experience.is_promising(self, estimate: Estimate) -> Bool {
  estimate.abs() - parts_of_cent <= @doubt
    or @below + parts_of_cent / 2 < estimate < @above - parts_of_cent / 2
}

// Tries combinations in each grain, until one is exact. Each grain gets an equal part of what's
// left of the budget.
pub fn nudge(
  lines: [Adjustable],
  start: Trial,
  bands: [Band],
  budget: Budget,
  edit pricer: Pricer,
) {
  proved require lines.size == bands.size and fits(start.prices, bands)
  proved require pricer.request.allows_all_in(bands)
  claim pricer.follows(old pricer, has_stopped: fails)

  if start.miss == 0 { return }

  chosen = choose_lines(lines, bands)
  grains = grains_for(chosen, lines, bands)
  for done, grain in grains {
    left = pricer.calls_left(budget)
    calls = min(max(left / (grains.size - done), least_grain_calls), left)
    grain_budget = if done == grains.size - 1 { budget } else { pricer.budget_of(calls) }

    var levers = List<Lever>()
    for line in chosen {
      invariant every lever in levers { lever.keeps_to(start.prices, bands) }

      notch = notch_for_grain(grain, lines[line], bands[line])
      if measure(line, notch, start, bands, edit pricer) is some(lever) { levers.push(lever) }
    }

    combine(levers, start, proof_only(bands), grain_budget, edit pricer)
    if pricer.findings.exact is not none { return }
  }
}

// Works outward from `start`, by the number of notches changed. Once a combination is exact, it
// still tries the others of that size, since one of them may need less adjustment.
fn combine(
  levers: [Lever],
  start: Trial,
  bands: ProofOnly<List<Band>>,
  budget: Budget,
  edit pricer: Pricer,
) {
  proved require fits(start.prices, bands) and pricer.request.allows_all_in(bands)
  proved require every lever in levers { lever.keeps_to(start.prices, bands) }
  claim pricer.follows(old pricer, has_stopped: fails)

  var experience = Experience {}, is_exact = false, allowance = max_combinations, size = 0
  var ring: List<Combination> = [Combination { nudges: [], estimate: start.miss * parts_of_cent }]
  experience.note(start.miss * parts_of_cent, start.miss)
  while not is_exact and not ring.is_empty() {
    invariant pricer.follows(old pricer, has_stopped: false)
    invariant every combination in ring { combination.has_room(levers) }
    invariant every combination in ring { combination.estimate.abs() <= (size + 1) * max_effect }
    invariant allowance >= 0
      and size + allowance <= max_combinations + if ring.is_empty() { 1 } else { 0 }
    decreases max_combinations - size

    ring = one_notch_larger(ring, levers, allowance)
    allowance -= ring.size
    size += 1
    for combination in ring {
      // The proof takes a long search without this.
      invariant pricer.follows(old pricer, has_stopped: false)

      // Every single notch is tried, which shows how far the estimates can be trusted.
      if size > 1 and not experience.is_promising(combination.estimate) { continue }
      if not is_exact and pricer.has_spent(budget) { return }
      miss = pricer.miss_of(nudged(start.prices, bands, levers, combination)) else {
        experience.note_decline(combination.estimate, start.miss)
        continue
      }

      experience.note(combination.estimate, miss)
      if miss == 0 { is_exact = true }
    }
  }
}

// Returns the positions of the lines to nudge. Lines that differ in weight or tax reach more
// totals together than alike ones do, so it takes one of each kind before a second of any. Beyond
// that, lighter lines move the total less, and higher prices have more room. A line is only left
// out if its band is a single price. One that's on its floor can still be nudged up.
fn choose_lines(lines: [Adjustable], bands: [Band]) -> List<Size> {
  proved require lines.size == bands.size
  claim every line in result { line < lines.size }

  var positions = List.filled_by(lines.size, i => i).filter(i => bands[i].low < bands[i].high)
  positions.sort_by(i => (lines[i].weight, -lines[i].steps))

  var seen = Map<(Weight, Int), Int>(), ranked = List<(Int, Size)>()
  for i in positions {
    invariant every each in ranked { each.1 < lines.size }

    kind = (lines[i].weight, lines[i].tax_category)
    ranked.push((seen.get(kind) else 0, i))
    seen.increment(kind)
  }

  ranked.sort_by(((earlier_of_kind, _)) => earlier_of_kind)
  ranked.first_items(max_levers).map(((_, i)) => i)
}

// A weight of this much moves a line's amount by a cent.
const cent: Weight = 10_000_000_000

// The notch of the `steps` grain, and the least that any other has. Steps that move an amount by a
// fraction of a cent mostly round to the same total, and would use up the calls on it. So they're
// taken together, up to one of the steps that the line starts with.
fn finest_notch(line: Adjustable) -> Notch { Int(cent / line.weight).clamp(1, line.fineness) }

// A coarse notch is cut down until its band holds this many, which is about four each way.
const notches_per_band = 8

// A coarse grain's notch is a cent, or as much of one as the band has room for.
fn notch_for_grain(grain: Grain, line: Adjustable, band: Band) -> Notch {
  for_amount = Int(cent / line.weight)
  wanted = match grain {
    :steps => return finest_notch(line)
    :cents_of_amount => for_amount
    :cents_of_price => max(for_amount, step_size_of(first_stage) / line.step_size)
  }

  max(min(wanted, (band.high - band.low) / notches_per_band), finest_notch(line))
}

// A grain has to be this many times coarser than steps to be worth its calls. With up to four to a
// cent, as for a quarter of a unit, combinations of steps get far enough by themselves.
const least_coarsening = 5

// A coarser grain takes calls from the others, so it's only tried where a chosen line needs it.
fn grains_for(chosen: [Size], lines: [Adjustable], bands: [Band]) -> List<Grain> {
  proved require lines.size == bands.size and every line in chosen { line < lines.size }

  var has_fine_amount = false, has_fine_price = false
  for i in chosen {
    for_amount = notch_for_grain(:cents_of_amount, lines[i], bands[i])
    for_price = notch_for_grain(:cents_of_price, lines[i], bands[i])
    if for_amount >= least_coarsening * finest_notch(lines[i]) { has_fine_amount = true }
    if for_price >= least_coarsening * lines[i].fineness and for_price > for_amount {
      has_fine_price = true
    }
  }

  var grains: List<Grain> = [:steps]
  if has_fine_amount { grains.push(:cents_of_amount) }
  if has_fine_price { grains.push(:cents_of_price) }
  grains
}

// Returns none if the engine declines a notch's change to the line, both up and down.
fn measure(line: Size, notch: Notch, start: Trial, bands: [Band], edit pricer: Pricer) -> Lever? {
  proved require line < bands.size and fits(start.prices, bands)
  proved require pricer.request.allows_all_in(bands)
  claim pricer.follows(old pricer, has_stopped: fails)
  claim if succeeds and result is some(lever) { lever.keeps_to(start.prices, bands) }

  band = bands[line]
  room_down = (start.prices[line] - band.low) / notch
  room_up = (band.high - start.prices[line]) / notch
  up = effect_over(min(room_up, probe_notches), notch, line, start, bands, edit pricer)
  down = effect_over(-min(room_down, probe_notches), notch, line, start, bands, edit pricer)

  // One of those may have crossed a withholding's threshold. A single notch shows which to believe.
  single = effect_over(min(room_up, 1), notch, line, start, bands, edit pricer)
    else try effect_over(-min(room_down, 1), notch, line, start, bands, edit pricer)
  effect = [up, down].filter_map(each => each).min_by(each => (each - single).abs()) else single
  Lever { line, notch, room_down, room_up, effect }
}

// Returns how far each notch moves the total, on average, when one line's price moves by so many.
// Returns none if that's no change, or the engine declines it.
fn effect_over(
  notches: Change,
  notch: Notch,
  line: Size,
  start: Trial,
  bands: [Band],
  edit pricer: Pricer,
) -> Effect? {
  proved require line < bands.size and fits(start.prices, bands)
  proved require bands[line].low <= start.prices[line] + notches * notch <= bands[line].high
  proved require pricer.request.allows_all_in(bands)
  claim pricer.follows(old pricer, has_stopped: fails)

  if notches == 0 { return none }
  var prices = copy start.prices
  prices[line] += notches * notch
  miss = try pricer.miss_of(prices)
  (miss - start.miss) * parts_of_cent / notches
}

// Returns the combinations that change one notch more than those in `ring`, up to `limit` of them.
// Only the last nudge grows, or a later lever joins, so no combination is made twice.
fn one_notch_larger(ring: [Combination], levers: [Lever], limit: Size) -> List<Combination> {
  proved require every smaller in ring { smaller.has_room(levers) }
  proved require every smaller in ring { smaller.estimate.abs() <= max_estimate - max_effect }
  claim result.size <= limit
  claim every combination in result {
    any smaller in ring {
      combination.estimate.abs() <= smaller.estimate.abs() + max_effect
    }
  }

  claim every combination in result { combination.has_room(levers) }

  var larger = List<Combination>()
  for smaller in ring {
    last = smaller.nudges.last() else Nudge { lever: 0, notches: 0 }
    for at in last.lever..levers.size {
      lever = levers[at]
      before = if at == last.lever { last.notches } else { 0 }
      for way in [-1, 1] {
        notches = before + way
        if notches.abs() < before.abs() or not -lever.room_down <= notches <= lever.room_up {
          continue
        }

        if larger.size >= limit { return larger }

        var nudges = smaller.nudges.filter(each => each.lever != at)
        nudges.push(Nudge { lever: at, notches })
        larger.push(Combination { nudges, estimate: smaller.estimate + way * lever.effect })
      }
    }
  }

  larger
}

fn nudged(
  start: [Steps],
  bands: ProofOnly<List<Band>>,
  levers: [Lever],
  combination: Combination,
) -> List<Steps> {
  proved require fits(start, bands) and combination.has_room(levers)
  proved require every lever in levers { lever.keeps_to(start, bands) }
  claim fits(result, bands)

  var prices = copy start
  for each in combination.nudges {
    lever = levers[each.lever]
    prices[lever.line] = start[lever.line] + each.notches * lever.notch
  }

  prices
}
