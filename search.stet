// Decides which prices the engine is asked about, in what order, and with how many calls.
//
// The original lines go first, and then each stage in turn, until an invoice is exact. A stage
// scales the prices, with any calls that are left. Then it has an equal part of those that remain,
// as each later stage will, for the attempts that `attempts_for` lists.

part proofs/search

import ./allowed {
  allows_scaling, is_scaling, original_is_allowed, same_rule_in_steps, scaling_is_allowed, steps_of,
}
import ./bands { bands_around, bands_holding, lighter_bands, rising_bands, widest_bands }
import ./budget { Budget }
import ./effort { tried_enough }
import ./invoice {
  Adjustable, LineItem, Steps, Weight, adjustable_lines, adjustable_steps, describes,
}
import ./nudging { nudge }
import ./places { first_stage, last_stage }
import ./pricer { Pricer, Stop }
import ./proportions { grid_in }
import ./scaling { Scaled, outermost_crossings, scale, scale_up, turning_points }
import ./stages { have_same_steps, stages_for }
import ./striding { are_widest }
import ./trial { Band, Miss, Trial, are_open_above, fits, have_a_floor }

// Searches in ever finer steps, until an invoice is exact.
pub fn search(lines: [LineItem], edit pricer: Pricer) {
  proved require lines == pricer.request.lines
  proved require pricer.call_count == 0 and pricer.request.stage == first_stage
  proved require pricer.stop is none
  claim pricer.continues(old pricer) and pricer.history.first()?.draft == lines
  claim if pricer.is_unbroken() { tried_enough_at(last_stage, pricer) }

  adjustable = adjustable_lines(lines, first_stage)
  prices = adjustable.map(line => line.steps)
  proof original_is_allowed(pricer.request, adjustable, prices)
  miss = pricer.miss_of(prices) else fail Stop.original_declined
  stages = stages_for(lines)
  for done, stage in stages {
    invariant pricer.continues(old pricer) and pricer.began_with(miss)
    invariant if done == stages.size and pricer.is_unbroken() {
      tried_enough_at(stages[done - 1], pricer)
    }

    proof exact_is_enough(pricer)
    if pricer.findings.exact is not none { return }

    pricer.begin_stage(stage)
    if pricer.stop is some(stop) { fail stop }
    search_stage(adjustable_lines(lines, stage), miss, stages.size - done - 1, edit pricer)
  }

  proof same_steps_need_same_effort(stages[stages.size - 1], last_stage, pricer)
}

// Each stage starts again from the original prices, whose total was `miss` from the target.
fn search_stage(lines: [Adjustable], miss: Miss, later_stages: Size, edit pricer: Pricer) {
  proved require describes(lines, pricer.request.lines, pricer.request.stage)
  proved require pricer.began_with(miss) and pricer.stage_budget is :the_rest
  claim pricer.continues(old pricer) and pricer.request.stage == old pricer.request.stage
  claim if later_stages == 0 and pricer.is_unbroken() {
    tried_enough_at(pricer.request.stage, pricer)
  }

  // Only an exact invoice ends a stage during its scaling.
  claim if fails and pricer.is_unbroken() { tried_enough_at(last_stage, pricer) } by {
    // An exact invoice is enough in any stage's steps.
    exact_is_enough(pricer)
  }

  original = Trial { prices: lines.map(line => line.steps), miss }
  widest = widest_bands(lines, pricer.request.drift)
  proof original_was_tried(pricer, lines, original)
  proof scaling_is_allowed(pricer.request, lines, original.prices, widest)
  prove are_widest(widest, pricer) by { same_rule_in_steps(pricer.request, lines) }
  scaled = scale(original, widest, edit pricer)

  // Scaling has no budget, or a low limit would let no stage get near the target.
  pricer.limit_stage(pricer.budget_of(pricer.calls_left() / (later_stages + 1)))
  spec scaled_pricer = pricer
  spec original_prices = original.prices

  // If this stops for more than the end of its budget, `pricer.stop` still says so.
  make_attempts(Space { lines, original, widest }, scaled, edit pricer) catch _ {}
  proof effort_is_kept(scaled_pricer, pricer, original_prices)
}

// Each attempt comes to some prices near the target, and refines them.
type Attempt =
  // The prices that scaling came to.
  | scaled
  // Where the total crosses the target, as just the credits or just the charges rise from the
  // floors.
  | one_side_raised
  // Where it first crosses, as prices rise from the lowest and as they fall from far above.
  | outermost

// How much of the stage's remaining calls each of an attempt's refinings may use.
type Portion = half | rest

// Scaling shrinks the credits along with the charges. So on an invoice that has both, and a floor
// to stop it, the drift still allows totals that scaling never comes to. Scaled prices that didn't
// cross the target wait for those, since small changes that are far from it can take all the calls.
table attempts_for(is_mixed_with_floor: Bool, has_crossed: Bool) -> List<(Attempt, Portion)> {
  false | _     => [(:scaled, :rest), (:outermost, :rest)]
  true  | true  => [(:scaled, :half), (:one_side_raised, :half), (:outermost, :rest)]
  true  | false => [(:one_side_raised, :half), (:scaled, :rest), (:outermost, :rest)]
}

// What a stage searches: its lines, their original prices, and every price that each may have.
type Space { lines: [Adjustable], original: Trial, widest: [Band] }

// Makes a stage's attempts in order, until one finds an exact invoice.
fn make_attempts(space: Space, scaled: Scaled, edit pricer: Pricer) {
  proved require space.suits(pricer) and space.has_scaled(scaled.trial, pricer)
  claim pricer.follows(old pricer, has_stopped: fails)

  is_mixed_with_floor = have_a_floor(space.widest)
    and space.lines.any(line => line.is_credit)
    and space.lines.any(line => not line.is_credit)
  for (attempt, portion) in attempts_for(is_mixed_with_floor, scaled.has_crossed) {
    invariant pricer.follows(old pricer, has_stopped: false)

    match attempt {
      :scaled => refine_scaled(space, scaled.trial, portion, edit pricer)
      :one_side_raised => refine_one_side_raised(space, portion, edit pricer)
      :outermost => refine_outermost(space, scaled.trial, portion, edit pricer)
    }

    if pricer.findings.exact is not none { return }
  }
}

fn refine_scaled(space: Space, scaled: Trial, portion: Portion, edit pricer: Pricer) {
  proved require space.suits(pricer) and space.has_scaled(scaled, pricer)
  claim pricer.follows(old pricer, has_stopped: fails)

  proof same_rule_in_steps(pricer.request, space.lines)
  bands = bands_around(space.lines, scaled.prices, space.widest, pricer.request.drift)
  refine(space.lines, scaled, bands, portion, edit pricer)
}

// From each place where the total may turn back, this raises just the credits if the total is too
// high, and otherwise just the charges.
fn refine_one_side_raised(space: Space, portion: Portion, edit pricer: Pricer) {
  proved require space.suits(pricer)
  claim pricer.follows(old pricer, has_stopped: fails)

  // Scaling can happen on an exact invoice, even if it ends without a crossing.
  if pricer.findings.exact is not none { return }

  original = space.original.prices
  drift = pricer.request.drift
  proof same_rule_in_steps(pricer.request, space.lines)
  for turn in turning_points(original, space.widest, edit pricer) {
    rising = rising_bands(space.lines, turn.prices, drift, of_credits: turn.miss > 0)
    proof scaling_is_allowed(pricer.request, space.lines, original, rising)
    if scale_up(original, turn, rising, edit pricer) is some(crossing) {
      bands = bands_holding(space.lines, crossing.prices, drift)
      refine(space.lines, crossing, bands, portion, edit pricer)
    }

    if pricer.findings.exact is not none { return }
  }
}

// This refines both crossings even if the first is exact, since the second may need less
// adjustment.
fn refine_outermost(space: Space, scaled: Trial, portion: Portion, edit pricer: Pricer) {
  proved require space.suits(pricer) and space.has_scaled(scaled, pricer)
  claim pricer.follows(old pricer, has_stopped: fails)

  var refined: List<Trial> = [scaled]
  for other in outermost_crossings(space.original, scaled.prices, space.widest, edit pricer) {
    invariant every earlier in refined { earlier.prices.size == space.lines.size }

    if refined.any(earlier => is_same_crossing(earlier.prices, other.prices)) { continue }
    refine_scaled(space, other, portion, edit pricer)
    refined.push(other)
  }
}

fn is_same_crossing(a: [Steps], b: [Steps]) -> Bool {
  proved require a.size == b.size

  for i, steps in a {
    if (steps - b[i]).abs() > 1 { return false }
  }

  true
}

// Looks for an exact invoice near `start`, by rescaling the lighter lines and then by combinations.
fn refine(lines: [Adjustable], start: Trial, bands: [Band], portion: Portion, edit pricer: Pricer) {
  proved require lines.size == bands.size and fits(start.prices, bands)
  proved require pricer.request.allows_all_in(bands) and pricer.has_tried(start)
  claim pricer.follows(old pricer, has_stopped: fails)

  budget: Budget = match portion {
    :half => pricer.budget_of(pricer.calls_left() - pricer.calls_left() / 2)
    :rest => :the_rest
  }

  // Rescaling uses up the budget too, but only combinations stop for it.
  rescaled = scale_lighter_lines(lines, start, bands, edit pricer)
  nudge(lines, rescaled, bands, budget, edit pricer)
}

// A cent on a line of 1,000 units moves the total by 10.00 or so, which may be far past the target.
// So this holds still the lines whose steps move it most, scales the others to make up the rest,
// and repeats that with ever lighter lines.
fn scale_lighter_lines(
  lines: [Adjustable],
  take start: Trial,
  bands: [Band],
  edit pricer: Pricer,
) -> Trial {
  proved require lines.size == bands.size and fits(start.prices, bands)
  proved require pricer.request.allows_all_in(bands) and pricer.has_tried(start)
  claim pricer.follows(old pricer, has_stopped: fails)
  claim if succeeds { fits(result.prices, bands) }

  var best = start, heaviest = heaviest_up_to(lines, u64.max_value())
  while best.miss != 0 and heaviest is some(held) {
    decreases heaviest else 0

    limit = held / 2
    lighter = lighter_bands(lines, best.prices, bands, limit)
    best = scale(best, lighter, edit pricer).trial
    heaviest = heaviest_up_to(lines, limit)
  }

  best
}

fn heaviest_up_to(lines: [Adjustable], limit: u64) -> Weight? {
  claim if result is some(weight) { 1 <= weight <= limit }

  lines.map(line => line.weight).filter(weight => weight <= limit).max()
}
