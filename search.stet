// Decides which prices the engine is asked about, and in what order.

part proofs/search

import ./allowed {
  allows_scaling, is_scaling, original_is_allowed, same_rule_in_steps, scaling_is_allowed,
}
import ./bands { bands_around, bands_holding, lighter_bands, rising_bands, widest_bands }
import ./budget { Budget }
import ./effort { tried_enough }
import ./invoice {
  Adjustable, LineItem, Steps, Weight, adjustable_lines, adjustable_steps, describes,
}
import ./nudging { nudge }
import ./places { first_stage, last_stage }
import ./pricer { Pricer, Stop }
import ./proportions { grid_in }
import ./scaling { Scaled, are_widest, outermost_crossings, scale, scale_up, turning_points }
import ./stages { have_same_steps, stages_for }
import ./trial { Band, Miss, Trial, are_open_above, fits, have_a_floor }

// Searches in ever finer steps, until an invoice is exact.
pub fn search(lines: [LineItem], edit pricer: Pricer) {
  proved require lines == pricer.request.lines
  proved require pricer.call_count == 0 and pricer.request.stage == first_stage
  proved require pricer.stop is none
  claim pricer.continues(old pricer) and pricer.history.first()?.draft == lines
  claim if pricer.is_unbroken() { tried_enough_at(last_stage, pricer) }

  adjustable = adjustable_lines(lines, first_stage)
  prices = adjustable.map(line => line.steps)
  proof original_is_allowed(pricer.request, adjustable, prices)
  miss = pricer.miss_of(prices) else fail Stop.original_declined
  stages = stages_for(lines)
  for done, stage in stages {
    invariant pricer.continues(old pricer) and pricer.began_with(miss)
    invariant if done == stages.size and pricer.is_unbroken() {
      tried_enough_at(stages[done - 1], pricer)
    }

    proof exact_is_enough(pricer)
    if pricer.findings.exact is not none { return }

    pricer.begin_stage(stage)
    if pricer.stop is some(stop) { fail stop }
    search_stage(adjustable_lines(lines, stage), miss, stages.size - done - 1, edit pricer)
  }

  proof same_steps_need_same_effort(stages[stages.size - 1], last_stage, pricer)
}

// Each stage starts again from the original prices, whose total was `miss` from the target.
fn search_stage(lines: [Adjustable], miss: Miss, later_stages: Size, edit pricer: Pricer) {
  proved require describes(lines, pricer.request.lines, pricer.request.stage)
  proved require pricer.began_with(miss) and pricer.stage_budget is :the_rest
  claim pricer.continues(old pricer) and pricer.request.stage == old pricer.request.stage
  claim if later_stages == 0 and pricer.is_unbroken() {
    tried_enough_at(pricer.request.stage, pricer)
  }

  // Only an exact invoice ends a stage during its scaling.
  claim if fails and pricer.is_unbroken() { tried_enough_at(last_stage, pricer) } by {
    // An exact invoice is enough in any stage's steps.
    exact_is_enough(pricer)
  }

  original = Trial { prices: lines.map(line => line.steps), miss }
  widest = widest_bands(lines, pricer.request.drift)
  proof original_was_tried(pricer, lines, original)
  proof scaling_is_allowed(pricer.request, lines, original.prices, widest)
  prove are_widest(widest, pricer) by { same_rule_in_steps(pricer.request, lines) }
  scaled = scale(original, widest, edit pricer)

  // Scaling has no budget, or a low limit would let no stage get near the target.
  pricer.limit_stage(pricer.budget_of(pricer.calls_left() / (later_stages + 1)))
  spec scaled_pricer = pricer

  // If this stops for more than the end of its budget, `pricer.stop` still says so.
  refine_crossings(lines, original, scaled, widest, edit pricer) catch _ {}
  proof effort_is_kept(scaled_pricer, pricer, original.prices)
}

// Refines the crossing that scaling came to, and then the outermost ones if none is exact.
fn refine_crossings(
  lines: [Adjustable],
  original: Trial,
  scaled: Scaled,
  widest: [Band],
  edit pricer: Pricer,
) {
  proved require describes(lines, pricer.request.lines, pricer.request.stage)
  proved require original.prices == pricer.request.original() and pricer.has_tried(original)
  proved require are_open_above(widest) and allows_scaling(pricer.request, original.prices, widest)
  proved require fits(original.prices, widest)
  proved require is_scaling(original.prices, widest, scaled.trial.prices)
    and pricer.has_tried(scaled.trial)
  claim pricer.follows(old pricer, has_stopped: fails)

  proof same_rule_in_steps(pricer.request, lines)
  if have_a_floor(widest) and has_charges_and_credits(lines) {
    refine_near_floors(lines, original, scaled, widest, edit pricer)
  } else {
    refine(
      lines,
      scaled.trial,
      bands_around(lines, scaled.trial.prices, widest, pricer.request.drift),
      :the_rest,
      edit pricer,
    )
  }

  if pricer.findings.exact is not none { return }

  var refined: List<Trial> = [scaled.trial]
  for other in outermost_crossings(original, scaled.trial.prices, widest, edit pricer) {
    invariant every earlier in refined { earlier.prices.size == lines.size }

    if refined.any(earlier => is_same_crossing(earlier.prices, other.prices)) { continue }
    refine(
      lines,
      other,
      bands_around(lines, other.prices, widest, pricer.request.drift),
      :the_rest,
      edit pricer,
    )
    refined.push(other)
  }
}

fn has_charges_and_credits(lines: [Adjustable]) -> Bool {
  lines.any(line => line.is_credit) and lines.any(line => not line.is_credit)
}

// Scaling shrinks the credits along with the charges. So where floors stop it, the drift still
// allows totals that it never comes to. This also looks for those, from each place where the total
// may turn back. Each try leaves half of the calls for those after it.
fn refine_near_floors(
  lines: [Adjustable],
  original: Trial,
  scaled: Scaled,
  widest: [Band],
  edit pricer: Pricer,
) {
  proved require describes(lines, pricer.request.lines, pricer.request.stage)
  proved require original.prices == pricer.request.original() and fits(original.prices, widest)
  proved require are_open_above(widest) and allows_scaling(pricer.request, original.prices, widest)
  proved require is_scaling(original.prices, widest, scaled.trial.prices)
    and pricer.has_tried(scaled.trial)
  claim pricer.follows(old pricer, has_stopped: fails)

  proof same_rule_in_steps(pricer.request, lines)
  near_scaled = bands_around(lines, scaled.trial.prices, widest, pricer.request.drift)
  if scaled.has_crossed {
    refine(lines, scaled.trial, near_scaled, half_of_calls(pricer), edit pricer)
  }

  if pricer.findings.exact is not none { return }

  for turn in turning_points(original.prices, widest, edit pricer) {
    raise_one_side(lines, original.prices, turn, edit pricer)
    if pricer.findings.exact is not none { return }
  }

  // This comes last, since small changes that are far from the target can take all the calls.
  if not scaled.has_crossed {
    refine(lines, scaled.trial, near_scaled, :the_rest, edit pricer)
  }
}

// Raises just the credits if the total is too high at `start`, and otherwise just the charges.
fn raise_one_side(lines: [Adjustable], original: [Steps], start: Trial, edit pricer: Pricer) {
  proved require describes(lines, pricer.request.lines, pricer.request.stage)
  proved require original == pricer.request.original()
  proved require pricer.request.allows(start.prices) and pricer.has_tried(start)
  claim pricer.follows(old pricer, has_stopped: fails)

  drift = pricer.request.drift
  rising = rising_bands(lines, start.prices, drift, of_credits: start.miss > 0)
  proof scaling_is_allowed(pricer.request, lines, original, rising)
  crossing = scale_up(original, start, rising, edit pricer) else return
  bands = bands_holding(lines, crossing.prices, drift)
  refine(lines, crossing, bands, half_of_calls(pricer), edit pricer)
}

fn half_of_calls(pricer: Pricer) -> Budget {
  pricer.budget_of(pricer.calls_left() - pricer.calls_left() / 2)
}

fn is_same_crossing(a: [Steps], b: [Steps]) -> Bool {
  proved require a.size == b.size

  for i, steps in a {
    if (steps - b[i]).abs() > 1 { return false }
  }

  true
}

// Looks for an exact invoice near `start`.
fn refine(lines: [Adjustable], start: Trial, bands: [Band], budget: Budget, edit pricer: Pricer) {
  proved require lines.size == bands.size and fits(start.prices, bands)
  proved require pricer.request.allows_all_in(bands) and pricer.has_tried(start)
  claim pricer.follows(old pricer, has_stopped: fails)

  refined = scale_lighter_lines(lines, start, bands, edit pricer)
  nudge(lines, refined, bands, budget, edit pricer)
}

// A cent on a line of 1,000 units moves the total by 10.00 or so, which may be far past the target.
// So this holds still the lines whose steps move it most, scales the others to make up the rest,
// and repeats that with ever lighter lines.
fn scale_lighter_lines(
  lines: [Adjustable],
  take start: Trial,
  bands: [Band],
  edit pricer: Pricer,
) -> Trial {
  proved require lines.size == bands.size and fits(start.prices, bands)
  proved require pricer.request.allows_all_in(bands) and pricer.has_tried(start)
  claim pricer.follows(old pricer, has_stopped: fails)
  claim if succeeds { fits(result.prices, bands) }

  var best = start, heaviest = heaviest_up_to(lines, u64.max_value())
  while best.miss != 0 and heaviest is some(held) {
    invariant fits(best.prices, bands) and pricer.has_tried(best)
    decreases heaviest else 0

    limit = held / 2
    lighter = lighter_bands(lines, best.prices, bands, limit)
    best = scale(best, lighter, edit pricer).trial
    heaviest = heaviest_up_to(lines, limit)
  }

  best
}

fn heaviest_up_to(lines: [Adjustable], limit: u64) -> Weight? {
  claim if result is some(weight) { 1 <= weight <= limit }

  lines.map(line => line.weight).filter(weight => weight <= limit).max()
}
