// Keeps the best of the invoices that the engine has priced.

import ./invoice { LineItem, Money, adjustment, max_lines, money_moved }
import ./stages { earliest_stage, stage_of }

// Some lines, and the total in cents that the engine returned for them.
pub data Invoice { lines: List<LineItem>, total: Money }

// The nearest totals that were found on either side of the target. There's at least one.
pub data Nearest { below: Invoice?, above: Invoice? }

pub type Outcome = exact(Invoice) | nearest(Nearest)

pub type Findings {
  pub readonly target: Money,
  pub readonly exact: Invoice? = none,
  pub readonly below: Invoice? = none,
  pub readonly above: Invoice? = none,
}
  claim if @exact is some(found) { found.total == @target }
  claim if @below is some(found) { found.total < @target }
  claim if @above is some(found) { found.total > @target }

pub fn Findings.new(target: Money) -> Findings { Findings { target } }

pub spec fn Findings.is_empty(self) -> Bool { @exact is none and @below is none and @above is none }

pub spec fn Findings.all_have_size(self, size: Int) -> Bool {
  (if @exact is some(found) { found.lines.size == size })
    and (if @below is some(found) { found.lines.size == size })
    and (if @above is some(found) { found.lines.size == size })
}

// What's kept is at least as good as this draft, which came to `total`.
pub spec fn Findings.covers(self, original: [LineItem], draft: [LineItem], total: Money) -> Bool {
  opaque
  if total == @target {
    @exact is some(best) and money_moved(original, best.lines) <= money_moved(original, draft)
  } else if total < @target {
    @below is some(best)
      and (total < best.total or (total == best.total and wins_tie(original, best.lines, draft)))
  } else {
    @above is some(best)
      and (total > best.total or (total == best.total and wins_tie(original, best.lines, draft)))
  }
}

// Of two drafts with the same nearest total, `kept` is from an earlier stage, or else from the same
// one and with no more adjustment.
pub spec fn wins_tie(original: [LineItem], kept: [LineItem], other: [LineItem]) -> Bool {
  kept_stage = earliest_stage(original, kept)
  other_stage = earliest_stage(original, other)
  kept_stage < other_stage
    or (kept_stage == other_stage and money_moved(original, kept) <= money_moved(original, other))
}

pub fn Findings.record(edit self, original: [LineItem], take priced: Invoice) {
  proved require priced.lines.size == original.size <= max_lines and @all_have_size(original.size)
  claim @target == old @target and not @is_empty()
  claim @covers(original, priced.lines, priced.total)

  // Only this invoice can take another's place, and only one that it's at least as good as.
  claim @exact == old @exact or @exact == priced
  claim @below == old @below or @below == priced
  claim @above == old @above or @above == priced
  claim every draft: List<LineItem>, total: Money {
    if (old self).covers(original, draft, total) { @covers(original, draft, total) }
  }

  if priced.total == @target {
    if beats(priced, @exact, original, @target) { @exact = priced }
  } else if priced.total < @target {
    if beats(priced, @below, original, @target) { @below = priced }
  } else if beats(priced, @above, original, @target) {
    @above = priced
  }
}

// Compares two invoices on the same side of the target. The nearer total wins, then the earlier
// stage unless they're exact, then the smaller adjustment, and then the one that's already held.
fn beats(priced: Invoice, held: Invoice?, original: [LineItem], target: Money) -> Bool {
  proved require priced.lines.size == original.size <= max_lines
  proved require if held is some(best) { best.lines.size == original.size }

  best = held else return true
  if priced.total == best.total {
    stage = stage_of(original, priced.lines)
    held_stage = stage_of(original, best.lines)
    if priced.total != target and stage != held_stage { return stage < held_stage }
    adjustment(original, priced.lines) < adjustment(original, best.lines)
  } else if priced.total < target {
    priced.total > best.total
  } else {
    priced.total < best.total
  }
}

pub fn Findings.outcome(take self) -> Outcome {
  Findings { exact, below, above, .. } = take self
  if exact is some(found) { :exact(found) } else { :nearest(Nearest { below, above }) }
}
