// Keeps the best of the invoices that the engine has priced.

import ./invoice { Line, Money, adjustment }

// Some lines, and the total in cents that the engine returned for them.
pub data Invoice { lines: List<Line>, total: Money }

// The nearest totals that were found on either side of the target. There's at least one.
pub data Nearest { below: Invoice?, above: Invoice? }

pub type Outcome = exact(Invoice) | nearest(Nearest)

pub data Findings { exact: Invoice? = none, below: Invoice? = none, above: Invoice? = none }

pub fn Findings.record(edit self, original: [Line], target: Money, take priced: Invoice) {
  if priced.total == target {
    if beats(priced, @exact, original, target) { @exact = priced }
  } else if priced.total < target {
    if beats(priced, @below, original, target) { @below = priced }
  } else if beats(priced, @above, original, target) {
    @above = priced
  }
}

// Compares two invoices on the same side of the target. The nearer total wins, then the smaller
// adjustment, and then the one that's already held.
fn beats(priced: Invoice, held: Invoice?, original: [Line], target: Money) -> Bool {
  best = held else return true
  if priced.total == best.total {
    adjustment(original, priced.lines) < adjustment(original, best.lines)
  } else if priced.total < target {
    priced.total > best.total
  } else {
    priced.total < best.total
  }
}

pub fn Findings.outcome(take self) -> Outcome {
  Findings { exact, below, above } = take self
  if exact is some(found) { :exact(found) } else { :nearest(Nearest { below, above }) }
}
