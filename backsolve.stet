// Works backward from an agreed total to the prices of an invoice's lines.

import ./findings { Findings, Invoice, Outcome }
import ./invoice { Line, Money, adjustable_lines, keeps_terms, max_lines, money_moved, reprice }
import ./search { Drift, search }
import ./trial { Stop }

// Whatever the caller's engine needs besides the lines. The library only hands it back.
pub foreign type Context

// The caller's tax and rounding code.
pub port Engine {
  // Returns what a draft invoice comes to, in cents, with its taxes, withholdings and rounding.
  // Returning none ends the search with a failure.
  total(context: Context, lines: [Line]) readonly -> Money?
}

claim never uses Engine.total except [solve]

pub type CallLimit = Int where it >= 1

pub data Options {
  // The most times that the engine may be called.
  max_engine_calls: CallLimit = 2_000,
  // How far a price may stray from its proportional share, beyond two cents, in hundredths of a
  // percent of that share.
  max_drift: Drift = 200,
}

pub data Answer {
  outcome: Outcome,
  engine_calls: Int,
  // Whether the search had more to try when it reached `max_engine_calls`.
  is_cut_short: Bool,
}

pub type Problem = engine_failed

export fn default_options() -> Options { Options {} }

// Looks for prices near the proportions of `lines` that the engine brings to `target`, in cents.
export fn solve(context: Context, lines: [Line], target: Money, options: Options) -> Answer
    fails Problem {
  require lines.size <= max_lines, "too many lines"

  // Every invoice in the answer has the total that the engine returned for those very lines, and
  // keeps the locked prices, quantities and tax categories.
  claim if succeeds {
    match result.outcome {
      :exact(found) => found.total == target and is_genuine(found, lines)
      :nearest(sides) => (sides.below is not none or sides.above is not none)
        and (if sides.below is some(below) { below.total < target and is_genuine(below, lines) })
        and (if sides.above is some(above) { above.total > target and is_genuine(above, lines) })
    }
  }

  // So does every draft that the engine sees.
  claim before Engine.total(_, draft) { keeps_terms(lines, draft) }

  // No draft that the engine priced is better than the answer.
  claim if succeeds {
    every Engine.total(_, draft) returned reply {
      if reply is some(total) {
        match result.outcome {
          :exact(found) => if total == target {
            money_moved(lines, found.lines) <= money_moved(lines, draft)
          }
          :nearest(sides) => (sides.below is some(below) and total <= below.total)
            or (sides.above is some(above) and total >= above.total)
        }
      }
    }
  }

  // An answer takes no more engine calls than were allowed.
  claim if succeeds {
    Engine.total.calls.size == result.engine_calls <= options.max_engine_calls
  }

  claim if succeeds and result.is_cut_short { result.engine_calls == options.max_engine_calls }

  // Only the engine can make this fail.
  claim if fails { Engine.total returned none }

  var findings = Findings(target), engine_calls = 0, is_cut_short = false
  consult_engine(context, lines, target, options, edit findings, edit engine_calls) catch stop {
    match stop {
      :out_of_calls => is_cut_short = true
      :engine_failed => fail Problem.engine_failed
    }
  }

  Answer { outcome: findings.outcome(), engine_calls, is_cut_short }
}

// Runs the search, puts each of its proposals to the engine, and records what the engine says.
fn consult_engine(
  context: Context,
  lines: [Line],
  target: Money,
  options: Options,
  edit findings: Findings,
  edit engine_calls: Int,
) fails Stop {
  proved require findings.is_empty() and findings.target == target and engine_calls == 0

  // The prover also takes these as what holds each time around the search's loops.
  claim engine_calls == Engine.total.calls.size
  claim engine_calls <= options.max_engine_calls
  claim before Engine.total(_, draft) { keeps_terms(lines, draft) }
  claim if fails :out_of_calls { engine_calls == options.max_engine_calls }
  claim findings.target == target
  claim if findings.exact is some(found) { is_genuine(found, lines) }
  claim if findings.below is some(found) { is_genuine(found, lines) }
  claim if findings.above is some(found) { is_genuine(found, lines) }
  claim fails :engine_failed or not findings.is_empty()
  claim if fails :engine_failed { Engine.total returned none }
  claim every Engine.total(_, draft) returned reply {
    if reply is some(total) { findings.covers(lines, draft, total) }
  }

  search(adjustable_lines(lines), options.max_drift, prices => {
    invariant engine_calls <= options.max_engine_calls

    // At least one call is allowed, so even a search that's cut short has something to return.
    invariant engine_calls == 0 or not findings.is_empty()

    if engine_calls == options.max_engine_calls { fail Stop.out_of_calls }
    draft = reprice(lines, prices)
    engine_calls += 1
    total = Engine.total(context, draft) else fail Stop.engine_failed
    findings.record(lines, Invoice { lines: draft, total })
    i128(total.units) - target.units
  })
}

// The invoice keeps the original's terms, and the engine returned its total for its lines.
spec fn is_genuine(invoice: Invoice, original: [Line]) -> Bool {
  keeps_terms(original, invoice.lines)
    and any Engine.total(_, draft) returned reply {
      draft == invoice.lines and reply == invoice.total
    }
}
