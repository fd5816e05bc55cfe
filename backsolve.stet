// Works backward from an agreed total to the prices of an invoice's lines.

import ./findings { Findings, Invoice, Outcome }
import ./invoice { Line, Money, adjustable_lines, max_lines, reprice }
import ./search { Drift, search }
import ./trial { Stop }

// Whatever the caller's engine needs besides the lines. The library only hands it back.
pub foreign type Context

// The caller's tax and rounding code.
pub port Engine {
  // Returns what a draft invoice comes to, in cents, with its taxes, withholdings and rounding.
  // Returning none ends the search with a failure.
  total(context: Context, lines: [Line]) readonly -> Money?
}

pub type CallLimit = Int where it >= 1

pub data Options {
  // The most times that the engine may be called.
  max_engine_calls: CallLimit = 2_000,
  // How far a price may stray from its proportional share, beyond two cents, in hundredths of a
  // percent of that share.
  max_drift: Drift = 200,
}

pub data Answer {
  outcome: Outcome,
  engine_calls: Int,
  // Whether the search had more to try when it reached `max_engine_calls`.
  is_cut_short: Bool,
}

pub type Problem = engine_failed

export fn default_options() -> Options { Options {} }

// Looks for prices near the proportions of `lines` that the engine brings to `target`, in cents.
export fn solve(context: Context, lines: [Line], target: Money, options: Options) -> Answer
    fails Problem {
  require lines.size <= max_lines, "too many lines"

  var findings = Findings {}, engine_calls = 0, is_cut_short = false
  search(adjustable_lines(lines), options.max_drift, prices => {
    if engine_calls == options.max_engine_calls { fail Stop.out_of_calls }
    draft = reprice(lines, prices)
    engine_calls += 1
    total = Engine.total(context, draft) else fail Stop.engine_failed
    findings.record(lines, target, Invoice { lines: draft, total })
    i128(total.units) - target.units
  }) catch stop {
    match stop {
      :out_of_calls => is_cut_short = true
      :engine_failed => fail Problem.engine_failed
    }
  }

  Answer { outcome: findings.outcome(), engine_calls, is_cut_short }
}
