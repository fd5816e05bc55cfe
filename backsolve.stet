// Works backward from an agreed total to the prices of an invoice's lines.

// A panic would abort a caller that doesn't use backsolve_TRY. This leaves only the tests of the
// arguments' ranges, and running out of memory.
must not panic

import ./effort { tried_enough }
import ./findings { Invoice, Outcome, wins_tie }
import ./invoice { LineItem, Money, adjustable_steps, keeps_terms, max_lines, money_moved }
import ./places { last_stage }
import ./proportions { Drift, grid_in, keeps_proportions }
import ./search { search }
import ./pricer { Call, Pricer, Request, calls_made, is_no_finer_after_exact, was_priced }

// Whatever the caller's engine needs besides the lines. The library only hands it back.
pub foreign type Context

// `failed` ends the call, and `declined` refuses this draft alone. A reply that C leaves as zeros
// is a failure.
pub type Reply = failed | declined | total(Money)

// The caller's tax and rounding code.
pub port Engine {
  // Returns what a draft invoice comes to, in cents, with its taxes, withholdings and rounding.
  total(context: Context, lines: [LineItem]) readonly -> Reply
}

claim never uses Engine.total except [Pricer.miss_of]

pub type CallLimit = Int where it >= 1

pub data Options {
  // The most times that the engine may be called.
  max_engine_calls: CallLimit = 2_000,
  // How far a price may stray from its proportional share, in hundredths of a percent of that
  // share. That's on top of two steps in the last place that its line starts with.
  max_drift: Drift = 200,
}

pub data Answer {
  outcome: Outcome,
  engine_calls: Int,
  // Whether the search had more to try when it reached `max_engine_calls`.
  is_cut_short: Bool,
  // How many of the calls the engine declined.
  declined_drafts: Int,
}

pub type Problem = engine_failed | original_declined

export fn default_options() -> Options { Options {} }

// Looks for prices near the proportions of `lines` that the engine brings to `target`, in cents.
export fn solve(context: Context, lines: [LineItem], target: Money, options: Options) -> Answer
    fails Problem {
  require lines.size <= max_lines, "too many lines"
  claim terminates

  // Every invoice in the answer has the total that the engine returned for those very lines, and
  // keeps the locked prices, quantities, tax categories and floors, and the other prices'
  // proportions. No price has more places than its line allows, or is under its line's floor.
  claim if succeeds {
    drift = options.max_drift
    match result.outcome {
      :exact(found) => found.total == target and is_genuine(found, lines, drift)
      :nearest(sides) => (sides.below is not none or sides.above is not none)
        and (if sides.below is some(below) {
          below.total < target and is_genuine(below, lines, drift)
        })
        and (if sides.above is some(above) {
          above.total > target and is_genuine(above, lines, drift)
        })
    }
  }

  // So does every draft that the engine sees.
  claim every call in calls_made() { keeps_terms(lines, call.draft) }
  claim every call in calls_made() { keeps_proportions(lines, call.draft, options.max_drift) }

  // Lines that the engine declined aren't in the answer, unless it changed its mind about them.
  claim if succeeds and is_consistent(calls_made()) {
    every call in calls_made() {
      if call.reply is :declined {
        match result.outcome {
          :exact(found) => found.lines != call.draft
          :nearest(sides) => sides.below?.lines != call.draft and sides.above?.lines != call.draft
        }
      }
    }
  }

  // No draft that the engine priced is better than the answer.
  claim if succeeds {
    every call in calls_made() {
      if call.reply is :total(total) {
        match result.outcome {
          :exact(found) => if total == target {
            money_moved(lines, found.lines) <= money_moved(lines, call.draft)
          }
          :nearest(sides) => (sides.below is some(below) and total <= below.total)
            or (sides.above is some(above) and total >= above.total)
        }
      }
    }
  }

  // Of the drafts with a nearest total, the earliest stage wins, and then the least adjustment.
  claim if succeeds and result.outcome is :nearest(sides) {
    every call in calls_made() {
      (if sides.below is some(below) and call.reply == :total(below.total) {
        wins_tie(lines, below.lines, call.draft)
      })
        and (if sides.above is some(above) and call.reply == :total(above.total) {
          wins_tie(lines, above.lines, call.draft)
        })
    }
  }

  // Once an invoice is exact, the engine sees no draft from a later stage.
  claim is_no_finer_after_exact(lines, target, calls_made())

  // It doesn't give up early, unless it runs out of calls. That's in each line's finest steps.
  claim if succeeds and not result.is_cut_short {
    tried_enough(
      adjustable_steps(lines, last_stage),
      target,
      grid_in(lines, last_stage, options.max_drift),
      calls_made(),
    )
  }

  // The engine is called no more often than was allowed, however the call ends.
  claim calls_made().size <= options.max_engine_calls
  claim if succeeds { result.engine_calls == calls_made().size }
  claim if succeeds {
    result.declined_drafts == calls_made().count(call => call.reply is :declined)
  }

  claim if succeeds and result.is_cut_short { result.engine_calls == options.max_engine_calls }

  // This fails if the engine does, and an engine that has failed isn't called again.
  claim (fails :engine_failed) == any call in calls_made() { call.reply is :failed }
  claim every i, call in calls_made() { call.reply is not :failed or i == calls_made().size - 1 }

  // The original lines go first. Declining them fails the call at once, and no other decline does.
  claim calls_made().size > 0 and calls_made()[0].draft == lines
  claim (fails :original_declined) == (calls_made().first()?.reply == :declined)
  claim if fails :original_declined { calls_made().size == 1 }

  var pricer = Pricer(
    Request { context, lines, max_calls: options.max_engine_calls, drift: options.max_drift },
    target,
  )
  search(lines, edit pricer) catch _ {}  // See `pricer.stop`.
  if pricer.stop == :engine_failed { fail Problem.engine_failed }
  if pricer.stop == :original_declined { fail Problem.original_declined }

  Answer {
    engine_calls: pricer.call_count,
    is_cut_short: pricer.stop == :out_of_calls,
    declined_drafts: pricer.declined_count,
    outcome: pricer.findings.outcome(),
  }
}

// The invoice keeps the original's terms and proportions, and has the engine's total for its lines.
spec fn is_genuine(invoice: Invoice, original: [LineItem], drift: Drift) -> Bool {
  keeps_terms(original, invoice.lines)
    and keeps_proportions(original, invoice.lines, drift)
    and was_priced(invoice, calls_made())
}

// The engine gave the same reply whenever it saw the same lines.
spec fn is_consistent(calls: [Call]) -> Bool {
  every a in calls {
    every b in calls {
      if a.draft == b.draft { a.reply == b.reply }
    }
  }
}
