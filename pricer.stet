// Stands between the search and the engine. The search can only propose prices to a Pricer and be
// told how far off the total was, so the rules that are claimed here hold whatever it proposes.

import ./backsolve { CallLimit, Context, Engine, Reply }
import ./budget { Budget, CallCount }
import ./effort { found_crossing, tried_enough, was_declined, was_tried }
import ./findings { Findings, Invoice }
import ./invoice {
  LineItem, Money, Steps, adjustable_steps, changeable, keeps_terms, max_lines, reprice,
}
import ./places { Stage, first_stage }
import ./proportions { Drift, Grid, grid_in, keeps_proportions, lines_follow_prices }
import ./stages { earliest_stage, stage_of }
import ./trial { Band, Miss, Trial, fits }

// Why a search ends early, or with `stage_over`, just one stage of it.
pub type Stop = stage_over | out_of_calls | engine_failed | original_declined

// What the caller asked for, and the stage whose steps the search's prices are in.
pub data Request {
  context: Context,
  lines: [LineItem],
  max_calls: CallLimit,
  drift: Drift,
  stage: Stage = first_stage,
} where lines.size <= max_lines

// How many prices the search has to propose.
pub spec fn Request.size(self) -> Int { changeable(@lines).size }

pub spec fn Request.original(self) -> [Int] { adjustable_steps(@lines, @stage) }

pub spec fn Request.grid(self) -> Grid { grid_in(@lines, @stage, @drift) }

// The search may propose only these prices.
pub spec fn Request.allows(self, prices: [Steps]) -> Bool { @grid().allows(prices) }

pub spec fn Request.allows_all_in(self, bands: [Band]) -> Bool {
  bands.size == @size() and every prices: List<Steps> {
    if fits(prices, bands) { @allows(prices) }
  }
}

pub spec data Call { draft: List<LineItem>, reply: Reply }

// The calls of the engine, in order, by the function whose claim this is used in.
pub spec fn calls_made() -> [Call] {
  Engine.total.calls.map(call => Call { draft: call.args.lines, reply: call.result else :failed })
}

pub type Pricer {
  pub readonly request: Request,
  pub readonly findings: Findings,
  pub readonly call_count: Int = 0,
  pub readonly declined_count: Int = 0,
  // The calls past this are kept for later stages, unless an invoice is exact.
  pub readonly stage_budget: Budget = :the_rest,
  // While this is set, the engine isn't called, even if the search carries on. Only `stage_over` is
  // ever cleared.
  pub readonly stop: Stop? = none,
  // Every call of the engine so far. It's only for proofs, and isn't stored.
  pub readonly history: ProofOnly<List<Call>> = proof_only([]),
}
  claim @call_count == @history.size <= @request.max_calls
  claim @declined_count == @history.count(call => call.reply is :declined)
  claim if @stop == :out_of_calls { @call_count == @request.max_calls }
  claim if @stage_budget is :until(_) { @call_count > 0 }
  claim if @stop == :stage_over {
    (@stage_budget is :until(end) and end < @request.max_calls) or @findings.exact is not none
  }
  claim every call in @history { keeps_terms(@request.lines, call.draft) }
  claim every call in @history {
    keeps_proportions(@request.lines, call.draft, @request.drift)
  }

  // Only the last call can have failed.
  claim if @stop == :engine_failed { @call_count > 0 }
  claim every i, call in @history {
    (call.reply is :failed) == (@stop == :engine_failed and i == @call_count - 1)
  }

  // A decline stops the search only if it's the first reply.
  claim (@stop == :original_declined) == (@call_count > 0 and @history[0].reply is :declined)
  claim if @stop == :original_declined { @call_count == 1 }

  // What's kept came from the engine, and nothing that came from the engine is better.
  claim @findings.all_have_size(@request.lines.size)
  claim if @findings.exact is some(found) { was_priced(found, @history) }
  claim if @findings.below is some(found) { was_priced(found, @history) }
  claim if @findings.above is some(found) { was_priced(found, @history) }
  claim every call in @history {
    if call.reply is :total(total) { @findings.covers(@request.lines, call.draft, total) }
  }

  // An exact draft from an earlier stage than this one has stopped the search.
  claim is_no_finer_after_exact(@request.lines, @findings.target, @history)
  claim every call in @history {
    if call.reply == :total(@findings.target) and @stop is none {
      earliest_stage(@request.lines, call.draft) >= @request.stage
    }
  }

pub spec fn is_no_finer_after_exact(original: [LineItem], target: Money, calls: [Call]) -> Bool {
  every i, call in calls {
    if call.reply == :total(target) {
      every later in i..calls.size {
        earliest_stage(original, calls[later].draft) <= earliest_stage(original, call.draft)
      }
    }
  }
}

pub spec fn was_priced(invoice: Invoice, history: [Call]) -> Bool {
  any call in history {
    call.draft == invoice.lines and call.reply == :total(invoice.total)
  }
}

pub fn Pricer.new(request: Request, target: Money) -> Pricer {
  Pricer { request, findings: Findings(target) }
}

// The pricer is `before` with the engine's calls since then added, and maybe at another stage.
pub spec fn Pricer.continues(self, before: Pricer) -> Bool {
  identical(@request, Request { ..before.request, stage: @request.stage })
    and @findings.target == before.findings.target
    and identical(@history, before.history + calls_made())
    and (before.history.is_empty() or identical(@history.first(), before.history.first()))
}

// It's also at the same stage, and only it can stop a search. Each part of a stage claims this,
// which lets it be proved by itself.
pub spec fn Pricer.follows(self, before: Pricer, has_stopped: Bool) -> Bool {
  @continues(before)
    and identical(@request, before.request)
    and @stage_budget == before.stage_budget
    and (if before.findings.exact is not none { @findings.exact is not none })
    and (if has_stopped { @stop is not none })
    and every trial: Trial {
      if before.has_tried(trial) { @has_tried(trial) }
    }
    and every prices: List<Steps> {
      if before.has_declined(prices) { @has_declined(prices) }
    }
}

// The first draft was the original lines, and their total was `miss` from the target.
pub spec fn Pricer.began_with(self, miss: Miss) -> Bool {
  @history.first() is some(call)
    and call.draft == @request.lines
    and call.reply is :total(total)
    and total.units - @findings.target.units == miss
}

// The search has neither failed nor run out of calls.
pub spec fn Pricer.is_unbroken(self) -> Bool { @stop is none or @stop == :stage_over }

pub spec fn Pricer.has_tried(self, trial: Trial) -> Bool {
  was_tried(trial, @findings.target, @request.grid(), @history)
}

pub spec fn Pricer.has_declined(self, prices: [Steps]) -> Bool {
  was_declined(prices, @request.grid(), @history)
}

pub spec fn Pricer.has_found_crossing(self) -> Bool {
  found_crossing(@findings.target, @request.grid(), @history)
}

pub spec fn Pricer.has_tried_enough(self, original: [Int]) -> Bool {
  tried_enough(original, @findings.target, @request.grid(), @history)
}

pub fn Pricer.begin_stage(edit self, stage: Stage) {
  proved require @findings.exact is none

  @request.stage = stage
  @stage_budget = :the_rest
  if @stop == :stage_over { @stop = none }
}

pub fn Pricer.limit_stage(edit self, budget: Budget) {
  proved require @stage_budget is :the_rest and @call_count > 0

  @stage_budget = budget
}

// How many more calls fit in both this budget and the stage's.
pub fn Pricer.calls_left(self, budget: Budget = :the_rest) -> CallCount {
  claim @call_count + result <= @request.max_calls

  max(budget.end_within(@stage_budget.end_within(@request.max_calls)) - @call_count, 0)
}

// A budget of the next `count` calls.
pub fn Pricer.budget_of(self, count: CallCount) -> Budget {
  proved require @call_count + count <= @request.max_calls

  :until(@call_count + count)
}

// Whether it's time to make way for what's next.
pub fn Pricer.has_spent(self, budget: Budget) -> Bool {
  budget is :until(end) and @call_count >= end
}

// Has the engine price the lines with these prices, and returns how its total missed the target.
// Returns none if the engine declined them.
pub fn Pricer.miss_of(edit self, prices: [Steps]) -> Miss? fails Stop {
  proved require @request.allows(prices)
  claim @follows(old self, has_stopped: fails)
  claim @call_count > 0
  claim if succeeds and result is some(miss) { @has_tried(Trial { prices, miss }) }
  claim if succeeds and result is none { @has_declined(prices) }
  claim if old @call_count == 0 {
    (if prices == @request.original() { @history.first()?.draft == @request.lines })
      and (if succeeds and result is none { @stop == :original_declined })
      and (if succeeds and result is some(miss) and prices == @request.original() {
        @began_with(miss)
      })
  }

  claim before Engine.total(_, draft) { keeps_terms(old @request.lines, draft) }

  if @stop is none and @call_count == @request.max_calls { @stop = :out_of_calls }
  if @stop is none and @calls_left() == 0 and @findings.exact is none { @stop = :stage_over }
  if @stop is some(stop) { fail stop }

  draft = reprice(@request.lines, @request.stage, prices)
  proof lines_follow_prices(@request.lines, draft, @request.drift)
  reply = Engine.total(@request.context, draft)
  @history = proof_only(@history + [Call { draft, reply }])
  @call_count += 1
  match reply {
    :failed => {
      @stop = :engine_failed
      fail Stop.engine_failed
    }
    :declined => {
      @declined_count += 1
      if @call_count == 1 { @stop = :original_declined }
      none
    }
    :total(total) => {
      // No finer draft may follow an exact one, even if that's plainer than its stage.
      if total == @findings.target and stage_of(@request.lines, draft) < @request.stage {
        @stop = :stage_over
      }

      @findings.record(@request.lines, Invoice { lines: draft, total })
      i128(total.units) - @findings.target.units
    }
  }
}
