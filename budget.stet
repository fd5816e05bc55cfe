// How the engine's calls are divided. Each stage has a budget within the caller's limit, each
// refining has one within its stage's, and each grain has one within its refining's.

pub type CallCount = Int where it >= 0

pub type Budget =
  // It ends when the engine has been called this many times in all, to make way for what's next.
  | until(CallCount)
  // The work goes on until the pricer refuses a call, which ends the stage or marks the answer as
  // cut short. That's how this differs from an `until` that ends on the very last call, where the
  // work stops before it's refused.
  | the_rest

// The count of calls at which it ends, within a larger budget that ends at `outer_end`.
pub fn Budget.end_within(self, outer_end: CallCount) -> CallCount {
  match self {
    :until(end) => min(end, outer_end)
    :the_rest => outer_end
  }
}
