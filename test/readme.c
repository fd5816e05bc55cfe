// Tests the engine in README.md's example, which callers will copy.
#include <assert.h>

#include "backsolve.h"

static int iva_percent = 16;

// Ten million messages at five cents can't come to 1.00, or to anything less.
static void test_many_cheap_units(void) {
  backsolve_Line line = {.unit_price = 5, .quantity = 10000000 * INT64_C(1000000)};
  backsolve_Options options = backsolve_default_options();
  backsolve_AnswerOrProblem result =
      backsolve_solve(&iva_percent, (backsolve_LineSlice){&line, 1}, 100, &options);
  assert(result.kind == backsolve_AnswerOrProblem_ok);
  assert(result.ok.outcome.kind == backsolve_Outcome_nearest);
  assert(!result.ok.outcome.nearest.below.is_some);
  backsolve_drop_Answer(&result.ok);
}

int main(void) {
  test_many_cheap_units();
  return 0;
}
