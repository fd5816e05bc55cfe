// Tests an engine that relies on the floating-point rounding mode that its program has set.
#include <assert.h>
#include <fenv.h>
#include <math.h>

#include "backsolve.h"

enum { CENT = 10000, UNIT = 1000000 };

// The lines have whole quantities and prices in cents.
backsolve_Reply backsolve_Engine_total(void *context, backsolve_LineItemSlice lines) {
  (void)context;
  int64_t total = 0;
  for (size_t i = 0; i < lines.size; i++) {
    int64_t amount = lines.data[i].price / CENT * (lines.data[i].quantity / UNIT);
    total += amount + llrint(amount * 16 / 100.0);
  }
  return (backsolve_Reply){.kind = backsolve_Reply_total, .total = total};
}

static backsolve_Answer solve_in(int mode, backsolve_LineItemSlice lines, int64_t target) {
  assert(fesetround(mode) == 0);
  backsolve_Options options = backsolve_default_options();
  backsolve_AnswerOrProblem result = backsolve_solve(NULL, lines, target, &options);
  assert(result.kind == backsolve_AnswerOrProblem_ok);
  assert(fegetround() == mode);
  return result.ok;
}

static void test_exact_price(int mode, int64_t target, int64_t cents) {
  backsolve_LineItem line = {.price = 10000 * CENT, .quantity = UNIT};
  backsolve_Answer answer = solve_in(mode, (backsolve_LineItemSlice){&line, 1}, target);
  assert(answer.outcome.kind == backsolve_Outcome_exact);
  assert(answer.outcome.exact.lines.data[0].price == cents * CENT);
  backsolve_drop_Answer(&answer);
}

int main(void) {
  test_exact_price(FE_TOWARDZERO, 10002, 8623);
  test_exact_price(FE_UPWARD, 10001, 8621);
  return 0;
}
