// Tests an engine that relies on the floating-point rounding mode that its program has set.
#include <assert.h>
#include <fenv.h>
#include <math.h>

#include "backsolve.h"

enum { CENT = 10000, UNIT = 1000000 };

// This goes by what arithmetic does, since on x86 fegetround only asks the x87 unit.
static int mode_in_use(void) {
  volatile double up = 0.75, down = -0.75;
  if (llrint(up) == 1) return llrint(down) == -1 ? FE_TONEAREST : FE_UPWARD;
  return llrint(down) == -1 ? FE_DOWNWARD : FE_TOWARDZERO;
}

// The context is the program's mode. The lines have whole quantities, and prices in cents.
backsolve_Reply backsolve_Engine_total(void *context, backsolve_LineItemSlice lines) {
  assert(mode_in_use() == *(int *)context);
  int64_t total = 0;
  for (size_t i = 0; i < lines.size; i++) {
    int64_t amount = lines.data[i].price / CENT * (lines.data[i].quantity / UNIT);
    total += amount + llrint(amount * 16 / 100.0);
  }
  return (backsolve_Reply){.kind = backsolve_Reply_total, .total = total};
}

static backsolve_Answer solve_in(int mode, backsolve_LineItemSlice lines, int64_t target) {
  assert(fesetround(mode) == 0);
  backsolve_Options options = backsolve_default_options();
  backsolve_AnswerOrProblem result = backsolve_solve(&mode, lines, target, &options);
  assert(result.kind == backsolve_AnswerOrProblem_ok);
  assert(fegetround() == mode && mode_in_use() == mode);
  return result.ok;
}

static void test_exact_price(int mode, int64_t target, int64_t cents) {
  backsolve_LineItem line = {.price = 10000 * CENT, .quantity = UNIT};
  backsolve_Answer answer = solve_in(mode, (backsolve_LineItemSlice){&line, 1}, target);
  assert(answer.outcome.kind == backsolve_Outcome_exact);
  assert(answer.outcome.exact.lines.data[0].price == cents * CENT);
  backsolve_drop_Answer(&answer);
}

// Most of these targets take a combination of cents, so every part of the search calls the engine.
static void test_exact_invoices_stay_exact(int mode) {
  backsolve_LineItem lines[] = {
      {.price = 10000 * CENT, .quantity = 3 * UNIT},
      {.price = 25000 * CENT, .quantity = 7 * UNIT},
      {.price = -4000 * CENT, .quantity = 2 * UNIT},
  };
  for (int64_t target = 200000; target < 201000; target++) {
    backsolve_Answer answer = solve_in(mode, (backsolve_LineItemSlice){lines, 3}, target);
    assert(answer.outcome.kind == backsolve_Outcome_exact);
    backsolve_LineItemList found = answer.outcome.exact.lines;
    backsolve_LineItemSlice again = {found.data, found.size};
    assert(backsolve_Engine_total(&mode, again).total == target);
    backsolve_drop_Answer(&answer);
  }
}

int main(void) {
  test_exact_price(FE_TOWARDZERO, 10002, 8623);
  test_exact_price(FE_UPWARD, 10001, 8621);

  const int modes[] = {FE_TONEAREST, FE_TOWARDZERO, FE_UPWARD, FE_DOWNWARD};
  for (size_t i = 0; i < sizeof modes / sizeof *modes; i++) {
    test_exact_invoices_stay_exact(modes[i]);
  }
  return 0;
}
