// Tests the engine in README.md's example, which callers will copy.
#include <assert.h>

#include "backsolve.h"
#include "mexico.h"

static int iva_percent = 16;

// Ten million messages at five cents can't come to 1.00, or to anything less.
static void test_many_cheap_units(void) {
  backsolve_LineItem line = {.price = 50000, .quantity = 10000000 * INT64_C(1000000)};
  backsolve_Options options = backsolve_default_options();
  backsolve_AnswerOrProblem result =
      backsolve_solve(&iva_percent, (backsolve_LineItemSlice){&line, 1}, 100, &options);
  assert(result.kind == backsolve_AnswerOrProblem_ok);
  assert(result.ok.outcome.kind == backsolve_Outcome_nearest);
  assert(!result.ok.outcome.nearest.below.is_some);
  backsolve_drop_Answer(&result.ok);
}

static void test_every_size_of_line(void) {
  MxRegime regime = {.iva_percent = iva_percent};
  for (int64_t price = 1; price <= 10000000000000000; price *= 10) {
    for (int64_t quantity = 1; quantity <= 1000000000000000; quantity *= 10) {
      backsolve_LineItem line = {.price = price, .quantity = quantity};
      backsolve_Reply reply =
          backsolve_Engine_total(&iva_percent, (backsolve_LineItemSlice){&line, 1});
      int64_t total = 0;
      bool fits = mx_add_line(&regime, MX_GOODS, price, quantity, &total);
      assert(reply.kind == (fits ? backsolve_Reply_total : backsolve_Reply_failed));
      assert(!fits || reply.total == total);
    }
  }
}

static void test_negative_total_is_declined(void) {
  backsolve_LineItem line = {.price = -10000, .quantity = 1000000};
  backsolve_LineItemSlice lines = {&line, 1};
  assert(backsolve_Engine_total(&iva_percent, lines).kind == backsolve_Reply_declined);
  line.price = 0;
  assert(backsolve_Engine_total(&iva_percent, lines).kind == backsolve_Reply_total);
}

int main(void) {
  test_many_cheap_units();
  test_every_size_of_line();
  test_negative_total_is_declined();
  return 0;
}
