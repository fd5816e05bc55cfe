// Tests the built library through its header, with the C engine.
#include <pthread.h>
#include <stdio.h>
#include <stdlib.h>
#include <string.h>

#include "backsolve.h"
#include "mexico.h"

#define EXPECT(condition)                                              \
  do {                                                                 \
    if (!(condition)) {                                                \
      fprintf(stderr, "%s:%d: %s\n", __FILE__, __LINE__, #condition);  \
      exit(1);                                                         \
    }                                                                  \
  } while (0)

#define CENT INT64_C(10000)

enum { UNIT = 1000000 };

static MxRegime inland = {.iva_percent = 16, .customer_withholds = true};
static MxRegime border = {.iva_percent = 8, .customer_withholds = false};

// Checks an invoice against the lines that it came from, and has the engine price it again.
static void check_invoice(MxRegime *regime, backsolve_LineItemSlice original,
                          const backsolve_Invoice *invoice) {
  EXPECT(invoice->lines.size == original.size);
  int64_t total = 0;
  for (size_t i = 0; i < original.size; i++) {
    const backsolve_LineItem *was = &original.data[i], *now = &invoice->lines.data[i];
    EXPECT(now->quantity == was->quantity && now->tax_category == was->tax_category);
    EXPECT(now->is_locked == was->is_locked && now->max_places == was->max_places);
    EXPECT(!was->is_locked || now->price == was->price);
    EXPECT(now->floor == was->floor && (was->floor == 0 || now->price >= was->floor));
    EXPECT(mx_add_line(regime, now->tax_category, now->price, now->quantity, &total));
  }
  EXPECT(total == invoice->total);
}

static backsolve_Answer solve(MxRegime *regime, backsolve_LineItemSlice lines, int64_t target) {
  backsolve_Options options = backsolve_default_options();
  backsolve_AnswerOrProblem result = backsolve_solve(regime, lines, target, &options);
  EXPECT(result.kind == backsolve_AnswerOrProblem_ok);
  return result.ok;
}

static void expect_exact(MxRegime *regime, backsolve_LineItemSlice lines, int64_t target) {
  backsolve_Answer answer = solve(regime, lines, target);
  EXPECT(answer.outcome.kind == backsolve_Outcome_exact && answer.outcome.exact.total == target);
  check_invoice(regime, lines, &answer.outcome.exact);
  backsolve_drop_Answer(&answer);
}

static void test_nearest_on_either_side(void) {
  backsolve_LineItem line = {.quantity = UNIT, .price = 9000 * CENT, .tax_category = MX_GOODS};
  backsolve_LineItemSlice lines = {&line, 1};
  backsolve_Answer answer = solve(&inland, lines, 11604);
  EXPECT(answer.outcome.kind == backsolve_Outcome_nearest && !answer.is_cut_short);

  const backsolve_Nearest *nearest = &answer.outcome.nearest;
  EXPECT(nearest->below.is_some && nearest->below.value.total == 11603);
  EXPECT(nearest->above.is_some && nearest->above.value.total == 11605);
  check_invoice(&inland, lines, &nearest->below.value);
  check_invoice(&inland, lines, &nearest->above.value);
  EXPECT(line.price == 9000 * CENT);
  backsolve_drop_Answer(&answer);
}

static void test_engine_failure(void) {
  backsolve_LineItem line = {.quantity = UNIT, .price = 9000 * CENT, .tax_category = 99};
  backsolve_Options options = backsolve_default_options();
  backsolve_AnswerOrProblem result =
      backsolve_solve(&inland, (backsolve_LineItemSlice){&line, 1}, 11604, &options);
  EXPECT(result.kind == backsolve_AnswerOrProblem_failed);
  EXPECT(result.failed == backsolve_Problem_engine_failed);
}

static void test_negative_totals_are_declined(void) {
  backsolve_LineItem lines[] = {
      {.quantity = UNIT, .price = 10000 * CENT, .tax_category = MX_EXEMPT},
      {.quantity = UNIT, .price = -5000 * CENT, .tax_category = MX_EXEMPT, .is_locked = true},
  };
  backsolve_LineItemSlice invoice = {lines, 2};
  backsolve_Answer answer = solve(&inland, invoice, -1000);
  const backsolve_Nearest *nearest = &answer.outcome.nearest;
  EXPECT(answer.outcome.kind == backsolve_Outcome_nearest && answer.declined_drafts > 0);
  EXPECT(!nearest->below.is_some && nearest->above.is_some && nearest->above.value.total == 0);
  check_invoice(&inland, invoice, &nearest->above.value);
  backsolve_drop_Answer(&answer);

  lines[1].price = -30000 * CENT;
  backsolve_Options options = backsolve_default_options();
  backsolve_AnswerOrProblem result = backsolve_solve(&inland, invoice, 5000, &options);
  EXPECT(result.kind == backsolve_AnswerOrProblem_failed);
  EXPECT(result.failed == backsolve_Problem_original_declined);
}

static void expect_refusal(backsolve_LineItemSlice lines, backsolve_Options options,
                           const char *why) {
  // With no regime, the engine would crash if it were called.
  EXPECT(backsolve_TRY(NULL, backsolve_solve(NULL, lines, 11604, &options)) == backsolve_PANICKED);
  EXPECT(strstr(backsolve_stopped(), why));
}

static void test_arguments_out_of_range(void) {
  backsolve_Options usual = backsolve_default_options(), no_calls = usual;
  no_calls.max_engine_calls = 0;
  backsolve_LineItem line = {
      .quantity = UNIT, .price = 1000000000000 * CENT, .tax_category = MX_EXEMPT};
  backsolve_LineItemSlice lines = {&line, 1};
  expect_exact(&inland, lines, 11604);
  expect_refusal(lines, no_calls, "CallLimit");

  line = (backsolve_LineItem){
      .quantity = UNIT, .price = 1000000000000 * CENT + 1, .max_places = 6};
  expect_refusal(lines, usual, "Price");
  line = (backsolve_LineItem){.quantity = 1000000000000001, .price = 100 * CENT};
  expect_refusal(lines, usual, "Quantity");

  backsolve_LineItem *many = calloc(backsolve_max_lines + 1, sizeof *many);
  EXPECT(many);
  expect_refusal((backsolve_LineItemSlice){many, backsolve_max_lines + 1}, usual, "max_lines");
  free(many);
}

static void test_range_of_drift(void) {
  backsolve_LineItem line = {.quantity = UNIT, .price = 10000 * CENT, .tax_category = MX_EXEMPT};
  backsolve_LineItemSlice lines = {&line, 1};
  backsolve_Options options = backsolve_default_options();
  const int64_t refused[] = {-1, 10001}, allowed[] = {0, 10000};
  for (size_t i = 0; i < 2; i++) {
    options.max_drift = refused[i];
    expect_refusal(lines, options, "Drift");

    options.max_drift = allowed[i];
    backsolve_AnswerOrProblem result = backsolve_solve(&inland, lines, 9000, &options);
    EXPECT(result.kind == backsolve_AnswerOrProblem_ok);
    EXPECT(result.ok.outcome.kind == backsolve_Outcome_exact);
    EXPECT(result.ok.outcome.exact.lines.data[0].price == 9000 * CENT);
    backsolve_drop_Answer(&result.ok);
  }
}

static void test_places_out_of_range(void) {
  backsolve_Options usual = backsolve_default_options();
  backsolve_LineItem lines[] = {
      {.quantity = 1000 * UNIT, .price = 500 * CENT, .max_places = 2},
      {.quantity = 1000 * UNIT, .price = 200 * CENT, .max_places = 6},
      {.quantity = 10 * UNIT, .price = 1234500, .max_places = 4, .is_locked = true},
  };
  backsolve_LineItemSlice invoice = {lines, 3};
  expect_exact(&inland, invoice, 813433);

  const int32_t too_few[] = {0, 2, 3}, no_such[] = {-1, 1, 7, 262, INT32_MIN};
  for (size_t i = 0; i < sizeof too_few / sizeof *too_few; i++) {
    lines[2].max_places = too_few[i];
    expect_refusal(invoice, usual, "max_places");
  }

  lines[2].max_places = 4;
  for (size_t line = 0; line < invoice.size; line++) {
    for (size_t i = 0; i < sizeof no_such / sizeof *no_such; i++) {
      lines[line].max_places = no_such[i];
      expect_refusal(invoice, usual, "Places");
    }
    lines[line].max_places = 4;
  }

  lines[0].price += 10;
  expect_refusal(invoice, usual, "max_places");
}

static void test_floor(void) {
  const backsolve_LineItem lines[] = {
      {.quantity = UNIT, .price = 10000 * CENT, .tax_category = MX_EXEMPT, .floor = 9550 * CENT},
      {.quantity = UNIT, .price = 20000 * CENT, .tax_category = MX_EXEMPT},
  };
  expect_exact(&inland, (backsolve_LineItemSlice){lines, 2}, 28500);
}

static void test_floors_out_of_range(void) {
  backsolve_Options usual = backsolve_default_options();
  const struct { int64_t price, floor; const char *why; } refused[] = {
      {10000 * CENT, 10001 * CENT, "floor"}, {10000 * CENT, -100 * CENT, "floor"},
      {10000 * CENT, 90005000, "floor"},     {0, CENT, "floor"},
      {-1000 * CENT, 500 * CENT, "floor"},   {-1000 * CENT, -2000 * CENT, "floor"},
      {10000 * CENT, INT64_MIN, "Price"},    {10000 * CENT, INT64_MAX, "Price"},
  };
  for (size_t i = 0; i < sizeof refused / sizeof *refused; i++) {
    backsolve_LineItem line = {
        .quantity = UNIT, .price = refused[i].price, .floor = refused[i].floor};
    expect_refusal((backsolve_LineItemSlice){&line, 1}, usual, refused[i].why);
    line.is_locked = true;
    expect_refusal((backsolve_LineItemSlice){&line, 1}, usual, refused[i].why);
  }
}

static void *solve_many(void *regime) {
  const backsolve_LineItem lines[] = {
      {.quantity = UNIT, .price = 120000 * CENT, .tax_category = MX_EXEMPT},
      {.quantity = 2 * UNIT, .price = 5000 * CENT, .tax_category = MX_FEES, .is_locked = true},
  };
  for (int64_t target = 150000; target < 152000; target++) {
    expect_exact(regime, (backsolve_LineItemSlice){lines, 2}, target);
  }
  return NULL;
}

static void test_threads_keep_their_own_contexts(void) {
  pthread_t threads[4];
  for (int i = 0; i < 4; i++) {
    EXPECT(pthread_create(&threads[i], NULL, solve_many, i % 2 ? &inland : &border) == 0);
  }
  for (int i = 0; i < 4; i++) EXPECT(pthread_join(threads[i], NULL) == 0);
}

static void test_largest_invoice(bool has_floors, int64_t target) {
  backsolve_LineItem *many = calloc(backsolve_max_lines, sizeof *many);
  EXPECT(many);
  for (int64_t i = 0; i < backsolve_max_lines; i++) {
    many[i] = (backsolve_LineItem){.quantity = (1 + i % 37) * UNIT,
                                   .price = (100 + i * 7919 % 90000) * CENT,
                                   .tax_category = i % MX_CATEGORY_COUNT,
                                   .is_locked = i % 10 == 0};
    if (has_floors) many[i].floor = many[i].price / CENT * (600 + i % 300) / 1000 * CENT;
  }
  expect_exact(&inland, (backsolve_LineItemSlice){many, backsolve_max_lines}, target);
  free(many);
}

// The most lines, scaled from the lowest price to the highest, stretch the arithmetic furthest.
static void test_furthest_scaling(int64_t lowest_price, int32_t max_places) {
  backsolve_LineItem *many = calloc(backsolve_max_lines, sizeof *many);
  EXPECT(many);
  for (int64_t i = 0; i < backsolve_max_lines; i++) {
    many[i] = (backsolve_LineItem){.quantity = UNIT,
                                   .price = lowest_price,
                                   .tax_category = MX_EXEMPT,
                                   .max_places = max_places};
  }

  backsolve_Answer answer =
      solve(&inland, (backsolve_LineItemSlice){many, backsolve_max_lines}, INT64_MAX);
  const backsolve_Nearest *nearest = &answer.outcome.nearest;
  EXPECT(answer.outcome.kind == backsolve_Outcome_nearest && !nearest->above.is_some);
  EXPECT(nearest->below.is_some && nearest->below.value.total == 1000000000000000000);
  backsolve_drop_Answer(&answer);
  free(many);
}

int main(void) {
  test_nearest_on_either_side();
  test_engine_failure();
  test_negative_totals_are_declined();
  test_arguments_out_of_range();
  test_range_of_drift();
  test_places_out_of_range();
  test_floor();
  test_floors_out_of_range();
  test_threads_keep_their_own_contexts();
  test_largest_invoice(false, 1000000000001);
  test_largest_invoice(true, 790000000001);
  test_furthest_scaling(CENT, 2);
  test_furthest_scaling(1, 6);
  return 0;
}
