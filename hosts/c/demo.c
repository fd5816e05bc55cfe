// Brings a sample invoice to the total that it's given, in cents.
// It exits with 0 for an exact invoice, 1 for only the nearest ones, and 2 for an error.
#include <errno.h>
#include <stdio.h>
#include <stdlib.h>

#include "backsolve.h"
#include "mexico.h"

#define CENT INT64_C(10000)

enum { UNIT = 1000000, LINE_COUNT = 4 };

static const char *const names[LINE_COUNT] = {"Licenses", "Consulting", "Manuals", "Shipping"};
static const backsolve_LineItem lines[LINE_COUNT] = {
    {.quantity = 12 * UNIT, .price = 45000 * CENT, .tax_category = MX_GOODS},
    {.quantity = 7 * UNIT + UNIT / 2, .price = 80000 * CENT, .tax_category = MX_FEES},
    {.quantity = 3 * UNIT, .price = 19990 * CENT, .tax_category = MX_EXEMPT},
    {.quantity = UNIT, .price = 25000 * CENT, .tax_category = MX_GOODS, .is_locked = true},
};

static void print_invoice(const char *title, const backsolve_Invoice *invoice) {
  printf("%s: %.2f\n", title, invoice->total / 100.0);
  for (size_t i = 0; i < invoice->lines.size; i++) {
    const backsolve_LineItem *line = &invoice->lines.data[i];
    printf("  %-10s %4g x %7.2f  (was %.2f)\n", names[i], (double)line->quantity / UNIT,
           line->price / 1e6, lines[i].price / 1e6);
  }
}

static bool read_cents(const char *text, int64_t *cents) {
  char *end;
  errno = 0;
  *cents = strtoll(text, &end, 10);
  return errno == 0 && end != text && *end == '\0';
}

int main(int argc, char **argv) {
  int64_t target;
  if (argc != 2 || !read_cents(argv[1], &target)) {
    fputs("usage: demo TOTAL_IN_CENTS\n", stderr);
    return 2;
  }

  MxRegime regime = {.iva_percent = 16, .customer_withholds = true};
  backsolve_LineItemSlice invoice = {lines, LINE_COUNT};
  backsolve_Options options = backsolve_default_options();
  backsolve_AnswerOrProblem result;

  // Outside backsolve_TRY, an argument that's out of range would abort the process.
  if (backsolve_TRY(NULL, result = backsolve_solve(&regime, invoice, target, &options)) !=
      backsolve_RETURNED) {
    fprintf(stderr, "%s\n", backsolve_stopped());
    return 2;
  }
  if (result.kind == backsolve_AnswerOrProblem_failed) {
    switch (result.failed) {
      case backsolve_Problem_engine_failed:
        fputs("The engine couldn't price a draft.\n", stderr);
        break;
      case backsolve_Problem_original_declined:
        fputs("The engine declined the original invoice.\n", stderr);
        break;
    }
    return 2;
  }

  const backsolve_Outcome *outcome = &result.ok.outcome;
  bool is_exact = outcome->kind == backsolve_Outcome_exact;
  if (is_exact) {
    print_invoice("Exact", &outcome->exact);
  } else {
    const backsolve_Nearest *nearest = &outcome->nearest;
    if (nearest->below.is_some) print_invoice("Nearest below", &nearest->below.value);
    if (nearest->above.is_some) print_invoice("Nearest above", &nearest->above.value);
  }
  if (result.ok.is_cut_short) puts("The search ran out of engine calls.");

  backsolve_drop_Answer(&result.ok);
  return is_exact ? 0 : 1;
}
