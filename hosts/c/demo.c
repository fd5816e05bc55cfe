// Brings a sample invoice to the total that it's given, in cents.
// It exits with 0 for an exact invoice, 1 for only the nearest ones, and 2 for an error.
#include <errno.h>
#include <stdio.h>
#include <stdlib.h>
#include <string.h>

#include "backsolve.h"
#include "mexico.h"

#define CENT INT64_C(10000)

enum { UNIT = 1000000 };

typedef struct {
  size_t size;
  const char *names[4];
  backsolve_LineItem lines[4];
} Sample;

// These lines leave max_places unset, so their prices stay in whole cents.
static const Sample software = {
    4,
    {"Licenses", "Consulting", "Manuals", "Shipping"},
    {
        {.quantity = 12 * UNIT, .price = 45000 * CENT, .tax_category = MX_GOODS},
        {.quantity = 7 * UNIT + UNIT / 2, .price = 80000 * CENT, .tax_category = MX_FEES},
        {.quantity = 3 * UNIT, .price = 19990 * CENT, .tax_category = MX_EXEMPT},
        {.quantity = UNIT, .price = 25000 * CENT, .tax_category = MX_GOODS, .is_locked = true},
    },
};

// A cent a liter moves this total by nearly ten pesos, so most targets need a finer price.
static const Sample fuel = {
    1,
    {"Diesel"},
    {{.quantity = 850500000, .price = 2437 * CENT, .tax_category = MX_GOODS, .max_places = 6}},
};

// The places that a price uses, and at least two.
static int places_of(int64_t price) {
  int places = 6;
  for (; places > 2 && price % 10 == 0; price /= 10) places--;
  return places;
}

static void print_invoice(const char *title, const Sample *sample,
                          const backsolve_Invoice *invoice) {
  printf("%s: %.2f\n", title, invoice->total / 100.0);
  for (size_t i = 0; i < invoice->lines.size; i++) {
    const backsolve_LineItem *line = &invoice->lines.data[i], *was = &sample->lines[i];
    printf("  %-10s %4g x %7.*f  (was %.*f)\n", sample->names[i], (double)line->quantity / UNIT,
           places_of(line->price), line->price / 1e6, places_of(was->price), was->price / 1e6);
  }
}

static bool read_cents(const char *text, int64_t *cents) {
  char *end;
  errno = 0;
  *cents = strtoll(text, &end, 10);
  return errno == 0 && end != text && *end == '\0';
}

int main(int argc, char **argv) {
  int64_t target;
  bool is_fuel = argc == 3 && strcmp(argv[1], "fuel") == 0;
  if ((argc != 2 && !is_fuel) || !read_cents(argv[argc - 1], &target)) {
    fputs("usage: demo [fuel] TOTAL_IN_CENTS\n", stderr);
    return 2;
  }

  MxRegime regime = {.iva_percent = 16, .customer_withholds = true};
  const Sample *sample = is_fuel ? &fuel : &software;
  backsolve_LineItemSlice invoice = {sample->lines, sample->size};
  backsolve_Options options = backsolve_default_options();
  backsolve_AnswerOrProblem result;

  // Outside backsolve_TRY, an argument that's out of range would abort the process.
  if (backsolve_TRY(NULL, result = backsolve_solve(&regime, invoice, target, &options)) !=
      backsolve_RETURNED) {
    fprintf(stderr, "%s\n", backsolve_stopped());
    return 2;
  }
  if (result.kind == backsolve_AnswerOrProblem_failed) {
    switch (result.failed) {
      case backsolve_Problem_engine_failed:
        fputs("The engine couldn't price a draft.\n", stderr);
        break;
      case backsolve_Problem_original_declined:
        fputs("The engine declined the original invoice.\n", stderr);
        break;
    }
    return 2;
  }

  const backsolve_Outcome *outcome = &result.ok.outcome;
  bool is_exact = outcome->kind == backsolve_Outcome_exact;
  if (is_exact) {
    print_invoice("Exact", sample, &outcome->exact);
  } else {
    const backsolve_Nearest *nearest = &outcome->nearest;
    if (nearest->below.is_some) print_invoice("Nearest below", sample, &nearest->below.value);
    if (nearest->above.is_some) print_invoice("Nearest above", sample, &nearest->above.value);
  }
  if (result.ok.is_cut_short) puts("The search ran out of engine calls.");

  backsolve_drop_Answer(&result.ok);
  return is_exact ? 0 : 1;
}
