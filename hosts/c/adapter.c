// The one function that the library needs from its caller. It puts a draft to the existing engine.
#include "backsolve.h"
#include "mexico.h"

backsolve_Reply backsolve_Engine_total(void *regime, backsolve_LineItemSlice lines) {
  int64_t total = 0;
  for (size_t i = 0; i < lines.size; i++) {
    const backsolve_LineItem *line = &lines.data[i];
    if (!mx_add_line(regime, line->tax_category, line->price, line->quantity, &total)) {
      return (backsolve_Reply){.kind = backsolve_Reply_failed};
    }
  }

  // A Mexican invoice can't have a negative total.
  if (total < 0) return (backsolve_Reply){.kind = backsolve_Reply_declined};
  return (backsolve_Reply){.kind = backsolve_Reply_total, .total = total};
}
