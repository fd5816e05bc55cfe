#include "mexico.h"

// Divides, and rounds a half away from zero.
static __int128 rounded(__int128 n, int divisor) {
  return (n + (n < 0 ? -divisor : divisor) / 2) / divisor;
}

bool mx_add_line(const MxRegime *regime, int64_t category, int64_t unit_cents,
                 int64_t quantity_millionths, int64_t *total) {
  if (category < 0 || category >= MX_CATEGORY_COUNT) return false;

  __int128 amount = rounded((__int128)unit_cents * quantity_millionths, 1000000);
  __int128 due = amount;
  if (category != MX_EXEMPT) due += rounded(amount * regime->iva_percent, 100);
  if (category == MX_FEES && regime->customer_withholds) {
    due -= rounded(amount, 10) + rounded(amount * regime->iva_percent * 2, 300);
  }
  return !__builtin_add_overflow(*total, due, total);
}
