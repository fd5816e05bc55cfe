#include "mexico.h"

// Divides, and rounds a half away from zero.
static __int128 rounded(__int128 n, int64_t divisor) {
  return (n + (n < 0 ? -divisor : divisor) / 2) / divisor;
}

bool mx_add_line(const MxRegime *regime, int64_t category, int64_t price_millionths,
                 int64_t quantity_millionths, int64_t *total) {
  if (category < 0 || category >= MX_CATEGORY_COUNT) return false;

  __int128 amount = rounded((__int128)price_millionths * quantity_millionths, 10000000000);
  __int128 due = amount;
  if (category != MX_EXEMPT) due += rounded(amount * regime->iva_percent, 100);
  if (category == MX_FEES && regime->customer_withholds) {
    due -= rounded(amount, 10) + rounded(amount * regime->iva_percent * 2, 300);
  }
  return !__builtin_add_overflow(*total, due, total);
}
