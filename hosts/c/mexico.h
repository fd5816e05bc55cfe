// A stand-in for the vendor's Mexican tax engine. It knows nothing of the library.
#ifndef MEXICO_H
#define MEXICO_H

#include <stdbool.h>
#include <stdint.h>

typedef enum { MX_GOODS, MX_EXEMPT, MX_FEES, MX_CATEGORY_COUNT } MxCategory;

typedef struct {
  int iva_percent;          // 16, or 8 in the border region.
  bool customer_withholds;  // A company withholds 10% ISR and two thirds of the IVA on fees.
} MxRegime;

// Adds a line's amount and taxes, each rounded to the cent, to *total. Returns false if the
// category is unknown or the total would overflow.
bool mx_add_line(const MxRegime *regime, int64_t category, int64_t price_millionths,
                 int64_t quantity_millionths, int64_t *total);

#endif
