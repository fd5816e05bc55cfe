// Code that was written when prices were in cents. It would misread today's prices, so none of it
// may compile. hosts.sh tries each piece by itself.
#include "backsolve.h"

#if defined CALLER
// This names no field, so a new name for the price alone wouldn't stop it.
backsolve_Line line = {10000, 2000000, 0, false};
#elif defined ENGINE
backsolve_Reply backsolve_Engine_total(void *context, backsolve_LineSlice lines);
#elif defined READER
// This doesn't name a line's type, so a new name for that alone wouldn't stop it.
int64_t first_cents(const backsolve_Invoice *invoice) { return invoice->lines.data[0].unit_price; }
#endif
