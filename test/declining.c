// An engine that declines everything, since the demo's own never declines its sample invoice.
#include "backsolve.h"

backsolve_Reply backsolve_Engine_total(void *context, backsolve_LineItemSlice lines) {
  (void)context, (void)lines;
  return (backsolve_Reply){.kind = backsolve_Reply_declined};
}
