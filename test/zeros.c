// Tests that a reply which an engine leaves as zeros is a failure, and not a total of 0.00.
#include <assert.h>
#include <string.h>

#include "backsolve.h"

backsolve_Reply backsolve_Engine_total(void *call_count, backsolve_LineItemSlice lines) {
  (void)lines;
  ++*(int *)call_count;
  backsolve_Reply reply;
  memset(&reply, 0, sizeof reply);
  return reply;
}

int main(void) {
  int call_count = 0;
  backsolve_LineItem line = {.price = 100000000, .quantity = 1000000};
  backsolve_Options options = backsolve_default_options();
  backsolve_AnswerOrProblem result =
      backsolve_solve(&call_count, (backsolve_LineItemSlice){&line, 1}, 0, &options);
  assert(result.kind == backsolve_AnswerOrProblem_failed);
  assert(result.failed == backsolve_Problem_engine_failed);
  assert(call_count == 1);
  return 0;
}
