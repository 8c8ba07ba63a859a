// The C side of old_routine.stet.
// files: legacy
// cc: -Ilegacy legacy/duedate.c
#include "duedate.h"
#include "stet.h"

static StetOutcome old_routine_due_dates(int64_t code, IntSlice invoice_dates,
                                         StetOutcome ok(IntList result)) {
  IntList answers = {0};
  for (size_t i = 0; i < invoice_dates.size; i++) {
    int64_t answer = due_date(code, invoice_dates.data[i]);
    if (answer < 0) return stet_fail("the old routine refuses the code %05ld", (long)code);
    stet_push(&answers, answer);
  }

  return ok(answers);
}
