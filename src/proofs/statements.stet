// The lemmas that statements.stet uses.

part of statements

proof fn history_grows(terms: Terms, calendar: Calendar, all: [Statement], next: Statement) {
  require is_history(terms, calendar, all), follows(terms, all.last(), next)
  require is_paid_properly(next, calendar), is_paid_as_agreed(terms, calendar, next)
  require every statement in all { statement.period.closes < next.period.closes }
  claim is_history(terms, calendar, all + [next])
}

proof fn waits_are_counted(
  terms: Terms,
  calendar: Calendar,
  all: [Statement],
  first: Int,
  last: Int,
) {
  require is_history(terms, calendar, all)
  claim if is_owed_through(all, first, last) { all[last].waits >= last - first + 1 }

  decreases max(last - first, 0)

  if first < last { waits_are_counted(terms, calendar, all, first, last - 1) }
}

proof fn carried_since_last_payment(all: [Statement], from: Int) {
  require 0 <= from <= all.size, from == 0 or all[from - 1].pays()
  require every at in from..all.size { not all[at].pays() }
  claim carried_past(all) == all[from..].flat_map(statement => statement.invoices)

  if from < all.size { carried_since_last_payment(all[..all.size - 1], from) }
}

proof fn batches_become_statements(
  terms: Terms,
  calendar: Calendar,
  batches: Map<Date, Batch>,
  dates: [Date],
  all: [Statement],
) {
  require is_history(terms, calendar, all)
  require every closes, _ in batches { dates.has(closes) }
  require every closes in dates { is_closed(batches, closes, all) }
  claim every closes, _ in batches {
    any statement in all { statement.period.closes == closes }
  }

  claim every statement in all {
    if batches.has(statement.period.closes) { has_batch(batches, statement) }
  }
}
