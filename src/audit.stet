// Lists the real invoices that the old routine pays wrongly, as CSV, grouped by terms and cause.

import ./accounts { Account }
import ./bank { Calendar }
import ./findings { Cause, findings }
import ./report { Report }

pub fn audit(accounts: [Account], calendar: Calendar) -> Report {
  var report = Report {}, by_terms = Map<Text, List<(Cause?, List<Text>)>>()
  for account in accounts {
    terms = account.terms
    code = terms.old_code else continue  // The old routine never paid this supplier.
    edit rows = by_terms.get_or_insert(terms.name, [])
    for statement in account.statements(calendar) {
      for payment in statement.payments { report.rely_on(payment.day) }
      second_part = statement.payments.get(1).map(payment => "{payment.day.date}")
      dates = statement.invoices.map(invoice => invoice.date)
      found = findings(terms, code, calendar, dates) catch _ {
        panic("the statement has these pay days")
      }

      for at, finding in found {
        if finding.cause is none and second_part is none { continue }
        invoice = statement.invoices[at]
        cells: List<Text> = [
          terms.name,
          finding.cause.map(cause => cause.description)
            else "paid at once though the total is split",
          account.supplier,
          invoice.number,
          "{invoice.date}",
          "{invoice.yen}",
          "{finding.old_day}",
          "{finding.new_day.date}",
          second_part else "",
        ]

        rows.push((finding.cause, cells))
      }
    }
  }

  var table_rows = List<List<Text>>()
  for _, rows in by_terms {
    table_rows.append(rows.sorted_by(((cause, _)) => rank(cause)).map(((_, cells)) => cells))
  }

  report.add_csv(
    ["terms", "cause", "supplier", "invoice", "date", "yen", "old_day", "new_day", "second_part"],
    table_rows,
  )
  report
}

// An invoice whose only difference is the split comes after those with a wrong day.
fn rank(cause: Cause?) -> Int {
  if cause is some(known) { Int(known) } else { Cause.all.size }
}
