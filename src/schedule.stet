// Lists the payments to make, as CSV, in the order of their dates.

import time { Date }
import ./accounts { Account }
import ./bank { Calendar }
import ./report { Report }

pub fn schedule(accounts: [Account], calendar: Calendar) -> Report {
  var report = Report {}, rows = List<(Date, List<Text>)>()
  for account in accounts {
    for statement in account.statements(calendar) {
      numbers = statement.invoices.map(invoice => invoice.number).join(" / ")
      for index, payment in statement.payments {
        report.rely_on(payment.day)
        cells: List<Text> = [
          "{payment.day.date}",
          account.supplier,
          "{payment.yen}",
          "{index + 1} of {statement.payments.size}",
          "{payment.day.agreed}",
          "{statement.period.closes}",
          "{statement.total}",
          numbers,
        ]

        rows.push((payment.day.date, cells))
      }
    }
  }

  rows.sort_by(((date, _)) => date)

  report.add_csv(
    ["pay_on", "supplier", "yen", "part", "agreed_day", "closes", "period_total", "invoices"],
    rows.map(((_, cells)) => cells),
  )
  report
}
