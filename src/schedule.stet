// Lists the payments to make, as CSV, in the order of their dates.

import csv
import time { Date }
import ./accounts { Account }
import ./bank { Calendar }
import ./report { Report }

pub fn schedule(accounts: [Account], calendar: Calendar) -> Report {
  var report = Report {}, rows = List<(Date, List<Text>)>()
  for account in accounts {
    for statement in account.statements(calendar) {
      numbers = statement.invoices.map(invoice => invoice.number).join(" / ")
      for index, payment in statement.payments {
        report.rely_on(payment.day)
        rows.push(
          (
            payment.day.date,
            [
              "{payment.day.date}",
              account.supplier,
              "{payment.yen}",
              "{index + 1} of {statement.payments.size}",
              "{payment.day.agreed}",
              "{statement.period.closes}",
              "{statement.total}",
              numbers,
            ],
          )
        )
      }
    }
  }

  rows.sort_by(((date, _)) => date)

  var writer = csv.Writer.for_people(',', line_ending: :lf)
  writer.write_row([
    "pay_on", "supplier", "yen", "part", "agreed_day", "closes", "period_total", "invoices",
  ])
  for (_, cells) in rows { writer.write_row(cells) }

  // Without the byte-order mark, Excel garbles Japanese names.
  report.text = "\u{feff}{writer.take_text()}"
  report
}
