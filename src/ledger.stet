// Shows what each closing brings forward, is billed, pays and carries forward, as CSV.

import time
import ./accounts { Account }
import ./bank { Calendar, shows_bank_day }
import ./report { Report, day_cell, is_csv_of, relies_on, shows_day }
import ./statements { Statement }
import ./terms { Payment }

const header: List<Text> = [
  "supplier", "closes", "brought_forward", "billed", "paid", "carried_forward", "pay_on",
  "second_part", "invoices",
]

type Row { payments: List<Payment>, cells: List<Text> }

pub fn ledger(accounts: [Account], calendar: Calendar) -> Report {
  // It prints those rows and no others, and each payment's days count toward the warning.
  claim if succeeds {
    all_rows(accounts, calendar) returns rows
      and is_csv_of(result.text, header, rows.map(row => row.cells))
      and every row in rows {
        every payment in row.payments { relies_on(result, payment.day) }
      }
  }

  // No row shows a payment on a listed holiday, for either part.
  claim before Report.add_csv(_, _, _, printed) {
    every cells in printed {
      (cells[6] == "" or shows_bank_day(calendar, cells[6]))
        and (cells[7] == "" or shows_bank_day(calendar, cells[7]))
    }
  }

  rows = all_rows(accounts, calendar)
  var report = Report {}
  for row in rows {
    for payment in row.payments { report.rely_on(payment.day) }
  }

  report.add_csv(header, ["supplier", "invoices"], rows.map(row => row.cells))
  report
}

fn all_rows(accounts: [Account], calendar: Calendar) -> List<Row> {
  accounts.flat_map(account => rows_of(account, calendar))
}

fn rows_of(account: Account, calendar: Calendar) -> List<Row> {
  var rows = List<Row>()
  for statement in account.statements(calendar) {
    if has_row(statement) { rows.push(row_for(account.supplier, statement)) }
  }

  rows
}

// At any other closing, a total only goes on waiting.
fn has_row(statement: Statement) -> Bool { statement.pays() or not statement.invoices.is_empty() }

fn row_for(supplier: Str, statement: Statement) -> Row {
  claim shows_statement(result, supplier, statement)

  payments = statement.payments
  cells: List<Text> = [
    supplier,
    "{statement.period.closes}",
    "{statement.brought_forward}",
    "{statement.billed()}",
    "{payments.sum(payment => payment.yen)}",
    "{statement.carried_forward()}",
    day_cell(payments.get(0).map(payment => payment.day)),
    day_cell(payments.get(1).map(payment => payment.day)),
    statement.invoices.map(invoice => invoice.number).join(" / "),
  ]

  Row { payments, cells }
}

spec fn shows_statement(row: Row, supplier: Str, statement: Statement) -> Bool {
  row.payments == statement.payments
    and row.cells.size == header.size
    and row.cells[0] == supplier
    and row.cells[1] == time.date_text(statement.period.closes)
    and row.cells[2] == signed_decimal(statement.brought_forward)
    and row.cells[3] == signed_decimal(statement.total - statement.brought_forward)
    and row.cells[4] == signed_decimal(statement.payments.sum(payment => payment.yen))
    and row.cells[5] == signed_decimal(statement.carried_forward())
    and shows_day(row.cells[6], statement.payments.get(0).map(payment => payment.day))
    and shows_day(row.cells[7], statement.payments.get(1).map(payment => payment.day))
}
