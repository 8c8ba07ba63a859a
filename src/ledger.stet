// Shows what each closing brings forward, is billed, pays and carries forward, as CSV.

import time
import ./accounts { Account }
import ./bank { Calendar, is_bank_day }
import ./report { Report, day_cell, is_csv_of, relies_on, shows_bank_days, shows_day }
import ./statements { Statement, balance, is_balanced }
import ./terms { PayDays, Payment }

const header: List<Text> = [
  "supplier", "closes", "brought_forward", "billed", "paid", "carried_forward", "pay_on",
  "second_part", "invoices",
]

const day_columns: List<Text> = ["pay_on", "second_part"]

type Row { payments: List<Payment>, cells: List<Text> }

pub fn ledger(accounts: [Account], calendar: Calendar) -> Report {
  // It prints those rows and no others, and each payment's days count toward the warning.
  claim if succeeds {
    all_rows(accounts, calendar) returns rows
      and is_csv_of(result.text, header, rows.map(row => row.cells))
      and every row in rows {
        every payment in row.payments { relies_on(result, payment.day) }
      }
  }

  // No row shows a payment on a listed holiday, for either part.
  claim before Report.add_csv(_, _, _, printed) {
    every cells in printed { shows_bank_days(calendar, header, day_columns, cells) }
  }

  rows = all_rows(accounts, calendar)
  var report = Report {}
  for row in rows {
    for payment in row.payments { report.rely_on(payment.day) }
  }

  report.add_csv(header, ["supplier", "invoices"], rows.map(row => row.cells))
  report
}

fn all_rows(accounts: [Account], calendar: Calendar) -> List<Row> {
  claim if succeeds {
    result == accounts.flat_map(account => rows_of(account, calendar))
  }

  claim if succeeds {
    every row in result { shows_bank_days(calendar, header, day_columns, row.cells) }
  }

  accounts.flat_map(account => rows_of(account, calendar))
}

fn rows_of(account: Account, calendar: Calendar) -> List<Row> {
  // There's a row for each closing that has invoices or pays, in their order.
  claim if succeeds {
    shown = account.statements(calendar).filter(has_row)
    result.size == shown.size
      and every at, row in result { shows_statement(row, account.supplier, shown[at]) }
  }

  // Each row brings forward what the row before it carried, though closings may lie between them.
  claim if succeeds {
    every at, row in result {
      row.cells[2] == if at == 0 { signed_decimal(0) } else { result[at - 1].cells[5].bytes }
    }
  }

  claim if succeeds {
    every row in result { shows_bank_days(calendar, header, day_columns, row.cells) }
  }

  statements = account.statements(calendar)
  proof hidden_closings_change_nothing(statements)
  listed = statements.filter(has_row)

  // Without this step, the one below needs a long search.
  prove every statement in listed {
    every payment in statement.payments { is_bank_day(calendar, payment.day.date) }
  }

  rows = listed.map(statement => row_for(account.supplier, statement))
  prove every at, row in rows { shows_bank_days(calendar, header, day_columns, row.cells) } by {
    row_shows_bank_days(calendar, row, account.supplier, listed[at])
  }

  rows
}

// At any other closing, a total only goes on waiting.
fn has_row(statement: Statement) -> Bool {
  claim result == (statement.payments.size + statement.invoices.size > 0)

  statement.pays() or not statement.invoices.is_empty()
}

fn row_for(supplier: Str, statement: Statement) -> Row {
  proved require is_balanced(statement)
  claim shows_statement(result, supplier, statement)

  payments = statement.payments
  days = PayDays.of(payments)
  cells: List<Text> = [
    supplier,
    "{statement.period.closes}",
    "{statement.brought_forward}",
    "{statement.billed()}",
    "{payments.sum(payment => payment.yen)}",
    "{statement.carried_forward()}",
    day_cell(days.first),
    day_cell(days.second),
    statement.invoices.map(invoice => invoice.number).join(" / "),
  ]

  Row { payments, cells }
}

spec fn shows_statement(row: Row, supplier: Str, statement: Statement) -> Bool {
  is_balanced(statement)
    and row.payments == statement.payments
    and row.cells.size == header.size
    and row.cells[0] == supplier
    and row.cells[1] == time.date_text(statement.period.closes)
    and row.cells[2] == signed_decimal(statement.brought_forward)
    and row.cells[3] == signed_decimal(statement.invoices.sum(invoice => invoice.yen))
    and row.cells[4] == signed_decimal(statement.payments.sum(payment => payment.yen))
    and row.cells[5] == signed_decimal(statement.carried_forward())
    and shows_day(row.cells[6], statement.payments.get(0).map(payment => payment.day))
    and shows_day(row.cells[7], statement.payments.get(1).map(payment => payment.day))
}

spec fn is_unbroken(all: [Statement]) -> Bool {
  every at, statement in all {
    statement.brought_forward == if at == 0 { 0 } else { all[at - 1].carried_forward() }
  }
}

proof fn hidden_closings_change_nothing(all: [Statement]) {
  require is_unbroken(all), every statement in all { is_balanced(statement) }
  claim is_unbroken(all.filter(has_row))
  claim (all.filter(has_row).last().map(last => last.carried_forward()) else 0)
    == (all.last().map(last => last.carried_forward()) else 0)

  if all.size > 0 { hidden_closings_change_nothing(all[..all.size - 1]) }
}

proof fn row_shows_bank_days(calendar: Calendar, row: Row, supplier: Str, statement: Statement) {
  require shows_statement(row, supplier, statement)
  require every payment in statement.payments { is_bank_day(calendar, payment.day.date) }
  claim shows_bank_days(calendar, header, day_columns, row.cells)
}
