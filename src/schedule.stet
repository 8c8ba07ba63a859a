// Lists the payments to make, as CSV, in the order of their dates.

import time
import ./accounts { Account }
import ./bank { Calendar, is_bank_day, shows_bank_day }
import ./report { Report, is_csv_of, relies_on }
import ./statements { Invoice, Statement, balance, paid_in, unsettled }
import ./terms { Payment }

const header: List<Text> = [
  "pay_on", "supplier", "yen", "part", "agreed_day", "closes", "period_total", "invoices",
]

type Row { payment: Payment, cells: List<Text> }

pub fn schedule(accounts: [Account], calendar: Calendar) -> Report {
  // It prints those rows and no others, and each one's days count toward the warning.
  claim if succeeds {
    rows_by_date(accounts, calendar) returns rows
      and is_csv_of(result.text, header, rows.map(row => row.cells))
      and every row in rows { relies_on(result, row.payment.day) }
  }

  // No row shows a payment on a listed holiday.
  claim before Report.add_csv(_, _, _, printed) {
    every cells in printed { shows_bank_day(calendar, cells[0]) }
  }

  rows = rows_by_date(accounts, calendar)
  var report = Report {}
  for row in rows { report.rely_on(row.payment.day) }
  report.add_csv(header, ["supplier", "invoices"], rows.map(row => row.cells))
  report
}

fn rows_by_date(accounts: [Account], calendar: Calendar) -> List<Row> {
  // Each account's rows are here once.
  claim if succeeds {
    is_permutation(result, accounts.flat_map(account => rows_of(account, calendar)))
  }

  // The house pays what it was billed, to the yen, apart from what's still carried.
  claim if succeeds {
    result.sum(row => row.payment.yen) == accounts.sum(
      account => account.invoices.sum(invoice => invoice.yen)
        - balance(account.statements(calendar))
    )
  }

  claim if succeeds {
    every i in 1..result.size { result[i - 1].payment.day.date <= result[i].payment.day.date }
  }

  claim if succeeds {
    every row in result {
      row.cells.size > 0 and shows_bank_day(calendar, row.cells[0])
    }
  }

  var rows = accounts.flat_map(account => rows_of(account, calendar))
  rows.sort_by(row => row.payment.day.date)
  rows
}

fn rows_of(account: Account, calendar: Calendar) -> List<Row> {
  // There's one row for each payment of each statement.
  claim if succeeds {
    account.statements(calendar) returns statements
      and result.map(row => row.payment) == statements.flat_map(statement => statement.payments)
  }

  claim if succeeds {
    every row in result {
      shows_its_payment(row, account.supplier) and is_bank_day(calendar, row.payment.day.date)
    }
  }

  claim if succeeds {
    result.sum(row => row.payment.yen)
      == account.invoices.sum(invoice => invoice.yen) - balance(account.statements(calendar))
  }

  statements = account.statements(calendar)
  var rows = List<Row>()
  for at, statement in statements {
    invariant rows.map(row => row.payment) == statements[..at].flat_map(done => done.payments)
    invariant rows.sum(row => row.payment.yen) == paid_in(statements[..at])

    if statement.pays() {
      rows.append(statement_rows(account.supplier, statement, unsettled(statements[..at])))
    }
  }

  rows
}

fn statement_rows(supplier: Str, statement: Statement, carried_in: [Invoice]) -> List<Row> {
  claim result.map(row => row.payment) == statement.payments
  claim result.sum(row => row.payment.yen) == statement.payments.sum(payment => payment.yen)
  claim every row in result { shows_its_payment(row, supplier) }

  numbers = (carried_in + statement.invoices).map(invoice => invoice.number).join(" / ")
  var rows = List<Row>()
  for index, payment in statement.payments {
    cells: List<Text> = [
      "{payment.day.date}",
      supplier,
      "{payment.yen}",
      "{index + 1} of {statement.payments.size}",
      "{payment.day.agreed}",
      "{statement.period.closes}",
      "{statement.total}",
      numbers,
    ]

    rows.push(Row { payment, cells })
  }

  rows
}

spec fn shows_its_payment(row: Row, supplier: Str) -> Bool {
  row.cells.size == header.size
    and row.cells[0] == time.date_text(row.payment.day.date)
    and row.cells[1] == supplier
    and row.cells[2] == signed_decimal(row.payment.yen)
    and row.cells[4] == time.date_text(row.payment.day.agreed)
}
