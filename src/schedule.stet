// Lists the payments to make, as CSV, in the order of their dates.

import time
import ./accounts { Account }
import ./bank { Calendar, is_bank_day, shows_bank_day }
import ./report { Report, is_csv_of, relies_on }
import ./statements { Invoice, Statement, balance, paid_in, unsettled }
import ./terms { Payment }

const header: List<Text> = [
  "pay_on", "supplier", "yen", "part", "agreed_day", "closes", "period_total", "invoices",
]

type Row { payment: Payment, cells: List<Text> }

// What a supplier's last closing carries forward. If that's negative, it's an unused credit.
type Balance { supplier: Text, yen: Int }

type Plan { rows: List<Row>, balances: List<Balance> }

pub fn schedule(accounts: [Account], calendar: Calendar) -> Report {
  // It prints those rows and no others, and each one's days count toward the warning.
  claim if succeeds {
    plan_for(accounts, calendar) returns plan
      and is_csv_of(result.text, header, plan.rows.map(row => row.cells))
      and every row in plan.rows { relies_on(result, row.payment.day) }
  }

  // It warns of each unused credit.
  claim if succeeds {
    plan_for(accounts, calendar) returns plan
      and result.other_warnings == plan.balances.filter(left => left.yen < 0).map(credit_warning)
  }

  // No row shows a payment on a listed holiday.
  claim before Report.add_csv(_, _, _, printed) {
    every cells in printed { shows_bank_day(calendar, cells[0]) }
  }

  Plan { rows, balances } = plan_for(accounts, calendar)
  var report = Report {}
  for row in rows { report.rely_on(row.payment.day) }
  report.add_csv(header, ["supplier", "invoices"], rows.map(row => row.cells))
  report.other_warnings = balances.filter(left => left.yen < 0).map(credit_warning)
  report
}

fn credit_warning(credit: Balance) -> Text {
  signed = credit.yen.with_commas()  // The lowest Int can't be negated.
  "a credit of {signed.trim_prefix("-")} yen with {credit.supplier} is still unused"
}

fn plan_for(accounts: [Account], calendar: Calendar) -> Plan {
  // Each account's rows are here once.
  claim if succeeds {
    is_permutation(
      result.rows,
      accounts.flat_map(account => rows_of(account.supplier, account.statements(calendar))),
    )
  }

  claim if succeeds {
    result.balances == accounts.map(account => Balance {
      supplier: account.supplier,
      yen: balance(account.statements(calendar)),
    })
  }

  // What the house was billed is paid or still carried, to the yen.
  claim if succeeds {
    result.rows.sum(row => row.payment.yen) + result.balances.sum(left => left.yen)
      == accounts.sum(account => account.invoices.sum(invoice => invoice.yen))
  }

  claim if succeeds {
    every i in 1..result.rows.size {
      result.rows[i - 1].payment.day.date <= result.rows[i].payment.day.date
    }
  }

  claim if succeeds {
    every row in result.rows { can_be_paid(row, calendar) }
  }

  var rows = List<Row>(), balances = List<Balance>()
  for account in accounts {
    invariant every row in rows { can_be_paid(row, calendar) }

    statements = account.statements(calendar)
    prove every payment in statements.flat_map(statement => statement.payments) {
      payment.yen > 0 and is_bank_day(calendar, payment.day.date)
    }

    rows.append(rows_of(account.supplier, statements))
    balances.push(Balance { supplier: account.supplier, yen: balance(statements) })
  }

  rows.sort_by(row => row.payment.day.date)
  Plan { rows, balances }
}

fn rows_of(supplier: Str, statements: [Statement]) -> List<Row> {
  // There's one row for each payment of each statement.
  claim result.map(row => row.payment) == statements.flat_map(statement => statement.payments)
  claim every row in result { shows_its_payment(row, supplier) }
  claim result.sum(row => row.payment.yen) == paid_in(statements)

  var rows = List<Row>()
  for at, statement in statements {
    if statement.pays() {
      rows.append(statement_rows(supplier, statement, unsettled(statements[..at])))
    }
  }

  rows
}

fn statement_rows(supplier: Str, statement: Statement, carried_in: [Invoice]) -> List<Row> {
  claim result.map(row => row.payment) == statement.payments
  claim result.sum(row => row.payment.yen) == statement.payments.sum(payment => payment.yen)
  claim every row in result { shows_its_payment(row, supplier) }

  numbers = (carried_in + statement.invoices).map(invoice => invoice.number).join(" / ")
  var rows = List<Row>()
  for index, payment in statement.payments {
    cells: List<Text> = [
      "{payment.day.date}",
      supplier,
      "{payment.yen}",
      "{index + 1} of {statement.payments.size}",
      "{payment.day.agreed}",
      "{statement.period.closes}",
      "{statement.total}",
      numbers,
    ]

    rows.push(Row { payment, cells })
  }

  rows
}

spec fn shows_its_payment(row: Row, supplier: Str) -> Bool {
  row.cells.size == header.size
    and row.cells[0] == time.date_text(row.payment.day.date)
    and row.cells[1] == supplier
    and row.cells[2] == signed_decimal(row.payment.yen)
    and row.cells[4] == time.date_text(row.payment.day.agreed)
}

spec fn can_be_paid(row: Row, calendar: Calendar) -> Bool {
  row.payment.yen > 0 and row.cells.size > 0 and shows_bank_day(calendar, row.cells[0])
}
