// Checks each of a supplier's real invoices against the old routine.

import ./accounts { Account }
import ./bank { Calendar, is_bank_day }
import ./findings { Cause, findings, is_due_on, is_same_day, only_one_day_is_due }
import ./old_routine { OldCode, OldDate, was_answered }
import ./periods { has_right_step, is_in_period }
import ./statements { Invoice, Statement, carried_past, unsettled }
import ./terms { PayDays, Payment, are_agreed_payments }

// Why the old routine's payment of an invoice is wrong.
pub type Reason = wrong_day(Cause) | split | carried

// An invoice, with the days on which the old routine and its terms pay it.
pub data Verdict {
  terms_name: Str,
  supplier: Str,
  invoice: Invoice,
  old_day: OldDate,
  new_days: PayDays,  // It has neither if no payment settles the invoice.
  reason: Reason?,    // None only if the terms pay it in one part, on the old day.
}

pub fn Reason.rank(self) -> Int {
  match self {
    :wrong_day(cause) => Int(cause)
    :split => Cause.all.size
    :carried => Cause.all.size + 1
  }
}

pub fn Reason.description(self) -> Text {
  match self {
    :wrong_day(cause) => cause.description
    :split => "paid at once though the total is split"
    :carried => "carried forward to a later closing"
  }
}

// Returns a verdict for each invoice, or for none if the terms have no old code.
pub fn check_account(account: Account, calendar: Calendar) -> List<Verdict> {
  from account
  claim if succeeds { is_check_of(result, account, calendar) }
  claim if succeeds {
    every verdict in result { is_paid_on_bank_days(verdict, calendar) }
  }

  code = account.terms.old_code else return []  // The routine can't be asked without one.
  statements = account.statements(calendar)
  var verdicts = List<Verdict>()
  for at, statement in statements {
    invariant verdicts.map(verdict => verdict.invoice) + carried_past(statements[..at])
      == statements[..at].flat_map(done => done.invoices)
    invariant every verdict in verdicts { is_verdict_of(verdict, account, statements) }
    invariant every verdict in verdicts { is_paid_on_bank_days(verdict, calendar) }
    invariant every verdict in verdicts {
      was_answered(code, verdict.invoice.date, verdict.old_day)
    }

    invariant every invoice in carried_past(statements[..at]) {
      any own, earlier in statements {
        earlier.invoices.has(invoice) and settling(statements, own) == settling(statements, at)
      }
    }

    if not statement.pays() { continue }
    prove every payment in statement.payments { is_bank_day(calendar, payment.day.date) }
    verdicts.append(check_carried(account, code, unsettled(statements[..at]), statement.payments))
    verdicts.append(check_statement(account, code, calendar, statement))
  }

  verdicts.append(check_carried(account, code, unsettled(statements), []))
  verdicts
}

// `payments` are those of the later closing that settles these invoices, if one does.
fn check_carried(
  account: Account,
  code: OldCode,
  invoices: [Invoice],
  payments: [Payment],
) -> List<Verdict> {
  from account
  claim result.map(verdict => verdict.invoice) == invoices
  claim every verdict in result {
    invoices.has(verdict.invoice) and is_settled_by(verdict, account, payments)
  }

  claim every verdict in result { was_answered(code, verdict.invoice.date, verdict.old_day) }

  if invoices.is_empty() { return [] }  // This saves a call into the routine's sandbox.
  old_days = old_routine.due_dates(code, invoices.map(invoice => invoice.date))
  List.filled_by(invoices.size, at => {
    agrees = payments.first() is some(first) and old_days[at].equals(first.day.date)
    verdict_for(account, invoices[at], old_days[at], payments, if agrees { none } else { :carried })
  })
}

fn check_statement(
  account: Account,
  code: OldCode,
  calendar: Calendar,
  statement: Statement,
) -> List<Verdict> {
  from account
  proved require is_statement_of(account, calendar, statement)

  claim result.map(verdict => verdict.invoice) == statement.invoices
  claim every verdict in result { is_settled_by(verdict, account, statement.payments) }
  claim every verdict in result { was_answered(code, verdict.invoice.date, verdict.old_day) }

  dates = statement.invoices.map(invoice => invoice.date)
  found = findings(account.terms, code, calendar, dates) catch _ {
    panic("the statement has these pay days")
  }

  spec first_day = statement.payments[0].day
  prove every finding in found { finding.new_day == first_day } by {
    only_one_day_is_due(account.terms, calendar, finding.invoice_date, finding.new_day, first_day)
  }

  List.filled_by(found.size, at => {
    difference = found[at].cause.map(cause => Reason.wrong_day(cause))
    verdict_for(account, statement.invoices[at], found[at].old_day, statement.payments, difference)
  })
}

// `difference` is none if the first of the payments is on the old day.
fn verdict_for(
  account: Account,
  invoice: Invoice,
  old_day: OldDate,
  payments: [Payment],
  difference: Reason?,
) -> Verdict {
  from account

  Verdict {
    terms_name: account.terms.name,
    supplier: account.supplier,
    invoice,
    old_day,
    new_days: PayDays.of(payments),
    reason: if difference is none and payments.size > 1 { :split } else { difference },
  }
}

// Whether these are the verdicts for an account, with the routine's own answers as their old days.
pub spec fn is_check_of(verdicts: [Verdict], account: Account, calendar: Calendar) -> Bool {
  if account.terms.old_code is some(code) {
    account.statements(calendar) returns statements
      and is_audit_of(verdicts, account, statements)
      and every verdict in verdicts { was_answered(code, verdict.invoice.date, verdict.old_day) }
  } else {
    verdicts.size == 0
  }
}

spec fn is_statement_of(account: Account, calendar: Calendar, statement: Statement) -> Bool {
  statement.pays()
    and has_right_step(account.terms.closings, statement.period)
    and are_agreed_payments(
      account.terms, calendar, statement.period, statement.total, statement.payments,
    )
    and every invoice in statement.invoices {
      is_in_period(account.terms.closings, invoice.date, statement.period.closes)
    }
}

pub spec fn is_paid_on_bank_days(verdict: Verdict, calendar: Calendar) -> Bool {
  (if verdict.new_days.first is some(day) { is_bank_day(calendar, day.date) })
    and if verdict.new_days.second is some(day) { is_bank_day(calendar, day.date) }
}

// Whether `verdicts` has each invoice of these statements once, and nothing else.
spec fn is_audit_of(verdicts: [Verdict], account: Account, statements: [Statement]) -> Bool {
  verdicts.map(verdict => verdict.invoice) == statements.flat_map(statement => statement.invoices)
    and every verdict in verdicts { is_verdict_of(verdict, account, statements) }
}

spec fn is_verdict_of(verdict: Verdict, account: Account, statements: [Statement]) -> Bool {
  any at, statement in statements {
    statement.invoices.has(verdict.invoice)
      and is_settled_by(verdict, account, settling(statements, at))
  }
}

// The payments of the first statement that has any, from `at` on.
spec fn settling(statements: [Statement], at: Int) -> [Payment] {
  if not 0 <= at < statements.size { return [] }
  if statements[at].pays() { statements[at].payments } else { settling(statements, at + 1) }
}

// The new days are those of these payments, which the schedule has too.
spec fn is_settled_by(verdict: Verdict, account: Account, payments: [Payment]) -> Bool {
  verdict.terms_name == account.terms.name
    and verdict.supplier == account.supplier
    and verdict.new_days.first == payments.get(0).map(payment => payment.day)
    and verdict.new_days.second == payments.get(1).map(payment => payment.day)
    and (verdict.reason is none)
      == (payments.size == 1 and is_same_day(verdict.old_day, payments[0].day.date))
}
