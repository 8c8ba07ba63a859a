// Lists the real invoices that the old routine pays wrongly, as CSV, grouped by terms and cause.

import time
import ./accounts { Account }
import ./bank { Calendar, is_bank_day }
import ./findings { Cause, findings, is_due_on, is_same_day, only_one_day_is_due }
import ./old_routine { OldCode, OldDate, was_answered }
import ./periods { has_right_step, is_in_period }
import ./report { Report, day_cell, is_csv_of, relies_on, shows_bank_days, shows_day }
import ./statements { Invoice, Statement, carried_past, unsettled }
import ./terms { PayDays, Payment, are_agreed_payments }
import ./uncoded_terms { left_out_terms, uncoded_warning }

const header: List<Text> = [
  "terms", "cause", "supplier", "invoice", "date", "yen", "old_day", "new_day", "second_part",
]

const day_columns: List<Text> = ["new_day", "second_part"]

// Why an invoice is listed.
type Reason = wrong_day(Cause) | split | carried

// An invoice, with the days on which the old routine and its terms pay it. If they agree, it has no
// reason.
type Entry {
  terms_name: Str,
  supplier: Str,
  invoice: Invoice,
  old_day: OldDate,
  new_days: PayDays,  // It has neither if no payment settles the invoice.
  reason: Reason?,
}

pub fn audit(accounts: [Account], calendar: Calendar) -> Report {
  // It reports on these accounts, and on all that was found in them.
  claim if succeeds {
    last audit_accounts(given, holidays) returned all
      and given == accounts
      and holidays == calendar
      and last report_on(entries) returned report
      and entries == all
      and result == Report { ..report, other_warnings: result.other_warnings }
  }

  // It warns of each set of terms that it leaves out.
  claim if succeeds {
    result.other_warnings == left_out_terms(accounts).map(uncoded_warning)
  }

  // No row shows a payment under the terms on a listed holiday, for either part.
  claim before Report.add_csv(_, _, _, rows) {
    every cells in rows { shows_bank_days(calendar, header, day_columns, cells) }
  }

  audited = audit_accounts(accounts, calendar)

  // Without this step, the claim about holidays needs a long search.
  prove every entries in audited {
    every entry in entries {
      if entry.cells() returns cells { shows_bank_days(calendar, header, day_columns, cells) }
    }
  }

  Report { ..report_on(audited), other_warnings: left_out_terms(accounts).map(uncoded_warning) }
}

// Returns a list for each account.
fn audit_accounts(accounts: [Account], calendar: Calendar) -> List<List<Entry>> {
  from accounts

  // Every supplier with an old code is audited, whatever comes before it, and no other is.
  claim if succeeds {
    result.size == accounts.size and every at, account in accounts {
      if account.terms.old_code is none {
        result[at].size == 0
      } else {
        account.statements(calendar) returns statements
          and is_audit_of(result[at], account, statements)
      }
    }
  }

  // The old days are the routine's own answers.
  claim if succeeds {
    every at, account in accounts {
      if account.terms.old_code is some(code) {
        every entry in result[at] { was_answered(code, entry.invoice.date, entry.old_day) }
      }
    }
  }

  // The new days are bank days.
  claim if succeeds {
    every entries in result {
      every entry in entries { is_paid_on_bank_days(entry, calendar) }
    }
  }

  accounts.map(account => audit_account(account, calendar))
}

fn audit_account(account: Account, calendar: Calendar) -> List<Entry> {
  from account
  claim if succeeds {
    if account.terms.old_code is none {
      result.size == 0
    } else {
      account.statements(calendar) returns statements and is_audit_of(result, account, statements)
    }
  }

  claim if succeeds and account.terms.old_code is some(code) {
    every entry in result { was_answered(code, entry.invoice.date, entry.old_day) }
  }

  claim if succeeds {
    every entry in result { is_paid_on_bank_days(entry, calendar) }
  }

  code = account.terms.old_code else return []  // The old routine never paid this supplier.
  statements = account.statements(calendar)
  var entries = List<Entry>()
  for at, statement in statements {
    invariant entries.map(entry => entry.invoice) + carried_past(statements[..at])
      == statements[..at].flat_map(done => done.invoices)
    invariant every entry in entries { is_entry_of(entry, account, statements) }
    invariant every invoice in carried_past(statements[..at]) {
      any own, earlier in statements {
        earlier.invoices.has(invoice) and settling(statements, own) == settling(statements, at)
      }
    }

    if not statement.pays() { continue }
    entries.append(audit_carried(account, code, unsettled(statements[..at]), statement.payments))
    entries.append(audit_statement(account, code, calendar, statement))
  }

  entries.append(audit_carried(account, code, unsettled(statements), []))
  entries
}

// `payments` are those of the later closing that settles these invoices, if one does.
fn audit_carried(
  account: Account,
  code: OldCode,
  invoices: [Invoice],
  payments: [Payment],
) -> List<Entry> {
  from account
  claim result.map(entry => entry.invoice) == invoices
  claim every entry in result {
    invoices.has(entry.invoice) and is_settled_by(entry, account, payments)
  }

  claim every entry in result { was_answered(code, entry.invoice.date, entry.old_day) }

  if invoices.is_empty() { return [] }  // This saves a call into the routine's sandbox.
  old_days = old_routine.due_dates(code, invoices.map(invoice => invoice.date))
  List.filled_by(invoices.size, at => {
    agrees = payments.first() is some(first) and old_days[at].equals(first.day.date)
    entry_for(account, invoices[at], old_days[at], payments, if agrees { none } else { :carried })
  })
}

fn audit_statement(
  account: Account,
  code: OldCode,
  calendar: Calendar,
  statement: Statement,
) -> List<Entry> {
  from account
  proved require is_statement_of(account, calendar, statement)

  claim result.map(entry => entry.invoice) == statement.invoices
  claim every entry in result { is_settled_by(entry, account, statement.payments) }
  claim every entry in result { was_answered(code, entry.invoice.date, entry.old_day) }

  dates = statement.invoices.map(invoice => invoice.date)
  found = findings(account.terms, code, calendar, dates) catch _ {
    panic("the statement has these pay days")
  }

  spec first_day = statement.payments[0].day
  prove every finding in found { finding.new_day == first_day } by {
    only_one_day_is_due(account.terms, calendar, finding.invoice_date, finding.new_day, first_day)
  }

  List.filled_by(found.size, at => {
    difference = found[at].cause.map(cause => Reason.wrong_day(cause))
    entry_for(account, statement.invoices[at], found[at].old_day, statement.payments, difference)
  })
}

// `difference` is none if the first of the payments is on the old day.
fn entry_for(
  account: Account,
  invoice: Invoice,
  old_day: OldDate,
  payments: [Payment],
  difference: Reason?,
) -> Entry {
  from account

  Entry {
    terms_name: account.terms.name,
    supplier: account.supplier,
    invoice,
    old_day,
    new_days: PayDays.of(payments),
    reason: if difference is none and payments.size > 1 { :split } else { difference },
  }
}

fn report_on(take all: List<List<Entry>>) -> Report {
  claim is_csv_of(result.text, header, wrong_entries(all).map(entry => entry.cells()))

  // A missing holiday could hide a wrong day, so every invoice counts toward the warning.
  claim every entries in all {
    every entry in entries {
      (if entry.new_days.first is some(day) { relies_on(result, day) })
        and if entry.new_days.second is some(day) { relies_on(result, day) }
    }
  }

  var report = Report {}
  for entries in all {
    for entry in entries {
      if entry.new_days.first is some(day) { report.rely_on(day) }
      if entry.new_days.second is some(day) { report.rely_on(day) }
    }
  }

  rows = wrong_entries(all).map(entry => entry.cells())
  report.add_csv(header, ["terms", "supplier", "invoice"], rows)
  report
}

// Returns them by terms, in the order that those first appear, and then by cause.
fn wrong_entries(take all: List<List<Entry>>) -> List<Entry> {
  // An invoice is listed, once, if its day differs or its total is split.
  claim is_permutation(
    result,
    all.flat_map(entries => entries.filter(entry => entry.reason is not none)),
  )

  var wrong = all.flat_map(entries => entries.filter(entry => entry.reason is not none))
  var positions = Map<Text, Int>()
  for entry in wrong {
    _ = positions.get_or_insert(entry.terms_name, positions.size)
  }

  wrong.sort_by(
    entry => (
      positions.get(entry.terms_name) else panic("it was just added"),
      entry.listed_reason().rank(),
    )
  )
  wrong
}

fn Reason.rank(self) -> Int {
  match self {
    :wrong_day(cause) => Int(cause)
    :split => Cause.all.size
    :carried => Cause.all.size + 1
  }
}

fn Reason.description(self) -> Text {
  match self {
    :wrong_day(cause) => cause.description
    :split => "paid at once though the total is split"
    :carried => "carried forward to a later closing"
  }
}

fn Entry.listed_reason(self) -> Reason {
  @reason else panic("only an entry with a reason is listed")
}

fn Entry.cells(self) -> List<Text> {
  claim result.size == header.size and result[2] == @supplier and result[3] == @invoice.number
  claim result[0] == @terms_name and result[4] == time.date_text(@invoice.date)
  claim result[5] == signed_decimal(@invoice.yen)
  claim shows_day(result[7], @new_days.first) and shows_day(result[8], @new_days.second)

  [
    @terms_name,
    @listed_reason().description(),
    @supplier,
    @invoice.number,
    "{@invoice.date}",
    "{@invoice.yen}",
    "{@old_day}",
    day_cell(@new_days.first),
    day_cell(@new_days.second),
  ]
}

spec fn is_statement_of(account: Account, calendar: Calendar, statement: Statement) -> Bool {
  statement.pays()
    and has_right_step(account.terms.closings, statement.period)
    and are_agreed_payments(
      account.terms, calendar, statement.period, statement.total, statement.payments,
    )
    and every invoice in statement.invoices {
      is_in_period(account.terms.closings, invoice.date, statement.period.closes)
    }
}

spec fn is_paid_on_bank_days(entry: Entry, calendar: Calendar) -> Bool {
  (if entry.new_days.first is some(day) { is_bank_day(calendar, day.date) })
    and if entry.new_days.second is some(day) { is_bank_day(calendar, day.date) }
}

// Whether `entries` has each invoice of these statements once, and nothing else.
spec fn is_audit_of(entries: [Entry], account: Account, statements: [Statement]) -> Bool {
  entries.map(entry => entry.invoice) == statements.flat_map(statement => statement.invoices)
    and every entry in entries { is_entry_of(entry, account, statements) }
}

spec fn is_entry_of(entry: Entry, account: Account, statements: [Statement]) -> Bool {
  any at, statement in statements {
    statement.invoices.has(entry.invoice)
      and is_settled_by(entry, account, settling(statements, at))
  }
}

// The payments of the first statement that has any, from `at` on.
spec fn settling(statements: [Statement], at: Int) -> [Payment] {
  if not 0 <= at < statements.size { return [] }
  if statements[at].pays() { statements[at].payments } else { settling(statements, at + 1) }
}

// The new days are those of these payments, which the schedule has too.
spec fn is_settled_by(entry: Entry, account: Account, payments: [Payment]) -> Bool {
  entry.terms_name == account.terms.name
    and entry.supplier == account.supplier
    and entry.new_days.first == payments.get(0).map(payment => payment.day)
    and entry.new_days.second == payments.get(1).map(payment => payment.day)
    and (entry.reason is none)
      == (payments.size == 1 and is_same_day(entry.old_day, payments[0].day.date))
}
