// Lists the real invoices that the old routine pays wrongly, as CSV, grouped by terms and cause.

import time
import ./accounts { Account }
import ./bank { Calendar, is_bank_day, shows_bank_day }
import ./findings { Cause, findings, is_due_on, is_same_day, only_one_day_is_due }
import ./old_routine { OldCode, OldDate, was_answered }
import ./periods { has_right_step, is_in_period }
import ./report { Report, is_csv_of, relies_on }
import ./statements { Invoice, Statement }
import ./terms { PayDay, Payment, are_agreed_payments }

const header: List<Text> = [
  "terms", "cause", "supplier", "invoice", "date", "yen", "old_day", "new_day", "second_part",
]

// Why an invoice is listed.
type Reason = wrong_day(Cause) | split

// An invoice, with the days on which the old routine and its terms pay it. If they agree, it has no
// reason.
type Entry {
  terms_name: Str,
  supplier: Str,
  invoice: Invoice,
  old_day: OldDate,
  new_day: PayDay,
  second_part: PayDay?,
  reason: Reason?,
}

pub fn audit(accounts: [Account], calendar: Calendar) -> Report {
  // It reports on these accounts, and on all that was found in them.
  claim if succeeds {
    last audit_accounts(given, holidays) returned all
      and given == accounts
      and holidays == calendar
      and last report_on(entries) returned report
      and entries == all
      and result == report
  }

  // No row shows a payment under the terms on a listed holiday, for either part.
  claim before Report.add_csv(_, _, _, rows) {
    every cells in rows {
      shows_bank_day(calendar, cells[7]) and (cells[8] == "" or shows_bank_day(calendar, cells[8]))
    }
  }

  report_on(audit_accounts(accounts, calendar))
}

// Returns a list for each account.
fn audit_accounts(accounts: [Account], calendar: Calendar) -> List<List<Entry>> {
  from accounts

  // Every supplier with an old code is audited, whatever comes before it, and no other is.
  claim if succeeds {
    result.size == accounts.size and every at, account in accounts {
      if account.terms.old_code is none {
        result[at].size == 0
      } else {
        account.statements(calendar) returns statements
          and is_audit_of(result[at], account, statements)
      }
    }
  }

  // The old days are the routine's own answers.
  claim if succeeds {
    every at, account in accounts {
      if account.terms.old_code is some(code) {
        every entry in result[at] { was_answered(code, entry.invoice.date, entry.old_day) }
      }
    }
  }

  // The new days are bank days.
  claim if succeeds {
    every entries in result {
      every entry in entries { is_paid_on_bank_days(entry, calendar) }
    }
  }

  accounts.map(account => audit_account(account, calendar))
}

fn audit_account(account: Account, calendar: Calendar) -> List<Entry> {
  from account
  claim if succeeds {
    if account.terms.old_code is none {
      result.size == 0
    } else {
      account.statements(calendar) returns statements and is_audit_of(result, account, statements)
    }
  }

  claim if succeeds and account.terms.old_code is some(code) {
    every entry in result { was_answered(code, entry.invoice.date, entry.old_day) }
  }

  claim if succeeds {
    every entry in result { is_paid_on_bank_days(entry, calendar) }
  }

  code = account.terms.old_code else return []  // The old routine never paid this supplier.
  statements = account.statements(calendar)
  var entries = List<Entry>()
  for statement in statements {
    entries.append(audit_statement(account, code, calendar, statement))
  }

  entries
}

fn audit_statement(
  account: Account,
  code: OldCode,
  calendar: Calendar,
  statement: Statement,
) -> List<Entry> {
  from account
  proved require is_statement_of(account, calendar, statement)

  claim result.map(entry => entry.invoice) == statement.invoices
  claim every entry in result { is_from_statement(entry, account, statement) }
  claim every entry in result { was_answered(code, entry.invoice.date, entry.old_day) }

  dates = statement.invoices.map(invoice => invoice.date)
  found = findings(account.terms, code, calendar, dates) catch _ {
    panic("the statement has these pay days")
  }

  spec first_day = statement.payments[0].day
  prove every finding in found { finding.new_day == first_day } by {
    only_one_day_is_due(account.terms, calendar, finding.invoice_date, finding.new_day, first_day)
  }

  List.filled_by(found.size, at => {
    difference = found[at].cause.map(cause => Reason.wrong_day(cause))
    entry_for(account, statement.invoices[at], found[at].old_day, statement.payments, difference)
  })
}

// `difference` is none if the first of the payments is on the old day.
fn entry_for(
  account: Account,
  invoice: Invoice,
  old_day: OldDate,
  payments: [Payment],
  difference: Reason?,
) -> Entry {
  from account

  Entry {
    terms_name: account.terms.name,
    supplier: account.supplier,
    invoice,
    old_day,
    new_day: payments[0].day,
    second_part: payments.get(1).map(payment => payment.day),
    reason: if difference is none and payments.size > 1 { :split } else { difference },
  }
}

fn report_on(take all: List<List<Entry>>) -> Report {
  claim is_csv_of(result.text, header, wrong_entries(all).map(entry => entry.cells()))

  // A missing holiday could hide a wrong day, so every invoice counts toward the warning.
  claim every entries in all {
    every entry in entries {
      relies_on(result, entry.new_day)
        and if entry.second_part is some(day) { relies_on(result, day) }
    }
  }

  var report = Report {}
  for entries in all {
    for entry in entries {
      report.rely_on(entry.new_day)
      if entry.second_part is some(day) { report.rely_on(day) }
    }
  }

  rows = wrong_entries(all).map(entry => entry.cells())
  report.add_csv(header, ["terms", "supplier", "invoice"], rows)
  report
}

// Returns them by terms, in the order that those first appear, and then by cause.
fn wrong_entries(take all: List<List<Entry>>) -> List<Entry> {
  // An invoice is listed, once, if its day differs or its total is split.
  claim is_permutation(
    result,
    all.flat_map(entries => entries.filter(entry => entry.reason is not none)),
  )

  var wrong = all.flat_map(entries => entries.filter(entry => entry.reason is not none))
  var positions = Map<Text, Int>()
  for entry in wrong {
    _ = positions.get_or_insert(entry.terms_name, positions.size)
  }

  wrong.sort_by(
    entry => (
      positions.get(entry.terms_name) else panic("it was just added"),
      entry.listed_reason().rank(),
    )
  )
  wrong
}

// An invoice whose only difference is the split comes after those with a wrong day.
fn Reason.rank(self) -> Int {
  match self {
    :wrong_day(cause) => Int(cause)
    :split => Cause.all.size
  }
}

fn Reason.description(self) -> Text {
  match self {
    :wrong_day(cause) => cause.description
    :split => "paid at once though the total is split"
  }
}

fn Entry.listed_reason(self) -> Reason {
  @reason else panic("only an entry with a reason is listed")
}

fn Entry.cells(self) -> List<Text> {
  claim result.size == header.size and result[2] == @supplier and result[3] == @invoice.number
  claim result[0] == @terms_name and result[4] == time.date_text(@invoice.date)
  claim result[5] == signed_decimal(@invoice.yen)
  claim result[7] == time.date_text(@new_day.date)
  claim if @second_part is some(day) {
    result[8] == time.date_text(day.date)
  } else {
    result[8] == ""
  }

  [
    @terms_name,
    @listed_reason().description(),
    @supplier,
    @invoice.number,
    "{@invoice.date}",
    "{@invoice.yen}",
    "{@old_day}",
    "{@new_day.date}",
    @second_part.map(day => "{day.date}") else "",
  ]
}

spec fn is_statement_of(account: Account, calendar: Calendar, statement: Statement) -> Bool {
  has_right_step(account.terms.closings, statement.period)
    and are_agreed_payments(
      account.terms, calendar, statement.period, statement.total, statement.payments,
    )
    and every invoice in statement.invoices {
      is_in_period(account.terms.closings, invoice.date, statement.period.closes)
    }
}

spec fn is_paid_on_bank_days(entry: Entry, calendar: Calendar) -> Bool {
  is_bank_day(calendar, entry.new_day.date)
    and if entry.second_part is some(day) { is_bank_day(calendar, day.date) }
}

// Whether `entries` has each invoice of these statements once, and nothing else.
spec fn is_audit_of(entries: [Entry], account: Account, statements: [Statement]) -> Bool {
  entries.map(entry => entry.invoice) == statements.flat_map(statement => statement.invoices)
    and every entry in entries {
      any statement in statements { is_from_statement(entry, account, statement) }
    }
}

// The new days are the ones that the schedule has for the invoice's statement.
spec fn is_from_statement(entry: Entry, account: Account, statement: Statement) -> Bool {
  entry.terms_name == account.terms.name
    and entry.supplier == account.supplier
    and statement.invoices.has(entry.invoice)
    and statement.payments.size > 0
    and entry.new_day == statement.payments[0].day
    and entry.second_part == statement.payments.get(1).map(payment => payment.day)
    and (entry.reason is none)
      == (is_same_day(entry.old_day, entry.new_day.date) and entry.second_part is none)
}
