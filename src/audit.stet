// Lists the real invoices that the old routine pays wrongly, as CSV, grouped by terms and cause.

import time
import ./accounts { Account }
import ./bank { Calendar }
import ./old_routine { was_answered }
import ./report { Report, day_cell, is_csv_of, relies_on, shows_bank_days, shows_day }
import ./uncoded_terms { left_out_terms, uncoded_warning }
import ./verdicts { Reason, Verdict, check_account, is_audit_of, is_paid_on_bank_days }

const header: List<Text> = [
  "terms", "cause", "supplier", "invoice", "date", "yen", "old_day", "new_day", "second_part",
]

const day_columns: List<Text> = ["new_day", "second_part"]

pub fn audit(accounts: [Account], calendar: Calendar) -> Report {
  // It reports on these accounts, and on all that was found in them.
  claim if succeeds {
    last audit_accounts(given, holidays) returned all
      and given == accounts
      and holidays == calendar
      and last report_on(reported) returned report
      and reported == all
      and result == Report { ..report, other_warnings: result.other_warnings }
  }

  // It warns of each set of terms that it leaves out.
  claim if succeeds {
    result.other_warnings == left_out_terms(accounts).map(uncoded_warning)
  }

  // No row shows a payment under the terms on a listed holiday, for either part.
  claim before Report.add_csv(_, _, _, rows) {
    every cells in rows { shows_bank_days(calendar, header, day_columns, cells) }
  }

  audited = audit_accounts(accounts, calendar)

  // Without this step, the claim about holidays needs a long search.
  prove every verdicts in audited {
    every verdict in verdicts {
      if cells_of(verdict) returns cells { shows_bank_days(calendar, header, day_columns, cells) }
    }
  }

  Report { ..report_on(audited), other_warnings: left_out_terms(accounts).map(uncoded_warning) }
}

// Returns a list for each account.
fn audit_accounts(accounts: [Account], calendar: Calendar) -> List<List<Verdict>> {
  from accounts

  // Every supplier with an old code is audited, whatever comes before it, and no other is.
  claim if succeeds {
    result.size == accounts.size and every at, account in accounts {
      if account.terms.old_code is none {
        result[at].size == 0
      } else {
        account.statements(calendar) returns statements
          and is_audit_of(result[at], account, statements)
      }
    }
  }

  // The old days are the routine's own answers.
  claim if succeeds {
    every at, account in accounts {
      if account.terms.old_code is some(code) {
        every verdict in result[at] { was_answered(code, verdict.invoice.date, verdict.old_day) }
      }
    }
  }

  // The new days are bank days.
  claim if succeeds {
    every verdicts in result {
      every verdict in verdicts { is_paid_on_bank_days(verdict, calendar) }
    }
  }

  accounts.map(account => check_account(account, calendar))
}

fn report_on(take all: List<List<Verdict>>) -> Report {
  claim is_csv_of(result.text, header, wrong_verdicts(all).map(verdict => cells_of(verdict)))

  // A missing holiday could hide a wrong day, so every invoice counts toward the warning.
  claim every verdicts in all {
    every verdict in verdicts {
      (if verdict.new_days.first is some(day) { relies_on(result, day) })
        and if verdict.new_days.second is some(day) { relies_on(result, day) }
    }
  }

  var report = Report {}
  for verdicts in all {
    for verdict in verdicts {
      if verdict.new_days.first is some(day) { report.rely_on(day) }
      if verdict.new_days.second is some(day) { report.rely_on(day) }
    }
  }

  rows = wrong_verdicts(all).map(verdict => cells_of(verdict))
  report.add_csv(header, ["terms", "supplier", "invoice"], rows)
  report
}

// Returns them by terms, in the order that those first appear, and then by cause.
fn wrong_verdicts(take all: List<List<Verdict>>) -> List<Verdict> {
  // An invoice is listed, once, if its day differs or its total is split.
  claim is_permutation(
    result,
    all.flat_map(verdicts => verdicts.filter(verdict => verdict.reason is not none)),
  )

  var wrong = all.flat_map(verdicts => verdicts.filter(verdict => verdict.reason is not none))
  var positions = Map<Text, Int>()
  for verdict in wrong {
    _ = positions.get_or_insert(verdict.terms_name, positions.size)
  }

  wrong.sort_by(
    verdict => (
      positions.get(verdict.terms_name) else panic("it was just added"),
      listed_reason(verdict).rank(),
    )
  )
  wrong
}

fn listed_reason(verdict: Verdict) -> Reason {
  verdict.reason else panic("only a verdict with a reason is listed")
}

fn cells_of(verdict: Verdict) -> List<Text> {
  claim result.size == header.size
    and result[2] == verdict.supplier
    and result[3] == verdict.invoice.number
  claim result[0] == verdict.terms_name and result[4] == time.date_text(verdict.invoice.date)
  claim result[5] == signed_decimal(verdict.invoice.yen)
  claim shows_day(result[7], verdict.new_days.first)
    and shows_day(result[8], verdict.new_days.second)

  [
    verdict.terms_name,
    listed_reason(verdict).description(),
    verdict.supplier,
    verdict.invoice.number,
    "{verdict.invoice.date}",
    "{verdict.invoice.yen}",
    "{verdict.old_day}",
    day_cell(verdict.new_days.first),
    day_cell(verdict.new_days.second),
  ]
}
