// Lists the real invoices that the old routine pays wrongly, as CSV, grouped by terms and cause.

import time
import ./accounts { Account }
import ./bank { Calendar }
import ./report { Report, day_cell, is_csv_of, relies_on, shows_bank_days, shows_day }
import ./uncoded_terms { left_out_terms, uncoded_warning }
import ./verdicts { Reason, Verdict, check_account, is_check_of, is_paid_on_bank_days }

const header: List<Text> = [
  "terms", "cause", "supplier", "invoice", "date", "yen", "old_day", "new_day", "second_part",
]

const day_columns: List<Text> = ["new_day", "second_part"]

// An invoice that's listed, and why.
type Row { verdict: Verdict, reason: Reason }

pub fn audit(accounts: [Account], calendar: Calendar) -> Report {
  // It checks every account, and prints the rows for those verdicts and no others.
  claim if succeeds {
    last rows_of(all) returned rows
      and all.size == accounts.size
      and (every at, account in accounts { is_check_of(all[at], account, calendar) })
      and is_csv_of(result.text, header, rows.map(row => row.cells()))
  }

  // A missing holiday could hide a wrong day, so every invoice counts toward the warning.
  claim if succeeds { last rows_of(all) returned _ and relies_on_each(result, all) }

  // It warns of each set of terms that it leaves out.
  claim if succeeds {
    result.other_warnings == left_out_terms(accounts).map(uncoded_warning)
  }

  // No row shows a payment under the terms on a listed holiday, for either part.
  claim before Report.add_csv(_, _, _, printed) {
    every cells in printed { shows_bank_days(calendar, header, day_columns, cells) }
  }

  checked = accounts.map(account => check_account(account, calendar))
  prove every at, account in accounts { is_check_of(checked[at], account, calendar) }
  prove every verdicts in checked {
    every verdict in verdicts { is_paid_on_bank_days(verdict, calendar) }
  }

  var report = Report { other_warnings: left_out_terms(accounts).map(uncoded_warning) }
  rely_on_each(edit report, checked)
  rows = rows_of(checked)
  prove every row in rows { is_paid_on_bank_days(row.verdict, calendar) }

  report.add_csv(header, ["terms", "supplier", "invoice"], rows.map(row => row.cells()))
  report
}

fn rely_on_each(edit report: Report, all: [List<Verdict>]) {
  claim relies_on_each(report, all)

  for verdicts in all {
    for verdict in verdicts {
      if verdict.new_days.first is some(day) { report.rely_on(day) }
      if verdict.new_days.second is some(day) { report.rely_on(day) }
    }
  }
}

// `all` has a list for each account. The rows are by terms, in the order that those first appear,
// and then by reason.
fn rows_of(take all: List<List<Verdict>>) -> List<Row> {
  // An invoice is listed, once, if its day differs or its total is split.
  claim is_permutation(
    result.map(row => row.verdict),
    all.flat_map(verdicts => verdicts.filter(verdict => verdict.reason is not none)),
  )

  claim every row in result { row.verdict.reason == row.reason }

  var rows = List<Row>(), positions = Map<Text, Int>()
  for verdicts in take all {
    for verdict in take verdicts {
      reason = verdict.reason else continue
      _ = positions.get_or_insert(verdict.terms_name, positions.size)
      rows.push(Row { verdict, reason })
    }
  }

  // Without this step, the first claim needs a long search.
  prove rows.map(row => row.verdict)
    == (old all).flat_map(verdicts => verdicts.filter(verdict => verdict.reason is not none))

  rows.sort_by(
    row => (
      positions.get(row.verdict.terms_name) else panic("it was just added"),
      row.reason.rank(),
    )
  )
  rows
}

fn Row.cells(self) -> List<Text> {
  claim result.size == header.size and result[0] == @verdict.terms_name
  claim result[2] == @verdict.supplier and result[3] == @verdict.invoice.number
  claim result[4] == time.date_text(@verdict.invoice.date)
  claim result[5] == signed_decimal(@verdict.invoice.yen)
  claim shows_day(result[7], @verdict.new_days.first)
  claim shows_day(result[8], @verdict.new_days.second)

  [
    @verdict.terms_name,
    @reason.description(),
    @verdict.supplier,
    @verdict.invoice.number,
    "{@verdict.invoice.date}",
    "{@verdict.invoice.yen}",
    "{@verdict.old_day}",
    day_cell(@verdict.new_days.first),
    day_cell(@verdict.new_days.second),
  ]
}

spec fn relies_on_each(report: Report, all: [List<Verdict>]) -> Bool {
  every verdicts in all {
    every verdict in verdicts {
      (if verdict.new_days.first is some(day) { relies_on(report, day) })
        and if verdict.new_days.second is some(day) { relies_on(report, day) }
    }
  }
}
