// Compares every invoice date of several years, and groups the differences by terms and cause.

import time { Date, Year }
import ./bank { Calendar }
import ./findings { Cause, Finding, findings, is_due_on }
import ./old_routine { OldCode, was_answered }
import ./report { Report, out_of_calendar, relies_on }
import ./terms { PayDay, Terms }

// How many runs of dates are shown for each cause, unless all of them are asked for.
const examples = 3

// Invoice dates in a row that have the same answers and the same cause.
type Run { first: Finding, last_date: Date }

pub fn every_date(from: Year, to: Year) -> List<Date> {
  claim every date: Date { result.has(date) == (from <= date.year <= to) }

  Date { year: from, month: 1, day: 1 }.through(Date { year: to, month: 12, day: 31 })
}

pub fn compare(all_terms: [Terms], calendar: Calendar, dates: [Date], show_all: Bool) -> Report {
  // Each section has every date, with its own code's old day and its own terms' new day.
  claim before section(shown, shown_code, answers, _) {
    all_terms.has(shown)
      and shown.old_code == shown_code
      and answers.map(finding => finding.invoice_date) == dates
      and every finding in answers {
        was_answered(shown_code, finding.invoice_date, finding.old_day)
          and is_due_on(shown, calendar, finding.invoice_date, finding.new_day)
      }
  }

  // A missing holiday could hide a difference, so every compared date counts toward the warnings.
  claim if succeeds {
    every terms in all_terms { relies_on_each(result, terms, calendar, dates) }
  }

  var report = Report {}
  for at, terms in all_terms {
    invariant every done in all_terms[..at] { relies_on_each(report, done, calendar, dates) }

    if not report.text.is_empty() { report.text.add("\n") }
    code = terms.old_code else {
      report.text.add("{terms.name}: no old code to compare with\n")
      continue
    }

    found = findings(terms, code, calendar, dates) catch _ { fail out_of_calendar(terms.name) }
    spec before = report.pay_days
    for finding in found {
      invariant every date in before { report.pay_days.has(date) }

      report.rely_on(finding.new_day)
    }

    prove every done in all_terms[..at] { relies_on_each(report, done, calendar, dates) }
    prove every i in 0..dates.size {
      is_due_on(terms, calendar, dates[i], found[i].new_day) and relies_on(report, found[i].new_day)
    }

    report.text.add(section(terms, code, found, show_all))
  }

  report
}

fn section(terms: Terms, code: OldCode, found: [Finding], show_all: Bool) -> Text {
  // Every date of a run that's printed has the two days that are printed beside it.
  claim before Run.text(printed) { is_true_of(printed, found) }

  differing = found.count(finding => finding.cause is not none)
  var text = "{terms.name} (old code {code}): {differing.with_commas()} of {found.size.with_commas()} invoice dates differ\n"
  for cause in Cause.all {
    with_cause = found.filter(finding => finding.cause == cause)
    if with_cause.is_empty() { continue }
    text.add("  {cause.description}: {with_cause.size.with_noun("date")}\n")

    runs = runs_of(with_cause)
    shown = if show_all { runs[..] } else { runs.first_items(examples) }
    for run in shown { text.add("    {run.text()}\n") }
    if shown.size < runs.size {
      text.add("    and {(runs.size - shown.size).with_noun("more run")}\n")
    }
  }

  if terms.split is some(split) {
    text.add(
      "  Totals above {split.above_yen.with_commas()} yen are also split now, whatever their dates.\n"
    )
  }

  if terms.wait is some(wait) {
    text.add(
      "  Totals under {wait.under_yen.with_commas()} yen may also wait now, whatever their dates.\n"
    )
  }

  text
}

fn runs_of(found: [Finding]) -> List<Run> {
  claim every run in result { is_true_of(run, found) }

  var runs = List<Run>()
  for finding in found {
    if runs.last() is some(run) and run.is_continued_by(finding) {
      runs[runs.size - 1].last_date = finding.invoice_date
    } else {
      runs.push(Run { first: finding, last_date: finding.invoice_date })
    }
  }

  runs
}

fn Run.is_continued_by(self, next: Finding) -> Bool {
  time.days_between(@last_date, next.invoice_date) == 1
    and next.old_day == @first.old_day
    and next.new_day == @first.new_day
}

fn Run.text(self) -> Text {
  from = @first.invoice_date
  dates = if from == @last_date { "{from}" } else { "{from} to {@last_date}" }
  "{dates.pad_end(24)}  old {@first.old_day}  new {@first.new_day}"
}

// Whether each date of the run was found to have the run's old day and new day.
spec fn is_true_of(run: Run, found: [Finding]) -> Bool {
  every date: Date {
    if run.first.invoice_date <= date <= run.last_date {
      any finding in found {
        finding.invoice_date == date
          and finding.old_day == run.first.old_day
          and finding.new_day == run.first.new_day
      }
    }
  }
}

// Whether the report relies on the pay day of each date, if these terms are compared at all.
spec fn relies_on_each(report: Report, terms: Terms, calendar: Calendar, dates: [Date]) -> Bool {
  terms.old_code is none or every date in dates {
    any day: PayDay {
      is_due_on(terms, calendar, date, day) and relies_on(report, day)
    }
  }
}
