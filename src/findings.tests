// These tests call the real C routine.

import ./bank { Shift }
import ./helpers { day }
import ./rewrite { terms_of }
import ./terms_file

fn golden_week() -> Calendar {
  Calendar.parse("2027-04-29\n2027-05-03\n2027-05-04\n2027-05-05")
}

fn finding_for(closings: Str, code: Str, invoice_date: Str) -> Text {
  terms =
    terms_file.parse("terms a\non a bank holiday, pay earlier\nold code {code}\n{closings}")[0]
  old_code = terms.old_code else panic("it has a code")
  found = findings(terms, old_code, golden_week(), [day(invoice_date)])[0]
  "{found.old_day} {found.new_day.date} {found.cause.map(cause => cause.name) else "same"}"
}

const twentieth = "close on day 20, pay 1 month later at month end"
const at_month_end = "close at month end, pay 1 month later on day 20"
const fifteenth = "close on day 15, pay 1 month later on day 5"

test "month ends" {
  expect finding_for(twentieth, "20130", "2027-03-20") == "2027-04-30 2027-04-30 same"
  expect finding_for(twentieth, "20130", "2027-02-20") == "2027-03-30 2027-03-31 thirtieth"
  expect finding_for(twentieth, "20130", "2027-01-20") == "2027-02-30 2027-02-26 no_such_day"
  expect finding_for(twentieth, "20130", "2028-01-20") == "2028-02-30 2028-02-29 no_such_day"
  expect finding_for(at_month_end, "30120", "2027-03-30") == "2027-04-20 2027-04-20 same"
  expect finding_for(at_month_end, "30120", "2027-03-31") == "2027-05-20 2027-04-20 missed_closing"
}

test "holidays and weekends" {
  expect finding_for(fifteenth, "15105", "2027-04-15") == "2027-05-05 2027-04-30 holiday"
  expect finding_for(fifteenth, "15105", "2027-05-15") == "2027-06-05 2027-06-04 holiday"
}

test "the 30th is right if the 31st is a Saturday and the terms pay earlier" {
  expect finding_for(twentieth, "20130", "2027-06-20") == "2027-07-30 2027-07-30 same"
}

test "terms that the code doesn't describe" {
  both = "{fifteenth}\n{at_month_end}"
  expect finding_for(both, "30120", "2027-03-15") == "2027-04-20 2027-04-05 other_closing"
  expect finding_for(both, "30120", "2027-03-31") == "2027-05-20 2027-04-20 missed_closing"
  expect finding_for(both, "15105", "2027-03-31") == "2027-05-05 2027-04-20 other_closing"
  expect finding_for(both, "10105", "2027-03-15") == "2027-05-05 2027-04-05 other_terms"
  expect finding_for(fifteenth, "15205", "2027-03-15") == "2027-05-05 2027-04-05 other_terms"
  expect finding_for(twentieth, "20125", "2027-02-20") == "2027-03-25 2027-03-31 other_terms"
}

// This works the cause out from the old answer alone, which is enough when the terms are the
// code's.
fn model_cause(code: OldCode, finding: Finding, calendar: Calendar) -> Cause? {
  if "{finding.old_day}" == "{finding.new_day.date}" { return none }
  if code.closing_day == 30 and finding.invoice_date.day == 31 { return :missed_closing }
  old_date = Date.parse("{finding.old_day}") else return :no_such_day
  if old_date.day == 30 and old_date.with_day(31).day == 31 { return :thirtieth }
  if old_date.weekday() >= 6 or calendar.holidays.has(old_date) { return :holiday }
  panic("the old routine has no other fault")
}

test "a code and its rewritten terms differ only by month ends and holidays" {
  calendar = golden_week()
  dates = day("2026-12-01").through(day("2028-03-01"))
  shift = each(Shift.all)
  months_later = each(0, 1, 9)
  for closing_day in [1, 15, 28, 29, 30] {
    for pay_day in [1, 5, 28, 29, 30] {
      code = OldCode { closing_day, months_later, pay_day }
      terms = terms_of(code, shift) else continue
      for finding in findings(terms, code, calendar, dates) {
        expect finding.cause == model_cause(code, finding, calendar)
      }
    }
  }
}
