// These tests call the real C routine, and pin down its faults.

import ./helpers { day }

fn old_answer(code: Str, invoice_date: Str) -> Text {
  parsed = OldCode.parse(code) else panic("a test has a wrong code")
  "{due_dates(parsed, [day(invoice_date)])[0]}"
}

test "an invoice after the closing day waits for the next closing" {
  expect old_answer("20110", "2027-03-20") == "2027-04-10"
  expect old_answer("20110", "2027-03-21") == "2027-05-10"
  expect old_answer("20110", "2027-12-21") == "2028-02-10"
  expect old_answer("05910", "2027-12-06") == "2028-10-10"
  expect old_answer("10025", "2027-03-10") == "2027-03-25"
}

test "every month ends on the thirtieth" {
  expect old_answer("20130", "2027-02-20") == "2027-03-30"
  expect old_answer("20130", "2027-01-20") == "2027-02-30"
  expect old_answer("30110", "2027-03-30") == "2027-04-10"
  expect old_answer("30110", "2027-03-31") == "2027-05-10"
}

test "it pays on holidays" { expect old_answer("20101", "2026-12-01") == "2027-01-01" }

test "it answers once for each date, whatever the code" (code: OldCode, dates: List<Date>) {
  answers = due_dates(code, dates)
  expect answers.size == dates.size
  for at, answer in answers {
    date = dates[at]
    months_later = (answer.year - date.year) * 12 + answer.month - date.month
    expect months_later == code.months_later + if date.day > code.closing_day { 1 } else { 0 }
    expect 1 <= answer.month <= 12 and answer.day == code.pay_day
  }
}

test "the routine refuses a day that's out of its range" {
  expect Legacy.due_dates(each(31130, 20131, 130, 20100), [20270101]) fails glue.LibraryError { .. }
}

test "a code reads back as it's printed" (code: OldCode) { expect OldCode.parse("{code}") == code }

expect OldCode.parse("5130") == OldCode { closing_day: 5, months_later: 1, pay_day: 30 }

test "other text isn't a code" {
  expect OldCode.parse(each("", "130", "020130", "31130", "20131", "00130", "20100", "+5130"))
    is none
}
