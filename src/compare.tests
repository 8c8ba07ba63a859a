// These tests call the real C routine.

import ./bank { Shift }
import ./helpers { day }
import ./old_routine
import ./periods { Closing, DayOfMonth, period_of }
import ./terms_file

const two_terms = """
  terms Month end
    close at month end, pay 1 month later at month end
    on a bank holiday, pay earlier
    above 1,000,000 yen, hold back 40% for 2 months
    old code 30130
  terms New
    close on day 20, pay 1 month later on day 10
    on a bank holiday, pay earlier
  """

test "differences are grouped by terms, and then by cause" {
  dates = day("2027-01-01").through(day("2027-08-31"))
  report =
    compare(terms_file.parse(two_terms), Calendar.parse("2027-04-30"), dates, show_all: false)
  expect Set.of(report.pay_days.map(date => date.year)).keys() == [2027]
  expect report.text == """
    Month end (old code 30130): 153 of 243 invoice dates differ
      due on a bank holiday or a weekend: 30 dates
        2027-03-01 to 2027-03-30  old 2027-04-30  new 2027-04-29 (moved from 2027-04-30)
      due on a day that February doesn't have: 30 dates
        2027-01-01 to 2027-01-30  old 2027-02-30  new 2027-02-26 (moved from 2027-02-28)
      due on the 30th of a 31-day month: 88 dates
        2027-02-01 to 2027-02-28  old 2027-03-30  new 2027-03-31
        2027-04-01 to 2027-04-30  old 2027-05-30  new 2027-05-31
        2027-07-01 to 2027-07-30  old 2027-08-30  new 2027-08-31
      dated the 31st and missed the month-end closing: 5 dates
        2027-01-31                old 2027-03-30  new 2027-02-26 (moved from 2027-02-28)
        2027-03-31                old 2027-05-30  new 2027-04-29 (moved from 2027-04-30)
        2027-05-31                old 2027-07-30  new 2027-06-30
        and 2 more runs
      Totals above 1,000,000 yen are also split now, whatever their dates.

    New: no old code to compare with

    """
}

test "a run ends where either the old day or the new day changes" {
  all_terms = terms_file.parse("""
    terms Three closings
      close on day 10, pay 1 month later on day 5
      close on day 20, pay 1 month later on day 15
      close at month end, pay 1 month later on day 25
      on a bank holiday, pay earlier
      old code 30125

    terms Wrong code
      close on day 20, pay 1 month later on day 25
      on a bank holiday, pay earlier
      old code 15110
    """)

  calendar = Calendar.parse("2027-01-01\n2028-12-31\n")
  report = compare(all_terms, calendar, every_date(2027, 2027), show_all: false)
  expect report.warnings(calendar).is_empty()
  expect report.text == """
    Three closings (old code 30125): 287 of 365 invoice dates differ
      due on a bank holiday or a weekend: 40 dates
        2027-03-21 to 2027-03-30  old 2027-04-25  new 2027-04-23 (moved from 2027-04-25)
        2027-06-21 to 2027-06-30  old 2027-07-25  new 2027-07-23 (moved from 2027-07-25)
        2027-08-21 to 2027-08-30  old 2027-09-25  new 2027-09-24 (moved from 2027-09-25)
        and 1 more run
      dated the 31st and missed the month-end closing: 7 dates
        2027-01-31                old 2027-03-25  new 2027-02-25
        2027-03-31                old 2027-05-25  new 2027-04-23 (moved from 2027-04-25)
        2027-05-31                old 2027-07-25  new 2027-06-25
        and 4 more runs
      in a closing that the old code has no room for: 240 dates
        2027-01-01 to 2027-01-10  old 2027-02-25  new 2027-02-05
        2027-01-11 to 2027-01-20  old 2027-02-25  new 2027-02-15
        2027-02-01 to 2027-02-10  old 2027-03-25  new 2027-03-05
        and 21 more runs

    Wrong code (old code 15110): 365 of 365 invoice dates differ
      the old code doesn't match the terms: 365 dates
        2027-01-01 to 2027-01-15  old 2027-02-10  new 2027-02-25
        2027-01-16 to 2027-01-20  old 2027-03-10  new 2027-02-25
        2027-01-21 to 2027-02-15  old 2027-03-10  new 2027-03-25
        and 22 more runs

    """
}

// Reads a report back, as a line for each invoice date.
fn listed_dates(report: Str) -> List<Text> {
  var listed = List<Text>()
  for line in report.lines().filter(line => line.starts_with("    ")) {
    words = line.words().list()
    old_at = words.find("old") else panic("a run has an old date")
    for date in day(words[0]).through(day(words[old_at - 1])) {
      listed.push("{date} {words[old_at + 1]} {words[old_at + 3]}")
    }
  }

  listed.sorted()
}

// The model takes one invoice date at a time.
fn expect_each_difference(terms: Terms, code: OldCode) {
  calendar = Calendar.parse("2027-12-31\n2028-01-03\n2028-02-11")
  dates = day("2027-11-15").through(day("2028-02-05"))

  var expected = List<Text>()
  for at, old_day in old_routine.due_dates(code, dates) {
    paid = terms.payments(calendar, period_of(terms.closings, dates[at]), 1)[0].day.date
    if "{old_day}" != "{paid}" { expected.push("{dates[at]} {old_day} {paid}") }
  }

  expect listed_dates(compare([terms], calendar, dates, show_all: true).text) == expected
}

test "the full report lists each date that differs once, and no other" (
  code: OldCode,
  pay_day: DayOfMonth,
  shift: Shift,
) {
  closings: List<Closing> = [
    Closing { day: code.closing_day, months_later: 1, pay_day },
    Closing { day: 31, months_later: 1, pay_day: code.pay_day },
  ]

  expect_each_difference(Terms { name: "any", closings, shift, old_code: code }, code)
}

// Here one day can change while the other day and the cause stay the same.
test "each date of a run has the run's two days, however little the code fits the terms" (
  code: OldCode,
  steps: [(DayOfMonth, DayOfMonth); 3],
  shift: Shift,
) {
  pay_days = Map.of_pairs(steps)
  closings = pay_days.keys().sorted().map(closing_day => Closing {
    day: closing_day,
    months_later: 1,
    pay_day: pay_days[closing_day],
  })

  expect_each_difference(Terms { name: "any", closings, shift, old_code: code }, code)
}
