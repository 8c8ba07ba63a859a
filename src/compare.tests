// These tests call the real C routine.

import ./bank { Shift }
import ./old_routine
import ./periods { Closing, DayOfMonth, period_of }
import ./samples { day }
import ./terms_file

const two_terms = """
  terms Month end
    close at month end, pay 1 month later at month end
    on a bank holiday, pay earlier
    above 1,000,000 yen, hold back 40% for 2 months
    old code 30130
  terms New
    close on day 20, pay 1 month later on day 10
    on a bank holiday, pay earlier
  """

test "differences are grouped by terms, and then by cause" {
  dates = day("2027-01-01").through(day("2027-08-31"))
  report =
    compare(terms_file.parse(two_terms), Calendar.parse("2027-04-30"), dates, show_all: false)
  expect Set.of(report.pay_days.map(date => date.year)).keys() == [2027]
  expect report.text == """
    Month end (old code 30130): 153 of 243 invoice dates differ
      due on a bank holiday or a weekend: 30 dates
        2027-03-01 to 2027-03-30  old 2027-04-30  new 2027-04-29 (moved from 2027-04-30)
      due on a day that February doesn't have: 30 dates
        2027-01-01 to 2027-01-30  old 2027-02-30  new 2027-02-26 (moved from 2027-02-28)
      due on the 30th of a 31-day month: 88 dates
        2027-02-01 to 2027-02-28  old 2027-03-30  new 2027-03-31
        2027-04-01 to 2027-04-30  old 2027-05-30  new 2027-05-31
        2027-07-01 to 2027-07-30  old 2027-08-30  new 2027-08-31
      dated the 31st and missed the month-end closing: 5 dates
        2027-01-31                old 2027-03-30  new 2027-02-26 (moved from 2027-02-28)
        2027-03-31                old 2027-05-30  new 2027-04-29 (moved from 2027-04-30)
        2027-05-31                old 2027-07-30  new 2027-06-30
        and 2 more runs
      Totals above 1,000,000 yen are also split now, whatever their dates.

    New: no old code to compare with

    """
}

// Reads a report back, as a line for each invoice date.
fn listed_dates(report: Str) -> List<Text> {
  var listed = List<Text>()
  for line in report.lines().filter(line => line.starts_with("    ")) {
    words = line.words().list()
    old_at = words.find("old") else panic("a run has an old date")
    for date in day(words[0]).through(day(words[old_at - 1])) {
      listed.push("{date} {words[old_at + 1]} {words[old_at + 3]}")
    }
  }

  listed.sorted()
}

test "the full report lists each date that differs once, and no other" (
  code: OldCode,
  pay_day: DayOfMonth,
  shift: Shift,
) {
  closings: List<Closing> = [
    Closing { day: code.closing_day, months_later: 1, pay_day },
    Closing { day: 31, months_later: 1, pay_day: code.pay_day },
  ]

  terms = Terms { name: "any", closings, shift, old_code: code }
  calendar = Calendar.parse("2027-12-31\n2028-01-03\n2028-02-11")
  dates = day("2027-11-15").through(day("2028-02-05"))

  var expected = List<Text>()
  for at, old_day in old_routine.due_dates(code, dates) {
    paid = terms.payments(calendar, period_of(closings, dates[at]), 1)[0].day.date
    if "{old_day}" != "{paid}" { expected.push("{dates[at]} {old_day} {paid}") }
  }

  expect listed_dates(compare([terms], calendar, dates, show_all: true).text) == expected
}
