// These tests call the real C routine.

import time
import ./accounts
import ./bank { Shift }
import ./helpers { day, days_after, rows_in }
import ./old_routine { OldCode }
import ./periods { Closing, DayOfMonth, period_of }
import ./terms { Split, Terms, Wait, WaitLimit }
import ./terms_file

// Audits these rows of an invoice file, and returns the invoice numbers that are listed, in order.
fn listed_numbers(all_terms: [Terms], calendar: Calendar, rows: [Text]) -> List<Text> {
  text = "supplier,invoice,date,yen\n{rows.join("\n")}"
  rows_in(audit(accounts.parse(text, all_terms), calendar).text).map(row => row["invoice"])
}

const two_terms = """
  terms Z
    close on day 20, pay 1 month later at month end
    on a bank holiday, pay earlier
    above 100 yen, hold back 40% for 2 months
    old code 20130
    supplier Doi
    supplier Aoki
  terms A
    close on day 20, pay 1 month later on day 10
    on a bank holiday, pay earlier
    old code 20110
    supplier Endo
  """

test "invoices are listed by terms, cause, supplier and date, as the terms file orders them" {
  rows: List<Text> = [
    "Endo,weekend,2027-03-01,5",
    "Aoki,thirtieth 3,2027-02-01,5",
    "Doi,split,2027-03-01,500",
    "Doi,thirtieth 2,2027-02-02,5",
    "Doi,thirtieth 1,2027-02-01,5",
    "Aoki,right,2027-03-01,5",
    "Aoki,february,2027-01-01,5",
  ]

  expect listed_numbers(terms_file.parse(two_terms), Calendar.parse(""), rows)
    == ["february", "thirtieth 1", "thirtieth 2", "thirtieth 3", "split", "weekend"]
}

type Supplier = Int where 0 <= it <= 3
type Offset = Int where 0 <= it <= 100
data Bill { supplier: Supplier, offset: Offset, yen: i8 }

// The terms are close to their code, so that the old routine is often right.
data Deal {
  code: OldCode,
  is_coded: Bool,
  closes_on: DayOfMonth?,
  shift: Shift,
  is_split: Bool,
  waits: WaitLimit?,
}

fn Deal.terms(self, supplier: Int) -> Terms {
  closing = Closing {
    day: @closes_on else @code.closing_day,
    months_later: max(@code.months_later, 1),
    pay_day: @code.pay_day,
  }

  Terms {
    name: "terms {supplier}",
    suppliers: ["{supplier}"],
    closings: [closing],
    shift: @shift,
    split: if @is_split { Split { above_yen: 20, percent: 10, extra_months: 1 } } else { none },
    wait: @waits.map(closings => Wait { under_yen: 40, closings }),
    old_code: if @is_coded { @code } else { none },
  }
}

fn Bill.date(self) -> time.Date { days_after(day("2027-11-25"), @offset) }

// The model takes one invoice at a time, and asks the old routine about its date alone.
fn model_is_listed(bill: Bill, bills: [Bill], terms: Terms, calendar: Calendar) -> Bool {
  code = terms.old_code else return false
  own = bills.filter(other => other.supplier == bill.supplier)
  var paid = 0, waited = 0, date = day("2027-11-25")
  while date.year < 2030 {
    period = period_of(terms.closings, date)
    date = days_after(period.closes, 1)
    owed = own.filter(other => other.date() <= period.closes).sum(other => Int(other.yen)) - paid
    may_wait = terms.wait is some(wait) and owed < wait.under_yen and waited < wait.closings
    waited = if owed > 0 and may_wait { waited + 1 } else { 0 }
    if owed <= 0 or may_wait { continue }
    paid += owed
    if period.closes < bill.date() { continue }

    payments = terms.payments(calendar, period, owed)
    old_day = old_routine.due_dates(code, [bill.date()])[0]
    return payments.size > 1 or "{old_day}" != "{payments[0].day.date}"
  }

  true  // Nothing settles it.
}

test "each invoice that's paid wrongly is listed once, and no other" (
  deals: [Deal; 4],
  bills: List<Bill>,
) {
  all_terms = List.filled_by(4, supplier => deals[supplier].terms(supplier))
  calendar = Calendar.parse("2027-12-31\n2028-01-03\n2028-02-11")
  var rows = List<Text>(), expected = List<Text>()
  for number, bill in bills {
    rows.push("{bill.supplier},{number},{bill.date()},{bill.yen}")
    if model_is_listed(bill, bills, all_terms[bill.supplier], calendar) {
      expected.push("{number}")
    }
  }

  expect listed_numbers(all_terms, calendar, rows).sorted() == expected.sorted()
}
