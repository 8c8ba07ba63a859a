import ./bank { Shift }
import ./periods { Closing, DayOfMonth, month_end }
import ./samples { day }
import ./terms { Percent, Split }

fn twice_a_month() -> Terms {
  Terms {
    name: "twice a month",
    closings: [
      Closing { day: 15, months_later: 0, pay_day: month_end },
      Closing { day: month_end, months_later: 1, pay_day: 15 },
    ],
    shift: :later,
  }
}

fn invoice(date: Str, yen: Int) -> Invoice { Invoice { number: date, date: day(date), yen } }

test "a closing on a holiday stays where it is, and only its payment moves" {
  calendar = Calendar { holidays: Set.of([day("2027-03-15"), day("2027-03-31")]) }
  invoices = [invoice("2027-03-15", 100), invoice("2027-03-16", 20), invoice("2027-03-01", -3)]
  found = statements(twice_a_month(), calendar, invoices)
  expect found.map(
    each_one => "{each_one.period.closes} {each_one.total} {each_one.payments[0].day.date}"
  ) == ["2027-03-15 97 2027-04-01", "2027-03-31 20 2027-04-15"]
}

test "only a period's final total has to fit" {
  calendar = Calendar { holidays: Set() }
  invoices = [
    invoice("2027-03-01", Int.max_value()),
    invoice("2027-03-02", 1),
    invoice("2027-03-03", -1),
  ]
  expect statements(twice_a_month(), calendar, invoices)[0].total == Int.max_value()
  expect statements(twice_a_month(), calendar, invoices[..2]) fails TotalTooLarge {
    closes: day("2027-03-15"),
  }
}

test "it's the total with what's brought forward that has to fit" {
  calendar = Calendar { holidays: Set() }
  credit = invoice("2027-03-01", Int.min_value())
  large = invoice("2027-03-16", Int.max_value())
  expect statements(twice_a_month(), calendar, [credit, large, large])[1].total
    == Int.max_value() - 1
  expect statements(twice_a_month(), calendar, [
    credit,
    invoice("2027-03-16", -1),
  ]) fails TotalTooLarge { closes: day("2027-03-31") }
}

// The model walks the calendar a day at a time, from a winter that has a leap day.
type Offset = Int where 0 <= it <= 200
type FewMonths = Int where 0 <= it <= 3

fn after(date: Date, days: Int) -> Date { date.plus_days(days) else panic("it's in the calendar") }
fn nth_day(offset: Offset) -> Date { after(day("2027-11-25"), offset) }

fn is_day(date: Date, wanted: Int) -> Bool {
  date.day == wanted or date.day < wanted and after(date, 1).day == 1
}

fn model_period(closings: [Closing], from: Date) -> Period {
  var date = from
  loop {
    for closing in closings {
      if is_day(date, closing.day) { return Period { closes: date, closing } }
    }

    date = after(date, 1)
  }
}

fn model_pay_date(period: Period, extra_months: Int, shift: Shift, holidays: [Date]) -> Date {
  var date = period.closes, months_left = period.closing.months_later + extra_months
  while months_left > 0 or not is_day(date, period.closing.pay_day) {
    date = after(date, 1)
    if date.day == 1 { months_left -= 1 }
  }

  open =
    period.closes.through(after(date, 250)).filter(d => d.weekday() < 6 and not holidays.has(d))
  if shift == :earlier and open.last_where(d => d <= date) is some(found) { return found }
  open.first_where(d => d >= date) else panic("the holidays end")
}

test "statements match a model that walks the calendar" (
  days: (DayOfMonth, DayOfMonth, DayOfMonth),
  months_later: FewMonths,
  pay_day: DayOfMonth,
  shift: Shift,
  percent: Percent,
  holiday_offsets: List<Offset>,
  bills: List<(Offset, i16)>,
) {
  closings = Set.of([days.0, days.1, days.2]).keys().sorted().map(closing_day => Closing {
    day: closing_day,
    months_later: if pay_day < closing_day { months_later + 1 } else { months_later },
    pay_day,
  })

  terms = Terms {
    name: "any",
    closings,
    shift,
    split: Split { above_yen: 100, percent, extra_months: 2 },
  }

  holidays = holiday_offsets.map(nth_day)
  invoices = bills.map(((offset, yen)) => Invoice { number: "n", date: nth_day(offset), yen })
  periods = Set.of(invoices.map(bill => model_period(closings, bill.date))).keys()

  found = statements(terms, Calendar { holidays: Set.of(holidays) }, invoices)
  expect found.map(statement => statement.period) == periods.sorted_by(period => period.closes)
  var carried = 0
  for statement in found {
    period = statement.period
    expect statement.invoices
      == invoices.filter(bill => model_period(closings, bill.date) == period)

    total = carried + statement.invoices.sum(bill => bill.yen)
    expect statement.brought_forward == carried and statement.total == total
    carried = min(total, 0)
    if total <= 0 {
      expect statement.payments.is_empty()
      continue
    }

    second = if total > 100 { total * percent / 100 } else { 0 }
    var expected: List<(Date, Int)> = [(model_pay_date(period, 0, shift, holidays), total - second)]
    if second > 0 {
      expected.push((model_pay_date(period, 2, shift, holidays), second))
    }

    expect statement.payments.map(payment => (payment.day.date, payment.yen)) == expected
  }
}
