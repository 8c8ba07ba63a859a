import ./bank { Shift }
import ./helpers { day, days_after }
import ./periods { Closing, DayOfMonth, month_end }
import ./terms { Percent, Split, Wait, WaitLimit }

fn twice_a_month() -> Terms {
  Terms {
    name: "twice a month",
    closings: [
      Closing { day: 15, months_later: 0, pay_day: month_end },
      Closing { day: month_end, months_later: 1, pay_day: 15 },
    ],
    shift: :later,
  }
}

fn invoice(date: Str, yen: Int) -> Invoice { Invoice { number: date, date: day(date), yen } }

test "a closing on a holiday stays where it is, and only its payment moves" {
  calendar = Calendar { holidays: Set.of([day("2027-03-15"), day("2027-03-31")]) }
  invoices = [invoice("2027-03-15", 100), invoice("2027-03-16", 20), invoice("2027-03-01", -3)]
  found = statements(twice_a_month(), calendar, invoices)
  expect found.map(
    each_one => "{each_one.period.closes} {each_one.total} {each_one.payments[0].day.date}"
  ) == ["2027-03-15 97 2027-04-01", "2027-03-31 20 2027-04-15"]
}

test "only a period's final total has to fit" {
  calendar = Calendar { holidays: Set() }
  invoices = [
    invoice("2027-03-01", Int.max_value()),
    invoice("2027-03-02", 1),
    invoice("2027-03-03", -1),
  ]
  expect statements(twice_a_month(), calendar, invoices)[0].total == Int.max_value()
  expect statements(twice_a_month(), calendar, invoices[..2]) fails TotalTooLarge {
    closes: day("2027-03-15"),
  }
}

test "it's the total with what's brought forward that has to fit" {
  calendar = Calendar { holidays: Set() }
  credit = invoice("2027-03-01", Int.min_value())
  large = invoice("2027-03-16", Int.max_value())
  expect statements(twice_a_month(), calendar, [credit, large, large])[1].total
    == Int.max_value() - 1
  expect statements(twice_a_month(), calendar, [
    credit,
    invoice("2027-03-16", -1),
  ]) fails TotalTooLarge { closes: day("2027-03-31") }
}

fn paid_after_waiting(limit: WaitLimit, invoices: [Invoice]) -> List<Text> {
  terms = Terms { ..twice_a_month(), wait: Wait { under_yen: 100, closings: limit } }
  statements(terms, Calendar { holidays: Set() }, invoices)
    .filter(statement => statement.pays())
    .map(statement => "{statement.period.closes} {statement.total}")
}

test "a small total waits its closings out, even after the last invoice" {
  expect paid_after_waiting(1, [invoice("2027-03-01", 100)]) == ["2027-03-15 100"]
  expect paid_after_waiting(1, [invoice("2027-03-01", 99)]) == ["2027-03-31 99"]
  expect paid_after_waiting(12, [invoice("2027-03-01", 1)]) == ["2027-09-15 1"]
}

test "a payment or a total of zero or less starts the count again, and a new invoice doesn't" {
  first = invoice("2027-03-01", 5)
  last = invoice("2027-04-01", 7)
  expect paid_after_waiting(1, [first, last]) == ["2027-03-31 5", "2027-04-30 7"]
  expect paid_after_waiting(2, [first, invoice("2027-03-16", -4), last]) == ["2027-04-15 8"]
  expect paid_after_waiting(2, [first, invoice("2027-03-16", -5), last]) == ["2027-05-15 7"]
  expect paid_after_waiting(2, [first, invoice("2027-03-16", -6), last]) == ["2027-05-15 6"]
}

test "a total that would wait past the year 9999 is refused, and not dropped" {
  expect paid_after_waiting(2, [invoice("9999-12-01", 1)]) fails periods.OutOfCalendar {}
}

// The model walks the calendar a day at a time, from a winter that has a leap day.
type Offset = Int where 0 <= it <= 200
type FewMonths = Int where 0 <= it <= 3

data ModelRow {
  period: Period,
  own: List<Invoice>,
  brought_forward: Int,
  total: Int,
  paid: List<(Date, Int)>,
}

fn nth_day(offset: Offset) -> Date { days_after(day("2027-11-25"), offset) }

fn is_day(date: Date, wanted: Int) -> Bool {
  date.day == wanted or date.day < wanted and days_after(date, 1).day == 1
}

fn model_period(closings: [Closing], from: Date) -> Period {
  var date = from
  loop {
    for closing in closings {
      if is_day(date, closing.day) { return Period { closes: date, closing } }
    }

    date = days_after(date, 1)
  }
}

fn model_pay_date(period: Period, extra_months: Int, shift: Shift, holidays: [Date]) -> Date {
  var date = period.closes, months_left = period.closing.months_later + extra_months
  while months_left > 0 or not is_day(date, period.closing.pay_day) {
    date = days_after(date, 1)
    if date.day == 1 { months_left -= 1 }
  }

  open = period.closes.through(days_after(date, 250))
    .filter(d => d.weekday() < 6 and not holidays.has(d))
  next = open.first_where(d => d >= date) else panic("the holidays end")
  if shift == :later_within_month and (next.year, next.month) == (date.year, date.month) {
    return next
  }

  if shift != :later and open.last_where(d => d <= date) is some(found) { return found }
  next
}

test "statements match a model that walks the calendar" (
  days: (DayOfMonth, DayOfMonth, DayOfMonth),
  months_later: FewMonths,
  pay_day: DayOfMonth,
  shift: Shift,
  percent: Percent,
  wait: (u16, WaitLimit)?,
  holiday_offsets: List<Offset>,
  bills: List<(Offset, i16)>,
) {
  closings = Set.of([days.0, days.1, days.2]).keys().sorted().map(closing_day => Closing {
    day: closing_day,
    months_later: if pay_day < closing_day { months_later + 1 } else { months_later },
    pay_day,
  })

  terms = Terms {
    name: "any",
    closings,
    shift,
    split: Split { above_yen: 100, percent, extra_months: 2 },
    wait: wait.map(((yen, limit)) => Wait { under_yen: Int(yen) + 1, closings: limit }),
  }

  holidays = holiday_offsets.map(nth_day)
  invoices = bills.map(((offset, yen)) => Invoice { number: "n", date: nth_day(offset), yen })
  var expected = List<ModelRow>(), owed = 0, waited_at = List<Date>(), date = nth_day(0)
  while owed > 0 or invoices.any(bill => bill.date >= date) {
    period = model_period(closings, date)
    own = invoices.filter(bill => date <= bill.date <= period.closes)
    date = days_after(period.closes, 1)
    if own.is_empty() and owed <= 0 { continue }

    total = owed + own.sum(bill => bill.yen)
    var paid = List<(Date, Int)>()
    if total <= 0 {
      waited_at.clear()
    } else if terms.wait is some(step)
        and total < step.under_yen
        and waited_at.size != step.closings {
      waited_at.push(period.closes)
    } else {
      waited_at.clear()
      second = if total > 100 { total * percent / 100 } else { 0 }
      paid.push((model_pay_date(period, 0, shift, holidays), total - second))
      if second > 0 {
        paid.push((model_pay_date(period, 2, shift, holidays), second))
      }
    }

    expected.push(ModelRow { period, own, brought_forward: owed, total, paid })
    owed = total - paid.sum(part => part.1)
  }

  found = statements(terms, Calendar { holidays: Set.of(holidays) }, invoices)
  expect expected == found.map(statement => ModelRow {
    period: statement.period,
    own: statement.invoices,
    brought_forward: statement.brought_forward,
    total: statement.total,
    paid: statement.payments.map(payment => (payment.day.date, payment.yen)),
  })
}
