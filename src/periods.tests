import ./helpers { day }

fn closing_on(day_of_month: DayOfMonth) -> Closing {
  Closing { day: day_of_month, months_later: 1, pay_day: month_end }
}

fn closes(days: [DayOfMonth], invoice_date: Str) -> Text {
  "{period_of(days.map(closing_on), day(invoice_date)).closes}"
}

test "the closing day is the last day of its period" {
  expect closes([20], "2027-01-20") == "2027-01-20"
  expect closes([20], "2027-01-21") == "2027-02-20"
  expect closes([20], "2027-12-31") == "2028-01-20"
}

test "a month ends on its real last day" {
  expect closes([month_end], "2027-01-31") == "2027-01-31"
  expect closes([month_end], "2027-02-01") == "2027-02-28"
  expect closes([month_end], "2028-02-01") == "2028-02-29"
  expect closes([month_end], "2100-02-01") == "2100-02-28"
  expect closes([30], "2027-01-31") == "2027-02-28"
}

test "the nearest of several closings takes the invoice" {
  expect closes([10, 20, month_end], "2027-04-10") == "2027-04-10"
  expect closes([10, 20, month_end], "2027-04-11") == "2027-04-20"
  expect closes([10, 20, month_end], "2027-04-21") == "2027-04-30"
  expect closes([10, 20], "2027-04-21") == "2027-05-10"
}

test "two closings that meet in a short month make one period, under the first" {
  closings: Closings = [closing_on(29), closing_on(month_end)]
  expect period_of(closings, day(each("2027-02-01", "2027-02-28")))
    == Period { closes: day("2027-02-28"), closing: closing_on(29) }
}

test "the agreed pay day counts months from the closing" {
  period = period_of([closing_on(20)], day("2026-12-21"))
  expect period.agreed_pay_day() == day("2027-02-28")
  expect period.agreed_pay_day(1) == day("2027-03-31")
  expect period.agreed_pay_day(12) == day("2028-02-29")
}

test "dates after the year 9999 are refused" {
  expect period_of([closing_on(20)], day("9999-12-21")) fails OutOfCalendar {}
  expect period_of([closing_on(20)], day("9999-12-20")).agreed_pay_day() fails OutOfCalendar {}
}
