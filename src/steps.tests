test "each step is read" {
  expect Step.parse("terms\u{3000}二十日締め 翌月末") == :begin("二十日締め 翌月末")
  expect Step.parse("  supplier Aoki Steel, Ltd. #2") == :supplier("Aoki Steel, Ltd. #2")
  expect Step.parse("close on day 20, pay 1 month later at month end")
    == :close(Closing { day: 20, months_later: 1, pay_day: 31 })
  expect Step.parse("close  at month end pay 2 months later on day 5")
    == :close(Closing { day: 31, months_later: 2, pay_day: 5 })
  expect Step.parse("close on day 10, pay the same month on day 10")
    == :close(Closing { day: 10, months_later: 0, pay_day: 10 })
  expect Step.parse("on a bank holiday, pay later") == :on_holiday(:later)
  expect Step.parse("on a bank holiday, pay later within the month")
    == :on_holiday(:later_within_month)
  expect Step.parse("above 1,000,000 yen, hold back 40% for 2 months")
    == :split(Split { above_yen: 1_000_000, percent: 40, extra_months: 2 })
  expect Step.parse("under 10,000 yen, wait up to 12 {each("closing", "closings")}")
    == :wait(Wait { under_yen: 10_000, closings: 12 })
  expect Step.parse("under 1 yen, wait up to 1 closing")
    == :wait(Wait { under_yen: 1, closings: 1 })
  expect Step.parse("old code 20130")
    == :old_code(OldCode { closing_day: 20, months_later: 1, pay_day: 30 })
}

test "a step reads back as it's printed" (step: Step) {
  if step is :begin(name) | :supplier(name) {
    if (values.name(name) catch _ { "no name" }) != name { return }
  }

  expect Step.parse("{step}") == step
}

fn mistake_in(line: Str) -> Text {
  _ = Step.parse(line) catch mistake { return mistake.message }
  "none"
}

test "a wrong step says what's wrong" {
  expect mistake_in("pay soon")
    == "a line begins with terms, supplier, close, on, above, under or old"
  expect mistake_in("terms") == "a name is missing"
  expect mistake_in(each("close", "close on day 20", "close on day 20, pay 1 month later"))
    == `expected a step like "close on day 20, pay 1 month later at month end"`
  expect mistake_in("close on day {each(0, 32)}, pay 1 month later on day 1")
    == "a day is a number from 1 to 31"
  expect mistake_in("close on day 20, pay the same month on day 19")
    == "this would pay before it closes"
  expect mistake_in("on a bank holiday, pay anyway")
    == `expected a step like "on a bank holiday, pay earlier"`
  expect mistake_in("on a bank holiday, pay {each("earlier within the month", "later within")}")
    == `expected a step like "on a bank holiday, pay earlier"`
  expect mistake_in("above 5 yen, hold back {each("0%", "100%", "40")} for 1 month")
    == "hold back from 1% to 99%"
  expect mistake_in("above -5 yen, hold back 40% for 1 month") == "the amount can't be negative"
  expect mistake_in("above 5 yen, hold back 40% for 0 months")
    == `"0" isn't a number of months, from 1 up`
  expect mistake_in("under {each(0, -5)} yen, wait up to 2 closings")
    == "the amount has to be at least 1 yen"
  expect mistake_in("under 1.5 yen, wait up to 2 closings") == `"1.5" isn't a whole number of yen`
  expect mistake_in("under 5 yen, wait up to {each("0", "13", "-1", "two")} closings")
    == "wait from 1 to 12 closings"
  expect mistake_in(
    "under 5 yen, wait {each("2 closings", "up to 2 months", "up to 2 closings more")}"
  ) == `expected a step like "under 10,000 yen, wait up to 2 closings"`
  expect mistake_in("old code 31130").starts_with(`"31130" isn't an old code`)
}
