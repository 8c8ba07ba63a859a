import ./samples { day }

// The bank is closed from Thursday, December 31 to Sunday, January 3.
fn new_year() -> Calendar {
  Calendar { holidays: Set.of([day("2026-12-31"), day("2027-01-01")]) }
}

fn paid_on(agreed: Str, shift: Shift, closes: Str = "2026-11-30") -> Text {
  "{new_year().pay_day(day(agreed), shift, day(closes))}"
}

test "a payment on a bank day stays there" {
  expect paid_on("2026-12-30", each(Shift.all)) == "2026-12-30"
}

test "a payment moves over a whole run of holidays and weekend days" {
  agreed = each("2026-12-31", "2027-01-01", "2027-01-02", "2027-01-03")
  expect paid_on(agreed, :earlier) == "2026-12-30"
  expect paid_on(agreed, :later) == "2027-01-04"
}

test "a payment may move back to its closing day, but no further" {
  expect paid_on("2027-01-01", :earlier, closes: "2026-12-30") == "2026-12-30"
  expect paid_on("2027-01-01", :earlier, closes: "2026-12-31") == "2027-01-04"
}

test "a payment can't move out of the calendar" {
  last = day("9999-12-31")
  expect Calendar { holidays: Set.of([last]) }.pay_day(last, :later, last) fails OutOfCalendar {}
  expect paid_on("0000-01-01", :earlier, closes: "0000-01-01") == "0000-01-03"
}

test "a list of holidays may have names, comments and repeats, in any order" {
  text = "# Ours\n2027-01-01 New Year's Day\r\n\n2026-12-31\n2027-01-01,元日"
  expect Calendar.parse(text) == new_year()
}

test "a holiday that isn't a date is refused" {
  expect Calendar.parse(
    "2027-01-01\n{each("2027-02-30", "2027/1/1", "2027-01-011")}"
  ) fails input.BadLine { line: 2, .. }
}
