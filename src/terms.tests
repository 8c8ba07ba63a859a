import ./helpers { day }
import ./periods { Closing, month_end, period_of }

// Closes on January 20, 2027. Both February 28 and April 30 are closed days.
fn paid(total: Int, above_yen: Threshold = 1_000_000) -> List<(Text, Int)> {
  terms = Terms {
    name: "large",
    closings: [Closing { day: 20, months_later: 1, pay_day: month_end }],
    shift: :earlier,
    split: Split { above_yen, percent: 40, extra_months: 2 },
  }

  calendar = Calendar { holidays: Set.of([day("2027-04-29"), day("2027-04-30")]) }
  period = period_of(terms.closings, day("2027-01-08"))
  terms.payments(calendar, period, total).map(payment => ("{payment.day.date}", payment.yen))
}

test "a total up to the threshold is paid at once" {
  total = each(1, 1_000_000)
  expect paid(total) == [("2027-02-26", total)]
}

test "a total of zero or less makes no payment" {
  expect paid(each(Int.min_value(), -1, 0)).is_empty()
}

test "a larger total is paid in two parts, each on a bank day" {
  expect paid(2_000_000) == [("2027-02-26", 1_200_000), ("2027-04-28", 800_000)]
}

test "the odd yen goes with the first part" {
  expect paid(1_000_002) == [("2027-02-26", 600_002), ("2027-04-28", 400_000)]
}

test "a second part of less than a yen isn't paid apart" {
  expect paid(2, above_yen: 0) == [("2027-02-26", 2)]
}

test "the largest total is split exactly" {
  expect paid(Int.max_value())
    == [("2027-02-26", 5_534_023_222_112_865_485), ("2027-04-28", 3_689_348_814_741_910_322)]
}
