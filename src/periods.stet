// Closing periods: which closing takes an invoice, and when its payment is due before any holiday
// is considered. Nothing here knows about holidays, so no holiday can change a period.

import time { Date, days_in_month }

// In a month that's too short for it, a day stands for that month's last day.
pub type DayOfMonth = Int where 1 <= it <= 31
pub const month_end = 31

// Close on `day`, and pay on `pay_day` of the month that's `months_later`.
pub data Closing { day: DayOfMonth, months_later: Size, pay_day: DayOfMonth }
  where months_later > 0 or pay_day >= day

// A month's closings, in order.
pub type Closings = List<Closing>
  where it.size > 0, every i in 1..it.size { it[i - 1].day < it[i].day }

// A period ends on the date of a closing, and starts the day after the closing before it.
pub data Period { closes: Date, closing: Closing }

// A date would be after the year 9999.
pub data OutOfCalendar {}

// Returns the date of `day` in the month that's `months_later` than the month of `from`.
fn day_in_month(from: Date, months_later: Int, day: DayOfMonth) -> Date {
  require 0 <= months_later <= 1 << 60

  claim fails == (month_number(from) + months_later >= 10_000 * 12)
  claim if succeeds { month_number(result) == month_number(from) + months_later }
  claim if succeeds { falls_on(day, result) }

  months = from.year * 12 + from.month - 1 + months_later
  first = Date.of(months / 12, months % 12 + 1, 1) else fail OutOfCalendar {}
  first.with_day(day)
}

pub fn period_of(closings: Closings, invoice_date: Date) -> Period {
  // The invoice is in this period, and in no other.
  claim if succeeds { is_in_period(closings, invoice_date, result.closes) }
  claim if succeeds {
    every closes: Date {
      if is_in_period(closings, invoice_date, closes) { closes == result.closes }
    }
  }

  claim if succeeds { has_right_step(closings, result) }

  claim if fails { invoice_date.year == 9999 and invoice_date.month == 12 }

  if closings.first_where(closing => invoice_date.day <= closing.day) is some(closing) {
    return Period { closes: invoice_date.with_day(closing.day), closing }
  }

  Period { closes: day_in_month(invoice_date, 1, closings[0].day), closing: closings[0] }
}

pub fn period_after(closings: Closings, closes: Date) -> Period {
  claim if succeeds {
    is_next_closing(closings, closes, result.closes) and has_right_step(closings, result)
  }

  period_of(closings, closes.plus_days(1) else fail OutOfCalendar {})
}

// Returns the agreed pay day, which may be a holiday. The second part of a split is paid on the
// same day of the month, `extra_months` later.
pub fn Period.agreed_pay_day(self, extra_months: Size = 0) -> Date {
  claim if succeeds {
    month_number(result) == month_number(@closes) + @closing.months_later + extra_months
      and falls_on(@closing.pay_day, result)
  }

  claim fails == (month_number(@closes) + @closing.months_later + extra_months >= 10_000 * 12)

  day_in_month(@closes, @closing.months_later + extra_months, @closing.pay_day)
}

pub spec fn month_number(date: Date) -> Int { date.year * 12 + date.month - 1 }

pub spec fn falls_on(day: Int, date: Date) -> Bool {
  date.day == min(day, days_in_month(date.year, date.month))
}

pub spec fn is_closing_date(closings: [Closing], date: Date) -> Bool {
  any closing in closings { falls_on(closing.day, date) }
}

// Whether `date` is in a period that ends on `closes`: that's a closing date, and none comes
// sooner.
pub spec fn is_in_period(closings: [Closing], date: Date, closes: Date) -> Bool {
  is_closing_date(closings, closes) and date <= closes and every other: Date {
    if date <= other < closes { not is_closing_date(closings, other) }
  }
}

pub spec fn is_next_closing(closings: [Closing], closes: Date, next: Date) -> Bool {
  is_closing_date(closings, next) and closes < next and every other: Date {
    if closes < other < next { not is_closing_date(closings, other) }
  }
}

// A period is paid by the step that closes it. If several meet in a short month, that's the one
// with the earliest day.
pub spec fn has_right_step(closings: [Closing], period: Period) -> Bool {
  closings.has(period.closing)
    and falls_on(period.closing.day, period.closes)
    and every other in closings {
      if falls_on(other.day, period.closes) { period.closing.day <= other.day }
    }
}
