// A set of payment terms, and the payments that it makes for a period's total.

import time { Date }
import ./bank { Calendar, Shift, is_bank_day, is_shifted }
import ./old_routine { OldCode }
import ./periods { Closings, Period, falls_on, month_number }

pub data Terms {
  name: Text,
  suppliers: List<Text> = [],
  closings: Closings,
  shift: Shift,
  split: Split? = none,
  wait: Wait? = none,
  old_code: OldCode? = none,  // What the clerks gave the old routine for these terms.
}

pub type Threshold = Int where it >= 0
pub type Percent = Int where 1 <= it <= 99
pub type ExtraMonths = Size where it >= 1

// If a period's total is above the threshold, a part of it is held back and paid later.
pub data Split { above_yen: Threshold, percent: Percent, extra_months: ExtraMonths }

pub type Minimum = Int where it >= 1
pub type WaitLimit = Int where 1 <= it <= 12

// A total that's too small for a transfer is carried forward, at up to this many closings in a row.
pub data Wait { under_yen: Minimum, closings: WaitLimit }

// `agreed` is the day that the terms name, and `date` is the bank day on which it's paid.
pub data PayDay { agreed: Date, date: Date }
pub data Payment { yen: Int, day: PayDay }

PayDay is Shown {
  fn text(self) -> Text {
    if @date == @agreed { "{@date}" } else { "{@date} (moved from {@agreed})" }
  }
}

// The days on which a total is paid. It has neither if it's carried, and both if it's split.
pub data PayDays { first: PayDay?, second: PayDay? }

pub fn PayDays.of(payments: [Payment]) -> PayDays {
  PayDays {
    first: payments.get(0).map(payment => payment.day),
    second: payments.get(1).map(payment => payment.day),
  }
}

// A fraction of a yen isn't held back, so it goes to the supplier with the first part.
fn Split.held_back(self, total: Int) -> Int {
  claim result == if total > @above_yen { total * @percent / 100 } else { 0 }

  if total <= @above_yen { return 0 }
  total / 100 * @percent + total % 100 * @percent / 100  // This order can't overflow.
}

// Whether a total waits now, after it has waited at `waited` closings in a row.
pub fn Terms.lets_wait(self, total: Int, waited: Int) -> Bool {
  @wait is some(wait) and 0 < total < wait.under_yen and waited < wait.closings
}

pub fn Terms.pay_day(self, calendar: Calendar, period: Period, extra_months: Size = 0) -> PayDay {
  claim if succeeds { is_pay_day(self, calendar, period, extra_months, result) }

  agreed = period.agreed_pay_day(extra_months)
  PayDay { agreed, date: calendar.pay_day(agreed, @shift, period.closes) }
}

pub fn Terms.payments(self, calendar: Calendar, period: Period, total: Int) -> List<Payment> {
  proved require falls_on(period.closing.day, period.closes)

  claim if succeeds { result.sum(payment => payment.yen) == max(total, 0) }
  claim if succeeds {
    every payment in result {
      payment.yen > 0
        and is_bank_day(calendar, payment.day.date)
        and period.closes <= payment.day.date
    }
  }

  claim if succeeds { are_agreed_payments(self, calendar, period, total, result) }

  // A second part is never paid before the first.
  claim if succeeds and result.size == 2 { result[0].day.date <= result[1].day.date }

  if total <= 0 { return [] }

  if @split is some(split) {
    held_back = split.held_back(total)
    if held_back > 0 {
      return [
        Payment { yen: total - held_back, day: @pay_day(calendar, period) },
        Payment { yen: held_back, day: @pay_day(calendar, period, split.extra_months) },
      ]
    }
  }

  [Payment { yen: total, day: @pay_day(calendar, period) }]
}

// Whether `day` is in the month and on the day that the period's step names, `extra_months` later,
// and is moved off a holiday the way that these terms say.
pub spec fn is_pay_day(
  terms: Terms,
  calendar: Calendar,
  period: Period,
  extra_months: Int,
  day: PayDay,
) -> Bool {
  month_number(day.agreed)
      == month_number(period.closes) + period.closing.months_later + extra_months
    and falls_on(period.closing.pay_day, day.agreed)
    and is_shifted(calendar, day.agreed, terms.shift, period.closes, day.date)
}

// Whether these are the amounts and the days that the terms name for a period's total.
pub spec fn are_agreed_payments(
  terms: Terms,
  calendar: Calendar,
  period: Period,
  total: Int,
  payments: [Payment],
) -> Bool {
  if total <= 0 {
    payments.size == 0
  } else if terms.split is some(split)
      and total > split.above_yen
      and total * split.percent >= 100 {
    payments.size == 2
      and payments[0].yen + payments[1].yen == total
      and payments[1].yen == total * split.percent / 100
      and is_pay_day(terms, calendar, period, 0, payments[0].day)
      and is_pay_day(terms, calendar, period, split.extra_months, payments[1].day)
  } else {
    payments.size == 1
      and payments[0].yen == total
      and is_pay_day(terms, calendar, period, 0, payments[0].day)
  }
}
