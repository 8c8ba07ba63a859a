// Sets the old routine's answers beside the declared terms', and says why they differ.

import time { Date, days_in_month }
import ./bank { Calendar, is_bank_day }
import ./old_routine { OldCode, OldDate, was_answered }
import ./periods { Period, has_right_step, is_in_period, period_of }
import ./terms { PayDay, Terms, is_pay_day }

// What's wrong with the old routine's answer. If several apply, the first is given.
pub table Cause  | description: Str {
  holiday        | "due on a bank holiday or a weekend"
  no_such_day    | "due on a day that February doesn't have"
  thirtieth      | "due on the 30th of a 31-day month"
  missed_closing | "dated the 31st and missed the month-end closing"
  other_closing  | "in a closing that the old code has no room for"
  other_terms    | "the old code doesn't match the terms"
}

// `cause` is none if the two agree. If the total is split, `new_day` is that of the first part.
pub data Finding { invoice_date: Date, old_day: OldDate, new_day: PayDay, cause: Cause? }

// Returns a finding for each date, in their order.
pub fn findings(terms: Terms, code: OldCode, calendar: Calendar, dates: [Date]) -> List<Finding> {
  claim if succeeds { result.map(finding => finding.invoice_date) == dates }

  claim if succeeds {
    every finding in result { was_answered(code, finding.invoice_date, finding.old_day) }
  }

  // The new day is the one that these terms name for that date.
  claim if succeeds {
    every finding in result {
      is_due_on(terms, calendar, finding.invoice_date, finding.new_day)
    }
  }

  // Every difference has a cause, and nothing else has.
  claim if succeeds {
    every finding in result {
      (finding.cause is none) == is_same_day(finding.old_day, finding.new_day.date)
    }
  }

  // A holiday is blamed only if the old routine had the agreed day, and the bank is closed on it.
  claim if succeeds {
    every finding in result {
      if finding.cause == :holiday {
        is_same_day(finding.old_day, finding.new_day.agreed)
          and not is_bank_day(calendar, finding.new_day.agreed)
      }
    }
  }

  old_days = old_routine.due_dates(code, dates)
  var all = List<Finding>()
  for at, invoice_date in dates {
    period = period_of(terms.closings, invoice_date)
    new_day = terms.pay_day(calendar, period)
    old_day = old_days[at]
    cause: Cause? = if old_day.equals(new_day.date) {
      none
    } else {
      pay_day_cause(old_day, new_day.agreed) else closing_cause(terms, code, invoice_date, period)
    }

    all.push(Finding { invoice_date, old_day, new_day, cause })
  }

  all
}

// Returns a cause if the old routine had the right payment in mind, and only its day is wrong.
fn pay_day_cause(old_day: OldDate, agreed: Date) -> Cause? {
  if old_day.equals(agreed) { return :holiday }

  last_day = days_in_month(agreed.year, agreed.month)
  if old_day.year != agreed.year or old_day.month != agreed.month or agreed.day != last_day {
    return none
  }

  if old_day.day > last_day { return :no_such_day }
  if old_day.day == old_routine.last_old_day { :thirtieth } else { none }
}

fn closing_cause(terms: Terms, code: OldCode, invoice_date: Date, period: Period) -> Cause {
  if code.closes_on(period.closing.day) {
    return if invoice_date.day == 31 and period.closes == invoice_date {
      :missed_closing
    } else {
      :other_terms
    }
  }

  if terms.closings.any(closing => code.closes_on(closing.day)) {
    :other_closing
  } else {
    :other_terms
  }
}

// Whether the terms pay an invoice of this date on `day`, or its first part if the total is split.
pub spec fn is_due_on(terms: Terms, calendar: Calendar, invoice_date: Date, day: PayDay) -> Bool {
  any period: Period {
    is_in_period(terms.closings, invoice_date, period.closes)
      and has_right_step(terms.closings, period)
      and is_pay_day(terms, calendar, period, 0, day)
  }
}

// The terms leave no choice: they name just one day for an invoice date.
pub proof fn only_one_day_is_due(
  terms: Terms,
  calendar: Calendar,
  invoice_date: Date,
  a: PayDay,
  b: PayDay,
) {
  require is_due_on(terms, calendar, invoice_date, a), is_due_on(terms, calendar, invoice_date, b)
  claim a == b
}

pub spec fn is_same_day(old_day: OldDate, date: Date) -> Bool {
  (old_day.year, old_day.month, old_day.day) == (date.year, date.month, date.day)
}
