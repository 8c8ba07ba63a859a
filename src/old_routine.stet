// The clerks' C routine, which is in legacy/. old_routine.c passes the port's calls on to it.

import glue
import time { Date }

// The routine's codes and dates are plain numbers, such as 20130 and 20270131.
pub port Legacy {
  due_dates(code: Int, invoice_dates: [Int]) readonly -> List<Int> fails glue.LibraryError
}

// The routine's months all end on this day.
pub const last_old_day = 30

pub type OldDay = Int where 1 <= it <= last_old_day
pub type OneDigit = Int where 0 <= it <= 9

// Five digits: 20130 closes on the 20th, and pays 1 month later on the 30th.
pub data OldCode { closing_day: OldDay, months_later: OneDigit, pay_day: OldDay }

OldCode is Shown {
  fn text(self) -> Text { @number().zero_pad(5) }
}

// A spreadsheet drops the zero from 05130, so four digits are read too.
pub fn OldCode.parse(text: Str) -> OldCode? {
  if text.size is not 4 | 5 { return none }
  number = try text.parse_digits(10)
  OldCode {
    closing_day: try OldDay.of(number / 1000),
    months_later: try OneDigit.of(number / 100 % 10),
    pay_day: try OldDay.of(number % 100),
  }
}

// The code's 30 may stand for the 30th or for the end of the month.
pub fn OldCode.closes_on(self, day: Int) -> Bool { @closing_day == min(day, last_old_day) }

fn OldCode.number(self) -> Int { @closing_day * 1000 + @months_later * 100 + @pay_day }

// One of the routine's answers. It can't be a Date, since it may be February 30.
pub data OldDate { year: Int, month: Int, day: Int }

OldDate is Shown {
  fn text(self) -> Text {
    "{@year.zero_pad(4)}-{@month.zero_pad(2)}-{@day.zero_pad(2)}"
  }
}

pub fn OldDate.equals(self, date: Date) -> Bool {
  @year == date.year and @month == date.month and @day == date.day
}

// Asks the routine on which day it pays an invoice of each date.
pub fn due_dates(code: OldCode, invoice_dates: [Date]) -> List<OldDate> {
  numbers = invoice_dates.map(date => date.year * 10_000 + date.month * 100 + date.day)
  answers = Legacy.due_dates(code.number(), numbers) catch _ {
    panic("the old routine accepts every OldCode")
  }

  answers.map(n => OldDate { year: n / 10_000, month: n / 100 % 100, day: n % 100 })
}

// Whether the routine was asked about this code and this date, and gave this answer.
pub spec fn was_answered(code: OldCode, invoice_date: Date, old_day: OldDate) -> Bool {
  any due_dates(asked, dates) returned days {
    asked == code and any at, date in dates { date == invoice_date and days.get(at) == old_day }
  }
}
