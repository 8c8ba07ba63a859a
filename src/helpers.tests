// Helpers that several modules' tests share.

import time { Date }

pub fn day(text: Str) -> Date { Date.parse(text) else panic("a test has a wrong date") }

pub fn days_after(date: Date, days: Int) -> Date {
  date.plus_days(days) else panic("a test has left the calendar")
}
