// The days on which the bank is open, and how a payment moves off the others.

import time { Date }
import unicode
import ./input { Mistake }
import ./periods { OutOfCalendar }

// The bank is closed on these holidays, and on Saturdays and Sundays.
pub data Calendar { holidays: Set<Date> }

pub type Shift = earlier | later

// Each line has one holiday.
pub fn Calendar.parse(text: Str) -> Calendar {
  var holidays = Set<Date>()
  input.each_line(text, (_, line) => { holidays.add(parse_holiday(line)) })
  Calendar { holidays }
}

// Reads a date, which a space or a comma and the holiday's name may follow.
fn parse_holiday(line: Str) -> Date {
  (first_word, _) = line.cut(' ')
  (written, _) = first_word.cut(',')
  date = input.date(written)

  // A number may mean more days, as in "to 2027-02-26" or "until the 26th", and they'd be lost.
  if line[written.size..].chars.any(unicode.is_digit) {
    fail Mistake { message: "each holiday needs its own line, and its name can't have a digit" }
  }

  date
}

// Returns those of `years` that have no holiday. Every year has some, so the list has run out.
pub fn Calendar.unlisted_years(self, years: Set<Int>) -> List<Int> {
  listed = Set.of(@holidays.map(date => Int(date.year)))
  years.difference(listed).keys().sorted()
}

fn Calendar.is_open(self, date: Date) -> Bool { date.weekday() <= 5 and not @holidays.has(date) }

// Returns the bank day on which a payment is made. It never moves back past `closes`, the end of
// its period, since the total isn't known before then. It moves later instead.
pub fn Calendar.pay_day(self, agreed: Date, shift: Shift, closes: Date) -> Date {
  claim if succeeds { is_bank_day(self, result) }
  claim if succeeds and closes <= agreed { closes <= result }

  // It moves the agreed way if it can, and no further than it has to.
  claim if shift == :earlier
      and any date: Date { closes <= date <= agreed and is_bank_day(self, date) } {
    succeeds and result <= agreed and every date: Date {
      if result < date <= agreed { not is_bank_day(self, date) }
    }
  } else if succeeds {
    agreed <= result and every date: Date {
      if agreed <= date < result { not is_bank_day(self, date) }
    }
  }

  claim if fails {
    every date: Date {
      if agreed <= date { not is_bank_day(self, date) }
    }
  }

  if shift == :earlier and @last_open_day(closes, agreed) is some(date) { return date }
  @first_open_day(agreed) else fail OutOfCalendar {}
}

fn Calendar.last_open_day(self, from: Date, through: Date) -> Date? {
  var date = through
  while date >= from {
    invariant date <= through
    invariant every other: Date {
      if date < other <= through { not is_bank_day(self, other) }
    }

    if @is_open(date) { return date }
    date = try date.plus_days(-1)
  }

  none
}

fn Calendar.first_open_day(self, from: Date) -> Date? {
  var date = from
  while not @is_open(date) {
    invariant from <= date
    invariant every other: Date {
      if from <= other < date { not is_bank_day(self, other) }
    }

    date = try date.plus_days(1)
  }

  date
}

pub spec fn is_bank_day(calendar: Calendar, date: Date) -> Bool {
  not calendar.holidays.has(date) and date.weekday() is not 6 | 7
}
