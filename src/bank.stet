// The days on which the bank is open, and how a payment moves off the others.

import time { Date }
import unicode
import ./input/lines { each_line }
import ./input/mistakes { Mistake }
import ./input/values
import ./periods { OutOfCalendar, month_end, month_number }

// The bank is closed on these holidays, and on Saturdays and Sundays.
pub data Calendar { holidays: Set<Date> }

pub type Shift = earlier | later | later_within_month

// Each line has one holiday.
pub fn Calendar.parse(text: Str) -> Calendar {
  // No holiday is lost: a date counts wherever it's written, unless that's in a comment.
  claim if succeeds {
    every line in text.lines() {
      every date: Date {
        if is_listed_on(unicode.trim(line), date) { result.holidays.has(date) }
      }
    }
  }

  // And none is made up.
  claim if succeeds {
    every date in result.holidays {
      any line in text.lines() { is_listed_on(unicode.trim(line), date) }
    }
  }

  var holidays = Set<Date>()
  each_line(text, (number, line) => {
    invariant every done in text.lines()[..number - 1] {
      every date: Date {
        if is_listed_on(unicode.trim(done), date) { holidays.has(date) }
      }
    }

    holidays.add(parse_holiday(line))
  })

  Calendar { holidays }
}

// Reads a date, which a space or a comma and the holiday's name may follow.
fn parse_holiday(line: Str) -> Date {
  claim if succeeds { is_written_at(line, 0, result) }
  claim if succeeds {
    every at in 1..line.size - 9 { time.parsed_date(line[at..at + 10]) is none }
  }

  (written, _) = unicode.split_prefix_where(line, char => not char.is_space() and char != ',')
  date = values.date(written)

  // More days, as in "to 2027-02-26" or "～二十六日", would be lost in the name.
  if may_mean_more_days(line[written.size..]) {
    fail Mistake {
      message: "each holiday needs its own line, and its name can't have a number or a ~",
    }
  }

  date
}

// The proof that no date is lost needs 0 to 9 tested as bytes.
fn may_mean_more_days(name: Str) -> Bool {
  name.bytes.any(byte => byte.is_digit())
    or name.chars.any(char => is_numeral(char) or char is '~' | '～' | '〜')
}

// Unicode counts the kanji for numbers as letters.
fn is_numeral(char: Char) -> Bool {
  unicode.category(char) is :decimal_number | :letter_number | :other_number
    or char is '一' | '二' | '三' | '四' | '五' | '六' | '七' | '八' | '九' | '十'
}

// Returns the years of `days` that have no holiday. Every year has some, so the list has run out.
pub fn Calendar.unlisted_years(self, days: Set<Date>) -> List<Int> {
  claim every year: Int {
    result.has(year) == (has_day_in(days, year) and not has_day_in(@holidays, year))
  }

  years_of(days).difference(years_of(@holidays)).keys().sorted()
}

fn years_of(dates: Set<Date>) -> Set<Int> { Set.of(dates.map(date => Int(date.year))) }

// Returns the first holiday, if one of `days` is earlier in its year.
pub fn Calendar.late_start(self, days: Set<Date>) -> Date? {
  claim every first: Date {
    (result == first)
      == (@holidays.has(first)
        and (every holiday in @holidays { first <= holiday })
        and any day in days { day.year == first.year and day < first })
  }

  first = try @holidays.keys().min()
  if days.any(day => day.year == first.year and day < first) { first } else { none }
}

// Returns the last holiday, if one of `days` is later in its year.
pub fn Calendar.early_end(self, days: Set<Date>) -> Date? {
  claim every last: Date {
    (result == last)
      == (@holidays.has(last)
        and (every holiday in @holidays { holiday <= last })
        and any day in days { day.year == last.year and last < day })
  }

  last = try @holidays.keys().max()
  if days.any(day => day.year == last.year and last < day) { last } else { none }
}

fn Calendar.is_open(self, date: Date) -> Bool { date.weekday() <= 5 and not @holidays.has(date) }

// Returns the bank day on which a payment is made. It never moves back past `closes`, the end of
// its period, since the total isn't known before then. It moves later instead.
pub fn Calendar.pay_day(self, agreed: Date, shift: Shift, closes: Date) -> Date {
  claim if succeeds { is_bank_day(self, result) }
  claim if succeeds and closes <= agreed { closes <= result }

  // It moves the agreed way if it can, and no further than it has to.
  claim if succeeds { is_shifted(self, agreed, shift, closes, result) }

  // It can't fail if it's sent back and has a bank day to go to.
  claim if is_sent_back(self, agreed, shift)
      and any date: Date { closes <= date <= agreed and is_bank_day(self, date) } {
    succeeds
  }

  // A supplier who's to be paid within the month is kept waiting past it only if the bank never
  // opens between the closing and the end of that month.
  claim if shift == :later_within_month and closes <= agreed and any date: Date {
    closes <= date and month_number(date) <= month_number(agreed) and is_bank_day(self, date)
  } {
    succeeds and month_number(result) <= month_number(agreed)
  }

  claim if fails {
    every date: Date {
      if agreed <= date { not is_bank_day(self, date) }
    }
  }

  moves_back = match shift {
    :earlier => true
    :later => false
    :later_within_month => @last_open_day(agreed, agreed.with_day(month_end)) is none
  }

  if moves_back and @last_open_day(closes, agreed) is some(date) { return date }
  @first_open_day(agreed) else fail OutOfCalendar {}
}

// While its month has a bank day left, a payment is made just when `pay later` would make it.
pub proof fn within_month_is_later(calendar: Calendar, agreed: Date, closes: Date, open: Date) {
  require is_bank_day(calendar, open)
  require open.year == agreed.year, open.month == agreed.month, open.day >= agreed.day

  claim calendar.pay_day(agreed, :later_within_month, closes) returns paid
    and calendar.pay_day(agreed, :later, closes) returns later
    and paid == later
}

fn Calendar.last_open_day(self, from: Date, through: Date) -> Date? {
  var date = through
  while date >= from {
    invariant date <= through
    invariant every other: Date {
      if date < other <= through { not is_bank_day(self, other) }
    }

    if @is_open(date) { return date }
    date = try date.plus_days(-1)
  }

  none
}

fn Calendar.first_open_day(self, from: Date) -> Date? {
  var date = from
  while not @is_open(date) {
    invariant from <= date
    invariant every other: Date {
      if from <= other < date { not is_bank_day(self, other) }
    }

    date = try date.plus_days(1)
  }

  date
}

pub spec fn is_bank_day(calendar: Calendar, date: Date) -> Bool {
  not calendar.holidays.has(date) and date.weekday() is not 6 | 7
}

// Whether a report's cell is the date of a bank day.
pub spec fn shows_bank_day(calendar: Calendar, cell: [u8]) -> Bool {
  any date: Date { cell == time.date_text(date) and is_bank_day(calendar, date) }
}

// Whether the list of holidays reaches this day from both sides, and has some in its year.
pub spec fn covers(calendar: Calendar, day: Date) -> Bool {
  has_day_in(calendar.holidays, day.year)
    and (any holiday in calendar.holidays { holiday <= day })
    and (any holiday in calendar.holidays { day <= holiday })
}

spec fn has_day_in(dates: Set<Date>, year: Int) -> Bool {
  any date in dates { date.year == year }
}

// Whether `paid` is the nearest bank day to `agreed` in the direction of `shift`, or the next one
// if there's none to move back to since the closing.
pub spec fn is_shifted(
  calendar: Calendar,
  agreed: Date,
  shift: Shift,
  closes: Date,
  paid: Date,
) -> Bool {
  is_bank_day(calendar, paid)
    and if paid < agreed {
      is_sent_back(calendar, agreed, shift) and closes <= paid and every date: Date {
        if paid < date <= agreed { not is_bank_day(calendar, date) }
      }
    } else {
      paid == agreed or every date: Date {
        if (agreed <= date or is_sent_back(calendar, agreed, shift) and closes <= date)
            and date < paid {
          not is_bank_day(calendar, date)
        }
      }
    }
}

// Whether the direction of `shift` is backward, for a payment that's due on `agreed`.
spec fn is_sent_back(calendar: Calendar, agreed: Date, shift: Shift) -> Bool {
  shift == :earlier or shift == :later_within_month and not has_bank_day_left(calendar, agreed)
}

// Whether the month of `agreed` has a bank day, on that day or after it.
spec fn has_bank_day_left(calendar: Calendar, agreed: Date) -> Bool {
  any date: Date {
    agreed <= date and month_number(date) == month_number(agreed) and is_bank_day(calendar, date)
  }
}

spec fn is_listed_on(line: [u8], date: Date) -> Bool {
  not line.starts_with("#") and any at in 0..line.size { is_written_at(line, at, date) }
}

spec fn is_written_at(line: [u8], at: Int, date: Date) -> Bool {
  0 <= at <= line.size - 10 and time.parsed_date(line[at..at + 10]) == date
}
