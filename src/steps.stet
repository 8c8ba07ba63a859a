// The lines of a terms file, each of which declares one step.

import unicode
import ./bank { Shift }
import ./input/mistakes { Mistake }
import ./input/values
import ./old_routine { OldCode }
import ./periods { Closing, DayOfMonth, month_end }
import ./terms { ExtraMonths, Minimum, Percent, Split, Threshold, Wait, WaitLimit }

pub type Step =
  | begin(name: Text)
  | supplier(name: Text)
  | close(Closing)
  | on_holiday(Shift)
  | split(Split)
  | wait(Wait)
  | old_code(OldCode)

pub Step is Shown {
  fn text(self) -> Text {
    match self {
      :begin(name) => "terms {name}"
      :supplier(name) => "supplier {name}"
      :close(closing) => {
        month = if closing.months_later == 0 {
          "the same month"
        } else {
          "{months_text(closing.months_later)} later"
        }

        "close {day_text(closing.day)}, pay {month} {day_text(closing.pay_day)}"
      }
      :on_holiday(shift) => "on a bank holiday, pay {shift_text(shift)}"
      :split(split) => "above {split.above_yen.with_commas()} yen, hold back {split.percent}% for {months_text(split.extra_months)}"
      :wait(wait) =>
        "under {wait.under_yen.with_commas()} yen, wait up to {wait.closings.with_noun("closing")}"
      :old_code(code) => "old code {code}"
    }
  }
}

fn day_text(day: DayOfMonth) -> Text {
  if day == month_end { "at month end" } else { "on day {day}" }
}

fn months_text(months: Int) -> Text {
  if months == 1 { "1 month" } else { "{months} months" }
}

table shift_text(shift: Shift) -> Str {
  :earlier            => "earlier"
  :later              => "later"
  :later_within_month => "later within the month"
}

// The message for a line that begins like a step shows how the whole step is written.
table example(first_word: Str) -> Str? {
  "close" => "close on day 20, pay 1 month later at month end"
  "on"    => "on a bank holiday, pay earlier"
  "above" => "above 1,000,000 yen, hold back 40% for 2 months"
  "under" => "under 10,000 yen, wait up to 2 closings"
  "old"   => "old code 20130"
  else    => none
}

pub fn Step.parse(line: Str) -> Step {
  trimmed = unicode.trim(line)
  spaced = trimmed.replace("\t", " ").replace("\u{3000}", " ")  // U+3000 is the Japanese space.
  (keyword, _) = spaced.cut(' ')
  if keyword == "terms" { return :begin(values.name(trimmed.trim_prefix(keyword))) }
  if keyword == "supplier" { return :supplier(values.name(trimmed.trim_prefix(keyword))) }

  words = spaced.words().map(word => word.trim_suffix(","))
  match words {
    ["close", ..] => :close(parse_closing(words[1..]))
    ["on", "a", "bank", "holiday", "pay", "earlier"] => :on_holiday(:earlier)
    ["on", "a", "bank", "holiday", "pay", "later"] => :on_holiday(:later)
    ["on", "a", "bank", "holiday", "pay", "later", "within", "the", "month"] =>
      :on_holiday(:later_within_month)
    ["above", yen, "yen", "hold", "back", percent, "for", months, "month" | "months"] =>
      :split(parse_split(yen, percent, months))
    ["under", yen, "yen", "wait", "up", "to", count, "closing" | "closings"] =>
      :wait(parse_wait(yen, count))
    ["old", "code", digits] => :old_code(parse_old_code(digits))
    else => fail unreadable(words.first() else "")
  }
}

fn unreadable(first_word: Str) -> Mistake {
  step = example(first_word) else return Mistake {
    message: "a line begins with terms, supplier, close, on, above, under or old",
  }

  Mistake { message: "expected a step like \"{step}\"" }
}

fn parse_closing(words: [Str]) -> Closing {
  pay_at = words.find("pay") else fail unreadable("close")
  day = parse_day(words[..pay_at])
  payment = words[pay_at + 1..]
  months_later = match payment {
    ["the", "same", "month", ..] => 0
    [count, "month" | "months", "later", ..] => parse_months(count)
    else => fail unreadable("close")
  }

  pay_day = parse_day(payment[3..])
  if months_later == 0 and pay_day < day {
    fail Mistake { message: "this would pay before it closes" }
  }

  Closing { day, months_later, pay_day }
}

fn parse_day(words: [Str]) -> DayOfMonth {
  match words {
    ["at", "month", "end"] => month_end
    ["on", "day", digits] => {
      if digits.parse_digits(10) is some(number) and DayOfMonth.of(number) is some(day) {
        return day
      }

      fail Mistake { message: "a day is a number from 1 to 31" }
    }
    else => fail unreadable("close")
  }
}

fn parse_months(digits: Str) -> ExtraMonths {
  if digits.parse_digits(10) is some(number) and ExtraMonths.of(number) is some(months) {
    return months
  }

  fail Mistake { message: "\"{digits}\" isn't a number of months, from 1 up" }
}

fn parse_split(yen: Str, percent: Str, months: Str) -> Split {
  Split {
    above_yen: Threshold.of(values.yen(yen))
      else fail Mistake { message: "the amount can't be negative" },
    percent: parse_percent(percent) else fail Mistake { message: "hold back from 1% to 99%" },
    extra_months: parse_months(months),
  }
}

fn parse_percent(text: Str) -> Percent? {
  digits = try text.strip_suffix("%")
  Percent.of(try digits.parse_digits(10))
}

fn parse_wait(yen: Str, count: Str) -> Wait {
  Wait {
    under_yen: Minimum.of(values.yen(yen))
      else fail Mistake { message: "the amount has to be at least 1 yen" },
    closings: parse_wait_limit(count) else fail Mistake { message: "wait from 1 to 12 closings" },
  }
}

fn parse_wait_limit(digits: Str) -> WaitLimit? { WaitLimit.of(try digits.parse_digits(10)) }

pub fn parse_old_code(digits: Str) -> OldCode {
  OldCode.parse(digits) else fail Mistake {
    message: "\"{digits}\" isn't an old code: five digits such as 20130, with days from 01 to 30",
  }
}
