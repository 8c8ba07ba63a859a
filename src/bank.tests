import ./helpers { day }
import ./input/mistakes { BadLine }

// The bank is closed from Thursday, December 31 to Sunday, January 3.
fn new_year() -> Calendar {
  Calendar { holidays: Set.of([day("2026-12-31"), day("2027-01-01")]) }
}

fn paid_on(agreed: Str, shift: Shift, closes: Str = "2026-11-30") -> Text {
  "{new_year().pay_day(day(agreed), shift, day(closes))}"
}

test "a payment on a bank day stays there" {
  expect paid_on("2026-12-30", each(Shift.all)) == "2026-12-30"
}

test "a payment moves over a whole run of holidays and weekend days" {
  agreed = each("2026-12-31", "2027-01-01", "2027-01-02", "2027-01-03")
  expect paid_on(agreed, :earlier) == "2026-12-30"
  expect paid_on(agreed, :later) == "2027-01-04"
}

test "a payment may move back to its closing day, but no further" {
  expect paid_on("2027-01-01", :earlier, closes: "2026-12-30") == "2026-12-30"
  expect paid_on("2027-01-01", :earlier, closes: "2026-12-31") == "2027-01-04"
}

test "a payment can't move out of the calendar" {
  last = day("9999-12-31")
  expect Calendar { holidays: Set.of([last]) }.pay_day(last, :later, last) fails OutOfCalendar {}
  expect paid_on("0000-01-01", :earlier, closes: "0000-01-01") == "0000-01-03"
}

test "within the month, a payment moves later if its month has a bank day left, or else earlier" {
  expect paid_on("2027-05-29", :later_within_month) == "2027-05-31"
  expect paid_on("2027-07-31", :later_within_month) == "2027-07-30"
  expect paid_on("2026-12-31", :later_within_month) == "2026-12-30"
  expect paid_on("2027-01-01", :later_within_month) == "2027-01-04"
}

test "a payment leaves its month rather than be made before its closing" {
  expect paid_on("2027-07-31", :later_within_month, closes: "2027-07-30") == "2027-07-30"
  expect paid_on("2027-07-31", :later_within_month, closes: "2027-07-31") == "2027-08-02"
  expect paid_on("2027-10-31", :later_within_month, closes: "2027-10-30") == "2027-11-01"
}

// The bank is closed from `from` through `through`.
fn paid_within_month(agreed: Str, from: Str, through: Str) -> Text {
  calendar = Calendar { holidays: Set.of(day(from).through(day(through))) }
  "{calendar.pay_day(day(agreed), :later_within_month, day("2027-01-20"))}"
}

test "the same month of the next year isn't within the month" {
  expect paid_within_month("2027-05-29", "2027-05-29", "2028-05-09") == "2027-05-28"
}

test "a payment moves back out of a month that has no bank day" {
  expect paid_within_month("2027-05-10", "2027-05-01", "2027-05-31") == "2027-04-30"
}

test "a payment that stays within its month needs no day after the year 9999" {
  expect paid_within_month("9999-12-31", "9999-12-31", "9999-12-31") == "9999-12-30"
}

test "a list of holidays may have names, comments and repeats, in any order" {
  text = "# Ours\n2027-01-01 New Year's Day\r\n\n2026-12-31\n2027-01-01,元日"
  expect Calendar.parse(text) == new_year()
}

test "any space may come between a holiday and its name" {
  expect Calendar.parse("2026-12-31\n2027-01-01{each(" ", "\t", "\u{3000}", "\u{a0}")}元日")
    == new_year()
}

test "a holiday that isn't a date is refused" {
  expect Calendar.parse(
    "2027-01-01\n{each("2027-02-30", "2027/1/1", "2027-01-011")}"
  ) fails BadLine { line: 2, .. }
}

test "a line that may mean several holidays is refused, so that none is lost" {
  line = each(
    "2027-02-24 to 2027-02-26 closed",
    "2027-02-24,2027-02-25",
    "2027-02-24 closed until the 26th",
    "2027-02-24 ～２６日 休業",
    "2027-02-24, 3 days",
    "2027-02-25 ～二十六日",
    "2029-01-01 正月三が日",
    "2027-02-24 ～金曜",
  )
  expect Calendar.parse("2027-01-01\n{line}") fails BadLine { line: 2, .. }
}

type LastDay = Int where 2 <= it <= 31
type Writing = ascii | full_width | kanji | kanji_digits | circled

fn written(number: LastDay, writing: Writing) -> Text {
  kanji = "〇一二三四五六七八九".char_list()
  match writing {
    :ascii => "{number}"
    :full_width => in_digits(number, "０１２３４５６７８９".char_list())
    :kanji_digits => in_digits(number, kanji)
    :kanji => {
      tens = if number >= 20 { "{kanji[number / 10]}十" } else if number >= 10 { "十" } else { "" }
      if number % 10 == 0 { tens } else { "{tens}{kanji[number % 10]}" }
    }
    :circled => "{"①②③④⑤⑥⑦⑧⑨⑩⑪⑫⑬⑭⑮⑯⑰⑱⑲⑳㉑㉒㉓㉔㉕㉖㉗㉘㉙㉚㉛".char_list()[number - 1]}"
  }
}

fn in_digits(number: LastDay, digits: [Char]) -> Text {
  if number < 10 { "{digits[number]}" } else { "{digits[number / 10]}{digits[number % 10]}" }
}

test "a line that gives a last day is refused, however its number is written" (
  last: LastDay,
  writing: Writing,
) {
  expect Calendar.parse("2027-01-01 {written(last, writing)}日まで") fails BadLine { .. }
}

test "a line with the sign for a range is refused" {
  expect Calendar.parse("2027-02-24 {each("~", "～", "〜")} Friday") fails BadLine { .. }
}

test "the name of every Japanese bank holiday is accepted" {
  names = """
    元日 成人の日 建国記念の日 天皇誕生日 春分の日 昭和の日 憲法記念日 みどりの日 こどもの日
    海の日 山の日 敬老の日 秋分の日 スポーツの日 文化の日 勤労感謝の日 振替休日 国民の休日
    大晦日 年末年始 銀行休業日
    """
  for name in names.words() {
    expect Calendar.parse("2027-01-01 {name}").holidays.keys() == [day("2027-01-01")]
  }
}

test "a holiday can't hide behind a line ending that isn't read as one" {
  first = each("2027-02-24 Closed", "2027-02-24", "# Ours")
  ending = each("\r", "\u{b}", "\u{c}", "\u{85}", "\u{2028}", "\u{2029}")
  expect Calendar.parse("{first}{ending}2027-02-26 Closed") fails BadLine { line: 1, .. }
}

test "a comment may have numbers, and a line may end in any whitespace" {
  text = "# 2026-12-31 to 2027-01-01\r\r\n2026-12-31 大晦日\r\r\n\u{c}\n2027-01-01 元日\r"
  expect Calendar.parse(text) == new_year()
}
