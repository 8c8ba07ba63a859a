import ./helpers { problem_in }
import ./periods { Closings }

const sample = """
  terms Twice a month
    close on day 15, pay the same month at month end
    close at month end, pay 1 month later on day 15
    on a bank holiday, pay later
    above 1,000,000 yen, hold back 40% for 2 months
    old code 15030
    supplier Aoki Steel
    supplier 千葉製紙

  terms New
    close on day 20, pay 2 months later on day 10
    on a bank holiday, pay earlier

  """

test "a file prints as it was written" { expect print(parse(sample)) == sample }

test "terms read back as they're printed" (
  closings: Closings,
  shift: Shift,
  split: Split?,
  wait: Wait?,
  old_code: OldCode?,
) {
  terms = Terms { name: "any", suppliers: ["a", "b"], closings, shift, split, wait, old_code }
  expect parse(print([terms])) == [terms]
}

test "comments, line endings and the order of steps make no difference" {
  text = "\u{feff}# Ours\r\nterms a\r\non a bank holiday, pay later\r\n\r\n  # Two\r\n"
    + "close on day 20, pay 1 month later on day 1\r\nclose on day 5, pay 1 month later on day 2"
  expect parse(text)[0].closings.map(closing => (closing.day, closing.pay_day)) == [(5, 2), (20, 1)]
}

test "terms that are incomplete are refused" {
  expect problem_in("\nsupplier a", parse) == `2: expected "terms NAME" before any step`
  expect problem_in(sample + "terms a\non a bank holiday, pay later", parse)
    == "13: these terms never close"
  expect problem_in("terms a\nclose on day 1, pay 1 month later on day 1", parse)
    .starts_with("1: these terms need")
}

test "terms with no holiday step are offered each one that there is" {
  step = "{Step.on_holiday(each(Shift.all))}"
  choice = step.trim_prefix("on a bank holiday, pay ")
  message = problem_in("terms a\nclose on day 1, pay 1 month later on day 1", parse)
  expect message.contains("\"{step}\"") or message.contains("\"{choice}\"")
}

test "terms that could be read in two ways are refused" {
  expect problem_in(sample + "supplier AOKI STEEL", parse)
    == `13: "AOKI STEEL" is already on line 7`
  expect problem_in(sample + "terms New", parse) == `13: "New" is already on line 10`
  expect problem_in(sample + "close on day 20, pay 1 month later on day 1", parse)
    == "13: these terms already have a closing on that day"
  expect problem_in(sample + "on a bank holiday, pay later", parse)
    == "13: these terms already have a step for holidays"
  expect problem_in(sample + "old code 20210\n".repeat(2), parse)
    == "14: these terms already have an old code"
  expect problem_in(sample + "above 1 yen, hold back 1% for 1 month\n".repeat(2), parse)
    == "14: these terms already have a step for large totals"
  expect problem_in(sample + "under 5 yen, wait up to 1 closing\n".repeat(2), parse)
    == "14: these terms already have a step for small totals"
}

test "a supplier can't get a second account by being typed in another width" {
  expect problem_in(sample + "supplier ガス商事\nsupplier ｶﾞｽ商事", parse)
    == `14: "ｶﾞｽ商事" is already on line 13`
}

test "a step can't hide in a comment, behind a bare carriage return" {
  expect problem_in(sample + "# Large totals\rabove 1 yen, hold back 1% for 1 month", parse)
    == "13: a line has to end in LF or CR LF, and this has another line break in it"
}

test "a damaged file is read or refused, with no panic" (position: u16, replacement: Text) {
  var damaged = copy sample.bytes
  at = Int(position) % damaged.size
  _ = problem_in(concat([damaged[..at], replacement, damaged[at + 1..]]).utf8_lossy(), parse)
}
