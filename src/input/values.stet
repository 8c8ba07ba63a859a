// Reads a date, a name or an amount, in any of the input files.

import time { Date }
import unicode
import ./mistakes { Mistake }

pub fn date(text: Str) -> Date {
  Date.parse(text) else fail Mistake { message: "\"{text}\" isn't a date like 2027-01-31" }
}

pub fn name(text: Str) -> Text {
  trimmed = unicode.trim(text)
  if trimmed.is_empty() { fail Mistake { message: "a name is missing" } }
  if trimmed.chars.any(char => char.is_unsafe_to_print()) {
    fail Mistake { message: "a name can't have a tab, a line break or another control character" }
  }

  trimmed
}

// Reads whole yen, such as -500 or 1,200,000. Commas have to be in the right places, since
// 1,20 is more likely a slip than 120.
pub fn yen(text: Str) -> Int {
  if text.replace(",", "").to_int() is some(amount)
      and (not text.has(',') or text == amount.with_commas()) {
    return amount
  }

  fail Mistake { message: "\"{text}\" isn't a whole number of yen" }
}
