// Refuses a name or an invoice number that a file has already given.

import unicode
import ./mistakes { Mistake }

// Notes the line that a name is on, and fails if an earlier line had it.
pub fn note_once(edit lines: Map<Text, Int>, given: Str, line: Int) {
  first = lines.get_or_insert(as_read(given), line)
  if first != line {
    fail Mistake { message: "\"{given}\" is already on line {first}" }
  }
}

// How a name reads, whatever its case, its width, its dashes and any invisible characters.
// It starts from the key that finds a supplier's account, so names that share that key are repeats.
fn as_read(given: Str) -> Text {
  key = unicode.name_key(given)
  if key.is_ascii() { return key }

  var visible = ""
  for char in key.chars {
    if not unicode.is_default_ignorable(char) { visible.push_char(char) }
  }

  // The dashes come after NFKC, which turns their other widths and forms into these.
  var plain = ""
  for char in unicode.nfkc(visible).chars {
    plain.push_char(if char is '\u{2010}'..='\u{2015}' | '\u{2212}' { '-' } else { char })
  }

  unicode.name_key(plain)
}
