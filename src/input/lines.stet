// Reads a file a line at a time, as the terms and the holidays are read.

import unicode
import ./mistakes { BadLine, Mistake }

// Passes each line to `handle`, with its number, unless it's blank or a comment.
pub fn each_line(text: Str, handle: fn(Int, Str) fails Mistake) {
  for index, line in text.lines() {
    trimmed = unicode.trim(line)

    // An editor may show this as several lines, and all but the first would be lost in a comment
    // or a name.
    if trimmed.chars.any(is_odd_line_break) { fail odd_line_break(index + 1) }

    if trimmed.is_empty() or trimmed.starts_with("#") { continue }
    handle(index + 1, trimmed) catch mistake {
      fail BadLine { line: index + 1, message: mistake.message }
    }
  }
}

pub fn is_odd_line_break(char: Char) -> Bool {
  char is '\r' | '\u{b}' | '\u{c}' | '\u{85}' | '\u{2028}' | '\u{2029}'
}

pub fn odd_line_break(line: Int) -> BadLine {
  BadLine {
    line,
    message: "a line has to end in LF or CR LF, and this has another line break in it",
  }
}
