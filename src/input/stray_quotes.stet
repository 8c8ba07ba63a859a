// Two stray quote marks in a CSV column, such as ditto marks, make one cell of all that's between
// them. Unlike a note of several lines, it starts with the rest of its row, and ends with the start
// of another.

import unicode
import ./lines { is_odd_line_break }
import ./mistakes { BadLine }

pub fn check_quotes(row: [Text], row_line: Int) {
  var line = row_line
  for at, written in row {
    if runs_into_row(written, at, row.size - 1 - at) {
      fail BadLine {
        line,
        message: "a quoted cell runs on into what looks like another row, which would be lost",
      }
    }

    line += written.count("\n")
  }
}

fn runs_into_row(written: Str, cells_before: Int, cells_after: Int) -> Bool {
  (first, last) =
    commas_at_ends(written, char => char == '\n' or is_odd_line_break(char)) else return false

  // A break other than CR or LF needs no quote marks, so it may also be inside one of those rows.
  first >= cells_after and last >= cells_before
    or commas_at_ends(written, char => char is '\r' | '\n') == (cells_after, cells_before)
}

// Counts the commas on a cell's first and last lines, or returns none if it has only one line.
fn commas_at_ends(written: Str, is_break: fn(Char) -> Bool) -> (Int, Int)? {
  (first_line, rest) = unicode.split_prefix_where(written, char => not is_break(char))
  if rest.is_empty() { return none }
  (_, last_line) = unicode.split_suffix_where(rest, char => not is_break(char))
  (first_line.count(","), last_line.count(","))
}
