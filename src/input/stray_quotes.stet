// Two stray quote marks in a CSV column, such as ditto marks, make one cell of all that's between
// them. Unlike a note of several lines, it starts with the rest of its row, and ends with the start
// of another.

import unicode
import ./lines { is_odd_line_break }
import ./mistakes { BadLine }

pub fn check_quotes(row: [Text], row_line: Int) {
  var line = row_line
  for at, written in row {
    if runs_into_row(written, at, row.size - 1 - at) {
      fail BadLine {
        line,
        message: "a quoted cell runs on into what looks like another row, which would be lost",
      }
    }

    line += written.count("\n")
  }
}

// A vertical tab or the like needs no quote marks, so it may end a row or be inside one. The cell
// is read in both ways.
fn runs_into_row(written: Str, cells_before: Int, cells_after: Int) -> Bool {
  written.chars.any(is_line_break)
    and (has_rows_at_any_break(written, cells_before, cells_after)
      or has_rows_at_cr_or_lf(written, cells_before, cells_after))
}

// More commas than the rows need still count, since a stray-quoted note may have some of its own.
fn has_rows_at_any_break(written: Str, cells_before: Int, cells_after: Int) -> Bool {
  commas_at_ends(written, is_line_break) is some((first, last))
    and first >= cells_after
    and last >= cells_before
}

// Here the commas have to be exact. These lines run on through the other breaks, so they gather the
// commas of a real note's middle lines, and "at least" would refuse such notes.
fn has_rows_at_cr_or_lf(written: Str, cells_before: Int, cells_after: Int) -> Bool {
  commas_at_ends(written, char => char is '\r' | '\n') == (cells_after, cells_before)
}

fn is_line_break(char: Char) -> Bool { char == '\n' or is_odd_line_break(char) }

// Counts the commas on a cell's first and last lines, or returns none if it has only one line.
fn commas_at_ends(written: Str, is_break: fn(Char) -> Bool) -> (Int, Int)? {
  (first_line, rest) = unicode.split_prefix_where(written, char => not is_break(char))
  if rest.is_empty() { return none }
  (_, last_line) = unicode.split_suffix_where(rest, char => not is_break(char))
  (first_line.count(","), last_line.count(","))
}
