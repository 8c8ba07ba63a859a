// What the readers of the input files have in common.

import csv
import unicode

pub data BadLine { line: Int, message: Text }

// What's wrong with a line, before the reader has added its number.
pub data Mistake { message: Text }

// Passes each line to `handle`, with its number, unless it's blank or a comment.
pub fn each_line(text: Str, handle: fn(Int, Str) fails Mistake) {
  for index, line in text.lines() {
    trimmed = unicode.trim(line)

    // An editor may show this as several lines, and all but the first would be lost in a comment
    // or a name.
    if trimmed.chars.any(is_odd_line_break) { fail odd_line_break(index + 1) }

    if trimmed.is_empty() or trimmed.starts_with("#") { continue }
    handle(index + 1, trimmed) catch mistake {
      fail BadLine { line: index + 1, message: mistake.message }
    }
  }
}

fn is_odd_line_break(char: Char) -> Bool {
  char is '\r' | '\u{b}' | '\u{c}' | '\u{85}' | '\u{2028}' | '\u{2029}'
}

fn odd_line_break(line: Int) -> BadLine {
  BadLine {
    line,
    message: "a line has to end in LF or CR LF, and this has another line break in it",
  }
}

// Passes each row of a CSV file to `handle`: its index in `records(text)`, which only invariants
// need, its line, and its cells in the order of `columns`. The file may have other columns too.
pub fn each_row(text: Str, columns: [Str], handle: fn(Int, Int, [Str]) fails Mistake) {
  {
    var reader = csv.named_reader(text, ',')
    proof csv.table_splits_at_first_record(reader.names, csv.without_bom(text, true), ',')
    check_header(reader.names)
    positions = columns.map(
      column => reader.names.find_where(found => found == column)
        else fail BadLine { line: 1, message: "there's no column named {column}" }
    )

    spec all = records(text)
    var done = 0
    while reader.next() {
      invariant 0 <= done <= all.size and csv.table_of(reader.remaining(), ',') == all[done..]
      invariant reader.separator_byte() == ',' and not reader.is_exact()

      done += 1
      prove reader.row.size == all[done - 1].size
        and every at in 0..reader.row.size { reader.row[at] == all[done - 1][at] }

      // Spreadsheets leave such rows.
      if reader.row.all(written => written.is_blank()) { continue }
      check_quotes(reader.row, reader.line)
      cells = positions.map(at => unicode.trim(reader.row[at]))
      prove every at, column in columns { cells[at] == cell(text, all[done - 1], column) }
      handle(done - 1, reader.line, cells) catch mistake {
        fail BadLine { line: reader.line, message: mistake.message }
      }
    }
  } catch csv.ParseError(e) {
    fail BadLine { line: e.line, message: "{e.kind.message()}" }
  }
}

// A file whose lines all end in an odd line break would be read as one long header. A quoted
// heading may have CR LF in it.
fn check_header(names: [Text]) {
  if names.any(heading => heading.replace("\r\n", "\n").chars.any(is_odd_line_break)) {
    fail odd_line_break(1)
  }

  check_quotes(names, 1)
}

// Two stray quote marks in a column, such as ditto marks, make one cell of all that's between them.
// Unlike a note of several lines, it starts with the rest of its row, and ends with the start of
// another.
fn check_quotes(row: [Text], row_line: Int) {
  var line = row_line
  for at, written in row {
    if runs_into_row(written, at, row.size - 1 - at) {
      fail BadLine {
        line,
        message: "a quoted cell runs on into what looks like another row, which would be lost",
      }
    }

    line += written.count("\n")
  }
}

fn runs_into_row(written: Str, cells_before: Int, cells_after: Int) -> Bool {
  (first, last) =
    commas_at_ends(written, char => char == '\n' or is_odd_line_break(char)) else return false

  // A break other than CR or LF needs no quote marks, so it may also be inside one of those rows.
  first >= cells_after and last >= cells_before
    or commas_at_ends(written, char => char is '\r' | '\n') == (cells_after, cells_before)
}

// Counts the commas on a cell's first and last lines, or returns none if it has only one line.
fn commas_at_ends(written: Str, is_break: fn(Char) -> Bool) -> (Int, Int)? {
  (first_line, rest) = unicode.split_prefix_where(written, char => not is_break(char))
  if rest.is_empty() { return none }
  (_, last_line) = unicode.split_suffix_where(rest, char => not is_break(char))
  (first_line.count(","), last_line.count(","))
}

pub type Record = List<List<u8>>

// The records of a CSV file that follow its header, as the csv library defines them.
pub spec fn records(text: Str) -> [Record] {
  table = csv.table_of(csv.without_bom(text, true), ',')
  if table.size == 0 { [] } else { table[1..] }
}

pub spec fn is_blank(record: Record) -> Bool {
  every written in record {
    every char in utf8_chars(written) { is_blank_char(char) }
  }
}

// What a record of the file `text` has in the column of this name.
pub spec fn cell(text: Str, record: Record, column: Str) -> Str {
  claim result.size <= Size.max_items()

  header = csv.table_of(csv.without_bom(text, true), ',').first() else return ""
  at = header.find_where(found => found == column) else return ""
  written = record.get(at) else return ""
  if written.size > Size.max_items() { return "" }  // No real cell is that long.
  unicode.trim(written.utf8() else "")
}
