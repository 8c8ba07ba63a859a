// Reads a CSV file a row at a time, as the invoices and the codes are read.

import csv
import unicode
import ./lines { is_odd_line_break, odd_line_break }
import ./mistakes { BadLine, Mistake }
import ./stray_quotes { check_quotes }

// Passes each row of a CSV file to `handle`: its index in `records(text)`, which only invariants
// need, its line, and its cells in the order of `columns`. The file may have other columns too.
pub fn each_row(text: Str, columns: [Str], handle: fn(Int, Int, [Str]) fails Mistake) {
  {
    var reader = csv.named_reader(text, ',')
    proof csv.table_splits_at_first_record(reader.names, csv.without_bom(text, true), ',')
    check_header(reader.names)
    positions = columns.map(
      column => reader.names.find_where(found => found == column)
        else fail BadLine { line: 1, message: "there's no column named {column}" }
    )

    spec all = records(text)
    var done = 0
    while reader.next() {
      invariant 0 <= done <= all.size and csv.table_of(reader.remaining(), ',') == all[done..]
      invariant reader.separator_byte() == ',' and not reader.is_exact()

      done += 1
      prove reader.row.size == all[done - 1].size
        and every at in 0..reader.row.size { reader.row[at] == all[done - 1][at] }

      // Spreadsheets leave such rows.
      if reader.row.all(written => written.is_blank()) { continue }
      check_quotes(reader.row, reader.line)
      cells = positions.map(at => unicode.trim(reader.row[at]))
      prove every at, column in columns { cells[at] == cell(text, all[done - 1], column) }
      handle(done - 1, reader.line, cells) catch mistake {
        fail BadLine { line: reader.line, message: mistake.message }
      }
    }
  } catch csv.ParseError(e) {
    fail BadLine { line: e.line, message: "{e.kind.message()}" }
  }
}

// A file whose lines all end in an odd line break would be read as one long header. A quoted
// heading may have CR LF in it.
fn check_header(names: [Text]) {
  if names.any(heading => heading.replace("\r\n", "\n").chars.any(is_odd_line_break)) {
    fail odd_line_break(1)
  }

  check_quotes(names, 1)
}

pub type Record = List<List<u8>>

// The records of a CSV file that follow its header, as the csv library defines them.
pub spec fn records(text: Str) -> [Record] {
  table = csv.table_of(csv.without_bom(text, true), ',')
  if table.size == 0 { [] } else { table[1..] }
}

pub spec fn is_blank(record: Record) -> Bool {
  every written in record {
    every char in utf8_chars(written) { is_blank_char(char) }
  }
}

// What a record of the file `text` has in the column of this name.
pub spec fn cell(text: Str, record: Record, column: Str) -> Str {
  claim result.size <= Size.max_items()

  header = csv.table_of(csv.without_bom(text, true), ',').first() else return ""
  at = header.find_where(found => found == column) else return ""
  written = record.get(at) else return ""
  if written.size > Size.max_items() { return "" }  // No real cell is that long.
  unicode.trim(written.utf8() else "")
}
