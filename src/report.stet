// What a command prints.

import csv
import time { Date }
import ./bank { Calendar, covers, shows_bank_day }
import ./terms { PayDay }

pub data Report {
  text: Text = "",
  pay_days: Set<Date> = Set(),  // The report is only right if the holidays cover these days.
  other_warnings: List<Text> = [],
}

pub fn Report.rely_on(edit self, day: PayDay) {
  claim every date: Date {
    @pay_days.has(date) == ((old @pay_days).has(date) or date == day.agreed or date == day.date)
  }

  @pay_days.add(day.agreed)
  if day.date != day.agreed { @pay_days.add(day.date) }
}

pub fn Report.warnings(self, calendar: Calendar) -> List<Text> {
  // There's one about the holidays exactly when the report rests on a day that they don't cover.
  claim (result == @other_warnings) == every day in @pay_days { covers(calendar, day) }

  // The others come last.
  claim result.last_items(@other_warnings.size) == @other_warnings

  var warnings = List<Text>()
  years = calendar.unlisted_years(@pay_days)
  if not years.is_empty() {
    listed = years.map(year => "{year}").join(", ")
    warnings.push("no holidays are listed in {listed}, so only weekends count there")
  }

  if calendar.late_start(@pay_days) is some(first) {
    warnings.push("the listed holidays start on {first}, so only weekends count before that")
  }

  if calendar.early_end(@pay_days) is some(last) {
    warnings.push("the listed holidays end on {last}, so only weekends count after that")
  }

  warnings + @other_warnings
}

// `name_columns` are those that a spreadsheet mustn't take for numbers or dates, as it would 00123.
pub fn Report.add_csv(edit self, header: [Text], name_columns: [Str], rows: [List<Text>]) {
  require header.size > 0, every cells in rows { cells.size > 0 }
  claim if old @text == "" { is_csv_of(@text, header, rows) }

  formats: List<csv.ColumnFormat> =
    header.map(column => if name_columns.has(column) { :words } else { :general })
  var writer = csv.Writer.for_people(',', formats, line_ending: :lf)
  writer.write_row(header)
  spec table = [header] + rows
  proof csv.written_table_grows(writer.pending_text(), "", table, 0, writer)
  for at, cells in rows {
    // The text so far reads back as the header and the rows so far.
    invariant csv.is_written_table(writer.pending_text(), table[..at + 1], ',', true)

    spec before = writer.pending_text()
    writer.write_row(cells)
    proof csv.written_table_grows(writer.pending_text(), before, table, at + 1, writer)
  }

  // Without the byte-order mark, Excel garbles Japanese names.
  @text.add("\u{feff}{writer.take_text()}")
}

// The cell is empty if there's no such payment.
pub fn day_cell(day: PayDay?) -> Text {
  claim shows_day(result, day)

  day.map(known => "{known.date}") else ""
}

// Why a command gives no report.
pub data Refusal { message: Text }

pub fn out_of_calendar(whose: Str) -> Refusal {
  Refusal { message: "{whose}: a payment would fall after the year 9999" }
}

// Whether `text` reads back as this header and these rows, and nothing else.
pub spec fn is_csv_of(text: [u8], header: [Text], rows: [List<Text>]) -> Bool {
  text.starts_with("\u{feff}") and csv.is_written_table(text[3..], [header] + rows, ',', true)
}

pub spec fn shows_day(cell: [u8], day: PayDay?) -> Bool {
  if day is some(known) { cell == time.date_text(known.date) } else { cell == "" }
}

// Whether a row has a bank day, or nothing, in each of the columns that are named.
pub spec fn shows_bank_days(
  calendar: Calendar,
  header: [Text],
  columns: [Text],
  cells: [Text],
) -> Bool {
  cells.size == header.size and every column in columns {
    header.find(column) is some(at) and (cells[at] == "" or shows_bank_day(calendar, cells[at]))
  }
}

// Whether the report would get a warning if the holidays didn't cover this day.
pub spec fn relies_on(report: Report, day: PayDay) -> Bool {
  report.pay_days.has(day.agreed) and report.pay_days.has(day.date)
}
