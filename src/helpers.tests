// Helpers that several modules' tests share.

import csv
import time { Date }
import ./input/mistakes { BadLine }

pub fn day(text: Str) -> Date { Date.parse(text) else panic("a test has a wrong date") }

pub fn days_after(date: Date, days: Int) -> Date {
  date.plus_days(days) else panic("a test has left the calendar")
}

// Reads a CSV report back. Each row has its cells by the names of their columns.
pub fn rows_in(report: Str) -> List<Map<Text, Text>> {
  table = csv.rows(report.trim_prefix("\u{feff}"), ',')
  header = table[0]
  table[1..].map(cells => Map.of_pairs(List.filled_by(cells.size, at => (header[at], cells[at]))))
}

// Returns the line and the message with which `parse` refuses a file, or "none" if it doesn't.
pub fn problem_in<T: Owned>(text: Str, parse: fn(Str) -> T fails BadLine) -> Text {
  _ = parse(text) catch bad { return "{bad.line}: {bad.message}" }
  "none"
}
