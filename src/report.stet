// What a command prints.

import csv
import ./terms { PayDay }

pub data Report {
  text: Text = "",
  pay_years: Set<Int> = Set(),  // The report is only right if these years' holidays are listed.
}

pub fn Report.rely_on(edit self, day: PayDay) {
  @pay_years.add(day.agreed.year)
  @pay_years.add(day.date.year)
}

pub fn Report.add_csv(edit self, header: [Text], rows: [List<Text>]) {
  var writer = csv.Writer.for_people(',', line_ending: :lf)
  writer.write_row(header)
  for cells in rows { writer.write_row(cells) }

  // Without the byte-order mark, Excel garbles Japanese names.
  @text.add("\u{feff}{writer.take_text()}")
}

// Why a command gives no report.
pub data Refusal { message: Text }

pub fn out_of_calendar(whose: Str) -> Refusal {
  Refusal { message: "{whose}: a payment would fall after the year 9999" }
}
