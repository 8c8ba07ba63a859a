// Rewrites the old routine's digits as declared terms.

import ./bank { Shift }
import ./input/csv_rows { each_row }
import ./input/mistakes { Mistake }
import ./input/repeats { note_once }
import ./input/values
import ./old_routine { OldCode, OldDay }
import ./periods { Closing, DayOfMonth }
import ./steps
import ./terms { Terms }

// Reads a CSV file of suppliers and their codes. Suppliers with the same code share their terms.
pub fn rewrite(text: Str, shift: Shift) -> List<Terms> {
  var by_code = Map<OldCode, Terms>(), supplier_lines = Map<Text, Int>()
  each_row(text, ["supplier", "code"], (_, line, cells) => {
    supplier = values.name(cells[0])
    note_once(edit supplier_lines, supplier, line)
    code = steps.parse_old_code(cells[1])
    terms = terms_of(code, shift) else fail Mistake { message: "{code} would pay before it closes" }
    by_code.get_or_insert(code, terms).suppliers.push(supplier)
  })

  by_code.values()
}

// Returns none if the code pays before it closes.
pub fn terms_of(code: OldCode, shift: Shift) -> Terms? {
  if code.months_later == 0 and code.pay_day < code.closing_day { return none }
  closing = Closing {
    day: meaning(code.closing_day),
    months_later: code.months_later,
    pay_day: meaning(code.pay_day),
  }

  Terms { name: "Code {code}", closings: [closing], shift, old_code: code }
}

fn meaning(day: OldDay) -> DayOfMonth {
  if day == old_routine.last_old_day { periods.month_end } else { day }
}
