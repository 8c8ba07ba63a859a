// What the scenes expect a command to print.

import server/scenarios { CommandResult }

pub fn printed(lines: Str) -> CommandResult { CommandResult { stdout: "{lines}\n" } }

pub fn refused(message: Str) -> CommandResult {
  CommandResult { exit_code: 1, stderr: "duedates: {message}\n" }
}

pub const schedule_header =
  "\u{feff}pay_on,supplier,yen,part,agreed_day,closes,period_total,invoices"

pub const audit_header = "\u{feff}terms,cause,supplier,invoice,date,yen,old_day,new_day,second_part"

pub const ledger_header =
  "\u{feff}supplier,closes,brought_forward,billed,paid,carried_forward,pay_on,second_part,invoices"

pub fn unlisted_years_warning(years: Str) -> Text {
  "duedates: warning: no holidays are listed in {years}, so only weekends count there\n"
}

pub fn start_warning(first: Str) -> Text {
  "duedates: warning: the listed holidays start on {first}, so only weekends count before that\n"
}

pub fn end_warning(last: Str) -> Text {
  "duedates: warning: the listed holidays end on {last}, so only weekends count after that\n"
}

pub fn credit_warning(yen: Str, supplier: Str) -> Text {
  "duedates: warning: a credit of {yen} yen with {supplier} is still unused\n"
}

pub fn uncoded_warning(terms: Str) -> Text {
  "duedates: warning: {terms} has no old code, so its invoices aren't audited\n"
}
