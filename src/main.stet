// duedates COMMAND
//
// Reads the files that a command names, and prints its report. The other modules use no files.
import cli
import io
import system
import time { Year }
import ./accounts
import ./audit { audit }
import ./bank { Calendar, Shift }
import ./compare { compare, every_date }
import ./input/mistakes { BadLine }
import ./ledger { ledger }
import ./report { Refusal, Report }
import ./rewrite { rewrite }
import ./schedule { schedule }
import ./terms_file

// Works out when suppliers are paid, and where the clerks' old routine got that wrong.
type Command =
  | rewrite(Codes)       // print the old digits as declared terms
  | schedule(Books)      // list the payments for a file of invoices
  | ledger(Books)        // show what each closing is billed, pays and carries forward
  | compare(Comparison)  // compare the old routine with the terms on every date of some years
  | audit(Books)         // list the invoices that the old routine pays wrongly

data Codes {
  codes: cli.File,               // CSV with the columns supplier and code
  on_holiday: Shift = :earlier,  // which way a payment moves off a bank holiday
}

data Books {
  terms: cli.File,     // the declared terms
  invoices: cli.File,  // CSV with the columns supplier, invoice, date and yen
  holidays: cli.File,  // the bank holidays, one date on each line
}

data Comparison {
  terms: cli.File,     // the declared terms
  holidays: cli.File,  // the bank holidays, one date on each line
  from: Year,          // the first year of invoice dates
  to: Year,            // the last year
  all: Bool,           // list every run of dates, and not just the first few for each cause
} where from <= to, "--from is after --to"

Command is cli.Cli

Codes is cli.Cli { codes as "CODES", on_holiday as "--on-holiday" }

Books is cli.Cli {
  terms as "TERMS", invoices as "INVOICES", holidays as "--holidays FILE"
}

Comparison is cli.Cli {
  terms as "TERMS", holidays as "--holidays FILE", from as "--from YEAR", to as "--to YEAR"
}

fn read(file: cli.File) -> Text {
  io.read_text(file.path()) catch e { fail Refusal { message: "{e.unquoted()}" } }
}

fn refusal(file: cli.File, bad: BadLine) -> Refusal {
  Refusal { message: "{file.text()}:{bad.line}: {bad.message}" }
}

fn load<T: Owned>(file: cli.File, parse: fn(Str) -> T fails BadLine) -> T {
  text = read(file)
  parse(text) catch bad { fail refusal(file, bad) }
}

// Makes a report from the holidays, and warns if it needed days that they don't cover.
fn with_holidays(file: cli.File, make: fn(Calendar) -> Report fails Refusal) -> Text {
  // No warning is kept back.
  claim if succeeds {
    last Report.warnings(made, _) returned warnings
      and result == made.text
      and io.print_error.calls.size == warnings.size
  }

  calendar = load(file, Calendar.parse)
  report = make(calendar)
  for warning in report.warnings(calendar) { io.print_error("duedates: warning: {warning}") }
  report.text
}

fn run_on_books(
  books: Books,
  make: fn([accounts.Account], Calendar) -> Report fails Refusal,
) -> Text {
  all_terms = load(books.terms, terms_file.parse)
  invoices = read(books.invoices)
  all_accounts = accounts.parse(invoices, all_terms) catch bad { fail refusal(books.invoices, bad) }
  with_holidays(books.holidays, calendar => make(all_accounts, calendar))
}

fn run_comparison(options: Comparison) -> Text {
  all_terms = load(options.terms, terms_file.parse)
  dates = every_date(options.from, options.to)
  with_holidays(options.holidays, calendar => compare(all_terms, calendar, dates, options.all))
}

fn run(command: Command) -> Text {
  match command {
    :rewrite(options) =>
      terms_file.print(load(options.codes, text => rewrite(text, options.on_holiday)))
    :schedule(books) => run_on_books(books, schedule)
    :ledger(books) => run_on_books(books, ledger)
    :compare(options) => run_comparison(options)
    :audit(books) => run_on_books(books, audit)
  }
}

fn main() -> u8 {
  // Otherwise an option's last value would win, and an earlier list of holidays would be ignored.
  command = cli.read<Command>("duedates", reject_repeats: true) catch e { return cli.report(e) }
  output = run(command) catch refused {
    return io.report(1, "duedates: {system.unquoted_line(refused.message)}")
  }

  io.with_stdout(print => print(output)) catch e {
    return io.report(1, "duedates: the output is incomplete: {e}")
  }

  0
}
