// The reports and their warnings, for generated terms, invoices and lists of holidays.

import time { Date }
import server/scenarios { run_command, write_file }
import ../bank { Shift }
import ../helpers { day, days_after, rows_in }
import ../main { audit_command, compare_command, ledger_command, schedule_command, with_samples }
import ../steps { Step }
import ./files { write_invoices }
import ./outputs { end_warning, start_warning, unlisted_years_warning }

// Drawn pay days and holidays are all near the turn of a month, so that they often meet.
type Month = Int where 0 <= it <= 25
type InvoiceMonth = Int where 0 <= it <= 11
type Nearby = Int where -2 <= it <= 2
type DrawnPayDay = first | second | last

data Holiday { month: Month, nearby: Nearby }
data Trade { pay_day: DrawnPayDay, shift: Shift, bills: List<(InvoiceMonth, Bool)> }

fn month_start(month: Int) -> Date {
  day("2027-01-01").plus_months(month) else panic("it's in the calendar")
}

fn Holiday.date(self) -> Date { days_after(month_start(@month), @nearby) }

fn turns_of_months() -> List<Date> {
  day("2026-12-01").through(day("2029-02-28")).filter(date => date.day is not 3..=27)
}

fn write_holidays(dates: [Date]) {
  write_file("holidays", dates.map(date => "{date}\n").join(""))
}

// The old code has these terms right, so audit leaves many invoices out. The large ones are split.
fn Trade.write(self) {
  (words, digits) = match @pay_day {
    :first => ("on day 1", "01")
    :second => ("on day 2", "02")
    :last => ("at month end", "30")
  }

  write_file(
    "terms",
    """
      terms Drawn
        close on day 20, pay 1 month later {words}
        {Step.on_holiday(@shift)}
        above 1,000 yen, hold back 40% for 2 months
        old code 201{digits}
        supplier Aoki
      """,
  )

  var rows = List<Text>()
  for number, (month, is_large) in @bills {
    rows.push("Aoki,{number},{month_start(month)},{if is_large { 2000 } else { 1 }}")
  }

  write_invoices(rows.join("\n"))
}

// Returns the dates in a CSV report's column, leaving out its empty cells.
fn dates_under(column: Str, report: Str) -> List<Date> {
  rows_in(report).filter(row => row[column] != "").map(row => day(row[column]))
}

// Takes the days that payments are due on and moved to from a schedule.
fn model_warnings(holidays: [Date], scheduled: Str) -> Text {
  var years = List<Int>(), start = "", end = ""
  in_order = holidays.sorted()
  for date in dates_under("agreed_day", scheduled) + dates_under("pay_on", scheduled) {
    if not holidays.any(holiday => holiday.year == date.year) {
      years.push_unique(date.year)
    } else if date < in_order[0] {
      start = start_warning("{in_order[0]}")
    } else if date > in_order[in_order.size - 1] {
      end = end_warning("{in_order[in_order.size - 1]}")
    }
  }

  listed = years.sorted().map(year => "{year}").join(", ")
  "{if years.is_empty() { "" } else { unlisted_years_warning(listed) }}{start}{end}"
}

test "no report shows a payment on a listed holiday" (trade: Trade, open: List<Holiday>)
    with scenarios {
  with_samples(() => {
    open_days = open.map(holiday => holiday.date())
    holidays = turns_of_months().filter(date => not open_days.has(date))
    write_holidays(holidays)
    trade.write()

    scheduled = dates_under("pay_on", run_command(schedule_command).stdout)
    expect scheduled.is_empty() == trade.bills.is_empty()

    runs = run_command("{compare_command} --all").stdout.split_text("  new ").list()
    compared = runs[1..].map(rest => day(rest[..10]))
    expect not compared.is_empty()

    report = run_command(audit_command).stdout
    audited = dates_under("new_day", report) + dates_under("second_part", report)

    shown = run_command(ledger_command).stdout
    in_ledger = dates_under("pay_on", shown) + dates_under("second_part", shown)
    for date in scheduled + compared + audited + in_ledger { expect not holidays.has(date) }
  })
}

test "schedule, ledger and audit warn of just the days that the holidays don't cover" (
  trade: Trade,
  listed: List<Holiday>,
) with scenarios {
  with_samples(() => {
    holidays = listed.map(holiday => holiday.date())
    write_holidays(holidays)
    trade.write()

    scheduled = run_command(schedule_command)
    expect scheduled.exit_code == 0
    expect scheduled.stderr == model_warnings(holidays, scheduled.stdout)
    expect run_command(ledger_command).stderr == scheduled.stderr
    expect run_command(audit_command).stderr == scheduled.stderr
  })
}

test "compare warns as it would of a small invoice on every date" (
  trade: Trade,
  listed: List<Holiday>,
) with scenarios {
  with_samples(() => {
    holidays = listed.map(holiday => holiday.date())
    write_holidays(holidays)
    trade.write()
    dates = day("2027-01-01").through(day("2027-12-31"))
    write_invoices(dates.map(date => "Aoki,{date},{date},1").join("\n"))

    expect run_command(compare_command).stderr
      == model_warnings(holidays, run_command(schedule_command).stdout)
  })
}

test "wherever a list of holidays is cut, a report is as it was or comes with a warning" (
  trade: Trade,
  from: Holiday,
  to: Holiday,
) with scenarios {
  with_samples(() => {
    whole = turns_of_months()
    trade.write()
    for command in [schedule_command, audit_command, compare_command] {
      write_holidays(whole)
      right = run_command(command)
      expect right.exit_code == 0 and right.stderr == ""

      write_holidays(whole.filter(date => from.date() <= date <= to.date()))
      cut = run_command(command)
      expect cut.stdout == right.stdout or cut.stderr.starts_with("duedates: warning: ")
    }
  })
}
