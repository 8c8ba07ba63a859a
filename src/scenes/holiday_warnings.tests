// The warnings about days that the list of holidays doesn't cover.

import server/scenarios { CommandResult, run_command, write_file }
import ../main { audit_command, compare_command, ledger_command, schedule_command, with_samples }
import ./files {
  holidays_of_2027, pay_within_month, small_terms, twentieth_terms, write_invoices,
  write_split_invoice, year_end_terms,
}
import ./outputs {
  audit_header, end_warning, schedule_header, start_warning, unlisted_years_warning,
}

test "a payment beyond the list of holidays gets a warning" with scenarios {
  with_samples(() => {
    write_invoices("Aoki Steel,1,2030-10-01,2000000")  // Only the second part is in 2031.
    result = run_command(schedule_command)
    expect result.exit_code == 0 and result.stdout.lines().size == 3
    expect result.stderr == unlisted_years_warning("2031")

    audited = run_command(audit_command)
    expect audited.exit_code == 0 and audited.stderr == unlisted_years_warning("2031")
  })
}

test "the year that a payment is moved into gets a warning" with scenarios {
  with_samples(() => {
    write_file("terms", year_end_terms())
    write_invoices("Aoki,1,2027-12-01,5")
    command = each(schedule_command, audit_command, compare_command)

    write_file("holidays", "2027-01-01")
    expect run_command(command).stderr == end_warning("2027-01-01")

    write_file("holidays", "2027-01-01\n2027-12-31")
    expect run_command(command).stderr == unlisted_years_warning("2028")
  })
}

test "the year that a payment is moved out of gets a warning" with scenarios {
  with_samples(() => {
    write_file("holidays", "2027-01-01")
    write_file(
      "terms",
      """
        terms New Year
          close at month end, pay 1 month later on day 1
          on a bank holiday, pay earlier
          old code 30101
          supplier Aoki
        """,
    )

    write_invoices("Aoki,1,2027-12-01,5")  // January 1, 2028 is a Saturday.
    expect run_command(schedule_command).stdout.lines()[1].starts_with("2027-12-31,")
    expect run_command(each(schedule_command, audit_command, compare_command)).stderr
      == unlisted_years_warning("2028") + end_warning("2027-01-01")
  })
}

test "a payment after a list that ends with the financial year gets a warning" with scenarios {
  with_samples(() => {
    write_file(
      "terms",
      """
        terms Fifth
          close at month end, pay 1 month later on day 5
          on a bank holiday, pay earlier
          old code 30105
          supplier Aoki
        """,
    )

    write_file("holidays", "2027-01-01\n2027-01-11\n2027-02-11\n2027-02-23\n2027-03-22\n")
    write_invoices("Aoki,A-1,2027-04-10,100000")
    stderr = end_warning("2027-03-22")
    row = "2027-05-05,Aoki,100000,1 of 1,2027-05-05,2027-04-30,100000,A-1"
    expect run_command(schedule_command)
      == CommandResult { stdout: "{schedule_header}\n{row}\n", stderr }
    expect run_command(audit_command) == CommandResult { stdout: "{audit_header}\n", stderr }
  })
}

test "a second part after the last listed holiday gets a warning" with scenarios {
  with_samples(() => {
    write_split_invoice()
    write_file("holidays", "2027-01-01\n2027-11-03\n2027-11-23\n")
    result = run_command(schedule_command)
    expect result.exit_code == 0 and result.stderr == end_warning("2027-11-23")
    expect result.stdout == """
      {schedule_header}
      2027-10-29,Doi,1200001,1 of 2,2027-10-31,2027-09-20,2000001,D-1
      2027-12-31,Doi,800000,2 of 2,2027-12-31,2027-09-20,2000001,D-1

      """
    expect run_command(audit_command).stderr == end_warning("2027-11-23")
  })
}

test "a payment before the first listed holiday gets a warning" with scenarios {
  with_samples(() => {
    write_file(
      "terms",
      """
        terms Twenty-third
          close on day 20, pay 1 month later on day 23
          on a bank holiday, pay later
          old code 20123
        """,
    )

    write_file("holidays", "2027-04-29\n2027-05-03\n2028-03-20\n")
    result = run_command(compare_command)
    expect result.exit_code == 0 and result.stderr == start_warning("2027-04-29")
    expect result.stdout == """
      Twenty-third (old code 20123): 92 of 365 invoice dates differ
        due on a bank holiday or a weekend: 92 dates
          2027-03-21 to 2027-04-20  old 2027-05-23  new 2027-05-24 (moved from 2027-05-23)
          2027-08-21 to 2027-09-20  old 2027-10-23  new 2027-10-25 (moved from 2027-10-23)
          2027-11-21 to 2027-12-20  old 2028-01-23  new 2028-01-24 (moved from 2028-01-23)

      """
  })
}

test "a list covers its first and last days, and not the days beside them" with scenarios {
  with_samples(() => {
    write_invoices("Doi Textiles,1,2027-01-10,5")  // It's due on Thursday, February 25.
    command = each(schedule_command, audit_command)
    for (holidays, stderr) in [
      ("2027-02-25\n2027-02-27", ""),
      ("2027-02-26\n2027-02-27", start_warning("2027-02-26")),
      ("2027-02-24\n2027-02-25", end_warning("2027-02-25")),  // It's moved to the 26th.
      ("2027-02-24", end_warning("2027-02-24")),
      ("2026-05-05\n2028-05-05", unlisted_years_warning("2027")),
      ("", unlisted_years_warning("2027")),
    ] {
      write_file("holidays", holidays)
      expect run_command(command).stderr == stderr
    }

    write_split_invoice()  // Its second part is due on the last day of the list.
    write_file("holidays", "2027-01-01\n2027-12-31")
    expect run_command(command).stderr == ""
  })
}

test "each warning comes once, in the order years, start, end" with scenarios {
  with_samples(() => {
    write_file("holidays", "2027-07-19\n2027-11-03\n2027-04-29\n2027-05-05\n")
    write_invoices(
      "Aoki Steel,1,2027-12-01,5\nAoki Steel,2,2027-10-01,2000000\nAoki Steel,3,2027-01-04,5"
    )
    expect run_command(each(schedule_command, audit_command, compare_command)).stderr
      == unlisted_years_warning("2028") + start_warning("2027-04-29") + end_warning("2027-11-03")
  })
}

test "audit warns even if it lists nothing, since a missing holiday may be why" with scenarios {
  with_samples(() => {
    write_invoices("Doi Textiles,1,2031-01-10,5")
    result = run_command(audit_command)
    expect result.stdout.lines().size == 1 and result.stderr == unlisted_years_warning("2031")
  })
}

test "compare warns of a date on which the two agree" with scenarios {
  with_samples(() => {
    write_file(
      "terms",
      """
        terms Tenth
          close on day 20, pay 1 month later on day 10
          on a bank holiday, pay earlier
          old code 20110
        """,
    )

    write_file("holidays", "2027-01-01\n2027-12-31\n")
    result = run_command(compare_command)
    expect result.exit_code == 0 and result.stderr == unlisted_years_warning("2028")
    expect result.stdout == """
      Tenth (old code 20110): 90 of 365 invoice dates differ
        due on a bank holiday or a weekend: 90 dates
          2027-02-21 to 2027-03-20  old 2027-04-10  new 2027-04-09 (moved from 2027-04-10)
          2027-05-21 to 2027-06-20  old 2027-07-10  new 2027-07-09 (moved from 2027-07-10)
          2027-08-21 to 2027-09-20  old 2027-10-10  new 2027-10-08 (moved from 2027-10-10)

      """
  })
}

test "a closing that pays nothing needs no holidays, and no pay day in the calendar"
    with scenarios {
  with_samples(() => {
    date = each("2040-01-04", "9999-12-01")
    write_invoices("Aoki Steel,1,{date},5\nAoki Steel,2,{date},-5")
    result = run_command(each(schedule_command, ledger_command, audit_command))
    expect result.exit_code == 0 and result.stderr == ""
  })
}

test "only the closing that pays a waiting total can cause a holiday warning" with scenarios {
  with_samples(() => {
    write_file("terms", small_terms())
    write_invoices("Baba,B-1,2027-02-10,9999")  // It's due on May 5, and not March 5 or April 5.
    command = each(schedule_command, ledger_command, audit_command)

    write_file("holidays", "2027-04-29\n2027-12-31")
    expect run_command(command).stderr == ""

    write_file("holidays", "2027-01-01\n2027-04-29")
    expect run_command(command).stderr == end_warning("2027-04-29")
  })
}

test "a payment that stays in December needs no holidays for the next year" with scenarios {
  with_samples(() => {
    write_file("holidays", holidays_of_2027)
    write_file("terms", twentieth_terms([pay_within_month, "old code 20130", "supplier Aoki"]))
    write_invoices("Aoki,A-1,2027-11-10,500")
    result = run_command(each(schedule_command, ledger_command, audit_command))
    expect result.exit_code == 0 and result.stderr == ""
  })
}
