// A mistake in a file stops a command before it prints.

import server/scenarios { run_command, write_file }
import ../main { ledger_command, schedule_command, with_samples }
import ./files {
  holidays_of_2027, pay_earlier, pay_later, pay_within_month, small_terms, twentieth_terms,
  write_invoices,
}
import ./outputs { refused }

test "a mistake in a file is named by its file and line" with scenarios {
  with_samples(() => {
    expect run_command("schedule missing invoices --holidays holidays")
      == refused("missing: no such file or folder")
    expect run_command("schedule terms holidays --holidays holidays").stderr
      .starts_with("duedates: holidays:1: ")
    expect run_command("schedule holidays invoices --holidays holidays")
      == refused("holidays:4: a line begins with terms, supplier, close, on, above, under or old")
    expect run_command("schedule terms invoices --holidays terms")
      == refused(`terms:1: "terms" isn't a date like 2027-01-31`)
    expect run_command("schedule terms invoices").exit_code == 2
  })
}

test "no payment is made from a list of holidays that could be misread" with scenarios {
  with_samples(() => {
    write_file("holidays", "2027-02-24 to 2027-02-26 closed\n")
    expect run_command(schedule_command) == refused(
      "holidays:1: each holiday needs its own line, and its name can't have a number or a ~"
    )

    write_file("holidays", "2027-01-01 New Year's Day\r2027-02-26 Closed\r")
    expect run_command(schedule_command) == refused(
      "holidays:1: a line has to end in LF or CR LF, and this has another line break in it"
    )
  })
}

test "ledger refuses a range of holidays, and counts comments in its line number" with scenarios {
  with_samples(() => {
    write_file("holidays", "# Ours\n2027-01-01 元日\n2027-02-24 to 2027-02-26 closed\n2027-12-31\n")
    write_file("terms", twentieth_terms([pay_earlier, "supplier Aoki"]))
    write_invoices("Aoki,A-1,2027-01-08,1000")
    expect run_command(ledger_command) == refused(
      "holidays:3: each holiday needs its own line, and its name can't have a number or a ~"
    )
  })
}

test "terms still have one holiday step, and only later can be within the month" with scenarios {
  with_samples(() => {
    write_file("holidays", holidays_of_2027)
    write_invoices("Aoki,A-1,2027-01-10,10000")

    write_file("terms", twentieth_terms([pay_within_month, pay_later, "supplier Aoki"]))
    expect run_command(schedule_command)
      == refused("terms:4: these terms already have a step for holidays")

    step = "on a bank holiday, pay earlier within the month"
    write_file("terms", twentieth_terms([step, "supplier Aoki"]))
    expect run_command(schedule_command)
      == refused(`terms:3: expected a step like "on a bank holiday, pay earlier"`)
  })
}

test "terms with no holiday step are offered all three" with scenarios {
  with_samples(() => {
    write_file("terms", twentieth_terms(["supplier Aoki"]))
    expect run_command(schedule_command) == refused(
      `terms:1: these terms need "on a bank holiday, pay earlier", "later" or "later within the month"`
    )
  })
}

test "ledger refuses a wait of more than 12 closings, and names its line" with scenarios {
  with_samples(() => {
    write_file("terms", small_terms(wait_limit: 13))
    write_invoices("Baba,B-1,2027-02-10,9999")
    expect run_command(ledger_command) == refused("terms:4: wait from 1 to 12 closings")
  })
}

test "invoices that can't be paid are refused" with scenarios {
  with_samples(() => {
    command = each(schedule_command, ledger_command)
    write_invoices("Aoki Steel,1,9999-12-01,5")
    expect run_command(command) == refused("Aoki Steel: a payment would fall after the year 9999")

    write_invoices("Aoki Steel,1,2027-01-04,9223372036854775807\nAoki Steel,2,2027-01-05,1")
    expect run_command(command)
      == refused("Aoki Steel: the total that closes on 2027-01-20 is too large")
  })
}
