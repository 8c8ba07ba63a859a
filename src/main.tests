// A scene runs the real main on a simulated machine, which has the files in sample/. Those about
// the command line are here, and the rest are in scenes/, by subject.

import server/scenarios { CommandResult, run_command, start_command, write_file }
import ./scenes/files {
  holidays_of_2027, pay_earlier, pay_later, pay_within_month, small_terms, twentieth_terms,
  write_invoices, year_end_terms,
}
import ./scenes/outputs { printed, refused, schedule_header }

const sample_codes: [u8] = embed "../sample/codes.csv"
pub const sample_terms: [u8] = embed "../sample/terms.txt"
pub const sample_invoices: [u8] = embed "../sample/invoices.csv"
const sample_holidays: [u8] = embed "../sample/holidays.txt"

pub const schedule_command = "schedule terms invoices --holidays holidays"
pub const ledger_command = "ledger terms invoices --holidays holidays"
pub const audit_command = "audit terms invoices --holidays holidays"
pub const compare_command = "compare terms --holidays holidays --from 2027 --to 2027"

pub fn with_samples(scene: fn()) {
  scenarios.run(main, autostart: false, () => {
    write_file("codes", sample_codes)
    write_file("terms", sample_terms)
    write_file("invoices", sample_invoices)
    write_file("holidays", sample_holidays)
    scene()
  })
}

fn given_twice(option: Str) -> CommandResult {
  CommandResult { exit_code: 2, stderr: "duedates: {option} was given twice (see --help)\n" }
}

test "a second list of holidays can't hide the first" with scenarios {
  with_samples(() => {
    write_file("year-end", "2027-01-02\n2027-01-03\n2027-12-31\n")
    command = each(schedule_command, ledger_command, audit_command, compare_command)
    expect run_command("{command} --holidays year-end") == given_twice("--holidays")
  })
}

test "no option takes a value twice, even the same one" with scenarios {
  with_samples(() => {
    (command, option, value) = each(
      (schedule_command, "--holidays", "holidays"),
      (ledger_command, "--holidays", "holidays"),
      (audit_command, "--holidays", "holidays"),
      (compare_command, "--holidays", "holidays"),
      (compare_command, "--from", "2027"),
      (compare_command, "--to", "2027"),
      ("rewrite codes --on-holiday later", "--on-holiday", "later"),
    )

    expect run_command("{command} {option}{each(" ", "=")}{value}") == given_twice(option)
  })
}

test "a flag may be repeated" with scenarios {
  with_samples(() => {
    expect run_command("{compare_command} --all --all") == run_command("{compare_command} --all")
  })
}

test "a reader that goes away ends the tool with 141" with scenarios {
  with_samples(() => {
    process = start_command(schedule_command)
    process.close_output()
    expect process.wait_for_exit(1m) == 141
  })
}

test "invoices that can't be paid are refused" with scenarios {
  with_samples(() => {
    command = each(schedule_command, ledger_command)
    write_invoices("Aoki Steel,1,9999-12-01,5")
    expect run_command(command) == refused("Aoki Steel: a payment would fall after the year 9999")

    write_invoices("Aoki Steel,1,2027-01-04,9223372036854775807\nAoki Steel,2,2027-01-05,1")
    expect run_command(command)
      == refused("Aoki Steel: the total that closes on 2027-01-20 is too large")
  })
}

test "a mistake in a file is named by its file and line" with scenarios {
  with_samples(() => {
    expect run_command("schedule missing invoices --holidays holidays")
      == refused("missing: no such file or folder")
    expect run_command("schedule terms holidays --holidays holidays").stderr
      .starts_with("duedates: holidays:1: ")
    expect run_command("schedule holidays invoices --holidays holidays")
      == refused("holidays:4: a line begins with terms, supplier, close, on, above, under or old")
    expect run_command("schedule terms invoices --holidays terms")
      == refused(`terms:1: "terms" isn't a date like 2027-01-31`)
    expect run_command("schedule terms invoices").exit_code == 2
  })
}

test "no payment is made from a list of holidays that could be misread" with scenarios {
  with_samples(() => {
    write_file("holidays", "2027-02-24 to 2027-02-26 closed\n")
    expect run_command(schedule_command) == refused(
      "holidays:1: each holiday needs its own line, and its name can't have a number or a ~"
    )

    write_file("holidays", "2027-01-01 New Year's Day\r2027-02-26 Closed\r")
    expect run_command(schedule_command) == refused(
      "holidays:1: a line has to end in LF or CR LF, and this has another line break in it"
    )
  })
}

const hidden_row = "a quoted cell runs on into what looks like another row, which would be lost"

test "no row is lost inside another" with scenarios {
  with_samples(() => {
    // A clerk has typed " to mean "as above".
    write_file(
      "invoices",
      """
        supplier,invoice,date,yen,note
        Aoki Steel,1,2027-01-08,400,pipe
        Aoki Steel,2,2027-01-08,500,"
        Aoki Steel,3,2027-01-08,600,"
        """,
    )
    expect run_command(each(schedule_command, audit_command)) == refused("invoices:3: {hidden_row}")

    write_file("codes", "supplier,code,note\nAoki,20130,\"\nDoi,30125,\"\n")
    expect run_command("rewrite codes") == refused("codes:2: {hidden_row}")
  })
}

test "no row is lost behind a bare carriage return between two ditto marks" with scenarios {
  with_samples(() => {
    write_file("terms", twentieth_terms([pay_earlier, "supplier Aoki"]))
    write_file(
      "invoices",
      "supplier,invoice,date,yen,note\nAoki,A-1,2027-01-08,1000,\"\rAoki,A-2,2027-01-09,2000,\"\n",
    )
    expect run_command(each(schedule_command, ledger_command, audit_command))
      == refused("invoices:2: {hidden_row}")

    write_file("codes", "supplier,code,note\nAoki,20130,\"\rDoi,30125,\"\n")
    expect run_command("rewrite codes") == refused("codes:2: {hidden_row}")
  })
}

test "a hidden row is refused where its cell starts, even after a note of two lines"
    with scenarios {
  with_samples(() => {
    write_file("codes", "supplier,code,note,bank\nAoki,20130,\"new\nin May\",\"\nDoi,30125,,\"\n")
    expect run_command("rewrite codes") == refused("codes:3: {hidden_row}")
  })
}

test "a real note may have a bare carriage return, and A1 and Aー1 aren't A-1" with scenarios {
  with_samples(() => {
    write_file("terms", twentieth_terms([pay_earlier, "supplier Aoki"]))
    write_file(
      "invoices",
      """
        supplier,invoice,date,yen,note
        Aoki,A-1,2027-01-08,1000,"Bolts, nuts\rand washers"
        Aoki,A1,2027-01-09,2000,
        Aoki,Aー1,2027-01-10,4000,
        Aoki,A\u{2212}2,2027-01-11,8000,
        """,
    )

    expect run_command(schedule_command) == printed("""
      {schedule_header}
      2027-02-26,Aoki,15000,1 of 1,2027-02-28,2027-01-20,15000,A-1 / A1 / Aー1 / A\u{2212}2
      """)
  })
}

test "no row is lost inside the header" with scenarios {
  with_samples(() => {
    write_file("invoices", "supplier,invoice,date,yen,note\u{85}Aoki Steel,1,2027-01-08,400,pipe")
    expect run_command(schedule_command) == refused(
      "invoices:1: a line has to end in LF or CR LF, and this has another line break in it"
    )
  })
}

test "ledger refuses a wait of more than 12 closings, and names its line" with scenarios {
  with_samples(() => {
    write_file("terms", small_terms(wait_limit: 13))
    write_invoices("Baba,B-1,2027-02-10,9999")
    expect run_command(ledger_command) == refused("terms:4: wait from 1 to 12 closings")
  })
}

test "terms still have one holiday step, and only later can be within the month" with scenarios {
  with_samples(() => {
    write_file("holidays", holidays_of_2027)
    write_invoices("Aoki,A-1,2027-01-10,10000")

    write_file("terms", twentieth_terms([pay_within_month, pay_later, "supplier Aoki"]))
    expect run_command(schedule_command)
      == refused("terms:4: these terms already have a step for holidays")

    step = "on a bank holiday, pay earlier within the month"
    write_file("terms", twentieth_terms([step, "supplier Aoki"]))
    expect run_command(schedule_command)
      == refused(`terms:3: expected a step like "on a bank holiday, pay earlier"`)
  })
}

test "terms with no holiday step are offered all three" with scenarios {
  with_samples(() => {
    write_file("terms", twentieth_terms(["supplier Aoki"]))
    expect run_command(schedule_command) == refused(
      `terms:1: these terms need "on a bank holiday, pay earlier", "later" or "later within the month"`
    )
  })
}

test "an invoice isn't paid twice because its dash differs" with scenarios {
  with_samples(() => {
    write_file("terms", twentieth_terms([pay_earlier, "supplier Aoki"]))
    write_invoices("Aoki,A-1,2027-01-08,1000\nAoki,Ａ\u{2212}１,2027-01-08,1000")
    expect run_command(each(schedule_command, ledger_command, audit_command))
      == refused("invoices:3: \"Ａ\u{2212}１\" is already on line 2")
  })
}

test "a name isn't new because its dash differs" with scenarios {
  with_samples(() => {
    write_file("codes", "supplier,code\nAoki\u{2013}Doi,20130\nEndo,20130\nAoki\u{2010}Doi,30125\n")
    expect run_command("rewrite codes")
      == refused("codes:4: \"Aoki\u{2010}Doi\" is already on line 2")

    step = each("terms", "supplier")
    write_file("terms", "{year_end_terms()}\n{step} A-B\n{step} A\u{2015}B")
    expect run_command(compare_command) == refused("terms:7: \"A\u{2015}B\" is already on line 6")
  })
}

test "a dash is shown as it was written, and a supplier's has to be the one in the terms"
    with scenarios {
  with_samples(() => {
    write_file("terms", year_end_terms(supplier: "Aoki-Doi"))
    write_invoices("Aoki-Doi,A\u{2212}2,2027-03-01,5")
    expect run_command(each(schedule_command, ledger_command, audit_command)).stdout
      .contains("A\u{2212}2")

    write_invoices("Aoki\u{2010}Doi,A-2,2027-03-01,5")
    expect run_command(schedule_command)
      == refused("invoices:2: no terms have the supplier \"Aoki\u{2010}Doi\"")
  })
}
