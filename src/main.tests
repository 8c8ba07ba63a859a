// A scene runs the real main on a simulated machine, which has the files in sample/. Those about
// the command line are here, and the rest are in scenes/, by subject.

import server/scenarios { CommandResult, run_command, start_command, write_file }
import ./scenes/files {
  hold_back, holidays_of_2027, pay_earlier, pay_later, pay_within_month, small_terms,
  twentieth_terms, write_invoices, year_end_terms,
}
import ./scenes/outputs {
  audit_header, credit_warning, ledger_header, printed, refused, schedule_header, uncoded_warning,
  unlisted_years_warning,
}

const sample_codes: [u8] = embed "../sample/codes.csv"
pub const sample_terms: [u8] = embed "../sample/terms.txt"
pub const sample_invoices: [u8] = embed "../sample/invoices.csv"
const sample_holidays: [u8] = embed "../sample/holidays.txt"

pub const schedule_command = "schedule terms invoices --holidays holidays"
pub const ledger_command = "ledger terms invoices --holidays holidays"
pub const audit_command = "audit terms invoices --holidays holidays"
pub const compare_command = "compare terms --holidays holidays --from 2027 --to 2027"

pub fn with_samples(scene: fn()) {
  scenarios.run(main, autostart: false, () => {
    write_file("codes", sample_codes)
    write_file("terms", sample_terms)
    write_file("invoices", sample_invoices)
    write_file("holidays", sample_holidays)
    scene()
  })
}

fn given_twice(option: Str) -> CommandResult {
  CommandResult { exit_code: 2, stderr: "duedates: {option} was given twice (see --help)\n" }
}

test "a second list of holidays can't hide the first" with scenarios {
  with_samples(() => {
    write_file("year-end", "2027-01-02\n2027-01-03\n2027-12-31\n")
    command = each(schedule_command, ledger_command, audit_command, compare_command)
    expect run_command("{command} --holidays year-end") == given_twice("--holidays")
  })
}

test "no option takes a value twice, even the same one" with scenarios {
  with_samples(() => {
    (command, option, value) = each(
      (schedule_command, "--holidays", "holidays"),
      (ledger_command, "--holidays", "holidays"),
      (audit_command, "--holidays", "holidays"),
      (compare_command, "--holidays", "holidays"),
      (compare_command, "--from", "2027"),
      (compare_command, "--to", "2027"),
      ("rewrite codes --on-holiday later", "--on-holiday", "later"),
    )

    expect run_command("{command} {option}{each(" ", "=")}{value}") == given_twice(option)
  })
}

test "a flag may be repeated" with scenarios {
  with_samples(() => {
    expect run_command("{compare_command} --all --all") == run_command("{compare_command} --all")
  })
}

test "a reader that goes away ends the tool with 141" with scenarios {
  with_samples(() => {
    process = start_command(schedule_command)
    process.close_output()
    expect process.wait_for_exit(1m) == 141
  })
}

test "invoices that can't be paid are refused" with scenarios {
  with_samples(() => {
    command = each(schedule_command, ledger_command)
    write_invoices("Aoki Steel,1,9999-12-01,5")
    expect run_command(command) == refused("Aoki Steel: a payment would fall after the year 9999")

    write_invoices("Aoki Steel,1,2027-01-04,9223372036854775807\nAoki Steel,2,2027-01-05,1")
    expect run_command(command)
      == refused("Aoki Steel: the total that closes on 2027-01-20 is too large")
  })
}

// These three sets are those of sample/terms.txt, without their old codes.
fn uncoded_twentieth() -> Text {
  twentieth_terms([pay_earlier, hold_back, "supplier Aoki Steel", "supplier 千葉製紙"])
}

const uncoded_month_end = """
  terms Month end
    close at month end, pay 1 month later on day 25
    on a bank holiday, pay later
    supplier Doi Textiles
  """

const uncoded_twice_a_month = """
  terms Twice a month
    close on day 15, pay 1 month later on day 5
    close at month end, pay 1 month later on day 20
    on a bank holiday, pay earlier
    supplier Endo Foods
  """

// sample/invoices.csv has no invoice under these terms.
fn uncoded_new() -> Text { twentieth_terms([pay_earlier, "supplier Fuji"], name: "New") }

test "audit leaves out suppliers that have no old code" with scenarios {
  with_samples(() => {
    write_file("terms", "{uncoded_twentieth()}{uncoded_month_end}\n{uncoded_twice_a_month}")
    expect run_command(audit_command).stdout.lines().size == 1
  })
}

test "audit doesn't look clean if an old code is forgotten" with scenarios {
  with_samples(() => {
    write_file("holidays", holidays_of_2027)
    uncoded = twentieth_terms([pay_earlier, "supplier Aoki"])
    coded = twentieth_terms([pay_earlier, "old code 20130", "supplier Doi"], name: "Coded")
    write_file("terms", "{uncoded}\n{coded}")

    write_invoices("Aoki,A-1,2027-01-08,1000\nDoi,D-1,2027-01-08,2000")
    row =
      "Coded,due on a day that February doesn't have,Doi,D-1,2027-01-08,2000,2027-02-30,2027-02-26,"
    expect run_command(audit_command)
      == CommandResult { stdout: "{audit_header}\n{row}\n", stderr: uncoded_warning("Twentieth") }
  })
}

test "only audit warns of terms with no old code, once each, in order and after the holidays"
    with scenarios {
  with_samples(() => {
    write_file(
      "terms",
      """
        {uncoded_new()}
        {uncoded_twentieth()}
        {uncoded_month_end}
          old code 30125

        {uncoded_twice_a_month}
        """,
    )

    write_invoices("""
      Endo Foods,1,2027-01-04,0
      Doi Textiles,1,2031-01-10,5
      千葉製紙,1,2027-03-04,5
      Aoki Steel,1,2027-01-04,5
      """)

    expect run_command(audit_command).stderr
      == unlisted_years_warning("2031")
        + uncoded_warning("Twentieth")
        + uncoded_warning("Twice a month")
    expect run_command(each(schedule_command, ledger_command)).stderr
      == unlisted_years_warning("2031")
    expect run_command(compare_command).stderr == ""
  })
}

test "terms with no old code don't hide the ones after them" with scenarios {
  with_samples(() => {
    audited = run_command(audit_command).stdout
    compared = run_command(compare_command).stdout

    write_file("terms", concat([uncoded_new(), sample_terms]))
    write_file("invoices", concat([sample_invoices, "Fuji,F-1,2027-01-08,5\n"]))
    expect run_command(audit_command)
      == CommandResult { stdout: audited, stderr: uncoded_warning("New") }
    expect run_command(compare_command).stdout == "New: no old code to compare with\n\n{compared}"
  })
}

test "a mistake in a file is named by its file and line" with scenarios {
  with_samples(() => {
    expect run_command("schedule missing invoices --holidays holidays")
      == refused("missing: no such file or folder")
    expect run_command("schedule terms holidays --holidays holidays").stderr
      .starts_with("duedates: holidays:1: ")
    expect run_command("schedule holidays invoices --holidays holidays")
      == refused("holidays:4: a line begins with terms, supplier, close, on, above, under or old")
    expect run_command("schedule terms invoices --holidays terms")
      == refused(`terms:1: "terms" isn't a date like 2027-01-31`)
    expect run_command("schedule terms invoices").exit_code == 2
  })
}

test "no payment is made from a list of holidays that could be misread" with scenarios {
  with_samples(() => {
    write_file("holidays", "2027-02-24 to 2027-02-26 closed\n")
    expect run_command(schedule_command) == refused(
      "holidays:1: each holiday needs its own line, and its name can't have a number or a ~"
    )

    write_file("holidays", "2027-01-01 New Year's Day\r2027-02-26 Closed\r")
    expect run_command(schedule_command) == refused(
      "holidays:1: a line has to end in LF or CR LF, and this has another line break in it"
    )
  })
}

const hidden_row = "a quoted cell runs on into what looks like another row, which would be lost"

test "no row is lost inside another" with scenarios {
  with_samples(() => {
    // A clerk has typed " to mean "as above".
    write_file(
      "invoices",
      """
        supplier,invoice,date,yen,note
        Aoki Steel,1,2027-01-08,400,pipe
        Aoki Steel,2,2027-01-08,500,"
        Aoki Steel,3,2027-01-08,600,"
        """,
    )
    expect run_command(each(schedule_command, audit_command)) == refused("invoices:3: {hidden_row}")

    write_file("codes", "supplier,code,note\nAoki,20130,\"\nDoi,30125,\"\n")
    expect run_command("rewrite codes") == refused("codes:2: {hidden_row}")
  })
}

test "no row is lost behind a bare carriage return between two ditto marks" with scenarios {
  with_samples(() => {
    write_file("terms", twentieth_terms([pay_earlier, "supplier Aoki"]))
    write_file(
      "invoices",
      "supplier,invoice,date,yen,note\nAoki,A-1,2027-01-08,1000,\"\rAoki,A-2,2027-01-09,2000,\"\n",
    )
    expect run_command(each(schedule_command, ledger_command, audit_command))
      == refused("invoices:2: {hidden_row}")

    write_file("codes", "supplier,code,note\nAoki,20130,\"\rDoi,30125,\"\n")
    expect run_command("rewrite codes") == refused("codes:2: {hidden_row}")
  })
}

test "a hidden row is refused where its cell starts, even after a note of two lines"
    with scenarios {
  with_samples(() => {
    write_file("codes", "supplier,code,note,bank\nAoki,20130,\"new\nin May\",\"\nDoi,30125,,\"\n")
    expect run_command("rewrite codes") == refused("codes:3: {hidden_row}")
  })
}

test "a real note may have a bare carriage return, and A1 and Aー1 aren't A-1" with scenarios {
  with_samples(() => {
    write_file("terms", twentieth_terms([pay_earlier, "supplier Aoki"]))
    write_file(
      "invoices",
      """
        supplier,invoice,date,yen,note
        Aoki,A-1,2027-01-08,1000,"Bolts, nuts\rand washers"
        Aoki,A1,2027-01-09,2000,
        Aoki,Aー1,2027-01-10,4000,
        Aoki,A\u{2212}2,2027-01-11,8000,
        """,
    )

    expect run_command(schedule_command) == printed("""
      {schedule_header}
      2027-02-26,Aoki,15000,1 of 1,2027-02-28,2027-01-20,15000,A-1 / A1 / Aー1 / A\u{2212}2
      """)
  })
}

test "no row is lost inside the header" with scenarios {
  with_samples(() => {
    write_file("invoices", "supplier,invoice,date,yen,note\u{85}Aoki Steel,1,2027-01-08,400,pipe")
    expect run_command(schedule_command) == refused(
      "invoices:1: a line has to end in LF or CR LF, and this has another line break in it"
    )
  })
}

fn write_credits() {
  write_file("holidays", holidays_of_2027)
  write_file("terms", twentieth_terms([
    pay_earlier,
    hold_back,
    "old code 20130",
    "supplier Aoki",
    "supplier Doi",
  ]))

  write_invoices("""
    Aoki,A-1,2027-01-10,2000001
    Aoki,A-2,2027-02-05,-300000
    Aoki,A-3,2027-04-12,1250000
    Aoki,A-4,2027-05-06,50000
    Aoki,A-5,2027-05-20,-50000
    Aoki,A-6,2027-05-21,70000
    Doi,D-1,2027-01-15,40000
    Doi,D-2,2027-02-15,12000
    Doi,D-3,2027-02-18,-20000
    """)
}

test "a credit comes off the next payment, and never off an earlier closing's" with scenarios {
  with_samples(() => {
    write_credits()
    result = run_command(schedule_command)
    expect result.exit_code == 0 and result.stderr == credit_warning("8,000", "Doi")
    expect result.stdout == """
      {schedule_header}
      2027-02-26,Aoki,1200001,1 of 2,2027-02-28,2027-01-20,2000001,A-1
      2027-02-26,Doi,40000,1 of 1,2027-02-28,2027-01-20,40000,D-1
      2027-04-30,Aoki,800000,2 of 2,2027-04-30,2027-01-20,2000001,A-1
      2027-05-31,Aoki,950000,1 of 1,2027-05-31,2027-04-20,950000,A-2 / A-3
      2027-07-30,Aoki,70000,1 of 1,2027-07-31,2027-06-20,70000,A-4 / A-5 / A-6

      """
  })
}

test "audit gives a carried invoice the day of the total that settles it, if any" with scenarios {
  with_samples(() => {
    write_credits()
    carried = "Twentieth,carried forward to a later closing"
    expect run_command(audit_command).stdout.replace("\"", "").lines()[4..] == [
      "{carried},Aoki,A-2,2027-02-05,-300000,2027-03-30,2027-05-31,",
      "{carried},Aoki,A-4,2027-05-06,50000,2027-06-30,2027-07-30,",
      "{carried},Aoki,A-5,2027-05-20,-50000,2027-06-30,2027-07-30,",
      "{carried},Doi,D-2,2027-02-15,12000,2027-03-30,,",
      "{carried},Doi,D-3,2027-02-18,-20000,2027-03-30,,",
    ]
  })
}

test "schedule warns of unused credits after the holidays, in the terms file's order"
    with scenarios {
  with_samples(() => {
    write_invoices("""
      Endo Foods,1,2027-01-04,-9223372036854775808
      Doi Textiles,1,2027-01-04,-5
      Doi Textiles,2,2027-06-04,5
      千葉製紙,1,2027-03-04,-1
      Aoki Steel,1,2027-01-04,-5
      Aoki Steel,2,2031-01-04,6
      """)

    result = run_command(schedule_command)
    expect result.exit_code == 0
    expect result.stderr
      == unlisted_years_warning("2031")
        + credit_warning("1", "千葉製紙")
        + credit_warning("9,223,372,036,854,775,808", "Endo Foods")
    expect run_command(audit_command).stderr == unlisted_years_warning("2031")
  })
}

test "compare mentions the wait, and keeps its dates" with scenarios {
  with_samples(() => {
    terms = """
      terms Tenth
        close on day 20, pay 1 month later on day 10
        on a bank holiday, pay earlier
        above 1,000,000 yen, hold back 40% for 2 months
        under 10,000 yen, wait up to 1 closing
      """

    write_file("holidays", "2027-01-01\n2028-12-31\n")
    write_file("terms", terms)
    expect run_command(compare_command) == printed("Tenth: no old code to compare with")

    write_file("terms", "{terms}\n  old code 20110")
    expect run_command(compare_command) == printed("""
      Tenth (old code 20110): 90 of 365 invoice dates differ
        due on a bank holiday or a weekend: 90 dates
          2027-02-21 to 2027-03-20  old 2027-04-10  new 2027-04-09 (moved from 2027-04-10)
          2027-05-21 to 2027-06-20  old 2027-07-10  new 2027-07-09 (moved from 2027-07-10)
          2027-08-21 to 2027-09-20  old 2027-10-10  new 2027-10-08 (moved from 2027-10-10)
        Totals above 1,000,000 yen are also split now, whatever their dates.
        Totals under 10,000 yen may also wait now, whatever their dates.
      """)
  })
}

const small_invoices = """
  Baba,B-1,2027-02-10,9999
  Chiba,C-1,2027-01-10,4000
  Chiba,C-2,2027-02-10,6000
  Chiba,C-3,2027-03-10,10000
  Doi,D-1,2027-01-10,3000
  Doi,D-2,2027-02-10,-5000
  Doi,D-3,2027-04-10,6000
  Doi,D-4,2027-05-10,1000
  """

test "schedule pays a small total once it has grown or has waited long enough" with scenarios {
  with_samples(() => {
    write_file("holidays", holidays_of_2027)
    write_file("terms", small_terms())
    write_invoices(small_invoices)
    expect run_command(schedule_command) == printed("""
      {schedule_header}
      2027-03-05,Chiba,10000,1 of 1,2027-03-05,2027-02-28,10000,C-1 / C-2
      2027-04-05,Chiba,10000,1 of 1,2027-04-05,2027-03-31,10000,C-3
      2027-05-06,Baba,9999,1 of 1,2027-05-05,2027-04-30,9999,B-1
      2027-07-05,Doi,5000,1 of 1,2027-07-05,2027-06-30,5000,D-1 / D-2 / D-3 / D-4
      """)
  })
}

// The old routine misses the closing of A-1 and D-1, and so has the day that they wait for.
test "audit lists a carried invoice last, unless its days agree" with scenarios {
  with_samples(() => {
    write_file("holidays", holidays_of_2027)
    write_file(
      "terms",
      """
        terms Month end
          close at month end, pay 1 month later on day 25
          on a bank holiday, pay earlier
          above 1,000,000 yen, hold back 40% for 2 months
          under 10,000 yen, wait up to 1 closing
          old code 30125
          supplier Aoki
          supplier Baba
          supplier Chiba
          supplier Doi
        """,
    )

    write_invoices("""
      Aoki,A-1,2027-01-31,5000
      Baba,B-1,2027-01-12,5000
      Baba,B-2,2027-02-12,999000
      Chiba,C-1,2027-03-15,-7000
      Doi,D-1,2027-03-31,8000
      Doi,D-2,2027-04-20,2000000
      Doi,D-3,2027-06-10,20000
      """)

    expect run_command(audit_command) == printed("""
      {audit_header}
      Month end,due on a bank holiday or a weekend,Doi,D-3,2027-06-10,20000,2027-07-25,2027-07-23,
      Month end,paid at once though the total is split,Baba,B-2,2027-02-12,999000,2027-03-25,2027-03-25,2027-05-25
      Month end,paid at once though the total is split,Doi,D-1,2027-03-31,8000,2027-05-25,2027-05-25,2027-07-23
      Month end,paid at once though the total is split,Doi,D-2,2027-04-20,2000000,2027-05-25,2027-05-25,2027-07-23
      Month end,carried forward to a later closing,Baba,B-1,2027-01-12,5000,2027-02-25,2027-03-25,2027-05-25
      "Month end","carried forward to a later closing","Chiba","C-1","2027-03-15","-7000","2027-04-25","",""
      """)
  })
}

test "ledger shows credits being carried, and doesn't warn of them" with scenarios {
  with_samples(() => {
    write_credits()
    expect run_command(ledger_command) == printed("""
      {ledger_header}
      Aoki,2027-01-20,0,2000001,2000001,0,2027-02-26,2027-04-30,A-1
      "Aoki","2027-02-20","0","-300000","0","-300000","","","A-2"
      "Aoki","2027-04-20","-300000","1250000","950000","0","2027-05-31","","A-3"
      Aoki,2027-05-20,0,0,0,0,,,A-4 / A-5
      Aoki,2027-06-20,0,70000,70000,0,2027-07-30,,A-6
      Doi,2027-01-20,0,40000,40000,0,2027-02-26,,D-1
      "Doi","2027-02-20","0","-8000","0","-8000","","","D-2 / D-3"
      """)
  })
}

// Two of these closings meet on February 28, and count as one.
const three_closings = """
  terms Three closings
    close on day 10, pay the same month on day 25
    close on day 28, pay 1 month later on day 10
    close at month end, pay 1 month later on day 20
    on a bank holiday, pay earlier
    above 1,000 yen, hold back 50% for 1 month
    under 5,000 yen, wait up to 2 closings
    supplier Goto
  """

test "ledger shows a closing without invoices only if it pays" with scenarios {
  with_samples(() => {
    write_file("holidays", holidays_of_2027)
    write_file("terms", "{small_terms()}\n\n{three_closings}\n")
    write_invoices("{small_invoices}\nGoto,G-1,2027-02-05,4001")
    expect run_command(ledger_command) == printed("""
      {ledger_header}
      Baba,2027-02-28,0,9999,0,9999,,,B-1
      Baba,2027-04-30,9999,0,9999,0,2027-05-06,,
      Chiba,2027-01-31,0,4000,0,4000,,,C-1
      Chiba,2027-02-28,4000,6000,10000,0,2027-03-05,,C-2
      Chiba,2027-03-31,0,10000,10000,0,2027-04-05,,C-3
      Doi,2027-01-31,0,3000,0,3000,,,D-1
      "Doi","2027-02-28","3000","-5000","0","-2000","","","D-2"
      "Doi","2027-04-30","-2000","6000","0","4000","","","D-3"
      Doi,2027-05-31,4000,1000,0,5000,,,D-4
      Doi,2027-06-30,5000,0,5000,0,2027-07-05,,
      Goto,2027-02-10,0,4001,0,4001,,,G-1
      Goto,2027-03-10,4001,0,4001,0,2027-03-25,2027-04-23,
      """)
  })
}

test "ledger refuses a wait of more than 12 closings, and names its line" with scenarios {
  with_samples(() => {
    write_file("terms", small_terms(wait_limit: 13))
    write_invoices("Baba,B-1,2027-02-10,9999")
    expect run_command(ledger_command) == refused("terms:4: wait from 1 to 12 closings")
  })
}

test "ledger shows what was billed exactly, even if only a credit makes the total fit"
    with scenarios {
  with_samples(() => {
    write_invoices("""
      Aoki Steel,A-1,2027-01-04,-9223372036854775808
      Aoki Steel,A-2,2027-02-04,9223372036854775807
      Aoki Steel,A-3,2027-02-05,6
      """)

    expect run_command(ledger_command).stdout.lines()[2].replace("\"", "")
      == "Aoki Steel,2027-02-20,-9223372036854775808,9223372036854775813,5,0,2027-03-31,,A-2 / A-3"
  })
}

test "terms still have one holiday step, and only later can be within the month" with scenarios {
  with_samples(() => {
    write_file("holidays", holidays_of_2027)
    write_invoices("Aoki,A-1,2027-01-10,10000")

    write_file("terms", twentieth_terms([pay_within_month, pay_later, "supplier Aoki"]))
    expect run_command(schedule_command)
      == refused("terms:4: these terms already have a step for holidays")

    step = "on a bank holiday, pay earlier within the month"
    write_file("terms", twentieth_terms([step, "supplier Aoki"]))
    expect run_command(schedule_command)
      == refused(`terms:3: expected a step like "on a bank holiday, pay earlier"`)
  })
}

test "terms with no holiday step are offered all three" with scenarios {
  with_samples(() => {
    write_file("terms", twentieth_terms(["supplier Aoki"]))
    expect run_command(schedule_command) == refused(
      `terms:1: these terms need "on a bank holiday, pay earlier", "later" or "later within the month"`
    )
  })
}

test "an invoice isn't paid twice because its dash differs" with scenarios {
  with_samples(() => {
    write_file("terms", twentieth_terms([pay_earlier, "supplier Aoki"]))
    write_invoices("Aoki,A-1,2027-01-08,1000\nAoki,Ａ\u{2212}１,2027-01-08,1000")
    expect run_command(each(schedule_command, ledger_command, audit_command))
      == refused("invoices:3: \"Ａ\u{2212}１\" is already on line 2")
  })
}

test "a name isn't new because its dash differs" with scenarios {
  with_samples(() => {
    write_file("codes", "supplier,code\nAoki\u{2013}Doi,20130\nEndo,20130\nAoki\u{2010}Doi,30125\n")
    expect run_command("rewrite codes")
      == refused("codes:4: \"Aoki\u{2010}Doi\" is already on line 2")

    step = each("terms", "supplier")
    write_file("terms", "{year_end_terms()}\n{step} A-B\n{step} A\u{2015}B")
    expect run_command(compare_command) == refused("terms:7: \"A\u{2015}B\" is already on line 6")
  })
}

test "a dash is shown as it was written, and a supplier's has to be the one in the terms"
    with scenarios {
  with_samples(() => {
    write_file("terms", year_end_terms(supplier: "Aoki-Doi"))
    write_invoices("Aoki-Doi,A\u{2212}2,2027-03-01,5")
    expect run_command(each(schedule_command, ledger_command, audit_command)).stdout
      .contains("A\u{2212}2")

    write_invoices("Aoki\u{2010}Doi,A-2,2027-03-01,5")
    expect run_command(schedule_command)
      == refused("invoices:2: no terms have the supplier \"Aoki\u{2010}Doi\"")
  })
}
