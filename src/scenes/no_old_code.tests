// Terms with no old code can't be audited or compared.

import server/scenarios { CommandResult, run_command, write_file }
import ../main {
  audit_command, compare_command, ledger_command, sample_invoices, sample_terms, schedule_command,
  with_samples,
}
import ./files { hold_back, holidays_of_2027, pay_earlier, twentieth_terms, write_invoices }
import ./outputs { audit_header, uncoded_warning, unlisted_years_warning }

// These three sets are those of sample/terms.txt, without their old codes.
fn uncoded_twentieth() -> Text {
  twentieth_terms([pay_earlier, hold_back, "supplier Aoki Steel", "supplier 千葉製紙"])
}

const uncoded_month_end = """
  terms Month end
    close at month end, pay 1 month later on day 25
    on a bank holiday, pay later
    supplier Doi Textiles
  """

const uncoded_twice_a_month = """
  terms Twice a month
    close on day 15, pay 1 month later on day 5
    close at month end, pay 1 month later on day 20
    on a bank holiday, pay earlier
    supplier Endo Foods
  """

// sample/invoices.csv has no invoice under these terms.
fn uncoded_new() -> Text { twentieth_terms([pay_earlier, "supplier Fuji"], name: "New") }

test "audit leaves out suppliers that have no old code" with scenarios {
  with_samples(() => {
    write_file("terms", "{uncoded_twentieth()}{uncoded_month_end}\n{uncoded_twice_a_month}")
    expect run_command(audit_command).stdout.lines().size == 1
  })
}

test "audit doesn't look clean if an old code is forgotten" with scenarios {
  with_samples(() => {
    write_file("holidays", holidays_of_2027)
    uncoded = twentieth_terms([pay_earlier, "supplier Aoki"])
    coded = twentieth_terms([pay_earlier, "old code 20130", "supplier Doi"], name: "Coded")
    write_file("terms", "{uncoded}\n{coded}")

    write_invoices("Aoki,A-1,2027-01-08,1000\nDoi,D-1,2027-01-08,2000")
    row =
      "Coded,due on a day that February doesn't have,Doi,D-1,2027-01-08,2000,2027-02-30,2027-02-26,"
    expect run_command(audit_command)
      == CommandResult { stdout: "{audit_header}\n{row}\n", stderr: uncoded_warning("Twentieth") }
  })
}

test "only audit warns of terms with no old code, once each, in order and after the holidays"
    with scenarios {
  with_samples(() => {
    write_file(
      "terms",
      """
        {uncoded_new()}
        {uncoded_twentieth()}
        {uncoded_month_end}
          old code 30125

        {uncoded_twice_a_month}
        """,
    )

    write_invoices("""
      Endo Foods,1,2027-01-04,0
      Doi Textiles,1,2031-01-10,5
      千葉製紙,1,2027-03-04,5
      Aoki Steel,1,2027-01-04,5
      """)

    expect run_command(audit_command).stderr
      == unlisted_years_warning("2031")
        + uncoded_warning("Twentieth")
        + uncoded_warning("Twice a month")
    expect run_command(each(schedule_command, ledger_command)).stderr
      == unlisted_years_warning("2031")
    expect run_command(compare_command).stderr == ""
  })
}

test "audit warns in the terms file's order, and not the alphabet's or the invoices'"
    with scenarios {
  with_samples(() => {
    write_file("holidays", holidays_of_2027)
    write_file(
      "terms",
      """
        {twentieth_terms([pay_earlier, "supplier Aoki", "supplier Baba"])}
        {twentieth_terms([pay_earlier, "supplier Chiba"], name: "Unused")}
        terms Month end
          close at month end, pay 1 month later on day 25
          on a bank holiday, pay later
          supplier Doi
        """,
    )

    write_invoices("""
      Doi,D-1,2027-01-08,500
      Doi,D-2,2027-01-09,-500
      Baba,B-1,2027-01-08,1000
      Aoki,A-1,2027-01-08,2000
      """)

    stderr = uncoded_warning("Twentieth") + uncoded_warning("Month end")
    expect run_command(audit_command) == CommandResult { stdout: "{audit_header}\n", stderr }
  })
}

test "terms with no old code don't hide the ones after them" with scenarios {
  with_samples(() => {
    audited = run_command(audit_command).stdout
    compared = run_command(compare_command).stdout

    write_file("terms", concat([uncoded_new(), sample_terms]))
    write_file("invoices", concat([sample_invoices, "Fuji,F-1,2027-01-08,5\n"]))
    expect run_command(audit_command)
      == CommandResult { stdout: audited, stderr: uncoded_warning("New") }
    expect run_command(compare_command).stdout == "New: no old code to compare with\n\n{compared}"
  })
}
