// A total of zero or less is carried forward.

import server/scenarios { run_command, write_file }
import ../main { audit_command, ledger_command, schedule_command, with_samples }
import ./files { hold_back, holidays_of_2027, pay_earlier, twentieth_terms, write_invoices }
import ./outputs { credit_warning, ledger_header, printed, schedule_header, unlisted_years_warning }

fn write_credits() {
  write_file("holidays", holidays_of_2027)
  write_file("terms", twentieth_terms([
    pay_earlier,
    hold_back,
    "old code 20130",
    "supplier Aoki",
    "supplier Doi",
  ]))

  write_invoices("""
    Aoki,A-1,2027-01-10,2000001
    Aoki,A-2,2027-02-05,-300000
    Aoki,A-3,2027-04-12,1250000
    Aoki,A-4,2027-05-06,50000
    Aoki,A-5,2027-05-20,-50000
    Aoki,A-6,2027-05-21,70000
    Doi,D-1,2027-01-15,40000
    Doi,D-2,2027-02-15,12000
    Doi,D-3,2027-02-18,-20000
    """)
}

test "a credit comes off the next payment, and never off an earlier closing's" with scenarios {
  with_samples(() => {
    write_credits()
    result = run_command(schedule_command)
    expect result.exit_code == 0 and result.stderr == credit_warning("8,000", "Doi")
    expect result.stdout == """
      {schedule_header}
      2027-02-26,Aoki,1200001,1 of 2,2027-02-28,2027-01-20,2000001,A-1
      2027-02-26,Doi,40000,1 of 1,2027-02-28,2027-01-20,40000,D-1
      2027-04-30,Aoki,800000,2 of 2,2027-04-30,2027-01-20,2000001,A-1
      2027-05-31,Aoki,950000,1 of 1,2027-05-31,2027-04-20,950000,A-2 / A-3
      2027-07-30,Aoki,70000,1 of 1,2027-07-31,2027-06-20,70000,A-4 / A-5 / A-6

      """
  })
}

test "schedule warns of unused credits after the holidays, in the terms file's order"
    with scenarios {
  with_samples(() => {
    write_invoices("""
      Endo Foods,1,2027-01-04,-9223372036854775808
      Doi Textiles,1,2027-01-04,-5
      Doi Textiles,2,2027-06-04,5
      千葉製紙,1,2027-03-04,-1
      Aoki Steel,1,2027-01-04,-5
      Aoki Steel,2,2031-01-04,6
      """)

    result = run_command(schedule_command)
    expect result.exit_code == 0
    expect result.stderr
      == unlisted_years_warning("2031")
        + credit_warning("1", "千葉製紙")
        + credit_warning("9,223,372,036,854,775,808", "Endo Foods")
    expect run_command(audit_command).stderr == unlisted_years_warning("2031")
  })
}

test "ledger shows credits being carried, and doesn't warn of them" with scenarios {
  with_samples(() => {
    write_credits()
    expect run_command(ledger_command) == printed("""
      {ledger_header}
      Aoki,2027-01-20,0,2000001,2000001,0,2027-02-26,2027-04-30,A-1
      "Aoki","2027-02-20","0","-300000","0","-300000","","","A-2"
      "Aoki","2027-04-20","-300000","1250000","950000","0","2027-05-31","","A-3"
      Aoki,2027-05-20,0,0,0,0,,,A-4 / A-5
      Aoki,2027-06-20,0,70000,70000,0,2027-07-30,,A-6
      Doi,2027-01-20,0,40000,40000,0,2027-02-26,,D-1
      "Doi","2027-02-20","0","-8000","0","-8000","","","D-2 / D-3"
      """)
  })
}

test "ledger shows what was billed exactly, even if only a credit makes the total fit"
    with scenarios {
  with_samples(() => {
    write_invoices("""
      Aoki Steel,A-1,2027-01-04,-9223372036854775808
      Aoki Steel,A-2,2027-02-04,9223372036854775807
      Aoki Steel,A-3,2027-02-05,6
      """)

    expect run_command(ledger_command).stdout.lines()[2].replace("\"", "")
      == "Aoki Steel,2027-02-20,-9223372036854775808,9223372036854775813,5,0,2027-03-31,,A-2 / A-3"
  })
}

test "audit gives a carried invoice the day of the total that settles it, if any" with scenarios {
  with_samples(() => {
    write_credits()
    carried = "Twentieth,carried forward to a later closing"
    expect run_command(audit_command).stdout.replace("\"", "").lines()[4..] == [
      "{carried},Aoki,A-2,2027-02-05,-300000,2027-03-30,2027-05-31,",
      "{carried},Aoki,A-4,2027-05-06,50000,2027-06-30,2027-07-30,",
      "{carried},Aoki,A-5,2027-05-20,-50000,2027-06-30,2027-07-30,",
      "{carried},Doi,D-2,2027-02-15,12000,2027-03-30,,",
      "{carried},Doi,D-3,2027-02-18,-20000,2027-03-30,,",
    ]
  })
}
