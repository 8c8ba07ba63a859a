// A small total waits, if its terms say so.

import server/scenarios { run_command, write_file }
import ../main { audit_command, compare_command, ledger_command, schedule_command, with_samples }
import ./files { holidays_of_2027, small_terms, write_invoices }
import ./outputs { audit_header, ledger_header, printed, schedule_header }

const small_invoices = """
  Baba,B-1,2027-02-10,9999
  Chiba,C-1,2027-01-10,4000
  Chiba,C-2,2027-02-10,6000
  Chiba,C-3,2027-03-10,10000
  Doi,D-1,2027-01-10,3000
  Doi,D-2,2027-02-10,-5000
  Doi,D-3,2027-04-10,6000
  Doi,D-4,2027-05-10,1000
  """

// Two of these closings meet on February 28, and count as one.
const three_closings = """
  terms Three closings
    close on day 10, pay the same month on day 25
    close on day 28, pay 1 month later on day 10
    close at month end, pay 1 month later on day 20
    on a bank holiday, pay earlier
    above 1,000 yen, hold back 50% for 1 month
    under 5,000 yen, wait up to 2 closings
    supplier Goto
  """

test "schedule pays a small total once it has grown or has waited long enough" with scenarios {
  with_samples(() => {
    write_file("holidays", holidays_of_2027)
    write_file("terms", small_terms())
    write_invoices(small_invoices)
    expect run_command(schedule_command) == printed("""
      {schedule_header}
      2027-03-05,Chiba,10000,1 of 1,2027-03-05,2027-02-28,10000,C-1 / C-2
      2027-04-05,Chiba,10000,1 of 1,2027-04-05,2027-03-31,10000,C-3
      2027-05-06,Baba,9999,1 of 1,2027-05-05,2027-04-30,9999,B-1
      2027-07-05,Doi,5000,1 of 1,2027-07-05,2027-06-30,5000,D-1 / D-2 / D-3 / D-4
      """)
  })
}

test "ledger shows a closing without invoices only if it pays" with scenarios {
  with_samples(() => {
    write_file("holidays", holidays_of_2027)
    write_file("terms", "{small_terms()}\n\n{three_closings}\n")
    write_invoices("{small_invoices}\nGoto,G-1,2027-02-05,4001")
    expect run_command(ledger_command) == printed("""
      {ledger_header}
      Baba,2027-02-28,0,9999,0,9999,,,B-1
      Baba,2027-04-30,9999,0,9999,0,2027-05-06,,
      Chiba,2027-01-31,0,4000,0,4000,,,C-1
      Chiba,2027-02-28,4000,6000,10000,0,2027-03-05,,C-2
      Chiba,2027-03-31,0,10000,10000,0,2027-04-05,,C-3
      Doi,2027-01-31,0,3000,0,3000,,,D-1
      "Doi","2027-02-28","3000","-5000","0","-2000","","","D-2"
      "Doi","2027-04-30","-2000","6000","0","4000","","","D-3"
      Doi,2027-05-31,4000,1000,0,5000,,,D-4
      Doi,2027-06-30,5000,0,5000,0,2027-07-05,,
      Goto,2027-02-10,0,4001,0,4001,,,G-1
      Goto,2027-03-10,4001,0,4001,0,2027-03-25,2027-04-23,
      """)
  })
}

// The old routine misses the closing of A-1 and D-1, and so has the day that they wait for.
test "audit lists a carried invoice last, unless its days agree" with scenarios {
  with_samples(() => {
    write_file("holidays", holidays_of_2027)
    write_file(
      "terms",
      """
        terms Month end
          close at month end, pay 1 month later on day 25
          on a bank holiday, pay earlier
          above 1,000,000 yen, hold back 40% for 2 months
          under 10,000 yen, wait up to 1 closing
          old code 30125
          supplier Aoki
          supplier Baba
          supplier Chiba
          supplier Doi
        """,
    )

    write_invoices("""
      Aoki,A-1,2027-01-31,5000
      Baba,B-1,2027-01-12,5000
      Baba,B-2,2027-02-12,999000
      Chiba,C-1,2027-03-15,-7000
      Doi,D-1,2027-03-31,8000
      Doi,D-2,2027-04-20,2000000
      Doi,D-3,2027-06-10,20000
      """)

    expect run_command(audit_command) == printed("""
      {audit_header}
      Month end,due on a bank holiday or a weekend,Doi,D-3,2027-06-10,20000,2027-07-25,2027-07-23,
      Month end,paid at once though the total is split,Baba,B-2,2027-02-12,999000,2027-03-25,2027-03-25,2027-05-25
      Month end,paid at once though the total is split,Doi,D-1,2027-03-31,8000,2027-05-25,2027-05-25,2027-07-23
      Month end,paid at once though the total is split,Doi,D-2,2027-04-20,2000000,2027-05-25,2027-05-25,2027-07-23
      Month end,carried forward to a later closing,Baba,B-1,2027-01-12,5000,2027-02-25,2027-03-25,2027-05-25
      "Month end","carried forward to a later closing","Chiba","C-1","2027-03-15","-7000","2027-04-25","",""
      """)
  })
}

test "compare mentions the wait, and keeps its dates" with scenarios {
  with_samples(() => {
    terms = """
      terms Tenth
        close on day 20, pay 1 month later on day 10
        on a bank holiday, pay earlier
        above 1,000,000 yen, hold back 40% for 2 months
        under 10,000 yen, wait up to 1 closing
      """

    write_file("holidays", "2027-01-01\n2028-12-31\n")
    write_file("terms", terms)
    expect run_command(compare_command) == printed("Tenth: no old code to compare with")

    write_file("terms", "{terms}\n  old code 20110")
    expect run_command(compare_command) == printed("""
      Tenth (old code 20110): 90 of 365 invoice dates differ
        due on a bank holiday or a weekend: 90 dates
          2027-02-21 to 2027-03-20  old 2027-04-10  new 2027-04-09 (moved from 2027-04-10)
          2027-05-21 to 2027-06-20  old 2027-07-10  new 2027-07-09 (moved from 2027-07-10)
          2027-08-21 to 2027-09-20  old 2027-10-10  new 2027-10-08 (moved from 2027-10-10)
        Totals above 1,000,000 yen are also split now, whatever their dates.
        Totals under 10,000 yen may also wait now, whatever their dates.
      """)
  })
}
