// The holiday steps, and above all `pay later within the month`, in each report.

import server/scenarios { run_command, write_file }
import ../main { audit_command, compare_command, ledger_command, schedule_command, with_samples }
import ./files {
  holidays_of_2027, pay_within_month, twentieth_terms, write_invoices, year_end_terms,
}
import ./outputs { audit_header, ledger_header, printed, schedule_header }

test "schedule keeps month-end payments within their month" with scenarios {
  with_samples(() => {
    write_file("holidays", holidays_of_2027)
    write_file(
      "terms",
      """
        terms Twice a month
          close on day 15, pay 1 month later on day 15
          close at month end, pay 1 month later at month end
          on a bank holiday, pay later within the month
          supplier Aoki
        """,
    )

    write_invoices("""
      Aoki,A-1,2027-02-20,31000
      Aoki,A-2,2027-04-10,42000
      Aoki,A-3,2027-06-20,53000
      Aoki,A-4,2027-09-30,64000
      Aoki,A-5,2027-11-30,75000
      """)

    expect run_command(schedule_command) == printed("""
      {schedule_header}
      2027-03-31,Aoki,31000,1 of 1,2027-03-31,2027-02-28,31000,A-1
      2027-05-17,Aoki,42000,1 of 1,2027-05-15,2027-04-15,42000,A-2
      2027-07-30,Aoki,53000,1 of 1,2027-07-31,2027-06-30,53000,A-3
      2027-10-29,Aoki,64000,1 of 1,2027-10-31,2027-09-30,64000,A-4
      2027-12-30,Aoki,75000,1 of 1,2027-12-31,2027-11-30,75000,A-5
      """)
  })
}

test "within the month differs from later only where that would leave the month" with scenarios {
  with_samples(() => {
    write_file("holidays", "{holidays_of_2027}2027-08-30\n2027-08-31\n")
    write_file(
      "terms",
      """
        terms Within
          close on day 20, pay 1 month later on day 29
          on a bank holiday, pay later within the month
          supplier Aoki

        terms Later
          close on day 20, pay 1 month later on day 29
          on a bank holiday, pay later
          supplier Doi
        """,
    )

    write_invoices("""
      Aoki,A-1,2027-01-10,10000
      Aoki,A-2,2027-03-10,20000
      Aoki,A-3,2027-04-10,30000
      Aoki,A-4,2027-07-10,40000
      Doi,D-1,2027-01-10,10000
      Doi,D-2,2027-07-10,40000
      """)

    expect run_command(schedule_command) == printed("""
      {schedule_header}
      2027-02-26,Aoki,10000,1 of 1,2027-02-28,2027-01-20,10000,A-1
      2027-03-01,Doi,10000,1 of 1,2027-02-28,2027-01-20,10000,D-1
      2027-04-30,Aoki,20000,1 of 1,2027-04-29,2027-03-20,20000,A-2
      2027-05-31,Aoki,30000,1 of 1,2027-05-29,2027-04-20,30000,A-3
      2027-08-27,Aoki,40000,1 of 1,2027-08-29,2027-07-20,40000,A-4
      2027-09-01,Doi,40000,1 of 1,2027-08-29,2027-07-20,40000,D-2
      """)
  })
}

test "each part of a split, and a carried total, stays within its own month" with scenarios {
  with_samples(() => {
    write_file("holidays", holidays_of_2027)
    write_file(
      "terms",
      """
        terms Large and small
          close on day 20, pay 1 month later on day 29
          on a bank holiday, pay later within the month
          above 1,000,000 yen, hold back 40% for 2 months
          under 10,000 yen, wait up to 1 closing
          supplier Aoki

        terms Thirtieth
          close on day 20, pay 1 month later on day 30
          on a bank holiday, pay later within the month
          above 1,000,000 yen, hold back 40% for 3 months
          under 10,000 yen, wait up to 1 closing
          supplier Doi
        """,
    )

    write_invoices("""
      Aoki,A-1,2027-01-10,2000001
      Aoki,A-2,2027-03-10,4000
      Doi,D-1,2027-04-10,1500000
      Doi,D-2,2027-06-10,3000000
      Doi,D-3,2027-08-10,9999
      """)

    expect run_command(ledger_command) == printed("""
      {ledger_header}
      Aoki,2027-01-20,0,2000001,2000001,0,2027-02-26,2027-04-30,A-1
      Aoki,2027-03-20,0,4000,0,4000,,,A-2
      Aoki,2027-04-20,4000,0,4000,0,2027-05-31,,
      Doi,2027-04-20,0,1500000,1500000,0,2027-05-31,2027-08-30,D-1
      Doi,2027-06-20,0,3000000,3000000,0,2027-07-30,2027-10-29,D-2
      Doi,2027-08-20,0,9999,0,9999,,,D-3
      Doi,2027-09-20,9999,0,9999,0,2027-10-29,,
      """)
  })
}

test "a total that closes on its month's last weekend isn't paid before it's known" with scenarios {
  with_samples(() => {
    write_file("holidays", holidays_of_2027)
    write_file("terms", year_end_terms(holiday_step: pay_within_month))
    write_invoices("Aoki,A-1,2027-07-31,500")
    expect run_command(schedule_command) == printed("""
      {schedule_header}
      2027-08-02,Aoki,500,1 of 1,2027-07-31,2027-07-31,500,A-1
      """)
  })
}

test "a payment moves back to its closing day, and never past it" with scenarios {
  with_samples(() => {
    write_file("holidays", holidays_of_2027)
    write_file(
      "terms",
      """
        terms Earlier
          close at month end, pay the same month at month end
          on a bank holiday, pay earlier
          supplier Aoki

        terms Within
          close at month end, pay the same month at month end
          on a bank holiday, pay later within the month
          supplier Baba

        terms Thirtieth
          close on day 30, pay the same month at month end
          on a bank holiday, pay earlier
          supplier Doi
        """,
    )

    write_invoices("Aoki,A-1,2027-07-10,1000\nBaba,B-1,2027-07-10,2000\nDoi,D-1,2027-07-10,4000")
    expect run_command(schedule_command) == printed("""
      {schedule_header}
      2027-07-30,Doi,4000,1 of 1,2027-07-31,2027-07-30,4000,D-1
      2027-08-02,Aoki,1000,1 of 1,2027-07-31,2027-07-31,1000,A-1
      2027-08-02,Baba,2000,1 of 1,2027-07-31,2027-07-31,2000,B-1
      """)
  })
}

test "audit uses the days within the month, with the same causes" with scenarios {
  with_samples(() => {
    write_file("holidays", holidays_of_2027)
    write_file(
      "terms",
      """
        {twentieth_terms([pay_within_month, "old code 20130", "supplier Aoki"])}
        terms Month end
          close at month end, pay 1 month later on day 25
          on a bank holiday, pay later within the month
          old code 30125
          supplier Doi
        """,
    )

    write_invoices("""
      Aoki,A-1,2027-01-10,10000
      Aoki,A-2,2027-06-10,20000
      Aoki,A-3,2027-09-10,30000
      Aoki,A-4,2027-11-10,40000
      Doi,D-1,2027-03-10,50000
      """)

    expect run_command(audit_command) == printed("""
      {audit_header}
      Twentieth,due on a day that February doesn't have,Aoki,A-1,2027-01-10,10000,2027-02-30,2027-02-26,
      Twentieth,due on the 30th of a 31-day month,Aoki,A-3,2027-09-10,30000,2027-10-30,2027-10-29,
      Month end,due on a bank holiday or a weekend,Doi,D-1,2027-03-10,50000,2027-04-25,2027-04-26,
      """)
  })
}

test "compare uses the days within the month, and shows the agreed day" with scenarios {
  with_samples(() => {
    write_file("holidays", "{holidays_of_2027}2028-01-01\n2028-12-31\n")
    write_file(
      "terms",
      """
        terms Twenty-ninth
          close on day 20, pay 1 month later on day 29
          on a bank holiday, pay later within the month
          old code 20129
          supplier Aoki
        """,
    )

    expect run_command("{compare_command} --all") == printed("""
      Twenty-ninth (old code 20129): 139 of 365 invoice dates differ
        due on a bank holiday or a weekend: 119 dates
          2027-02-21 to 2027-03-20  old 2027-04-29  new 2027-04-30 (moved from 2027-04-29)
          2027-03-21 to 2027-04-20  old 2027-05-29  new 2027-05-31 (moved from 2027-05-29)
          2027-06-21 to 2027-07-20  old 2027-08-29  new 2027-08-30 (moved from 2027-08-29)
          2027-11-21 to 2027-12-20  old 2028-01-29  new 2028-01-31 (moved from 2028-01-29)
        due on a day that February doesn't have: 20 dates
          2027-01-01 to 2027-01-20  old 2027-02-29  new 2027-02-26 (moved from 2027-02-28)
      """)
  })
}
