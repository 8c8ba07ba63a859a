// A spreadsheet has to show a report as it was meant.

import server/scenarios { run_command, write_file }
import ../main { audit_command, ledger_command, schedule_command, with_samples }
import ./files { holidays_of_2027, pay_earlier, twentieth_terms, write_invoices, year_end_terms }
import ./outputs { printed, schedule_header }

test "an invoice number can't run as a formula" with scenarios {
  with_samples(() => {
    write_invoices("Aoki Steel,=1+1,2027-02-01,500")
    expect run_command(schedule_command).stdout.lines()[1]
      == `"2027-03-31","Aoki Steel","500","1 of 1","2027-03-31","2027-02-20","500","'=1+1"`
  })
}

// A spreadsheet would show these as 123, 2.02701E+18 and March 12.
test "a spreadsheet can't change an invoice number" with scenarios {
  with_samples(() => {
    number = each("00123", "2027010800001234567", "3-12")
    write_invoices("Aoki Steel,{number},2027-02-01,500")
    expect run_command(each(schedule_command, ledger_command, audit_command)).stdout
      .contains("\"'{number}\"")
  })
}

test "a spreadsheet can't change a name, and still gets the dates and the yen as such"
    with scenarios {
  with_samples(() => {
    write_file("terms", year_end_terms(name: "30/30", supplier: "0042"))
    write_invoices("0042,1,2027-03-01,500\n0042,2,2027-03-02,-70")
    expect run_command(schedule_command).stdout.lines()[1].replace("\"", "")
      == "2027-03-31,'0042,430,1 of 1,2027-03-31,2027-03-31,430,'1 / 2"
    expect run_command(ledger_command).stdout.lines()[1].replace("\"", "")
      == "'0042,2027-03-31,0,430,430,0,2027-03-31,,'1 / 2"
    expect run_command(audit_command).stdout.lines()[2].replace("\"", "")
      == "'30/30,due on the 30th of a 31-day month,'0042,2,2027-03-02,-70,2027-03-30,2027-03-31,"
  })
}

test "a file that a spreadsheet saved is read, and its invoice numbers go back unchanged"
    with scenarios {
  with_samples(() => {
    write_file("holidays", holidays_of_2027)
    write_file("terms", twentieth_terms([pay_earlier, "supplier Aoki"]))
    write_file(
      "invoices",
      """
        \u{feff}date,yen,note,invoice,supplier\r
        2027-03-01,"1,500",pipe,00123,AOKI\r
        ,,,,\r
        2027-02-01, 700 ,,=1+1, aoki\r

        """,
    )

    expect run_command(schedule_command) == printed("""
      {schedule_header}
      "2027-03-31","Aoki","700","1 of 1","2027-03-31","2027-02-20","700","'=1+1"
      "2027-04-30","Aoki","1500","1 of 1","2027-04-30","2027-03-20","1500","'00123"
      """)
  })
}
