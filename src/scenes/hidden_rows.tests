// No row of a CSV file may be lost inside a cell or the header.

import server/scenarios { run_command, write_file }
import ../main { audit_command, ledger_command, schedule_command, with_samples }
import ./files { pay_earlier, twentieth_terms }
import ./outputs { printed, refused, schedule_header }

const hidden_row = "a quoted cell runs on into what looks like another row, which would be lost"

test "no row is lost inside another" with scenarios {
  with_samples(() => {
    // A clerk has typed " to mean "as above".
    write_file(
      "invoices",
      """
        supplier,invoice,date,yen,note
        Aoki Steel,1,2027-01-08,400,pipe
        Aoki Steel,2,2027-01-08,500,"
        Aoki Steel,3,2027-01-08,600,"
        """,
    )
    expect run_command(each(schedule_command, audit_command)) == refused("invoices:3: {hidden_row}")

    write_file("codes", "supplier,code,note\nAoki,20130,\"\nDoi,30125,\"\n")
    expect run_command("rewrite codes") == refused("codes:2: {hidden_row}")
  })
}

test "no row is lost behind a bare carriage return between two ditto marks" with scenarios {
  with_samples(() => {
    write_file("terms", twentieth_terms([pay_earlier, "supplier Aoki"]))
    write_file(
      "invoices",
      "supplier,invoice,date,yen,note\nAoki,A-1,2027-01-08,1000,\"\rAoki,A-2,2027-01-09,2000,\"\n",
    )
    expect run_command(each(schedule_command, ledger_command, audit_command))
      == refused("invoices:2: {hidden_row}")

    write_file("codes", "supplier,code,note\nAoki,20130,\"\rDoi,30125,\"\n")
    expect run_command("rewrite codes") == refused("codes:2: {hidden_row}")
  })
}

test "a cell that reads both as a note and as rows is refused" with scenarios {
  with_samples(() => {
    write_file("terms", twentieth_terms([pay_earlier, "supplier Aoki"]))
    write_file(
      "invoices",
      """
        supplier,invoice,date,yen,note
        Aoki,A-1,2027-01-08,1000,"
        Aoki,A\u{b}2,2027-01-09,2000,"

        """,
    )

    expect run_command(schedule_command) == refused("invoices:2: {hidden_row}")
  })
}

test "a hidden row is refused where its cell starts, even after a note of two lines"
    with scenarios {
  with_samples(() => {
    write_file("codes", "supplier,code,note,bank\nAoki,20130,\"new\nin May\",\"\nDoi,30125,,\"\n")
    expect run_command("rewrite codes") == refused("codes:3: {hidden_row}")
  })
}

test "no row is lost inside the header" with scenarios {
  with_samples(() => {
    write_file("invoices", "supplier,invoice,date,yen,note\u{85}Aoki Steel,1,2027-01-08,400,pipe")
    expect run_command(schedule_command) == refused(
      "invoices:1: a line has to end in LF or CR LF, and this has another line break in it"
    )
  })
}

test "a real note may have a bare carriage return, and A1 and Aー1 aren't A-1" with scenarios {
  with_samples(() => {
    write_file("terms", twentieth_terms([pay_earlier, "supplier Aoki"]))
    write_file(
      "invoices",
      """
        supplier,invoice,date,yen,note
        Aoki,A-1,2027-01-08,1000,"Bolts, nuts\rand washers"
        Aoki,A1,2027-01-09,2000,
        Aoki,Aー1,2027-01-10,4000,
        Aoki,A\u{2212}2,2027-01-11,8000,
        """,
    )

    expect run_command(schedule_command) == printed("""
      {schedule_header}
      2027-02-26,Aoki,15000,1 of 1,2027-02-28,2027-01-20,15000,A-1 / A1 / Aー1 / A\u{2212}2
      """)
  })
}
