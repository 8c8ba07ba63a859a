// Another kind of dash doesn't make a name or an invoice number new.

import server/scenarios { run_command, write_file }
import ../main { audit_command, compare_command, ledger_command, schedule_command, with_samples }
import ./files { pay_earlier, twentieth_terms, write_invoices, year_end_terms }
import ./outputs { refused }

test "an invoice isn't paid twice because its dash differs" with scenarios {
  with_samples(() => {
    write_file("terms", twentieth_terms([pay_earlier, "supplier Aoki"]))
    write_invoices("Aoki,A-1,2027-01-08,1000\nAoki,Ａ\u{2212}１,2027-01-08,1000")
    expect run_command(each(schedule_command, ledger_command, audit_command))
      == refused("invoices:3: \"Ａ\u{2212}１\" is already on line 2")
  })
}

test "a name isn't new because its dash differs" with scenarios {
  with_samples(() => {
    write_file("codes", "supplier,code\nAoki\u{2013}Doi,20130\nEndo,20130\nAoki\u{2010}Doi,30125\n")
    expect run_command("rewrite codes")
      == refused("codes:4: \"Aoki\u{2010}Doi\" is already on line 2")

    step = each("terms", "supplier")
    write_file("terms", "{year_end_terms()}\n{step} A-B\n{step} A\u{2015}B")
    expect run_command(compare_command) == refused("terms:7: \"A\u{2015}B\" is already on line 6")
  })
}

test "a dash is shown as it was written, and a supplier's has to be the one in the terms"
    with scenarios {
  with_samples(() => {
    write_file("terms", year_end_terms(supplier: "Aoki-Doi"))
    write_invoices("Aoki-Doi,A\u{2212}2,2027-03-01,5")
    expect run_command(each(schedule_command, ledger_command, audit_command)).stdout
      .contains("A\u{2212}2")

    write_invoices("Aoki\u{2010}Doi,A-2,2027-03-01,5")
    expect run_command(schedule_command)
      == refused("invoices:2: no terms have the supplier \"Aoki\u{2010}Doi\"")
  })
}
