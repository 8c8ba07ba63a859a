// Each command's report, in the ordinary cases.

import server/scenarios { run_command, write_file }
import ../main { audit_command, schedule_command, with_samples }
import ./files {
  hold_back, holidays_of_2027, pay_earlier, twentieth_terms, write_invoices, write_split_invoice,
}
import ./outputs { audit_header, printed, refused, schedule_header }

test "rewrite prints a set of terms for each code" with scenarios {
  with_samples(() => {
    expect run_command("rewrite codes") == printed("""
      terms Code 20130
        close on day 20, pay 1 month later at month end
        on a bank holiday, pay earlier
        old code 20130
        supplier Aoki Steel
        supplier 千葉製紙

      terms Code 30125
        close at month end, pay 1 month later on day 25
        on a bank holiday, pay earlier
        old code 30125
        supplier Doi Textiles

      terms Code 30120
        close at month end, pay 1 month later on day 20
        on a bank holiday, pay earlier
        old code 30120
        supplier Endo Foods
      """)
    expect run_command("rewrite codes --on-holiday later").stdout.count("holiday, pay later") == 3
  })
}

test "rewrite can have every set of terms pay later within the month" with scenarios {
  with_samples(() => {
    write_file("codes", "supplier,code\nAoki,20130\nDoi,30125\n")
    expect run_command("rewrite codes --on-holiday later-within-month") == printed("""
      terms Code 20130
        close on day 20, pay 1 month later at month end
        on a bank holiday, pay later within the month
        old code 20130
        supplier Aoki

      terms Code 30125
        close at month end, pay 1 month later on day 25
        on a bank holiday, pay later within the month
        old code 30125
        supplier Doi
      """)
  })
}

test "rewrite puts suppliers of one code together, even if it has lost its leading zero"
    with scenarios {
  with_samples(() => {
    write_file(
      "codes",
      """
        code,bank,supplier
        30210,East,Endo
        5130,West,Aoki
        30210,East,千葉製紙
        05130,West,Doi
        """,
    )

    expect run_command("rewrite codes") == printed("""
      terms Code 30210
        close at month end, pay 2 months later on day 10
        on a bank holiday, pay earlier
        old code 30210
        supplier Endo
        supplier 千葉製紙

      terms Code 05130
        close on day 5, pay 1 month later at month end
        on a bank holiday, pay earlier
        old code 05130
        supplier Aoki
        supplier Doi
      """)
  })
}

test "schedule lists each payment" with scenarios {
  with_samples(() => {
    expect run_command(schedule_command) == printed("""
      \u{feff}pay_on,supplier,yen,part,agreed_day,closes,period_total,invoices
      2027-02-26,Aoki Steel,750001,1 of 2,2027-02-28,2027-01-20,1250001,A-101 / A-102
      2027-03-31,Aoki Steel,96800,1 of 1,2027-03-31,2027-02-20,96800,A-103
      2027-04-26,Doi Textiles,275000,1 of 1,2027-04-25,2027-03-31,275000,D-31
      2027-04-30,Aoki Steel,500000,2 of 2,2027-04-30,2027-01-20,1250001,A-101 / A-102
      2027-04-30,千葉製紙,54000,1 of 1,2027-04-30,2027-03-20,54000,C-7
      "2027-04-30","Endo Foods","33000","1 of 1","2027-05-05","2027-04-15","33000","'E-5"
      2027-05-25,Doi Textiles,110000,1 of 1,2027-05-25,2027-04-30,110000,D-32 / D-33
      2027-07-26,Doi Textiles,64000,1 of 1,2027-07-25,2027-06-30,64000,D-34
      """)
  })
}

test "schedule splits a period's total, and only if it's above the threshold" with scenarios {
  with_samples(() => {
    write_file("holidays", holidays_of_2027)
    write_file("terms", twentieth_terms([
      pay_earlier,
      hold_back,
      "supplier Aoki",
      "supplier Baba",
      "supplier Doi",
    ]))

    write_invoices("""
      Aoki,A-1,2027-01-25,800000
      Aoki,A-2,2027-02-05,800000
      Baba,B-1,2027-02-20,1000000
      Doi,D-1,2027-02-20,1000002
      """)

    expect run_command(schedule_command) == printed("""
      {schedule_header}
      2027-03-31,Aoki,960000,1 of 2,2027-03-31,2027-02-20,1600000,A-1 / A-2
      2027-03-31,Baba,1000000,1 of 1,2027-03-31,2027-02-20,1000000,B-1
      2027-03-31,Doi,600002,1 of 2,2027-03-31,2027-02-20,1000002,D-1
      2027-05-31,Aoki,640000,2 of 2,2027-05-31,2027-02-20,1600000,A-1 / A-2
      2027-05-31,Doi,400000,2 of 2,2027-05-31,2027-02-20,1000002,D-1
      """)
  })
}

test "compare covers whole years" with scenarios {
  with_samples(() => {
    command = "compare terms --holidays holidays"
    brief = run_command("{command} --from 2027 --to 2028")
    expect brief.exit_code == 0 and brief.stderr == ""
    expect brief.stdout.count("of 731 invoice dates differ") == 3
    expect brief.stdout.contains("missed the month-end closing: 14 dates")
    expect brief.stdout.contains("more runs")
    expect not run_command("{command} --from 2027 --to 2028 --all").stdout.contains("more runs")

    expect run_command("{command} --from 2030 --to 2031").stderr.contains("listed in 2031, 2032,")
    expect run_command("{command} --from 2028 --to 2027").stderr.contains("--from is after --to")
    expect run_command("{command} --from 9999 --to 9999")
      == refused("Twentieth: a payment would fall after the year 9999")
  })
}

test "audit lists the invoices that the old routine pays wrongly, and no others" with scenarios {
  with_samples(() => {
    expect run_command(audit_command) == printed("""
      \u{feff}terms,cause,supplier,invoice,date,yen,old_day,new_day,second_part
      Twentieth,due on a day that February doesn't have,Aoki Steel,A-101,2027-01-08,820000,2027-02-30,2027-02-26,2027-04-30
      Twentieth,due on a day that February doesn't have,Aoki Steel,A-102,2027-01-20,430001,2027-02-30,2027-02-26,2027-04-30
      Twentieth,due on the 30th of a 31-day month,Aoki Steel,A-103,2027-02-01,96800,2027-03-30,2027-03-31,
      Month end,due on a bank holiday or a weekend,Doi Textiles,D-34,2027-06-10,64000,2027-07-25,2027-07-26,
      Month end,dated the 31st and missed the month-end closing,Doi Textiles,D-31,2027-03-31,275000,2027-05-25,2027-04-26,
      "Twice a month","in a closing that the old code has no room for","Endo Foods","'E-5","2027-04-09","33000","2027-05-20","2027-04-30",""
      """)
  })
}

test "audit tells a missed closing from a second closing and from a wrong code" with scenarios {
  with_samples(() => {
    write_file("holidays", "{holidays_of_2027}2028-01-01\n2028-12-31\n")
    write_file(
      "terms",
      """
        terms Twice a month
          close on day 15, pay 1 month later on day 5
          close at month end, pay 1 month later on day 20
          on a bank holiday, pay earlier
          old code 30120
          supplier Endo

        terms Wrong code
          close on day 20, pay 1 month later on day 25
          on a bank holiday, pay later
          old code 15110
          supplier Aoki

        {twentieth_terms([pay_earlier, "old code 20130", "supplier Doi"])}
        """,
    )

    write_invoices("""
      Endo,N-1,2027-03-15,1000
      Endo,N-2,2027-03-30,2000
      Endo,N-3,2027-03-31,4000
      Aoki,A-1,2027-01-18,8000
      Doi,D-1,2028-01-20,16000
      """)

    expect run_command(audit_command) == printed("""
      {audit_header}
      Twice a month,dated the 31st and missed the month-end closing,Endo,N-3,2027-03-31,4000,2027-05-20,2027-04-20,
      Twice a month,in a closing that the old code has no room for,Endo,N-1,2027-03-15,1000,2027-04-20,2027-04-05,
      Wrong code,the old code doesn't match the terms,Aoki,A-1,2027-01-18,8000,2027-03-10,2027-02-25,
      Twentieth,due on a day that February doesn't have,Doi,D-1,2028-01-20,16000,2028-02-30,2028-02-29,
      """)
  })
}

test "audit lists a split total even if its first part is on the old day" with scenarios {
  with_samples(() => {
    write_invoices("Aoki Steel,A-1,2027-03-01,1000001\n千葉製紙,C-1,2027-03-01,1000000")
    expect run_command(audit_command).stdout.lines()[1..] == [
      "Twentieth,paid at once though the total is split,Aoki Steel,A-1,2027-03-01,1000001,2027-04-30,2027-04-30,2027-06-30",
    ]
  })
}

test "audit shows the day that a second part is moved to" with scenarios {
  with_samples(() => {
    write_split_invoice()
    write_file("holidays", "2027-01-01\n2027-12-31\n")
    expect run_command(audit_command) == printed("""
      {audit_header}
      Twentieth,due on the 30th of a 31-day month,Doi,D-1,2027-09-10,2000001,2027-10-30,2027-10-29,2027-12-30
      """)
  })
}
