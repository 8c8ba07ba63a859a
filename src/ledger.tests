import time { Date }
import ./accounts
import ./helpers { day, days_after, rows_in }
import ./schedule { schedule }
import ./terms { WaitLimit }
import ./terms_file

type Offset = Int where 0 <= it <= 200
type Supplier = aoki | doi
data Bill { supplier: Supplier, offset: Offset, yen: i8 }

fn Bill.date(self) -> Date { days_after(day("2027-01-01"), @offset) }

fn yen(cell: Str) -> Int { cell.to_int() else panic("the cell is a number") }

fn closings_between(from: Date, before: Date) -> Int {
  from.through(before).count(date => date < before and date.day is 10 | 25)
}

test "no yen is lost, paid twice or kept waiting too long" (limit: WaitLimit, bills: List<Bill>) {
  all_terms = terms_file.parse("""
    terms Drawn
      close on day 10, pay 2 months later on day 5
      close on day 25, pay the same month at month end
      on a bank holiday, pay later
      above 50 yen, hold back 40% for 1 month
      under 100 yen, wait up to {limit} closings
      supplier doi
      supplier aoki
    """)

  var text = "supplier,invoice,date,yen\n"
  for number, bill in bills {
    text.add("{bill.supplier.name},N{number},{bill.date()},{bill.yen}\n")
  }

  books = accounts.parse(text, all_terms)
  calendar = Calendar.parse("2027-03-31\n2027-05-05")
  shown = ledger(books, calendar)
  scheduled = schedule(books, calendar)
  expect shown.pay_days == scheduled.pay_days

  for supplier in Supplier.all {
    payments = rows_in(scheduled.text).filter(row => row["supplier"] == supplier.name)
    expect payments.all(payment => yen(payment["yen"]) > 0)

    var carried = 0, owed_since = day("2027-01-01")
    for row in rows_in(shown.text).filter(row => row["supplier"] == supplier.name) {
      if carried <= 0 { owed_since = day(row["closes"]) }
      expect closings_between(owed_since, day(row["closes"])) <= limit

      parts = payments.filter(payment => payment["closes"] == row["closes"])
      expect yen(row["paid"]) == parts.sum(part => yen(part["yen"]))
      expect row["pay_on"] + row["second_part"] == parts.map(part => part["pay_on"]).join("")

      expect yen(row["brought_forward"]) == carried
      carried += yen(row["billed"]) - yen(row["paid"])
      expect yen(row["carried_forward"]) == carried
    }

    billed = bills.filter(bill => bill.supplier == supplier).sum(bill => Int(bill.yen))
    expect carried <= 0 and payments.sum(payment => yen(payment["yen"])) + carried == billed
  }
}
