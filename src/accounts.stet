// Reads a CSV file of invoices, and sorts them into an account for each supplier.

import unicode
import ./bank { Calendar }
import ./input { Mistake }
import ./periods { OutOfCalendar }
import ./report { Refusal }
import ./statements { Invoice, Statement, TotalTooLarge }
import ./terms { Terms }

// The invoices are in the order of their dates.
pub data Account { supplier: Str, terms: read Terms, invoices: List<Invoice> = [] }

pub fn Account.statements(self, calendar: Calendar) -> List<Statement> {
  claim if succeeds {
    statements.statements(@terms, calendar, @invoices) returns all and result == all
  }

  statements.statements(@terms, calendar, @invoices) catch e {
    fail match e {
      OutOfCalendar(_) => report.out_of_calendar(@supplier)
      TotalTooLarge(total) => Refusal {
        message: "{@supplier}: the total that closes on {total.closes} is too large",
      }
    }
  }
}

// Returns an account for every supplier in the terms, in their order.
pub fn parse(text: Str, all_terms: [Terms]) -> List<Account> {
  var accounts = List<Account>(), positions = Map<Text, Size>()
  for terms in all_terms {
    for supplier in terms.suppliers {
      positions[unicode.name_key(supplier)] = accounts.size
      accounts.push(Account { supplier, terms })
    }
  }

  // An invoice that's listed twice would be paid twice. Each supplier has its own numbers.
  var number_lines = List.filled(accounts.size, Map<Text, Int>())
  input.each_row(text, ["supplier", "invoice", "date", "yen"], (line, cells) => {
    at = positions.get(unicode.name_key(cells[0]))
      else fail Mistake { message: "no terms have the supplier \"{cells[0]}\"" }

    number = input.name(cells[1])
    input.note_once(edit number_lines[at], number, line)
    accounts[at].invoices.push(Invoice {
      number,
      date: input.date(cells[2]),
      yen: input.yen(cells[3]),
    })
  })

  for edit account in accounts { account.invoices.sort_by(invoice => invoice.date) }
  accounts
}
