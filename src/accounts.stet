// Reads a CSV file of invoices, and sorts them into an account for each supplier.

import time
import unicode
import ./bank { Calendar }
import ./input/csv_rows { Record, cell, each_row, is_blank, records }
import ./input/mistakes { Mistake }
import ./input/repeats { note_once }
import ./input/values
import ./periods { OutOfCalendar }
import ./report { Refusal }
import ./statements { Invoice, Statement, TotalTooLarge }
import ./terms { Terms }

// The invoices are in the order of their dates.
pub data Account { supplier: Str, terms: read Terms, invoices: List<Invoice> = [] }

pub fn Account.statements(self, calendar: Calendar) -> List<Statement> {
  claim if succeeds {
    statements.statements(@terms, calendar, @invoices) returns all and result == all
  }

  statements.statements(@terms, calendar, @invoices) catch e {
    fail match e {
      OutOfCalendar(_) => report.out_of_calendar(@supplier)
      TotalTooLarge(total) => Refusal {
        message: "{@supplier}: the total that closes on {total.closes} is too large",
      }
    }
  }
}

// Returns an account for every supplier in the terms, in their order.
pub fn parse(text: Str, all_terms: [Terms]) -> List<Account> {
  // An account has the invoice of each row that names its supplier, once, and no others.
  claim if succeeds {
    every account in result {
      is_permutation(account.invoices, billed_by(account.supplier, text, records(text)))
    }
  }

  // No row is lost: each is an invoice, and names the supplier of an account.
  claim if succeeds {
    every record in records(text) {
      is_accounted_for(result.map(account => account.supplier), text, record)
    }
  }

  // No row is paid twice: a supplier has only one account.
  claim if succeeds {
    every i in 0..result.size {
      every j in 0..i {
        unicode.name_key(result[i].supplier) != unicode.name_key(result[j].supplier)
      }
    }
  }

  // An account is under its supplier's own terms.
  claim if succeeds {
    every account in result {
      all_terms.has(account.terms) and account.terms.suppliers.has(account.supplier)
    }
  }

  var accounts = List<Account>()
  for terms in all_terms {
    for supplier in terms.suppliers { accounts.push(Account { supplier, terms }) }
  }

  invoices = read_invoices(text, accounts.map(account => account.supplier))
  for at, found in take invoices { accounts[at].invoices = found }
  for edit account in accounts { account.invoices.sort_by(invoice => invoice.date) }
  accounts
}

// Returns the invoices of each supplier, in the order of the file.
fn read_invoices(text: Str, suppliers: [Str]) -> List<List<Invoice>> {
  claim if succeeds {
    result.size == suppliers.size
      and every at, supplier in suppliers { result[at] == billed_by(supplier, text, records(text)) }
  }

  claim if succeeds {
    every record in records(text) { is_accounted_for(suppliers, text, record) }
  }

  claim if succeeds {
    every i in 0..suppliers.size {
      every j in 0..i {
        unicode.name_key(suppliers[i]) != unicode.name_key(suppliers[j])
      }
    }
  }

  positions = positions_of(suppliers)
  var invoices = List.filled(suppliers.size, List<Invoice>())

  // An invoice that's listed twice would be paid twice. Each supplier has its own numbers.
  var number_lines = List.filled(suppliers.size, Map<Text, Int>())
  each_row(text, ["supplier", "invoice", "date", "yen"], (index, line, cells) => {
    invariant invoices.size == suppliers.size
    invariant every at, supplier in suppliers {
      invoices[at] == billed_by(supplier, text, records(text)[..index])
    }

    invariant every record in records(text)[..index] { is_accounted_for(suppliers, text, record) }

    spec current = records(text)[index]
    prove not is_blank(current)
    prove cells[0] == cell(text, current, "supplier")
    prove cells[1] == cell(text, current, "invoice")
    prove cells[2] == cell(text, current, "date")
    prove cells[3] == cell(text, current, "yen")

    at = positions.get(unicode.name_key(cells[0]))
      else fail Mistake { message: "no terms have the supplier \"{cells[0]}\"" }
    prove every other, supplier in suppliers { is_from(supplier, text, current) == (other == at) }

    number = values.name(cells[1])
    note_once(edit number_lines[at], number, line)
    invoice = Invoice { number, date: values.date(cells[2]), yen: values.yen(cells[3]) }
    prove invoice_in(text, current) == invoice
    invoices[at].push(invoice)
  })

  invoices
}

fn positions_of(suppliers: [Str]) -> Map<Text, Size> {
  claim every at, supplier in suppliers { result.get(unicode.name_key(supplier)) == at }
  claim every key, at in result {
    at < suppliers.size and key == unicode.name_key(suppliers[at])
  }

  var positions = Map<Text, Size>()
  for at, supplier in suppliers {
    key = unicode.name_key(supplier)
    if positions.has(key) { panic("a terms file has each supplier only once") }
    positions[key] = at
  }

  positions
}

spec fn is_from(supplier: Str, text: Str, record: Record) -> Bool {
  not is_blank(record)
    and supplier.size <= Size.max_items()
    and unicode.name_key(cell(text, record, "supplier")) == unicode.name_key(supplier)
}

spec fn is_accounted_for(suppliers: [Str], text: Str, record: Record) -> Bool {
  is_blank(record)
    or invoice_in(text, record) is not none
      and any supplier in suppliers { is_from(supplier, text, record) }
}

spec fn invoice_in(text: Str, record: Record) -> Invoice? {
  Invoice {
    number: unicode.trim(cell(text, record, "invoice")),
    date: try time.parsed_date(cell(text, record, "date")),
    yen: try cell(text, record, "yen").replace(",", "").to_int(),
  }
}

// The invoices on those of `rows` that name the supplier, in their order.
spec fn billed_by(supplier: Str, text: Str, rows: [Record]) -> [Invoice] {
  last = rows.last() else return []
  before = billed_by(supplier, text, rows[..rows.size - 1])
  if is_from(supplier, text, last) and invoice_in(text, last) is some(invoice) {
    before + [invoice]
  } else {
    before
  }
}
