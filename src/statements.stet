// Turns one supplier's invoices into a statement for each closing period.

import time { Date }
import ./bank { Calendar, is_bank_day }
import ./periods { Closings, Period, has_right_step, is_in_period, period_of }
import ./terms { Payment, Terms, are_agreed_payments }

// A return or a discount has a negative amount.
pub data Invoice { number: Text, date: Date, yen: Int }

pub data Statement { period: Period, invoices: List<Invoice>, total: Int, payments: List<Payment> }

pub data TotalTooLarge { closes: Date }

type Batch { period: Period, invoices: List<Invoice> }

// Returns the statements in the order of their first invoices.
pub fn statements(terms: Terms, calendar: Calendar, invoices: [Invoice]) -> List<Statement> {
  // A statement has all of its period's invoices and no others, whatever the holidays are.
  claim if succeeds {
    every statement in result {
      statement.invoices == dated_in(terms.closings, statement.period.closes, invoices)
    }
  }

  // No invoice is left out, and no period has two statements.
  claim if succeeds {
    every invoice in invoices {
      any statement in result {
        is_in_period(terms.closings, invoice.date, statement.period.closes)
      }
    }
  }

  claim if succeeds {
    every i in 0..result.size {
      every j in 0..i { result[i].period.closes != result[j].period.closes }
    }
  }

  claim if succeeds {
    every statement in result { is_paid_properly(statement, calendar) }
  }

  // Each period is paid as its own step says, in these terms.
  claim if succeeds {
    every statement in result {
      has_right_step(terms.closings, statement.period)
        and are_agreed_payments(
          terms, calendar, statement.period, statement.total, statement.payments,
        )
    }
  }

  // The supplier is paid what it billed, to the yen.
  claim if succeeds {
    result.sum(statement => statement.total) == invoices.sum(invoice => invoice.yen)
  }

  batches = by_closing_date(terms.closings, invoices)
  var all = List<Statement>()
  for _, batch in batches {
    invariant every closes: Date {
      all.any(statement => statement.period.closes == closes)
        == (batches.has(closes) and not _rest.has(closes))
    }

    invariant every i in 0..all.size {
      every j in 0..i { all[i].period.closes != all[j].period.closes }
    }

    invariant all.sum(statement => statement.total) + billed(_rest.entry_list())
      == billed(batches.entry_list())

    total = total_of(batch.invoices) else fail TotalTooLarge { closes: batch.period.closes }
    payments = terms.payments(calendar, batch.period, total)
    all.push(Statement { period: batch.period, invoices: batch.invoices, total, payments })
  }

  // Each invoice has a batch, and each batch now has a statement.
  prove every closes, _ in batches {
    any statement in all { statement.period.closes == closes }
  }

  all
}

fn by_closing_date(closings: Closings, invoices: [Invoice]) -> Map<Date, Batch> {
  claim if succeeds {
    every closes, batch in result {
      batch.period.closes == closes
        and has_right_step(closings, batch.period)
        and batch.invoices == dated_in(closings, closes, invoices)
    }
  }

  claim if succeeds {
    every closes: Date {
      result.has(closes) == (dated_in(closings, closes, invoices).size > 0)
    }
  }

  claim if succeeds {
    every invoice in invoices {
      any closes, _ in result { is_in_period(closings, invoice.date, closes) }
    }
  }

  claim if succeeds {
    billed(result.entry_list()) == invoices.sum(invoice => invoice.yen)
  }

  var batches = Map<Date, Batch>()
  for at, invoice in invoices {
    invariant billed(batches.entry_list()) == invoices[..at].sum(done => done.yen)
    invariant every closes, batch in batches {
      batch.period.closes == closes
        and has_right_step(closings, batch.period)
        and batch.invoices == dated_in(closings, closes, invoices[..at])
    }

    invariant every closes: Date {
      batches.has(closes) == (dated_in(closings, closes, invoices[..at]).size > 0)
    }

    invariant every done in invoices[..at] {
      any closes, _ in batches { is_in_period(closings, done.date, closes) }
    }

    period = period_of(closings, invoice.date)
    batches.get_or_insert(period.closes, Batch { period, invoices: [] }).invoices.push(invoice)
  }

  batches
}

// Returns none if the total doesn't fit in an Int. The order of the invoices makes no difference.
fn total_of(invoices: [Invoice]) -> Int? {
  claim if result is some(total) { total == invoices.sum(invoice => invoice.yen) }

  var total: i128 = 0
  for invoice in invoices { total += invoice.yen }
  Int.of(total)
}

spec fn dated_in(closings: Closings, closes: Date, invoices: [Invoice]) -> [Invoice] {
  invoices.filter(invoice => is_in_period(closings, invoice.date, closes))
}

spec fn billed(batches: [MapEntry<Date, Batch>]) -> Int {
  batches.sum(entry => entry.value.invoices.sum(invoice => invoice.yen))
}

spec fn is_paid_properly(statement: Statement, calendar: Calendar) -> Bool {
  statement.total == statement.invoices.sum(invoice => invoice.yen)
    and statement.payments.sum(payment => payment.yen) == statement.total
    and every payment in statement.payments {
      is_bank_day(calendar, payment.day.date) and statement.period.closes <= payment.day.date
    }
}
