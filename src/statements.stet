// Turns one supplier's invoices into a statement for each closing period.

import time { Date }
import ./bank { Calendar, is_bank_day }
import ./periods {
  Closings, Period, has_right_step, is_in_period, is_next_closing, period_after, period_of,
}
import ./terms { Payment, Terms, are_agreed_payments }

// A return or a discount has a negative amount.
pub data Invoice { number: Text, date: Date, yen: Int }

pub data Statement {
  period: Period,
  invoices: List<Invoice>,  // The period's own, even if a later closing settles them.
  brought_forward: Int,
  total: Int,  // The invoices, and what's brought forward.
  payments: List<Payment>,  // If there are none, the total is carried forward.
  waits: Size,  // At how many closings in a row it has now waited, or 0 if it isn't waiting.
}

pub data TotalTooLarge { closes: Date }

type Batch { period: Period, invoices: List<Invoice> }

// After a credit, the period's own invoices can add up to more than an Int holds.
pub fn Statement.billed(self) -> i128 { i128(@total) - @brought_forward }

pub fn Statement.pays(self) -> Bool { not @payments.is_empty() }

pub fn Statement.carried_forward(self) -> Int {
  if @pays() { 0 } else { @total }
}

// Returns what the last of a supplier's statements carries forward.
pub fn balance(all: [Statement]) -> Int {
  if all.last() is some(last) { last.carried_forward() } else { 0 }
}

// Returns the invoices that are carried past the last of a supplier's statements.
pub fn unsettled(all: [Statement]) -> List<Invoice> {
  from = if all.find_last_where(statement => statement.pays()) is some(at) { at + 1 } else { 0 }
  all[from..].flat_map(statement => statement.invoices)
}

// Returns a statement for each closing that has invoices or a waiting total, in their order.
pub fn statements(terms: Terms, calendar: Calendar, invoices: [Invoice]) -> List<Statement> {
  // A statement has all of its period's invoices and no others, whatever the holidays are.
  claim if succeeds {
    every statement in result {
      statement.invoices == dated_in(terms.closings, statement.period.closes, invoices)
    }
  }

  // No invoice is left out, and no period has two statements.
  claim if succeeds {
    every invoice in invoices {
      any statement in result {
        is_in_period(terms.closings, invoice.date, statement.period.closes)
      }
    }
  }

  claim if succeeds {
    every i in 0..result.size {
      every j in 0..i { result[j].period.closes < result[i].period.closes }
    }
  }

  claim if succeeds {
    every statement in result { is_paid_properly(statement, calendar) }
  }

  // A total that doesn't wait is paid as its closing's step says, in these terms.
  claim if succeeds {
    every statement in result {
      has_right_step(terms.closings, statement.period)
        and if statement.waits > 0 {
          not statement.pays()
        } else {
          are_agreed_payments(
            terms, calendar, statement.period, statement.total, statement.payments,
          )
        }
    }
  }

  // Each statement brings forward what the one before it carried.
  claim if succeeds {
    every at, statement in result { statement.brought_forward == balance(result[..at]) }
  }

  // What the supplier billed is paid or still carried, to the yen.
  claim if succeeds {
    paid_in(result) + balance(result) == invoices.sum(invoice => invoice.yen)
  }

  batches = by_closing_date(terms.closings, invoices)
  var all = List<Statement>()
  for closes in batches.keys().sorted() {
    close_while_waiting(terms, calendar, edit all, before: closes)
    all.push(next_statement(terms, calendar, all, batches[closes]))
  }

  close_while_waiting(terms, calendar, edit all, before: none)
  all
}

// Takes a waiting total through closings without invoices. `before` is the next that has some.
fn close_while_waiting(terms: Terms, calendar: Calendar, edit all: List<Statement>, before: Date?) {
  while waited(all) > 0 {
    period = period_after(terms.closings, all[all.size - 1].period.closes)
    if period.closes == before { return }
    all.push(next_statement(terms, calendar, all, Batch { period, invoices: [] }))
  }
}

fn next_statement(
  terms: Terms,
  calendar: Calendar,
  earlier: [Statement],
  batch: Batch,
) -> Statement {
  Batch { period, invoices } = batch
  brought_forward = balance(earlier)
  total = total_of(brought_forward, invoices) else fail TotalTooLarge { closes: period.closes }
  waits = if terms.lets_wait(total, waited(earlier)) { waited(earlier) + 1 } else { 0 }
  payments: List<Payment> = if waits > 0 { [] } else { terms.payments(calendar, period, total) }
  Statement { period, invoices, brought_forward, total, payments, waits }
}

fn waited(all: [Statement]) -> Size { all.last()?.waits else 0 }

fn by_closing_date(closings: Closings, invoices: [Invoice]) -> Map<Date, Batch> {
  claim if succeeds {
    every closes, batch in result {
      batch.period.closes == closes
        and has_right_step(closings, batch.period)
        and batch.invoices == dated_in(closings, closes, invoices)
    }
  }

  claim if succeeds {
    every closes: Date {
      result.has(closes) == (dated_in(closings, closes, invoices).size > 0)
    }
  }

  claim if succeeds {
    every invoice in invoices {
      any closes, _ in result { is_in_period(closings, invoice.date, closes) }
    }
  }

  claim if succeeds {
    billed(result.entry_list()) == invoices.sum(invoice => invoice.yen)
  }

  var batches = Map<Date, Batch>()
  for at, invoice in invoices {
    invariant billed(batches.entry_list()) == invoices[..at].sum(done => done.yen)
    invariant every closes, batch in batches {
      batch.period.closes == closes
        and has_right_step(closings, batch.period)
        and batch.invoices == dated_in(closings, closes, invoices[..at])
    }

    invariant every closes: Date {
      batches.has(closes) == (dated_in(closings, closes, invoices[..at]).size > 0)
    }

    invariant every done in invoices[..at] {
      any closes, _ in batches { is_in_period(closings, done.date, closes) }
    }

    period = period_of(closings, invoice.date)
    batches.get_or_insert(period.closes, Batch { period, invoices: [] }).invoices.push(invoice)
  }

  batches
}

// Returns none if the total doesn't fit in an Int. The order of the invoices makes no difference.
fn total_of(brought_forward: Int, invoices: [Invoice]) -> Int? {
  claim if result is some(total) {
    total == brought_forward + invoices.sum(invoice => invoice.yen)
  }

  var total: i128 = brought_forward
  for invoice in invoices { total += invoice.yen }
  Int.of(total)
}

spec fn dated_in(closings: Closings, closes: Date, invoices: [Invoice]) -> [Invoice] {
  invoices.filter(invoice => is_in_period(closings, invoice.date, closes))
}

spec fn billed(batches: [MapEntry<Date, Batch>]) -> Int {
  batches.sum(entry => entry.value.invoices.sum(invoice => invoice.yen))
}

pub spec fn paid_in(all: [Statement]) -> Int {
  all.sum(statement => statement.payments.sum(payment => payment.yen))
}

spec fn is_paid_properly(statement: Statement, calendar: Calendar) -> Bool {
  statement.total == statement.brought_forward + statement.invoices.sum(invoice => invoice.yen)
    and statement.payments.sum(payment => payment.yen) + statement.carried_forward()
      == statement.total
    and every payment in statement.payments {
      payment.yen > 0
        and is_bank_day(calendar, payment.day.date)
        and statement.period.closes <= payment.day.date
    }
}
