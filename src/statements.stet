// Turns one supplier's invoices into a statement for each closing period, and carries what isn't
// paid from each to the next.

part proofs/statements

import time { Date }
import ./bank { Calendar, is_bank_day }
import ./periods {
  Closings, Period, has_right_step, is_closing_date, is_in_period, is_next_closing, period_after,
  period_of,
}
import ./terms { Payment, Terms, are_agreed_payments }

// A return or a discount has a negative amount.
pub data Invoice { number: Text, date: Date, yen: Int }

pub data Statement {
  period: Period,
  invoices: List<Invoice>,  // The period's own, even if a later closing settles them.
  brought_forward: Int,
  total: Int,  // The invoices, and what's brought forward.
  payments: List<Payment>,  // If there are none, the total is carried forward.
  waits: Size,  // At how many closings in a row it has now waited, or 0 if it isn't waiting.
}

pub data TotalTooLarge { closes: Date }

type Batch { period: Period, invoices: List<Invoice> }

// After a credit, the period's own invoices can add up to more than an Int holds.
pub fn Statement.billed(self) -> i128 { i128(@total) - @brought_forward }

pub fn Statement.pays(self) -> Bool { not @payments.is_empty() }

pub fn Statement.carried_forward(self) -> Int {
  if @pays() { 0 } else { @total }
}

// Returns what the last of a supplier's statements carries forward.
pub fn balance(all: [Statement]) -> Int {
  if all.last() is some(last) { last.carried_forward() } else { 0 }
}

// Returns the invoices that are carried past the last of a supplier's statements.
pub fn unsettled(all: [Statement]) -> List<Invoice> {
  claim result == carried_past(all)

  from = if all.find_last_where(statement => statement.pays()) is some(at) { at + 1 } else { 0 }
  proof carried_since_last_payment(all, from)
  all[from..].flat_map(statement => statement.invoices)
}

// Returns a statement for each closing that has invoices or a waiting total, in their order.
pub fn statements(terms: Terms, calendar: Calendar, invoices: [Invoice]) -> List<Statement> {
  // A statement has all of its period's invoices and no others, whatever the holidays are.
  claim if succeeds {
    every statement in result {
      statement.invoices == dated_in(terms.closings, statement.period.closes, invoices)
    }
  }

  // No invoice is left out.
  claim if succeeds {
    every invoice in invoices {
      any statement in result {
        is_in_period(terms.closings, invoice.date, statement.period.closes)
      }
    }
  }

  // No period has two statements, and each is paid or carried as these terms say.
  claim if succeeds { is_history(terms, calendar, result) }

  // What the supplier billed is paid, to the yen, and only a credit is left over.
  claim if succeeds {
    paid_in(result) + balance(result) == invoices.sum(invoice => invoice.yen)
      and balance(result) <= 0
  }

  // Money that we owe waits no more closings in a row than the terms allow, and skips none.
  claim if succeeds {
    every last in 0..result.size {
      every first in 0..=last { is_wait_allowed(terms, result, first, last) }
    }
  }

  batches = by_closing_date(terms.closings, invoices)
  dates = closing_dates(batches)
  prove every closes in dates {
    batches.has(closes) and is_closing_date(terms.closings, closes)
  }

  var all = List<Statement>()
  for at, closes in dates {
    // The statements so far are right.
    invariant is_history(terms, calendar, all)

    // They end at the last date that's done.
    invariant every statement in all { at > 0 and statement.period.closes <= dates[at - 1] }
    invariant paid_in(all) + balance(all) == dates[..at].sum(done => yen_in_batch(batches, done))
    invariant every statement in all {
      statement.invoices.is_empty() or has_batch(batches, statement)
    }

    invariant every done in dates[..at] { is_closed(batches, done, all) }

    close_while_waiting(terms, calendar, edit all, before: closes)
    add_statement(terms, calendar, edit all, batches[closes])
  }

  close_while_waiting(terms, calendar, edit all, before: none)

  // Each invoice has a batch, and each batch now has a statement.
  prove every closes in dates { is_closed(batches, closes, all) }
  proof batches_become_statements(terms, calendar, batches, dates, all)

  prove every last in 0..all.size {
    every first in 0..=last { is_wait_allowed(terms, all, first, last) }
  } by {
    waits_are_counted(terms, calendar, all, first, last)
  }

  all
}

// Takes a waiting total through closings without invoices. `before` is the next that has some.
fn close_while_waiting(terms: Terms, calendar: Calendar, edit all: List<Statement>, before: Date?) {
  proved require is_history(terms, calendar, all)
  proved require if before is some(closes) {
    is_closing_date(terms.closings, closes)
      and every statement in all { statement.period.closes < closes }
  }

  claim if succeeds { is_history(terms, calendar, all) }
  claim if succeeds {
    paid_in(all) + balance(all) == paid_in(old all) + balance(old all)
  }

  claim if succeeds {
    every statement in old all { all.has(statement) }
  }

  claim if succeeds {
    every statement in all { statement.invoices.is_empty() or (old all).has(statement) }
  }

  claim if succeeds {
    if before is some(closes) { may_close_next(terms, all, closes) } else { waited(all) == 0 }
  }

  while waited(all) > 0 {
    invariant if before is some(closes) {
      every statement in all { statement.period.closes < closes }
    }

    period = period_after(terms.closings, all[all.size - 1].period.closes)
    if period.closes == before { return }
    add_statement(terms, calendar, edit all, Batch { period, invoices: [] })
  }
}

fn add_statement(terms: Terms, calendar: Calendar, edit all: List<Statement>, batch: Batch) {
  proved require is_history(terms, calendar, all), may_close_next(terms, all, batch.period.closes)
  proved require has_right_step(terms.closings, batch.period)

  claim if succeeds { is_history(terms, calendar, all) }
  claim if succeeds {
    all.last() is some(added)
      and all == old all + [added]
      and added.period == batch.period
      and added.invoices == batch.invoices
  }

  claim if succeeds {
    paid_in(all) + balance(all)
      == paid_in(old all) + balance(old all) + batch.invoices.sum(invoice => invoice.yen)
  }

  Batch { period, invoices } = batch
  brought_forward = balance(all)
  total = total_of(brought_forward, invoices) else fail TotalTooLarge { closes: period.closes }
  waits = if terms.lets_wait(total, waited(all)) { waited(all) + 1 } else { 0 }
  payments: List<Payment> = if waits > 0 { [] } else { terms.payments(calendar, period, total) }
  statement = Statement { period, invoices, brought_forward, total, payments, waits }
  proof history_grows(terms, calendar, all, statement)
  all.push(statement)
}

fn waited(all: [Statement]) -> Size { all.last()?.waits else 0 }

fn by_closing_date(closings: Closings, invoices: [Invoice]) -> Map<Date, Batch> {
  claim if succeeds {
    every closes, batch in result {
      batch.period.closes == closes
        and has_right_step(closings, batch.period)
        and batch.invoices == dated_in(closings, closes, invoices)
    }
  }

  claim if succeeds {
    every closes: Date {
      result.has(closes) == (dated_in(closings, closes, invoices).size > 0)
    }
  }

  claim if succeeds {
    every invoice in invoices {
      any closes, _ in result { is_in_period(closings, invoice.date, closes) }
    }
  }

  claim if succeeds {
    yen_in_batches(result.entry_list()) == invoices.sum(invoice => invoice.yen)
  }

  var batches = Map<Date, Batch>()
  for at, invoice in invoices {
    invariant yen_in_batches(batches.entry_list()) == invoices[..at].sum(done => done.yen)
    invariant every closes, batch in batches {
      batch.period.closes == closes
        and has_right_step(closings, batch.period)
        and batch.invoices == dated_in(closings, closes, invoices[..at])
    }

    invariant every closes: Date {
      batches.has(closes) == (dated_in(closings, closes, invoices[..at]).size > 0)
    }

    invariant every done in invoices[..at] {
      any closes, _ in batches { is_in_period(closings, done.date, closes) }
    }

    period = period_of(closings, invoice.date)
    batches.get_or_insert(period.closes, Batch { period, invoices: [] }).invoices.push(invoice)
  }

  batches
}

fn closing_dates(batches: Map<Date, Batch>) -> List<Date> {
  claim every closes in result { batches.has(closes) }
  claim every closes, _ in batches { result.has(closes) }
  claim every i in 0..result.size {
    every j in 0..i { result[j] < result[i] }
  }

  claim result.sum(closes => yen_in_batch(batches, closes)) == yen_in_batches(batches.entry_list())

  dates = batches.keys().sorted()
  prove every i in 0..dates.size {
    every j in 0..dates.size {
      if i != j { dates[j] != dates[i] }
    }
  }

  prove batches.keys().sum(closes => yen_in_batch(batches, closes))
    == yen_in_batches(batches.entry_list())
  dates
}

// Returns none if the total doesn't fit in an Int. The order of the invoices makes no difference.
fn total_of(brought_forward: Int, invoices: [Invoice]) -> Int? {
  claim if result is some(total) {
    total == brought_forward + invoices.sum(invoice => invoice.yen)
  }

  var total: i128 = brought_forward
  for invoice in invoices { total += invoice.yen }
  Int.of(total)
}

spec fn dated_in(closings: Closings, closes: Date, invoices: [Invoice]) -> [Invoice] {
  invoices.filter(invoice => is_in_period(closings, invoice.date, closes))
}

spec fn yen_in_batches(batches: [MapEntry<Date, Batch>]) -> Int {
  batches.sum(entry => entry.value.invoices.sum(invoice => invoice.yen))
}

spec fn yen_in_batch(batches: Map<Date, Batch>, closes: Date) -> Int {
  if batches.get(closes) is some(batch) { batch.invoices.sum(invoice => invoice.yen) } else { 0 }
}

spec fn has_batch(batches: Map<Date, Batch>, statement: Statement) -> Bool {
  batches.get(statement.period.closes) is some(batch) and batch.invoices == statement.invoices
}

spec fn is_closed(batches: Map<Date, Batch>, closes: Date, all: [Statement]) -> Bool {
  any statement in all {
    statement.period.closes == closes and has_batch(batches, statement)
  }
}

pub spec fn carried_past(all: [Statement]) -> [Invoice] {
  last = all.last() else return []
  if last.pays() { [] } else { carried_past(all[..all.size - 1]) + last.invoices }
}

pub spec fn paid_in(all: [Statement]) -> Int {
  all.sum(statement => statement.payments.sum(payment => payment.yen))
}

// Whether these are a supplier's statements, in order, as its terms would have them.
pub spec fn is_history(terms: Terms, calendar: Calendar, all: [Statement]) -> Bool {
  (every statement in all {
    is_paid_properly(statement, calendar) and is_paid_as_agreed(terms, calendar, statement)
  })
    and (every at, statement in all { follows(terms, all.get(at - 1), statement) })
    and every i in 0..all.size {
      every j in 0..i { all[j].period.closes < all[i].period.closes }
    }
}

// A statement takes over the amount that the previous one carried, and its count of waits.
spec fn follows(terms: Terms, previous: Statement?, statement: Statement) -> Bool {
  count = previous?.waits else 0
  must_wait =
    terms.wait is some(wait) and 0 < statement.total < wait.under_yen and count < wait.closings
  statement.waits == (if must_wait { count + 1 } else { 0 })
    and if previous is some(before) {
      statement.brought_forward == before.carried_forward()
        and (count == 0
          or is_next_closing(terms.closings, before.period.closes, statement.period.closes))
    } else {
      statement.brought_forward == 0
    }
}

spec fn may_close_next(terms: Terms, all: [Statement], closes: Date) -> Bool {
  (every statement in all { statement.period.closes < closes })
    and if all.last() is some(last) and last.waits > 0 {
      is_next_closing(terms.closings, last.period.closes, closes)
    }
}

spec fn is_owed_through(all: [Statement], first: Int, last: Int) -> Bool {
  0 <= first <= last < all.size and every at in first..=last { all[at].carried_forward() > 0 }
}

spec fn is_wait_allowed(terms: Terms, all: [Statement], first: Int, last: Int) -> Bool {
  if is_owed_through(all, first, last) {
    last - first + 1 <= (terms.wait?.closings else 0)
      and last + 1 < all.size
      and is_next_closing(terms.closings, all[last].period.closes, all[last + 1].period.closes)
  } else {
    true
  }
}

// A total that doesn't wait is paid as its closing's step says.
spec fn is_paid_as_agreed(terms: Terms, calendar: Calendar, statement: Statement) -> Bool {
  has_right_step(terms.closings, statement.period)
    and if statement.waits > 0 {
      statement.payments.size == 0
    } else {
      are_agreed_payments(terms, calendar, statement.period, statement.total, statement.payments)
    }
}

// What's brought forward and billed is either paid or carried forward.
pub spec fn is_balanced(statement: Statement) -> Bool {
  statement.total == statement.brought_forward + statement.invoices.sum(invoice => invoice.yen)
    and statement.total
      == statement.payments.sum(payment => payment.yen) + statement.carried_forward()
}

spec fn is_paid_properly(statement: Statement, calendar: Calendar) -> Bool {
  is_balanced(statement) and every payment in statement.payments {
    payment.yen > 0
      and is_bank_day(calendar, payment.day.date)
      and statement.period.closes <= payment.day.date
  }
}
