/* The clerks' due date routine. */
#ifndef DUEDATE_H
#define DUEDATE_H

/*
 * Returns the day on which an invoice is paid, or -1 if the code is bad.
 * Dates are written as YYYYMMDD.
 *
 * The code has five digits, CCMPP:
 *   CC  closing day, 01 to 30
 *   M   months from the closing to the payment
 *   PP  payment day, 01 to 30
 * Month end is 30. So 20130 closes on the 20th and pays at the end of the next month.
 */
long due_date(long code, long invoice_date);

#endif
