# Notes

## Open questions
There are none.

## Rules that must always hold
1. Every invoice belongs to exactly one closing period, and a holiday shift never moves it into
   another.
2. No payment falls on a listed bank holiday, and no report shows one under the declared terms as
   made on one. No list of holidays that the user names is ignored: it's used, or the command is
   refused.
3. If a payment is due on, or moved to, a day before the first listed holiday or after the last,
   there's a warning.
4. Nothing is paid before its period has closed.
5. A total is paid in the month, on the day and with the holiday shift that its terms name for the
   closing that pays it. Under `pay later within the month`, a payment that has a bank day left in
   its agreed month is made just when `pay later` would make it, and a payment is made after that
   month only if rule 4 leaves no other day.
6. No yen is lost or paid twice. Split payments add up to the period's total, in whole yen. In each
   ledger row, brought forward plus billed equals paid plus carried forward, the supplier's next row
   brings that forward, and `paid` is what `schedule` pays for that closing.
7. Each row of the invoice file reaches one account, and each payment reaches the schedule once. No
   row is lost for the kind of its line break, and no invoice is paid twice because its number has
   another of the dashes that README.md lists.
8. No payment is zero or negative, and a later credit never reduces an earlier closing's payment.
9. Money that we owe waits no more closings than its terms allow.
10. Every invoice date that the old routine pays on the wrong day is reported, once, and no other.
    Every date in a run that `compare` prints has the old day and the new day printed beside it.
11. In `audit`, each invoice in the file is audited, or a warning names its terms.

## Other rules
### Closings and payments
- In a month that's too short for it, a closing day or a pay day is the month's last day. Two
  closings that then meet make one period.
- A closing never moves, even if it falls on a holiday.
- `pay later within the month` gives no warning when it has to leave the agreed month. If the bank
  is closed for that whole month, the payment moves back into an earlier one, though never past its
  closing.
- The next payment lists invoices that added up to zero. Invoices of one date are listed in the
  file's order.
- A total that's small enough to wait and large enough to split waits first, and is split when paid.
- A second part of less than a yen isn't paid apart. A second part has the same pay day of the month
  as the first.

### Differences from the old routine
- The old routine was written from SPEC.md, and has no fault that it doesn't name. It has one
  closing a month, knows no holidays, and answers "February 30" as it stands.
- Each difference gets one cause. If a month end and a holiday both apply, it's the month end,
  and `compare` shows the holiday as "moved from". In `audit`, being carried forward outranks every
  other cause of a wrong day.
- A code that closes on 30 matches both a closing on day 30 and one at month end. So neither of
  those is ever called "a closing that the old code has no room for", even if the terms have both.
- `compare` has no amounts, so it compares the first part's day, and only mentions the split and the
  wait. Of terms with no old code, it says only that there's none to compare with.

### Warnings
- Each warning about the holidays comes once at most, in the order years, start, end. A day in a
  year with no holiday causes only the first.
- Neither `audit` nor `compare` works out payments under terms with no old code, so those cause no
  holiday warning. Outside `compare`, nor does a closing that pays nothing.
- `audit` warns of terms with no old code even if their invoices add up to zero.
- Only `schedule` warns of an unused credit.

### Reading the files
- A mistake stops the command before it prints. So does a closing or a payment after the year 9999,
  or a total that doesn't fit in 64 bits with what's brought forward. A period's own invoices
  needn't fit.
- Terms or a code that would pay before they close are refused.
- A holiday's name is refused for a number in any script, kanji included, and for ～ as well as ~.
- Suppliers, names of terms and invoice numbers are matched without regard to case.
- A name or a number is also a repeat if it differs only in width or form, as Ａ－１ does from A-1
  and ① from 1, or by invisible characters.
- A line with a bare carriage return or another line break inside it is refused in the holidays
  and the terms, even if it's a comment. So is such a header in a CSV file.
- A quoted CSV cell may have several lines, unless its first and last lines have enough commas to
  be the end of one row and the start of another. Its lines may end in LF, CR, CR LF, a vertical
  tab, a form feed, U+0085, U+2028 or U+2029.
- A cell that reads both as a note and as rows is refused. That includes one whose first and last
  lines, taken by CR and LF alone, have exactly the commas of two rows.
- Such a refusal names the line where the cell starts, or line 1 in the header. Line numbers count
  only LF and CR LF.

### CSV output
- It's for a spreadsheet: it starts with a byte-order mark, and a cell that could run as a formula
  gets a ' before it. So does a name or an invoice number that a spreadsheet might take for a
  number, such as 00123, 3-12 or E-5. Others get none, though a spreadsheet may change MAR12, R9.1.8
  or ００７.
