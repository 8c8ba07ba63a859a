# Notes

## Open questions
- **What exactly does the old routine do?** SPEC.md gives neither its source nor its digits, so
  legacy/ has one written from the description: five digits, one closing a month, and 30 for a
  month end. It has no fault that SPEC.md doesn't name. It knows no holidays, and answers
  "February 30" as it stands. If the clerks' real routine turns up, it belongs there instead.
- **Which way does a holiday move a payment?** Each set of terms has to say. The old digits don't,
  so rewritten terms pay earlier unless asked otherwise, since then no supplier is paid late.
- **What if paying earlier would pay before the period has closed?** The total isn't known by
  then, so that payment moves later instead.
- **Are weekends bank holidays?** They're taken to be, listed or not, as at Japanese banks.
- **May a holiday's name have a number in it?** "To the 26th" can't be told from "day 2" for
  sure, and a lost holiday would get a payment. So a number after the date is refused, in any
  script or in kanji, and so is ~ or ～. More days that are given only in words, as in
  `2027-02-25 to Friday` or `2027-12-31 年末年始`, are still taken for a name, and the later days can
  get a payment. Allowing names only in comments would end that, but refuse lists that work today.
- **Are 012 and 12 the same invoice, or A-1 and Aー1?** They're taken to be different, so both are
  paid. Matching more loosely would refuse a supplier that really uses both.
- **Must a file end with a line break?** It needn't, since many editors write none. So a file that
  was cut short in its last amount is paid as it stands: 82 yen for 820000.
- **Is a four-digit code a slip?** It's taken to have lost its leading zero, so 2013, typed for
  20130, closes on the 2nd. Asking for all five digits would refuse codes saved by a spreadsheet.
- **Should every invoice number get a ' in the reports?** Excel shows the mark, so only those that
  look like numbers get one. It may still change others, such as MAR12, R9.1.8 or ００７.
- **What if returns make a period's total zero or negative?** It's shown as one payment of that
  amount, for a clerk to settle. It isn't carried into the next period.

## Rules that must always hold
1. Every invoice belongs to exactly one closing period.
2. No payment falls on a listed bank holiday, and no report shows one under the declared terms as
   made on one.
3. Split payments add up to the period's total, in whole yen.
4. A holiday shift never moves an invoice into another closing period.
5. Nothing is paid before its period has closed.
6. Every invoice date that the old routine pays on the wrong day is reported, once, and no other.
7. A period is paid in the month, on the day and with the holiday shift that its own terms name.
8. Each row of the invoice file reaches one account, and each payment reaches the schedule once.
9. If a payment is due on, or moved to, a day before the first listed holiday or after the last,
   there's a warning.
10. Every date in a run that `compare` prints has the old day and the new day printed beside it.

## Other rules
- In a month that's too short for it, a closing day or a pay day is the month's last day. If two
  closings then meet, they make one period, which is paid by the earlier one's step.
- A closing never moves, even if it falls on a holiday.
- An old code's 30 is always rewritten as the month end. Terms or a code that would pay before
  they close are refused. A code may lack its leading zero, as it does after a spreadsheet.
- A total is split only if it's strictly above the threshold. The odd yen goes with the first
  part, and a second part of less than a yen isn't paid apart. The second part has the same pay
  day of the month, and its own holiday shift.
- Each warning about the holidays comes once at most, in the order years, start, end. A day in a
  year with no holiday causes only the first.
- The warnings count every payment that a command works out. For `audit` that includes second parts
  and invoices that it doesn't list, and for `compare` the first part's day of every compared date.
  Neither works out payments under terms with no old code.
- Each difference gets one cause. If a month end and a holiday both apply, it's the month end,
  and `compare` shows the holiday as "moved from".
- `compare` has no amounts, so it compares the first part's day, and only mentions the split.
  `audit` also lists invoices whose day is right but whose total is now split.
- Terms with no old code aren't compared. `compare` says so, and `audit` leaves their invoices out.
- Suppliers, names of terms and invoice numbers are matched without regard to case. A supplier is
  under one set of terms, and may use an invoice number only once in a file.
- A name or a number is also a repeat if it differs only in width or form, as Ａ－１ does from A-1
  and ① from 1, or by invisible characters. An invoice still has to spell its supplier as the terms
  do, apart from case.
- A line with a bare carriage return or another line break inside it is refused in the holidays
  and the terms, even if it's a comment. So is such a header in a CSV file.
- A quoted CSV cell may have several lines, unless its first and last lines have enough commas to
  be the end of one row and the start of another. Two stray quote marks look just like that.
- A repeated invoice, an unknown supplier or any other mistake stops the command before it prints.
  So does a payment after the year 9999, or a total that doesn't fit in 64 bits.
- CSV output is for a spreadsheet: it starts with a byte-order mark, and a cell that could run as
  a formula gets a ' before it. So does a name or an invoice number that a spreadsheet might take
  for a number, such as 00123, 3-12 or E-5.
