# Notes

## Open questions
- Should a note be refused if it also reads as rows? A vertical tab, a form feed, U+0085, U+2028 or
  U+2029 needs no quote marks, so it may be inside a row. A quoted cell that mixes one with CR or LF
  can then be a real note, or rows between stray quote marks. If its first and last lines by CR and
  LF alone have exactly the commas for that, rule 8 comes first, and it's refused.

## Rules that must always hold
1. Every invoice belongs to exactly one closing period.
2. No payment falls on a listed bank holiday, and no report shows one under the declared terms as
   made on one.
3. Split payments add up to the period's total, in whole yen.
4. A holiday shift never moves an invoice into another closing period.
5. Nothing is paid before its period has closed.
6. Every invoice date that the old routine pays on the wrong day is reported, once, and no other.
7. A total is paid in the month, on the day and with the holiday shift that its terms name for the
   closing that pays it.
8. Each row of the invoice file reaches one account, and each payment reaches the schedule once.
9. If a payment is due on, or moved to, a day before the first listed holiday or after the last,
   there's a warning.
10. Every date in a run that `compare` prints has the old day and the new day printed beside it.
11. No yen is lost or paid twice. In each ledger row, brought forward plus billed equals paid plus
    carried forward, the supplier's next row brings that forward, and `paid` is what `schedule` pays
    for that closing.
12. No payment is zero or negative.
13. Money that we owe waits no more closings than its terms allow.
14. A later credit never reduces an earlier closing's payment.
15. Under `pay later within the month`, a payment that has a bank day left in its agreed month is made
    just when `pay later` would make it.
16. Under that step, a payment is made after its agreed month only if rule 5 leaves no other day.
17. No list of holidays that the user names is ignored: it's used, or the command is refused.
18. No invoice is paid twice because its number has another of the dashes that README.md lists.
19. No row is lost for the kind of its line break.
20. In `audit`, each invoice in the file is audited, or a warning names its terms.

## Other rules
- The old routine is the one in legacy/, which was written from SPEC.md and has no fault that it
  doesn't name. It has one closing a month, knows no holidays, and answers "February 30" as it
  stands.
- Saturdays and Sundays are bank holidays, listed or not.
- A holiday's name is refused if it has a number, in any script or in kanji, or a ~ or ～.
- In a month that's too short for it, a closing day or a pay day is the month's last day. If two
  closings then meet, they make one period, which is paid by the earlier one's step.
- A closing never moves, even if it falls on a holiday.
- With no bank day from the closing to the end of the agreed month, `pay later within the month`
  pays on the next bank day, with no warning.
- If the bank is closed for the whole agreed month, `pay later within the month` moves a payment back
  into an earlier month, though never past its closing.
- An old code's 30 is always rewritten as the month end. Terms or a code that would pay before
  they close are refused.
- A period's total is its own invoices plus what's brought forward. It's carried if it's zero or
  less, or while the terms let it wait. Invoices that add up to zero are carried too, and the next
  payment lists them. Invoices of one date are listed in the file's order.
- A total that's small enough to wait and large enough to split waits first, and is split when paid.
- Only `schedule` warns of an unused credit, and a last total of zero isn't one.
- A total is split only if it's strictly above the threshold. The odd yen goes with the first
  part, and a second part of less than a yen isn't paid apart. The second part has the same pay
  day of the month, and its own holiday shift.
- Each warning about the holidays comes once at most, in the order years, start, end. A day in a
  year with no holiday causes only the first.
- The warnings count every payment that a command works out. For `audit` that includes second parts
  and invoices that it doesn't list, and for `compare` the first part's day of every compared date.
  Neither works out payments under terms with no old code. Outside `compare`, a closing that pays
  nothing has no pay day, so it causes no holiday warning.
- Each difference gets one cause. If a month end and a holiday both apply, it's the month end,
  and `compare` shows the holiday as "moved from". In `audit`, being carried forward outranks every
  other cause of a wrong day, and an invoice that nothing settles is always listed.
- `compare` has no amounts, so it compares the first part's day, and only mentions the split and the
  wait. `audit` also lists invoices whose day is right but whose total is now split.
- Terms with no old code aren't compared. `compare` says so, and `audit` leaves their invoices out,
  with a warning even if they add up to zero.
- Suppliers, names of terms and invoice numbers are matched without regard to case. A supplier is
  under one set of terms, and may use an invoice number only once in a file.
- A name or a number is also a repeat if it differs only in width or form, as Ａ－１ does from A-1
  and ① from 1, or by invisible characters. An invoice still has to spell its supplier as the terms
  do, apart from case.
- A line with a bare carriage return or another line break inside it is refused in the holidays
  and the terms, even if it's a comment. So is such a header in a CSV file.
- A quoted CSV cell may have several lines, unless its first and last lines have enough commas to
  be the end of one row and the start of another. Two stray quote marks look just like that. Its
  lines may end in LF, CR, CR LF, a vertical tab, a form feed, U+0085, U+2028 or U+2029.
- That refusal names the line where the cell starts, or line 1 in the header. Line numbers count
  only LF and CR LF.
- A repeated invoice, an unknown supplier or any other mistake stops the command before it prints.
  So does a closing or a payment after the year 9999, or a total that doesn't fit in 64 bits with
  what's brought forward. A period's own invoices needn't fit.
- CSV output is for a spreadsheet: it starts with a byte-order mark, and a cell that could run as
  a formula gets a ' before it. So does a name or an invoice number that a spreadsheet might take
  for a number, such as 00123, 3-12 or E-5. Others get none, though a spreadsheet may change MAR12,
  R9.1.8 or ００７.
