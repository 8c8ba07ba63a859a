# Closing Days and Due Dates

`duedates` works out when a trading house has to pay its suppliers, and finds the invoices that the
house's old routine pays wrongly.

A supplier's terms say when a period of invoices closes and when its total is paid, such as closing
on the 20th and paying at the end of the next month. The clerks' old C routine, in legacy/, keeps
those terms as a five-digit code. It ends every month on the thirtieth, and knows no bank holidays.
`duedates` replaces the codes with readable terms, which can also have several closings, move a
payment off a holiday, split a large total and let a small one wait.

## From the old codes to a schedule
Run these commands from the top of the project. They use the files in sample/.

**1. Build the program.** You need Stet and a C compiler. If you move the program, keep the folder
duedates.foreign beside it.

    stet build -o tmp/duedates

**2. Rewrite the old codes as terms.** Suppliers that have the same code share a set of terms.

    tmp/duedates rewrite sample/codes.csv

It prints:

    terms Code 20130
      close on day 20, pay 1 month later at month end
      on a bank holiday, pay earlier
      old code 20130
      supplier Aoki Steel
      supplier 千葉製紙

    terms Code 30125
      close at month end, pay 1 month later on day 25
      on a bank holiday, pay earlier
      old code 30125
      supplier Doi Textiles

    terms Code 30120
      close at month end, pay 1 month later on day 20
      on a bank holiday, pay earlier
      old code 30120
      supplier Endo Foods

**3. Save those terms, and add what the digits couldn't say.** That's been done in sample/terms.txt.
There the three sets have names, the first splits a total above 1,000,000 yen, the second pays later
on a holiday, and the third also closes on the 15th. Keep the `old code` lines, since the audit
needs them.

**4. Audit your invoices.** This lists those that the old routine pays wrongly, by terms and cause.

    tmp/duedates audit sample/terms.txt sample/invoices.csv --holidays sample/holidays.txt

It prints:

    terms,cause,supplier,invoice,date,yen,old_day,new_day,second_part
    Twentieth,due on a day that February doesn't have,Aoki Steel,A-101,2027-01-08,820000,2027-02-30,2027-02-26,2027-04-30
    Twentieth,due on a day that February doesn't have,Aoki Steel,A-102,2027-01-20,430001,2027-02-30,2027-02-26,2027-04-30
    Twentieth,due on the 30th of a 31-day month,Aoki Steel,A-103,2027-02-01,96800,2027-03-30,2027-03-31,
    Month end,due on a bank holiday or a weekend,Doi Textiles,D-34,2027-06-10,64000,2027-07-25,2027-07-26,
    Month end,dated the 31st and missed the month-end closing,Doi Textiles,D-31,2027-03-31,275000,2027-05-25,2027-04-26,
    "Twice a month","in a closing that the old code has no room for","Endo Foods","'E-5","2027-04-09","33000","2027-05-20","2027-04-30",""

So the old routine pays A-101 on "February 30", while the terms pay its period's total in two parts,
on February 26 and April 30. The report is CSV for a spreadsheet, and the ' keeps E-5 from being
taken for a number.

**5. Make the schedule.** This lists the payments to make, in date order.

    tmp/duedates schedule sample/terms.txt sample/invoices.csv --holidays sample/holidays.txt

It prints:

    pay_on,supplier,yen,part,agreed_day,closes,period_total,invoices
    2027-02-26,Aoki Steel,750001,1 of 2,2027-02-28,2027-01-20,1250001,A-101 / A-102
    2027-03-31,Aoki Steel,96800,1 of 1,2027-03-31,2027-02-20,96800,A-103
    2027-04-26,Doi Textiles,275000,1 of 1,2027-04-25,2027-03-31,275000,D-31
    2027-04-30,Aoki Steel,500000,2 of 2,2027-04-30,2027-01-20,1250001,A-101 / A-102
    2027-04-30,千葉製紙,54000,1 of 1,2027-04-30,2027-03-20,54000,C-7
    "2027-04-30","Endo Foods","33000","1 of 1","2027-05-05","2027-04-15","33000","'E-5"
    2027-05-25,Doi Textiles,110000,1 of 1,2027-05-25,2027-04-30,110000,D-32 / D-33
    2027-07-26,Doi Textiles,64000,1 of 1,2027-07-25,2027-06-30,64000,D-34

`agreed_day` is the day that the terms name, and `pay_on` is the bank day on which to pay. Before
you make real payments, use your bank's own list of holidays, and read [Limits](#limits).

## The commands
- `rewrite` prints the old codes as terms. They pay earlier on a holiday, unless you give
  `--on-holiday later` or `--on-holiday later-within-month`.
- `audit` lists the invoices that the old routine pays wrongly. A carried invoice has the days of
  the total that settles it, or none if nothing does.
- `schedule` lists the payments. Each has all the invoices that it settles, oldest first.
- `ledger` takes the same files, and shows what each closing brings forward, is billed, pays and
  carries forward. It's CSV, by supplier and date, with a row for each closing that has invoices or
  pays.
- `compare` needs no invoices. It tries every invoice date of some years, and shows where the old
  routine and the terms differ, by terms and cause. It prints three runs of dates for each cause, or
  every run with `--all`.

For example:

    tmp/duedates compare sample/terms.txt --holidays sample/holidays.txt --from 2026 --to 2029

This is a part of what it prints:

      dated the 31st and missed the month-end closing: 28 dates
        2026-01-31                old 2026-03-25  new 2026-02-25
        2026-03-31                old 2026-05-25  new 2026-04-27 (moved from 2026-04-25)
        2026-05-31                old 2026-07-25  new 2026-06-25
        and 25 more runs

`duedates` exits with 0 even if it warns or finds differences, with 1 for a mistake in a file, and
with 2 for a wrong command line. That includes an option that takes a value and is given twice, even
with the same value. So if you have several lists of holidays, join them into one file.

## The files
All the files are UTF-8, with lines that end in LF or CR LF. In the terms and the holidays, a line
that starts with # is a comment.

The **codes** are CSV with the columns supplier and code. A code is the closing day, the months
until payment and the pay day, with 30 for a month end, as in 20 1 30 without the spaces.

The **terms** file has sets of terms like this one, which has every kind of step:

    terms Twice a month
      close on day 15, pay the same month at month end
      close at month end, pay 1 month later on day 20
      on a bank holiday, pay earlier
      above 1,000,000 yen, hold back 40% for 2 months
      under 10,000 yen, wait up to 2 closings
      old code 30120
      supplier Endo Foods
      supplier 千葉製紙

Each set needs at least one `close` step, and exactly one holiday step. An invoice goes to the first
closing on or after its date, and each supplier has its own totals. The `above` step splits a total
that's strictly above its amount, and the odd yen goes with the first part.

The **invoices** are CSV with the columns supplier, invoice, date and yen. A return has negative
yen. Each supplier has to be in the terms, and be spelled as it is there.

The **holidays** file has a date such as 2027-01-01 on each line, which a name may follow. The name
can't have a number or a ~, so a range such as `2027-02-24 to 2027-02-26` is refused. Give each day
its own line. Weekends needn't be listed.

A supplier's invoice number is refused if it's repeated, and so is a name in the terms or the codes.
For that, the dashes U+2010 to U+2015 and U+2212, in any width or form, count as a plain hyphen, so
Ａ−１ repeats A-1. Reports show a number as it was written.

## Bank holidays
A payment that's due on a bank day stays there. The holiday step says where it goes from a listed
holiday or a weekend:

| `on a bank holiday,` | It's paid on | Saturday 2027-05-29 | Saturday 2027-07-31 |
|-|-|-|-|
| `pay earlier` | the last bank day before | May 28 | July 30 |
| `pay later` | the next bank day | May 31 | August 2 |
| `pay later within the month` | the next bank day if that's in the same month and year, or else the last one before | May 31 | July 30 |

Each part of a split moves by itself, by its own agreed month, and a carried total moves like any
other. Nothing moves back past its closing: it goes to the next bank day instead, even if that's in
the next month. So a total that both closes and is due on 2027-07-31 is paid on August 2 under all
three steps.

## Carrying forward
A period's total is its own invoices plus what's brought forward from the supplier's previous
closing. A total of zero or less makes no payment, and is carried to the next closing.

With an `under` step, of at least 1 yen and 1 to 12 closings, a total above zero and strictly under
that amount waits: it's carried too. Once it has waited at that many closings in a row, the next one
pays it, however small. Closings without invoices count, even after the file's last invoice. A
payment, or a total of zero or less, starts the count again.

A total is paid by the step of the closing that pays it, and a later credit never reduces it.

## Warnings
Warnings go to standard error, and change neither the report nor the exit code.

A list of holidays covers only the days from its earliest date through its latest, in whatever order
its lines come, so listing January 1 and December 31 covers a whole year. Every command but
`rewrite` warns if a payment is due on, or moved to, a day outside the list or in a year with no
holiday:

    duedates: warning: the listed holidays end on 2027-03-22, so only weekends count after that

After any of those, `schedule` warns of each supplier whose last total is negative:

    duedates: warning: a credit of 8,000 yen with Aoki is still unused

Terms with no old code can't be audited. After any holiday warnings, `audit` warns of each such set
that has an invoice in the file, in the terms file's order:

    duedates: warning: Twentieth has no old code, so its invoices aren't audited

## Limits
The program gives no warning for any of these.

**A run knows only its own file of invoices.**
- Put all of a closing period's invoices in one file. Spread over two, a total can miss its split,
  and its wait is judged on a part. Monthly files meet this when terms close on the 20th.
- A credit that an earlier run left unused is forgotten, unless you put it in the new file as a
  negative invoice.

**A damaged file may still be read.**
- An unquoted 820,000 pays 820 if its row also omits its last cell. Under the header
  `supplier,invoice,date,yen,note`, the row `Aoki,A-1,2027-01-08,820,000` has 000 as its note.
- A file needn't end with a line break, so one that was cut short in its last amount isn't noticed.
- A terms file that's cut short may still be read, as other terms. For example, `pay later within
  the month` can become `pay later`.
- A row between stray quote marks, such as ditto marks, is normally refused. It can still be lost if
  a stray line break also splits it. This file pays 1,000 yen, and A-2 passes for A-1's note:

      supplier,invoice,date,yen,note
      Aoki,A-1,2027-01-08,1000,"
      Aoki,A-2,
      2027-01-09,2000,"

**Numbers and codes are taken as they're written.**
- 012 and 12 are different invoices, so both are paid. So are A-1, A1 and Aー1, since only the dashes
  that are listed above count as a hyphen.
- A code of four digits is taken to have lost its leading zero, so 2013 closes on the 2nd.

**Only the listed dates are holidays.**
- A holiday that's missing inside the list isn't noticed.
- A line is one day, whatever its name says, so 年末年始 needs a line for each day.

**A report can be too large.**
- 2,500 invoices in one payment can make a cell of 35,000 characters, which may be too long for a
  spreadsheet.

## What's proved
Stet proves these rules for any input that isn't refused.

**Reading**
- Every date that's written like 2027-01-01 in the holidays file counts as a holiday, unless its
  line is a comment, and no other date does.
- Each row of the invoice file that isn't blank reaches exactly one account, with its number, date
  and yen. That's the account of the supplier that it names, under terms that list that supplier.

**Working out a supplier's payments**
- Each invoice is in exactly one closing period, the one that ends at the next closing.
  Which period that is doesn't depend on the holidays.
- Each closing brings forward just what the one before it carried. Its total is paid in full, unless
  it's zero or less or the terms have it wait, and then all of it is carried.
- Money that we owe waits no more closings in a row than its terms allow, with or without invoices,
  and none is left unpaid at the end.
- A total is due in the month and on the day that the paying closing's step names. If two closings
  meet in a short month, that's the earlier one's step. A second part is due the agreed months
  later.
- A payment moves to the nearest bank day in the direction that its terms name, or later if earlier
  would be before the closing. None falls on a listed holiday or a weekend, or before its closing.
- Under `pay later within the month`, a payment that has a bank day left in its agreed month is made
  just when `pay later` would make it. Any other moves as under `pay earlier`. So a payment is made
  after its agreed month only if there's no bank day from its closing to that month's end.
- No payment is zero or negative. A paid total's parts add up to it, in whole yen. Only a total
  above the threshold is split, and the second part is the agreed share, rounded down.

**Reporting**
- `schedule` has one row for each of those payments and no other, in date order, with its day,
  agreed day, supplier and yen. The rows, less the unused credits, add up to the invoices.
- `schedule` has one credit warning for each supplier whose last total is negative, and no other.
  The amount and the name in that warning are only tested.
- `ledger` has one row for each closing that has invoices or pays, with its supplier, date, amounts
  and pay days. In each row, brought forward plus billed equals paid plus carried forward, and the
  supplier's next row brings that forward. `paid` is what `schedule` pays for that closing.
- `audit` leaves out suppliers with no old code. It lists any other invoice, once, exactly when it's
  never paid, or is paid in two parts, or isn't paid on the old routine's day. The row has its
  terms, supplier, number, date and yen, and the days on which `schedule` pays it.
- If `audit` leaves an invoice out for want of an old code, it has a warning for that invoice's
  terms. No such warning is needless, or comes twice. The name in it is only tested.
- None of the three shows a listed holiday or a weekend in `pay_on`, `new_day` or `second_part`.
- For each invoice date, `compare` takes the old routine's day and the day that the terms name, and
  finds a difference exactly when they aren't the same. Every date in a run that it prints has that
  run's old day and new day.
- There's a holiday warning if a payment is due on, or moved to, a day before the first listed
  holiday, after the last, or in a year with none. That includes the invoices that `audit` checks
  and the dates that `compare` checks, even if they don't differ. `compare` leaves out second parts.

The proofs of `schedule`, `ledger` and `audit` end at the CSV text, and rely on the claims of Stet's
csv library. Those of `compare` end before its text is written. Both the code and the claims use
Stet's unicode library to trim text and to match names.

## What's checked at run time
- The terms file is refused if a supplier is under two sets of terms, and that's checked again as
  the accounts are opened.
- Each call of the C routine is checked to have accepted the code, and to have an answer for each
  date.

## What's only tested
These parts have tests and no proofs, so they're only known to be right on the inputs that were
tried.

- Reading the terms file and the codes is tested, and so is rewriting the codes. The proofs start
  from the terms as they were read.
- Tests show that good input isn't refused, and that a repeated name or invoice number is, whichever
  dashes it has.
- Tests show that a line break such as a bare carriage return is refused, and so are stray quote
  marks that would join rows. The proofs start from the rows as CSV defines them.
- Tests show that a holiday's name is refused for a ~, or for a number that isn't a whole date.
- Tests cover main, which reads the command line and refuses a repeated option, opens the files,
  passes them on, and prints the report and the warnings.
- Tests check what the warnings say, their order, and that there's no needless holiday warning.
- Tests check the column headings of `schedule`, `ledger` and `audit`, and the columns that aren't
  named above, such as `audit`'s `old_day`, `schedule`'s `closes` and the lists of invoices.
- Tests check the order of `audit`'s rows, and which cause a difference is given.
- Tests check the text of `compare`: its headings, counts and dates, its lines about the split and
  the wait, and that it has each set of terms, and a run for each date that differs and no other.
- Tests check that names and invoice numbers are marked so that a spreadsheet keeps them. No test
  opens a spreadsheet.
- The C routine is tested, and so is turning dates into its numbers and back. It runs in a sandbox,
  with no files and no network.

The tests compare payments with a model that walks the calendar, `audit` and `compare` with models
that take one invoice date at a time, and all four reports with Python on 200,000 invoices.

## Changing the program
Each command has a module of its own name in src/, and src/input/ has what the readers of the files
share. A module's tests are beside it, and src/scenes/ has tests of whole commands, by subject.
NOTES.md has the rules that must always hold. To check a change, run `stet prove --thorough`, and
then `stet test --thorough --scripts`.
