# Closing Days and Due Dates

`duedates` rewrites suppliers' payment terms from the clerks' five-digit codes as readable steps,
and works out the payments. It also runs the clerks' old C routine (in legacy/), whose months all
end on the thirtieth, and finds the invoices that it puts in the wrong payment.

## Running it
It needs a C compiler. Build it with `stet build -o tmp/duedates`, and keep the folder
duedates.foreign beside the program.

    tmp/duedates rewrite sample/codes.csv
    tmp/duedates compare sample/terms.txt --holidays sample/holidays.txt --from 2026 --to 2029
    tmp/duedates audit sample/terms.txt sample/invoices.csv --holidays sample/holidays.txt
    tmp/duedates schedule sample/terms.txt sample/invoices.csv --holidays sample/holidays.txt
    tmp/duedates ledger sample/terms.txt sample/invoices.csv --holidays sample/holidays.txt

| Command | What it prints |
|-|-|
| `rewrite` | The old codes as declared terms, ready for you to add what the digits couldn't say. They pay earlier on a holiday, unless you give `--on-holiday later` or `--on-holiday later-within-month`. |
| `compare` | Where the old routine and the terms differ, over every invoice date of those years, by terms and cause. It shows three runs of dates for each cause, or every one with `--all`. |
| `audit` | Those of your invoices that the old routine pays wrongly, by terms and cause, as CSV. A carried invoice has the days of the total that settles it, or none if nothing does. |
| `schedule` | The payments to make under the terms, in date order, as CSV. Each lists all the invoices that it settles, oldest first. |
| `ledger` | What each closing brings forward, is billed, pays and carries forward, by supplier and date, as CSV. It has a row for each closing that has invoices or pays. |

A part of that comparison:

    Month end (old code 30125): 445 of 1,461 invoice dates differ
      ...
      dated the 31st and missed the month-end closing: 28 dates
        2026-01-31                old 2026-03-25  new 2026-02-25
        2026-03-31                old 2026-05-25  new 2026-04-27 (moved from 2026-04-25)

Terms with no old code can't be audited. After any holiday warnings, `audit` warns on standard error
of each such set that has an invoice in the file, in the terms file's order:

    duedates: warning: Twentieth has no old code, so its invoices aren't audited

`duedates` exits with 0 even if it warns or finds differences, with 1 for a mistake in a file, and
with 2 for a wrong command line. That includes an option that takes a value and is given twice, even
with the same value. So if you have several lists of holidays, join them into one file.

## The files
All are UTF-8, with lines that end in LF or CR LF, and sample/ has one of each. A **terms** file
has sets of terms like this:

    terms Twice a month
      close on day 15, pay the same month at month end
      close at month end, pay 1 month later on day 20
      on a bank holiday, pay earlier
      above 1,000,000 yen, hold back 40% for 2 months
      under 10,000 yen, wait up to 2 closings
      old code 30120
      supplier Endo Foods
      supplier 千葉製紙

Each set needs at least one `close` step, and exactly one holiday step (see Bank holidays).
An invoice goes to the first closing on or after its date, and each supplier has its own totals.

- **Holidays:** a date such as 2027-01-01 on each line, which a name may follow. The name can't
  have a number or a ~, so a range such as `2027-02-24 to 2027-02-26` is refused: give each day a
  line. A line is one day, whatever its name says, so 年末年始 needs a line for each day. Weekends
  needn't be listed. Here and in the terms, a line that starts with # is a comment.
- **Invoices:** CSV with the columns supplier, invoice, date and yen. A return has negative yen.
  012 and 12 are different invoices, so both are paid. A file needn't end with a line break, so one
  that was cut short in its last amount isn't noticed.
- **Codes:** CSV with the columns supplier and code. A code is the closing day, the months until
  payment and the pay day, with 30 for a month end, as in 20 1 30 without the spaces. A code of four
  digits is taken to have lost its leading zero, so 2013 closes on the 2nd.

A supplier's invoice number is refused if it's repeated, and so is a name in the terms or the codes.
For that, the dashes U+2010 to U+2015 and U+2212, in any width or form, count as a plain hyphen, so
Ａ−１ repeats A-1. That's the whole list: A-1, A1 and Aー1 are three invoices. Reports show a number as
it was written, and an invoice has to spell its supplier as the terms do.

A list of holidays covers only the days from its earliest date through its latest, in whatever order
its lines come, so listing January 1 and December 31 covers a whole year. If a payment is due on, or
moved to, a day outside the list or in a year with no holiday, every command but `rewrite`
warns on standard error. The report and the exit code stay the same. A holiday that's missing inside
a list isn't noticed.

    duedates: warning: the listed holidays end on 2027-03-22, so only weekends count after that

## Bank holidays
A payment that's due on a bank day stays there. The holiday step says where it goes from a listed
holiday or a weekend:

| `on a bank holiday,` | It's paid on | Saturday 2027-05-29 | Saturday 2027-07-31 |
|-|-|-|-|
| `pay earlier` | the last bank day before | May 28 | July 30 |
| `pay later` | the next bank day | May 31 | August 2 |
| `pay later within the month` | the next bank day if that's in the same month and year, or else the last one before | May 31 | July 30 |

Each part of a split moves by itself, by its own agreed month, and a carried total moves like any
other. Nothing moves back past its closing: it goes to the next bank day instead, even if that's in
the next month. So a total that both closes and is due on 2027-07-31 is paid on August 2 under all
three steps.

## Carrying forward
A period's total is its own invoices plus what's brought forward from the supplier's previous
closing. A total of zero or less makes no payment, and is carried to the next closing.

With an `under` step, of at least 1 yen and 1 to 12 closings, a total above zero and strictly under
that amount waits: it's carried too. Once it has waited at that many closings in a row, the next one
pays it, however small. Closings without invoices count, even after the file's last invoice. A
payment, or a total of zero or less, starts the count again.

A total is paid by the step of the closing that pays it, and a later credit never reduces it. After
any holiday warnings, `schedule` warns of each supplier whose last total is negative:

    duedates: warning: a credit of 8,000 yen with Aoki is still unused

A run knows only its own file, so an unused credit goes into a new file as a negative invoice.

## What's proved
These hold for any input that isn't refused.

**Reading**
- Every date that's written like 2027-01-01 in the holidays file counts as a holiday, unless its
  line is a comment, and no other date does.
- Each row of the invoice file that isn't blank reaches exactly one account, with its number, date
  and yen. That's the account of the supplier that it names, under terms that list that supplier.

**Working out a supplier's payments**
- Each invoice is in exactly one closing period, the one that ends at the next closing.
  Which period that is doesn't depend on the holidays.
- Each closing brings forward just what the one before it carried. Its total is paid in full, unless
  it's zero or less or the terms have it wait, and then all of it is carried.
- Money that we owe waits no more closings in a row than its terms allow, with or without invoices,
  and none is left unpaid at the end.
- A total is due in the month and on the day that the paying closing's step names. If two closings
  meet in a short month, that's the earlier one's step. A second part is due the agreed months
  later.
- A payment moves to the nearest bank day in the direction that its terms name, or later if earlier
  would be before the closing. None falls on a listed holiday or a weekend, or before its closing.
- Under `pay later within the month`, a payment that has a bank day left in its agreed month is made
  just when `pay later` would make it. Any other moves as under `pay earlier`. So a payment is made
  after its agreed month only if there's no bank day from its closing to that month's end.
- No payment is zero or negative. A paid total's parts add up to it, in whole yen. Only a total
  above the threshold is split, and the second part is the agreed share, rounded down.

**Reporting**
- `schedule` has one row for each of those payments and no other, in date order, with its day,
  agreed day, supplier and yen. The rows, less the unused credits, add up to the invoices.
- `schedule` has one credit warning for each supplier whose last total is negative, and no other.
  The amount and the name in that warning are only tested.
- `ledger` has one row for each closing that has invoices or pays, with its supplier, date, amounts
  and pay days. In each row, brought forward plus billed equals paid plus carried forward, and the
  supplier's next row brings that forward. `paid` is what `schedule` pays for that closing.
- `audit` leaves out suppliers with no old code. It lists any other invoice, once, exactly when it's
  never paid, or is paid in two parts, or isn't paid on the old routine's day. The row has its terms,
  supplier, number, date and yen, and the days on which `schedule` pays it.
- If `audit` leaves an invoice out for want of an old code, it has a warning for that invoice's
  terms. No such warning is needless, or comes twice. The name in it is only tested.
- None of the three shows a listed holiday or a weekend in `pay_on`, `new_day` or `second_part`.
- For each invoice date, `compare` takes the old routine's day and the day that the terms name, and
  finds a difference exactly when they aren't the same. Every date in a run that it prints has that
  run's old day and new day.
- There's a holiday warning if a payment is due on, or moved to, a day before the first listed
  holiday, after the last, or in a year with none. That includes the invoices that `audit` checks
  and the dates that `compare` checks, even if they don't differ. `compare` leaves out second parts.

The proofs of `schedule`, `ledger` and `audit` end at the CSV text, and rely on the claims of Stet's
csv library. Those of `compare` end before its text is written. Both the code and the claims use
Stet's unicode library to trim text and to match names.

## What's checked at run time
- That no supplier is under two sets of terms. The terms file is refused if one is, and that's
  checked again as the accounts are opened.
- That the C routine accepts the code, and has an answer for each date.

## What's only tested
- Reading the terms file and the codes, and rewriting codes. The proofs start from the terms as
  they were read.
- Refusing a repeated name or invoice number, whichever dashes it has.
- Refusing a line break such as a bare carriage return, and stray quote marks that would join rows.
  The proofs start from the rows as CSV defines them. Such a row can pass for a note if a stray line
  break splits it as well.
- Refusing a holiday's name with a ~, or a number that isn't a whole date. Days that a name gives
  only in words aren't noticed.
- That good input isn't refused.
- main, which reads the command line and refuses a repeated option, opens the files, passes them on,
  and prints the report and the warnings.
- What the warnings say, their order, and that there's no needless holiday warning.
- The column headings of `schedule`, `ledger` and `audit`, and the columns that aren't named above,
  such as `audit`'s `old_day`, `schedule`'s `closes` and the lists of invoices.
- The order of `audit`'s rows, and which cause a difference is given.
- The text of `compare`: its headings, counts and dates, its lines about the split and the wait, and
  that it has each set of terms, and a run for each date that differs and no other.
- Marking names and invoice numbers so that a spreadsheet keeps them. No test opens a spreadsheet.
- The C routine, and turning dates into its numbers and back. It runs in a sandbox, with no files
  and no network.

The tests compare payments with a model that walks the calendar, `audit` and `compare` with models
that take one invoice date at a time, and all four reports with Python on 200,000 invoices.
