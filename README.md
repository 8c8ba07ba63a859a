# Closing Days and Due Dates

`duedates` rewrites suppliers' payment terms from the clerks' five-digit codes as readable steps,
and works out the payments. It also runs the clerks' old C routine (in legacy/), whose months all
end on the thirtieth, and finds the invoices that it puts in the wrong payment.

## Running it
It needs a C compiler. Build it with `stet build -o tmp/duedates`, and keep the folder
duedates.foreign beside the program.

    tmp/duedates rewrite sample/codes.csv
    tmp/duedates compare sample/terms.txt --holidays sample/holidays.txt --from 2026 --to 2029
    tmp/duedates audit sample/terms.txt sample/invoices.csv --holidays sample/holidays.txt
    tmp/duedates schedule sample/terms.txt sample/invoices.csv --holidays sample/holidays.txt

| Command | What it prints |
|-|-|
| `rewrite` | The old codes as declared terms, ready for you to add what the digits couldn't say. They pay earlier on a holiday, unless you give `--on-holiday later`. |
| `compare` | Where the old routine and the terms differ, over every invoice date of those years, by terms and cause. It shows three runs of dates for each cause, or every one with `--all`. |
| `audit` | Those of your invoices that the old routine pays wrongly, by terms and cause, as CSV. |
| `schedule` | The payments to make under the terms, in date order, as CSV. |

A part of that comparison:

    Month end (old code 30125): 445 of 1,461 invoice dates differ
      ...
      dated the 31st and missed the month-end closing: 28 dates
        2026-01-31                old 2026-03-25  new 2026-02-25
        2026-03-31                old 2026-05-25  new 2026-04-27 (moved from 2026-04-25)

It exits with 0 even if it finds differences, with 1 for a mistake in a file, and with 2 for a
wrong command line.

## The files
All are UTF-8, with lines that end in LF or CR LF, and sample/ has one of each. A **terms** file
has sets of terms like this:

    terms Twice a month
      close on day 15, pay the same month at month end
      close at month end, pay 1 month later on day 20
      on a bank holiday, pay earlier
      above 1,000,000 yen, hold back 40% for 2 months
      old code 30120
      supplier Endo Foods
      supplier 千葉製紙

Each set needs at least one `close` step, and one holiday step, which says `earlier` or `later`.
An invoice goes to the first closing on or after its date, and each supplier has its own totals.

- **Holidays:** a date such as 2027-01-01 on each line, which a name may follow. The name can't
  have a digit, so a range such as `2027-02-24 to 2027-02-26` is refused: give each day a line.
  Weekends needn't be listed. Here and in the terms, a line that starts with # is a comment.
- **Invoices:** CSV with the columns supplier, invoice, date and yen. A return has negative yen.
- **Codes:** CSV with the columns supplier and code. A code is the closing day, the months until
  payment and the pay day, with 30 for a month end, as in 20 1 30 without the spaces.

## What's proved
Whenever a supplier's payments are worked out, for any terms, holidays and invoices:
- Each invoice is in exactly one closing period, the one that ends at the next closing.
  Which period that is doesn't depend on the holidays.
- No payment falls on a listed holiday or a weekend, or before its period closes.
- A period's payments add up to its invoices, in whole yen. Only a total above the threshold is
  split, and the second part is the agreed share, rounded down.

It's also proved that the holiday shift goes to the nearest bank day in the agreed direction, or
later if earlier would be before the closing. And given the old routine's answer and the new one,
a date is marked as a difference exactly when they aren't the same day.

## What's only tested
- Reading the files, sorting invoices by supplier, rewriting codes and printing the reports.
- That each period is paid in the month and on the day that its own step names. That's compared
  with a model that walks the calendar, and with Python's calendar on 200,000 invoices.
- Which cause a difference is given, and that good input isn't refused.
- The C routine. It runs in a sandbox, with no files and no network.
