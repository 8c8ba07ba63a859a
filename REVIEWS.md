# Reviews

## 2027-01-09, at 0843377
**No bug found.** All of this was tried on the built program:
- 1,200 random sets of files, against a new model that walks the calendar. They mixed the three
  holiday steps, closings that meet in February, splits, waits, credits, and bank closures of 40
  days. All four reports and their warnings agreed. Of the causes, the model checked only "carried
  forward", and the code for the others was read.
- Odd files: byte-order marks, CR LF, Shift JIS, stray quotes, short and long rows, repeated
  columns, files that are empty, cut short or doubled, and `rewrite` piped into `audit`.
- Extremes: 64-bit amounts, the years 0 and 9999, huge counts of months, and a full disk for the
  output. None panicked.
- A million invoices, in one period or over 200,000 suppliers, and `compare` over 9,999 years or
  every code that `rewrite` accepts. No run took more than 7 s or 1.4 GB.

### Gaps for the owner to decide
README.md or NOTES.md names each of these or its like, but each could hurt a user, and none gives a
warning. The terms are `close on day 20, pay 1 month later at month end` unless others are given.

1. **`pay later within the month` can leave the month.** This is NOTES.md's open question. Under
   `close at month end, pay the same month at month end`, an invoice of 2027-07-10 is paid on August
   2, and one of 2027-12-10 on 2028-01-04. The ticket's words give July 30 and December 30, which are
   before the closing. It happens in five months of 2027. Should it at least warn?
2. **An invoice is paid twice if its dash differs.** A-1 and Ａ－１ are refused as a repeat. But save
   that file in Shift JIS and convert it with `iconv -f SHIFT_JIS -t UTF-8`, and the second becomes
   Ａ−１ (U+2212), which looks the same. Two rows of 1,000 yen then pay 2,000. A‐1 (U+2010) and A–1
   (U+2013) count as new invoices too. NOTES.md names only Aー1 as different.
3. **A period that's spread over two files isn't split.** With `above 1,000,000 yen, hold back 40%
   for 2 months`, invoices of 800,000 yen on 2027-01-25 and 2027-02-05 pay 960,000 on March 31 and
   640,000 on May 31. Run as a January file and a February file, they pay all 1,600,000 on March 31.
   README.md says that a run knows only its own file, but mentions only credits.
4. **`audit` looks clean if the `old code` line is forgotten.** An invoice of 2027-01-08 is listed
   with `old code 20130`. Without that line, `audit` prints only its header, where `compare` says
   that there's no code to compare with.
5. **Two slips together can get past the checks on CSV rows.** With the header
   `supplier,invoice,date,yen,note`:
   - `Aoki,A-1,2027-01-08,820,000`, with no quotes and no note, pays 820 yen.
   - `Aoki,A-1,2027-01-08,1000,"`, a bare carriage return, and `Aoki,A-2,2027-01-09,2000,"` pay
     1,000 yen, and A-2 is lost. The ditto marks alone are refused, and so is the carriage return.

The owner has accepted these before, and they still happen: a file cut short in its last amount pays
820 for 820000, 012 and 12 are both paid, the code 2013 closes on the 2nd, and a holiday that's
missing inside the list, or given only in words (`2027-02-25 to Friday`), gets a payment.

## 2027-01-09, second review, at 7ffc56f
**One bug found.** This review looked where the one above didn't, all on the built program:
- The causes, and the text of `compare`. For 1,500 random sets of terms on every date of two years,
  a new model checked the days, the counts, the three runs shown without `--all`, and that each
  cause is true of its date. `audit` gave 34,706 invoices the same causes, in the right order. The
  only doubtful cause is gap 3 below.
- 145,820 supplier names, one for nearly every Unicode character, from `rewrite` through `schedule`.
  Also 2,389 slips in the steps of a terms file, and amounts such as △500, (500) and 500円.
- The command line: repeated, extra, empty and swapped arguments.
- How it's run: through a link, without its folder, with closed streams, from slow pipes, 30 at
  once, interrupted, suspended for 35 s, with a slow reader of 50,000 warnings, and with `audit`'s
  output as the invoices.

### Bug: with two lists of holidays, the first is ignored, and a payment falls on one of its days
**Input.** The national holidays are in one file, and the bank's own closures in another:

    printf '%s Banks closed\n' 2027-01-02 2027-01-03 2027-12-31 > tmp/year-end.txt
    tmp/main schedule sample/terms.txt sample/invoices.csv \
      --holidays sample/holidays.txt --holidays tmp/year-end.txt

**Right answer.** Either Endo Foods is paid on 2027-04-30, as it is when the two files are joined, or
the command line is refused with exit code 2, as a second invoice file is. SPEC.md says that no
payment falls on a listed bank holiday, and sample/holidays.txt lists May 3, 4 and 5. Many tools do
take a repeated option's last value, but neither README.md nor `--help` says that this one does.

**What it did.** It paid Endo Foods 33,000 yen on 2027-05-05, Children's Day, with no warning and exit
code 0. `ledger`, `audit` and `compare` show that day too. The first file needn't even exist.

### More gaps for the owner to decide
None of these gives a warning.

1. **A terms file that's cut short can still be read.** README.md says this only of invoices. If the
   last line is cut from `pay later within the month` to `pay later`, an invoice of 2027-06-08 is paid
   on August 2 and not July 30. `on day 20` can become `on day 2` in the same way.
2. **A list of invoices can outgrow a spreadsheet's cell.** 2,500 invoices like INV-0000001 in one
   payment make a cell of 34,997 characters, and Excel's limit is 32,767. There was no spreadsheet
   here to see what becomes of the rest.
3. **Terms that close both on day 30 and at month end get a doubtful cause.** With `close on day 30,
   pay 1 month later on day 10`, `close at month end, pay 1 month later on day 20` and the code 30120,
   an invoice of 2027-01-08 gets "the old code doesn't match the terms". The code does match the
   second step, so "in a closing that the old code has no room for" fits better. The days are right.
