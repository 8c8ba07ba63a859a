# Notes

## Open questions
- **What exactly does the old routine do?** SPEC.md gives neither its source nor its digits, so
  legacy/ has one written from the description: five digits, one closing a month, and 30 for a
  month end. It has no fault that SPEC.md doesn't name. It knows no holidays, and answers
  "February 30" as it stands. If the clerks' real routine turns up, it belongs there instead.
- **Which way does a holiday move a payment?** Each set of terms has to say. The old digits don't,
  so rewritten terms pay earlier unless asked otherwise, since then no supplier is paid late.
- **What if paying earlier would pay before the period has closed?** The total isn't known by
  then, so that payment moves later instead.
- **Are weekends bank holidays?** They're taken to be, listed or not, as at Japanese banks.
- **What if returns make a period's total zero or negative?** It's shown as one payment of that
  amount, for a clerk to settle. It isn't carried into the next period.

## Rules that must always hold
1. Every invoice belongs to exactly one closing period.
2. No payment falls on a listed bank holiday.
3. Split payments add up to the period's total, in whole yen.
4. A holiday shift never moves an invoice into another closing period.
5. Nothing is paid before its period has closed.
6. Every invoice date that the old routine pays on the wrong day is reported, once, and no other.
