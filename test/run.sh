#!/bin/sh
# Runs the built program, $PROGRAM, on real files. It starts in an empty folder.
set -eu

cat > terms <<'END'
terms Month end
  close at month end, pay 1 month later at month end
  on a bank holiday, pay later
  old code 30130
  supplier Aoki
END
printf '2026-12-31\n2027-01-01\n' > holidays
printf 'supplier,invoice,date,yen\nAoki,1,2026-11-30,500\nAoki,2,2026-12-31,70\n' > invoices

"$PROGRAM" schedule terms invoices --holidays holidays > marked
tail -c +4 marked > out  # Leave out the byte-order mark.
diff - out <<'END'
pay_on,supplier,yen,part,agreed_day,closes,period_total,invoices
2027-01-04,Aoki,500,1 of 1,2026-12-31,2026-11-30,500,1
2027-02-01,Aoki,70,1 of 1,2027-01-31,2026-12-31,70,2
END

code=0
"$PROGRAM" schedule missing invoices --holidays holidays 2> err || code=$?
test "$code" = 1
grep -q 'no such file or folder' err

# These call the C routine.
"$PROGRAM" audit terms invoices --holidays holidays > out
grep -qF 'missed the month-end closing,Aoki,2,2026-12-31,70,2027-02-30,2027-02-01' out

printf 'supplier,code\nAoki,30130\n' > codes
"$PROGRAM" rewrite codes > rewritten
"$PROGRAM" compare rewritten --holidays holidays --from 2026 --to 2026 > out
grep -qF 'missed the month-end closing: 7 dates' out
