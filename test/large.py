#!/usr/bin/env python3
"""Runs the built program on a large trading house, and checks it against Python's own calendar."""
import calendar
import csv
import os
import random
import re
import subprocess
import sys
from datetime import date, timedelta
from functools import cache

SUPPLIERS, INVOICES = 2_000, 200_000
ON_HOLIDAY = sys.argv[1] if len(sys.argv) > 1 else "earlier"  # Or later-within-month.
DAY = timedelta(1)
random.seed(1)
dates = [date(2026, 1, 1) + DAY * n for n in range(3652)]  # Through 2035.
holidays = {date(2026, 1, 1) + DAY * n for n in random.sample(range(4383), 400)}
days = (5, 10, 15, 20, 25, 30)
codes = [(closing, months, pay) for closing in days for months in (1, 2, 3) for pay in days]
code_of = {f"S{n}": codes[n % len(codes)] for n in range(SUPPLIERS)}
invoices = {
    f"N{n}": (f"S{random.randrange(SUPPLIERS)}", random.choice(dates), random.randrange(-10**5, 10**6))
    for n in range(INVOICES)
}


def run(*arguments, warnings=()):
    done = subprocess.run([os.environ["PROGRAM"], *arguments], capture_output=True, check=True)
    assert done.stderr.decode().splitlines() == list(warnings), done.stderr
    return done.stdout.decode("utf-8-sig")


def write(name, lines):
    with open(name, "w") as file:
        file.writelines(f"{line}\n" for line in lines)


def month_after(day, months):
    year, month = divmod(day.year * 12 + day.month - 1 + months, 12)
    return year, month + 1


def meant(day, months, digits):
    year, month = month_after(day, months)
    last = calendar.monthrange(year, month)[1]
    return date(year, month, last if digits == 30 else digits)


@cache
def closes(code, day):
    this_month = meant(day, 0, code[0])
    return this_month if day <= this_month else meant(day, 1, code[0])


@cache
def pay_day(code, closed, extra_months=0):
    agreed = meant(closed, code[1] + extra_months, code[2])
    earlier = [agreed - DAY * n for n in range((agreed - closed).days + 1)]
    later = [agreed + DAY * n for n in range(30)]
    within = [day for day in later if day.month == agreed.month]
    choices = {"earlier": earlier + later, "later-within-month": within + earlier + later}[ON_HOLIDAY]
    return str(next(day for day in choices if day.weekday() < 5 and day not in holidays))


@cache
def old_day(code, day):
    year, month = month_after(day, code[1] + (day.day > code[0]))
    return f"{year}-{month:02}-{code[2]:02}"


def differs(code, day):
    return old_day(code, day) != pay_day(code, closes(code, day))


write("holidays", holidays)
write("codes", ["supplier,code", *(f"{name},{c:02}{m}{p:02}" for name, (c, m, p) in code_of.items())])
write("invoices", ["invoice,supplier,date,yen", *(f"{n},{s},{d},{y}" for n, (s, d, y) in invoices.items())])
split = "  above 1,000,000 yen, hold back 35% for 2 months\n"
wait = "  under 300,000 yen, wait up to 3 closings\n"
terms = run("rewrite", "codes", "--on-holiday", ON_HOLIDAY).replace("  old code", split + wait + "  old code")
write("terms", [terms])
suppliers = re.findall(r"supplier (.*)", terms)

numbers = {name: {} for name in suppliers}
for number, (supplier, day, _) in sorted(invoices.items(), key=lambda item: item[1][1]):
    numbers[supplier].setdefault(closes(code_of[supplier], day), []).append(number)

payments, ledger, wrong, balances = [], [], [], {}
for supplier, periods in numbers.items():
    code, closed, carried, waited, unsettled = code_of[supplier], dates[0] - DAY, 0, 0, []
    while periods or carried > 0:
        closed = closes(code, closed + DAY)
        own = periods.pop(closed, [])
        unsettled += own
        billed = sum(invoices[n][2] for n in own)
        total, paid, first, second = carried + billed, 0, "", ""
        waited = waited + 1 if 0 < total < 300_000 and waited < 3 else 0
        if total > 0 and not waited:
            held = total * 35 // 100 if total > 1_000_000 else 0
            paid, first = total, pay_day(code, closed)
            payments.append((first, supplier, total - held, unsettled))
            if held:
                second = pay_day(code, closed, 2)
                payments.append((second, supplier, held, unsettled))
            wrong += [(n, first, second) for n in unsettled if held or old_day(code, invoices[n][1]) != first]
            unsettled = []
        if own or paid:
            row = supplier, closed, carried, billed, paid, total - paid, first, second, " / ".join(own)
            ledger.append([str(cell) for cell in row])
        carried = total - paid
    wrong += [(number, "", "") for number in unsettled]
    balances[supplier] = carried

books = "terms", "invoices", "--holidays", "holidays"
credits = [
    f"duedates: warning: a credit of {-balances[name]:,} yen with {name} is still unused"
    for name in suppliers
    if balances[name] < 0
]
assert credits
rows = csv.DictReader(run("schedule", *books, warnings=credits).splitlines())
found = [(r["pay_on"], r["supplier"], int(r["yen"]), r["invoices"].split(" / ")) for r in rows]
assert sorted(found) == sorted(payments)

assert list(csv.reader(run("ledger", *books).splitlines()))[1:] == ledger

rows = csv.DictReader(run("audit", *books).splitlines())
assert sorted((r["invoice"], r["new_day"], r["second_part"]) for r in rows) == sorted(wrong)

report = run("compare", "terms", "--holidays", "holidays", "--from", "2026", "--to", "2035")
counts = [int(n.replace(",", "")) for n in re.findall(r"([\d,]+) of 3,652 invoice dates", report)]
assert counts == [sum(differs(code, day) for day in dates) for code in codes]
