#!/usr/bin/env python3
"""Runs the built program on a large trading house, and checks it against Python's own calendar."""
import calendar
import csv
import os
import random
import re
import subprocess
from collections import Counter
from datetime import date, timedelta
from functools import cache

SUPPLIERS, INVOICES = 2_000, 200_000
DAY = timedelta(1)
random.seed(1)
dates = [date(2026, 1, 1) + DAY * n for n in range(3652)]  # Through 2035.
holidays = {date(2026, 1, 1) + DAY * n for n in random.sample(range(4383), 400)}
days = (5, 10, 15, 20, 25, 30)
codes = [(closing, months, pay) for closing in days for months in (1, 2, 3) for pay in days]
code_of = {f"S{n}": codes[n % len(codes)] for n in range(SUPPLIERS)}
invoices = {
    f"N{n}": (f"S{random.randrange(SUPPLIERS)}", random.choice(dates), random.randrange(-10**5, 10**6))
    for n in range(INVOICES)
}


def run(*arguments, warnings=()):
    done = subprocess.run([os.environ["PROGRAM"], *arguments], capture_output=True, check=True)
    assert done.stderr.decode().splitlines() == list(warnings), done.stderr
    return done.stdout.decode("utf-8-sig")


def write(name, lines):
    with open(name, "w") as file:
        file.writelines(f"{line}\n" for line in lines)


def month_after(day, months):
    year, month = divmod(day.year * 12 + day.month - 1 + months, 12)
    return year, month + 1


def meant(day, months, digits):
    year, month = month_after(day, months)
    last = calendar.monthrange(year, month)[1]
    return date(year, month, last if digits == 30 else digits)


@cache
def closes(code, day):
    this_month = meant(day, 0, code[0])
    return this_month if day <= this_month else meant(day, 1, code[0])


@cache
def pay_day(code, closed, extra_months=0):
    agreed = meant(closed, code[1] + extra_months, code[2])
    earlier = [agreed - DAY * n for n in range((agreed - closed).days + 1)]
    later = [agreed + DAY * n for n in range(30)]
    return str(next(day for day in earlier + later if day.weekday() < 5 and day not in holidays))


@cache
def old_day(code, day):
    year, month = month_after(day, code[1] + (day.day > code[0]))
    return f"{year}-{month:02}-{code[2]:02}"


def differs(code, day):
    return old_day(code, day) != pay_day(code, closes(code, day))


write("holidays", holidays)
write("codes", ["supplier,code", *(f"{name},{c:02}{m}{p:02}" for name, (c, m, p) in code_of.items())])
write("invoices", ["invoice,supplier,date,yen", *(f"{n},{s},{d},{y}" for n, (s, d, y) in invoices.items())])
split = "  above 1,000,000 yen, hold back 35% for 2 months\n"
terms = run("rewrite", "codes").replace("  old code", split + "  old code")
write("terms", [terms])
suppliers = re.findall(r"supplier (.*)", terms)

totals, numbers = Counter(), {}
for number, (supplier, day, yen) in invoices.items():
    period = supplier, closes(code_of[supplier], day)
    totals[period] += yen
    numbers.setdefault(period, []).append(number)

payments, wrong, balances, unsettled = [], [], Counter(), {}
for (supplier, closed), billed in sorted(totals.items()):
    code, total = code_of[supplier], balances.pop(supplier, 0) + billed
    members = sorted(unsettled.pop(supplier, []) + numbers[supplier, closed])
    if total <= 0:
        balances[supplier], unsettled[supplier] = total, members
        continue
    held = total * 35 // 100 if total > 1_000_000 else 0
    payments.append((pay_day(code, closed), supplier, total - held, members))
    if held:
        payments.append((pay_day(code, closed, 2), supplier, held, members))
    wrong += [n for n in members if held or old_day(code, invoices[n][1]) != pay_day(code, closed)]
wrong += [number for members in unsettled.values() for number in members]

books = "terms", "invoices", "--holidays", "holidays"
credits = [
    f"duedates: warning: a credit of {-balances[name]:,} yen with {name} is still unused"
    for name in suppliers
    if balances[name] < 0
]
assert credits
rows = csv.DictReader(run("schedule", *books, warnings=credits).splitlines())
found = [(r["pay_on"], r["supplier"], int(r["yen"]), sorted(r["invoices"].split(" / "))) for r in rows]
assert sorted(found) == sorted(payments)

rows = csv.DictReader(run("audit", *books).splitlines())
assert sorted(row["invoice"] for row in rows) == sorted(wrong)

report = run("compare", "terms", "--holidays", "holidays", "--from", "2026", "--to", "2035")
counts = [int(n.replace(",", "")) for n in re.findall(r"([\d,]+) of 3,652 invoice dates", report)]
assert counts == [sum(differs(code, day) for day in dates) for code in codes]
