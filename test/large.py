#!/usr/bin/env python3
"""Runs the built program on far more data than a project has, and audits the printed report."""
import os
import random
import subprocess
from fractions import Fraction
from math import floor

GRANT_COUNT, EXPENSE_COUNT = 200, 100_000
CATEGORIES = ["salary", "travel", "equipment", "alcohol", "hosting"]
rng = random.Random(1)


def dollars(cents):
    return f"{cents // 100}.{cents % 100:02}"


def cents(text):
    return int(text.replace(",", "").replace(".", ""))


class Grant:
    def __init__(self, name):
        self.name = name
        self.award = rng.randrange(500_000_000)
        self.percent = f"{rng.randrange(40)}.{rng.randrange(100):02}"
        self.basis = rng.choice(["direct", "total"])
        self.cap = rng.choice([None, rng.randrange(50_000_000)])
        self.exempt, self.forbidden = rng.sample(CATEGORIES, 2)
        self.base = self.spent = self.overhead = 0

    def overhead_on(self, base):
        rate = Fraction(self.percent) / 100
        exact = base * rate / (1 - rate if self.basis == "total" else 1)
        rounded = floor(exact + Fraction(1, 2))
        return rounded if self.cap is None else min(rounded, self.cap)

    def left_after(self, expense):
        return self.award - self.spent - expense - self.overhead_on(self.base + expense)


names = [f"G{number}" for number in range(GRANT_COUNT)]
grants = {name: Grant(name) for name in names}
with open("grants.csv", "w") as file:
    print("grant,award,rate,basis,cap,exempt,forbidden,backups", file=file)
    for g in grants.values():
        cap = "" if g.cap is None else dollars(g.cap)
        backups = ";".join(name for name in rng.sample(names, 3) if name != g.name)
        row = [g.name, dollars(g.award), f"{g.percent}%", g.basis, cap, g.exempt, g.forbidden, backups]
        print(",".join(row), file=file)

expenses = {f"E{n}": (rng.choice(CATEGORIES), rng.randrange(1, 800_000)) for n in range(EXPENSE_COUNT)}
with open("expenses.csv", "w") as file:
    print("expense,category,amount,split", file=file)
    for name, (category, amount) in expenses.items():
        a, b, c = rng.sample(names, 3)
        print(f"{name},{category},{dollars(amount)},{a} 33.33%; {b} 16.67%; {c} 50%", file=file)

command = [os.environ["PROGRAM"], "grants.csv", "expenses.csv"]
report = subprocess.run(command, check=True, stdout=subprocess.PIPE, text=True).stdout
charges, totals, balances, _ = report.split("\n\n")

shown, unfunded = {}, 0
for line in charges.splitlines()[2:]:
    words = line.split()
    if not line.startswith(" "):
        expense, words = words[0], words[3:]
    category, piece = expenses[expense][0], cents(words[1])
    shown[expense] = shown.get(expense, 0) + piece
    if words[0] == "UNFUNDED":
        unfunded += piece
        continue
    grant = grants[words[0]]
    assert category != grant.forbidden, line
    grant.spent += piece
    grant.base += 0 if category == grant.exempt else piece
    grant.overhead += cents(words[2])

assert shown == {name: amount for name, (_, amount) in expenses.items()}
assert unfunded > 0, "the data should run some grants dry"
total = sum(shown.values())
printed_totals = [cents(word[1:]) for word in totals.split() if word.startswith("$")]
assert printed_totals == [total, total - unfunded, unfunded], totals

rows = [line.split() for line in balances.splitlines()[2:]]
assert [row[0] for row in rows] == names
for name, *cells in rows:
    grant = grants[name]
    award, spent, overhead, balance, largest, if_exempt = map(cents, cells)
    assert (award, spent, overhead) == (grant.award, grant.spent, grant.overhead), name
    assert overhead == grant.overhead_on(grant.base), name
    assert balance == if_exempt == grant.left_after(0) >= 0, name
    assert grant.left_after(largest) >= 0 > grant.left_after(largest + 1), name
