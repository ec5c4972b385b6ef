#!/usr/bin/env python3
"""Runs the built program on far more data than a project has, and audits the printed report.

With --dated, the grants have periods, and the expenses have dates that are in no order.
With --fallback, one grant is the fallback.
"""
import os
import random
import re
import subprocess
import sys
from datetime import date, timedelta
from fractions import Fraction
from math import floor

GRANT_COUNT, EXPENSE_COUNT = 200, 100_000
MILLION = 1_000_000
CATEGORIES = ["salary", "travel", "equipment", "alcohol", "hosting"]
DATED = "--dated" in sys.argv
DAYS = [str(date(2024, 1, 1) + timedelta(days)) for days in range(1000)]
rng = random.Random(1)


def dollars(cents):
    return f"{cents // 100}.{cents % 100:02}"


def cents(text):
    return int(text.replace(",", "").replace(".", ""))


class Grant:
    def __init__(self, name):
        self.name = name
        self.award = rng.randrange(500_000_000)
        self.percent = f"{rng.randrange(40)}.{rng.randrange(100):02}"
        self.basis = rng.choice(["direct", "total"])
        rate = Fraction(self.percent) / 100
        self.per_cent_spent = rate / (1 - rate if self.basis == "total" else 1)
        self.cap = rng.choice([None, rng.randrange(50_000_000)])
        self.exempt, self.forbidden = rng.sample(CATEGORIES, 2)
        self.backups = [other for other in rng.sample(names, 3) if other != name]
        self.base = self.spent = self.overhead = 0
        period = sorted(rng.choices(DAYS, k=2)) if DATED else []
        self.start, self.end = [rng.choice([day, day, ""]) for day in period] or ["", ""]

    def starts_after(self, day):
        return self.start != "" and self.start > day

    def ended_before(self, day):
        return self.end != "" and self.end < day

    def note(self, category, day):
        if category == self.forbidden:
            return f"forbidden on {self.name}"
        if self.starts_after(day):
            return f"before {self.name} starts"
        return f"after {self.name} ended" if self.ended_before(day) else f"excess from {self.name}"

    def status(self, day):
        if self.starts_after(day):
            return ["starts", self.start]
        return ["ended" if self.ended_before(day) else "ends", self.end] if self.end else ["open"]

    def overhead_on(self, base):
        rounded = floor(base * self.per_cent_spent + Fraction(1, 2))
        return rounded if self.cap is None else min(rounded, self.cap)

    def left_after(self, expense):
        return self.award - self.spent - expense - self.overhead_on(self.base + expense)

    def can_pay(self, category, day, amount):
        if category == self.forbidden or self.starts_after(day) or self.ended_before(day):
            return False
        return self.left_after(0) >= amount if category == self.exempt else self.left_after(amount) >= 0


def draw_split():
    """Returns one to six grants, each with its share in millionths."""
    chosen = rng.sample(names, rng.randint(1, 6))
    cuts = [0, *sorted(rng.randrange(MILLION) for _ in chosen[1:]), MILLION]
    return [(name, high - low) for name, low, high in zip(chosen, cuts, cuts[1:])]


def divide(amount, split):
    """Rounds each share down, and gives the odd cents to those that lost the most."""
    parts = [amount * share // MILLION for _, share in split]
    by_loss = sorted(range(len(split)), key=lambda at: -(amount * split[at][1] % MILLION))
    for at in by_loss[: amount - sum(parts)]:
        parts[at] += 1
    return {name: part for (name, _), part in zip(split, parts)}


names = [f"G{number}" for number in range(GRANT_COUNT)]
grants = {name: Grant(name) for name in names}

# The fallback has shares of its own, and is listed as a backup. It's large, but runs dry part way.
fallback = grants["G0"].backups[0] if "--fallback" in sys.argv else None
if fallback:
    grants[fallback].award = 1_000_000_000

with open("grants.csv", "w") as file:
    print("grant,award,rate,basis,cap,exempt,forbidden,backups" + (",start,end" if DATED else ""), file=file)
    for g in grants.values():
        cap = "" if g.cap is None else dollars(g.cap)
        backups = ";".join(g.backups)
        row = [g.name, dollars(g.award), f"{g.percent}%", g.basis, cap, g.exempt, g.forbidden, backups]
        print(",".join(row + ([g.start, g.end] if DATED else [])), file=file)

expenses = {
    f"E{n}": (rng.choice(CATEGORIES), rng.randrange(1, 800_000), draw_split()) for n in range(EXPENSE_COUNT)
}
days = {name: rng.choice(DAYS) if DATED else "" for name in expenses}
last_day = max(days.values())


def write_expenses():
    with open("expenses.csv", "w") as file:
        print("expense,category,amount,split" + (",date" if DATED else ""), file=file)
        for name, (category, amount, split) in expenses.items():
            shares = "; ".join(f"{grant} {share // 10_000}.{share % 10_000:04}%" for grant, share in split)
            print(f"{name},{category},{dollars(amount)},{shares}" + (f",{days[name]}" if DATED else ""), file=file)


write_expenses()
command = [os.environ["PROGRAM"], "grants.csv", "expenses.csv", *(["--fallback", fallback] if fallback else [])]
report = subprocess.run(command, check=True, stdout=subprocess.PIPE, text=True).stdout

# A long list of categories lets the same report through.
with open("categories.csv", "w") as file:
    print("category", *(f"unused {n}" for n in range(100_000)), *CATEGORIES, sep="\n", file=file)
checked = subprocess.run([*command, "--categories", "categories.csv"], check=True, capture_output=True, text=True)
assert checked.stdout == report and checked.stderr == ""

charges, totals, balances, closings = report.split("\n\n")

if DATED:
    # --as-of shows the same rows, up to the first of a later day.
    day = DAYS[500]
    so_far = subprocess.run([*command, "--as-of", day], check=True, capture_output=True, text=True).stdout
    in_full = [line.split() for line in charges.splitlines()[2:]]
    first_later = next(at for at, words in enumerate(in_full) if words[0] == DAYS[501])
    assert [line.split() for line in so_far.split("\n\n")[0].splitlines()[2:]] == in_full[:first_later]
    later = sum(amount for name, (_, amount, _) in expenses.items() if days[name] > day)
    assert f"\nAs of {day}, leaving out ${later // 100:,}.{later % 100:02} in later expenses.\n" in so_far

    # Sorting the file by hand changes nothing. The audit below goes in this order.
    expenses = {name: expenses[name] for name in sorted(expenses, key=days.get)}
    write_expenses()
    assert subprocess.run(command, check=True, capture_output=True, text=True).stdout == report

# Each expense's printed pieces, as (agreed grant, payer, whether it's marked, cents, overhead).
pieces = {}
for line in charges.splitlines()[2:]:
    words = line.split()
    if not line.startswith(" "):
        day = words.pop(0) if DATED else ""
        expense, category, amount, *words = words
        assert (category, cents(amount)) == expenses[expense][:2] and day == days[expense], line
    payer, piece, *note = words
    overhead = 0 if payer == "UNFUNDED" else cents(note.pop(0))
    marked = note[-1:] == ["(fallback)"]
    note = note[:-1] if marked else note
    agreed = next((word for word in note if word in grants), payer)
    assert " ".join(note) == ("" if payer == agreed else grants[agreed].note(category, day)), line
    pieces.setdefault(expense, []).append((agreed, payer, marked, cents(piece), overhead))

shown = {name: sum(piece[3] for piece in printed) for name, printed in pieces.items()}
assert list(shown.items()) == [(name, amount) for name, (_, amount, _) in expenses.items()]

# Goes through the turns that the rules give. In each, the grant has to pay all that it can.
unfunded = backed_up = picked_up = 0
for expense, (category, amount, split) in expenses.items():
    owed, printed = divide(amount, split), pieces[expense]
    turns = [(name, name, False) for name in owed]
    for name in owed:
        turns += [(name, backup, False) for backup in grants[name].backups]
        turns += [(name, fallback, True)] if fallback else []
        turns += [(name, "UNFUNDED", False)]
    for agreed, payer, marked in turns:
        if owed[agreed] == 0:
            continue
        piece, overhead = printed.pop(0)[3:] if printed and printed[0][:3] == (agreed, payer, marked) else (0, 0)
        owed[agreed] -= piece
        if payer == "UNFUNDED":
            unfunded += piece
            continue
        grant = grants[payer]
        if piece > 0:
            assert grant.can_pay(category, days[expense], piece), expense
            backed_up += piece if payer != agreed and not marked else 0
            picked_up += piece if marked else 0
            grant.spent += piece
            grant.base += 0 if category == grant.exempt else piece
            grant.overhead += overhead
            assert grant.overhead == grant.overhead_on(grant.base), expense
        assert owed[agreed] == 0 or not grant.can_pay(category, days[expense], 1), expense
    assert not printed and not any(owed.values()), expense

assert backed_up > 0 and unfunded > 0, "the data should run some grants dry"
total = sum(shown.values())
printed_totals = [cents(word[1:]) for word in totals.split() if word.startswith("$")]
assert printed_totals == [total, total - unfunded, unfunded, *([picked_up] if fallback else [])], totals
if fallback:
    assert totals.splitlines()[-1].startswith(f"{fallback} took "), totals
    assert picked_up > 0 and grants[fallback].left_after(0) == 0, "the data should use up the fallback"

rows = [line.split() for line in balances.splitlines()[2:]]
assert [row[0] for row in rows] == names
for name, *cells in rows:
    grant = grants[name]
    award, spent, overhead, balance, largest, if_exempt = map(cents, cells[:6])
    assert cells[6:] == (grant.status(last_day) if DATED else []), name
    assert (award, spent, overhead) == (grant.award, grant.spent, grant.overhead), name
    assert overhead == grant.overhead_on(grant.base), name
    assert balance == if_exempt == grant.left_after(0) >= 0, name
    assert grant.left_after(largest) >= 0 > grant.left_after(largest + 1), name

# Every grant here has an exempt category, so none needs a waiver.
plans = [line.split(": ") for line in closings.splitlines()[1:]]
assert [name for name, _ in plans] == names
for name, plan in plans:
    grant = grants[name]
    ordinary = re.search(r"spend \$(\S+) \(plus \$(\S+) overhead\)", plan)
    exempt = re.search(rf"\$(\S+) on {grant.exempt}, which is exempt", plan)
    spending, overhead = map(cents, ordinary.groups()) if ordinary else (0, 0)
    assert overhead == grant.overhead_on(grant.base + spending) - grant.overhead, name
    assert grant.left_after(spending) == (cents(exempt[1]) if exempt else 0), name
    assert (plan == "already at zero.") == (grant.left_after(0) == 0), name
    has_deadline = grant.ended_before(last_day) and grant.left_after(0) > 0
    assert plan.endswith(f". Only costs dated up to {grant.end} count.") == has_deadline, name
