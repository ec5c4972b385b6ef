"""Draws far more grants and expenses than a project has, and writes them as the user's files."""
import csv
from dataclasses import dataclass
from datetime import date, timedelta

GRANT_COUNT, EXPENSE_COUNT = 200, 100_000
MILLION = 1_000_000
CATEGORIES = ["salary", "travel", "equipment", "alcohol", "hosting"]
DAYS = [str(date(2024, 1, 1) + timedelta(days)) for days in range(1000)]


# Amounts are in cents, and a day is written like 2026-03-31, or is "" if there's none.
@dataclass
class Grant:
    name: str
    award: int
    percent: str
    basis: str
    cap: int | None
    exempt: str
    forbidden: str
    backups: list[str]
    start: str
    end: str


@dataclass
class Expense:
    name: str
    category: str
    amount: int
    split: dict[str, int]  # each grant's share, in millionths
    day: str = ""


@dataclass
class Books:
    grants: dict[str, Grant]
    expenses: list[Expense]
    has_dates: bool
    fallback: str | None


def draw_books(rng, has_dates, has_fallback):
    names = [f"G{number}" for number in range(GRANT_COUNT)]
    grants = {name: draw_grant(rng, name, names, has_dates) for name in names}
    expenses = [draw_expense(rng, f"E{number}", names) for number in range(EXPENSE_COUNT)]
    if has_dates:
        for expense in expenses:
            expense.day = rng.choice(DAYS)

    # The fallback has shares of its own, and is listed as a backup. It's large, but runs dry part way.
    fallback = None
    if has_fallback:
        fallback = grants["G0"].backups[0]
        grants[fallback].award = 1_000_000_000

    return Books(grants, expenses, has_dates, fallback)


def draw_grant(rng, name, names, has_dates):
    award = rng.randrange(500_000_000)
    percent = f"{rng.randrange(40)}.{rng.randrange(100):02}"
    basis = rng.choice(["direct", "total"])
    cap = rng.choice([None, rng.randrange(50_000_000)])
    exempt, forbidden = rng.sample(CATEGORIES, 2)
    backups = [other for other in rng.sample(names, 3) if other != name]
    start, end = draw_period(rng) if has_dates else ("", "")
    return Grant(name, award, percent, basis, cap, exempt, forbidden, backups, start, end)


def draw_period(rng):
    return [rng.choice([day, day, ""]) for day in sorted(rng.choices(DAYS, k=2))]


def draw_expense(rng, name, names):
    return Expense(name, rng.choice(CATEGORIES), rng.randrange(1, 800_000), draw_split(rng, names))


def draw_split(rng, names):
    chosen = rng.sample(names, rng.randint(1, 6))
    cuts = [0, *sorted(rng.randrange(MILLION) for _ in chosen[1:]), MILLION]
    return {name: high - low for name, low, high in zip(chosen, cuts, cuts[1:])}


def write_books(books):
    """Writes grants.csv and expenses.csv."""
    left_out = [] if books.has_dates else ["start", "end", "date"]
    write_csv("grants.csv", [grant_row(grant) for grant in books.grants.values()], left_out)
    write_csv("expenses.csv", [expense_row(expense) for expense in books.expenses], left_out)


def write_csv(path, rows, left_out=()):
    columns = [column for column in rows[0] if column not in left_out]
    with open(path, "w", newline="") as file:
        writer = csv.DictWriter(file, columns, extrasaction="ignore", lineterminator="\n")
        writer.writeheader()
        writer.writerows(rows)


def grant_row(grant):
    return {
        "grant": grant.name,
        "award": dollars(grant.award),
        "rate": f"{grant.percent}%",
        "basis": grant.basis,
        "cap": "" if grant.cap is None else dollars(grant.cap),
        "exempt": grant.exempt,
        "forbidden": grant.forbidden,
        "backups": ";".join(grant.backups),
        "start": grant.start,
        "end": grant.end,
    }


def expense_row(expense):
    shares = [f"{name} {share // 10_000}.{share % 10_000:04}%" for name, share in expense.split.items()]
    return {
        "expense": expense.name,
        "category": expense.category,
        "amount": dollars(expense.amount),
        "split": "; ".join(shares),
        "date": expense.day,
    }


def dollars(cents):
    return f"{cents // 100}.{cents % 100:02}"
