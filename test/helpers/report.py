"""Parses a printed report, in which every name is one word. Amounts become cents."""
from dataclasses import dataclass


@dataclass
class Piece:
    payer: str
    amount: int
    overhead: int
    note: str


@dataclass
class Charge:
    day: str  # "" if the report has no dates
    expense: str
    category: str
    amount: int
    pieces: list[Piece]


@dataclass
class Balance:
    grant: str
    award: int
    spent: int
    overhead: int
    balance: int
    largest: int
    if_exempt: int
    status: str  # "" if the report has no dates


@dataclass
class Plan:
    grant: str
    advice: str


@dataclass
class Report:
    charges: list[Charge]
    totals: list[str]  # the lines below the charges
    balances: list[Balance]
    plans: list[Plan]


def parse_report(text):
    charges, totals, balances, closings = (section.splitlines() for section in text.split("\n\n"))
    return Report(
        charges=parse_charges(charges[2:], has_dates=charges[1].startswith("Date")),
        totals=totals,
        balances=[parse_balance(line) for line in balances[2:]],
        plans=[Plan(*line.split(": ")) for line in closings[1:]],
    )


def parse_charges(lines, has_dates):
    """Each line has a piece, and only an expense's first line isn't indented."""
    charges = []
    for line in lines:
        words = line.split()
        if not line.startswith(" "):
            day = words.pop(0) if has_dates else ""
            expense, category, amount, *words = words
            charges.append(Charge(day, expense, category, cents(amount), pieces=[]))
        charges[-1].pieces.append(parse_piece(words))
    return charges


def parse_piece(words):
    payer, amount, *rest = words
    overhead = 0 if payer == "UNFUNDED" else cents(rest.pop(0))
    return Piece(payer, cents(amount), overhead, note=" ".join(rest))


def parse_balance(line):
    grant, *cells = line.split()
    return Balance(grant, *map(cents, cells[:6]), status=" ".join(cells[6:]))


def cents(text):
    return int(text.replace(",", "").replace(".", ""))
