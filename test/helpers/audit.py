"""Checks a report against the rules, by keeping its own accounts in exact fractions."""
import re
from dataclasses import dataclass
from fractions import Fraction
from math import floor

from .books import MILLION
from .report import cents


class Account:
    """A grant's rules, and what the report has charged to it so far."""

    def __init__(self, grant):
        self.grant = grant
        rate = Fraction(grant.percent) / 100
        self.per_cent_spent = rate / (1 - rate if grant.basis == "total" else 1)
        self.base = self.spent = self.overhead = 0

    def starts_after(self, day):
        return self.grant.start != "" and self.grant.start > day

    def ended_before(self, day):
        return self.grant.end != "" and self.grant.end < day

    def status(self, day):
        if self.starts_after(day):
            return f"starts {self.grant.start}"
        if self.ended_before(day):
            return f"ended {self.grant.end}"
        return f"ends {self.grant.end}" if self.grant.end else "open"

    def reason_to_move(self, expense):
        name = self.grant.name
        if expense.category == self.grant.forbidden:
            return f"forbidden on {name}"
        if self.starts_after(expense.day):
            return f"before {name} starts"
        return f"after {name} ended" if self.ended_before(expense.day) else f"excess from {name}"

    def overhead_on(self, base):
        rounded = floor(base * self.per_cent_spent + Fraction(1, 2))
        return rounded if self.grant.cap is None else min(rounded, self.grant.cap)

    def left_after(self, amount):
        return self.grant.award - self.spent - amount - self.overhead_on(self.base + amount)

    def can_pay(self, expense, amount):
        is_running = not self.starts_after(expense.day) and not self.ended_before(expense.day)
        if expense.category == self.grant.forbidden or not is_running:
            return False
        if expense.category == self.grant.exempt:
            return self.left_after(0) >= amount
        return self.left_after(amount) >= 0

    def pay(self, expense, piece):
        assert piece.amount > 0 and self.can_pay(expense, piece.amount), expense
        self.spent += piece.amount
        self.base += 0 if expense.category == self.grant.exempt else piece.amount
        self.overhead += piece.overhead
        assert self.overhead == self.overhead_on(self.base), expense


@dataclass
class Turn:
    """A chance for `payer` to pay some of the share of `agreed`."""

    agreed: str
    payer: str
    role: str  # "own", "backup", "fallback" or "unfunded"
    note: str  # what its piece has to say


def audit(report, books):
    accounts = {name: Account(grant) for name, grant in books.grants.items()}
    paid_as = audit_charges(report.charges, books, accounts)
    audit_totals(report.totals, books, paid_as)

    last_day = max(expense.day for expense in books.expenses)
    assert [row.grant for row in report.balances] == list(books.grants)
    for row in report.balances:
        audit_balance(row, accounts[row.grant])
        assert row.status == (accounts[row.grant].status(last_day) if books.has_dates else ""), row

    assert [plan.grant for plan in report.plans] == list(books.grants)
    for plan in report.plans:
        audit_plan(plan, accounts[plan.grant], last_day)

    assert paid_as["backup"] > 0 and paid_as["unfunded"] > 0, "the data should run some grants dry"
    if books.fallback:
        is_used_up = paid_as["fallback"] > 0 and accounts[books.fallback].left_after(0) == 0
        assert is_used_up, "the data should use up the fallback"


def audit_charges(charges, books, accounts):
    """Posts every piece to the accounts, and returns how much was paid in each role."""
    paid_as = {"own": 0, "backup": 0, "fallback": 0, "unfunded": 0}
    by_day = sorted(books.expenses, key=lambda expense: expense.day)
    for charge, expense in zip(charges, by_day, strict=True):
        assert (charge.expense, charge.day) == (expense.name, expense.day), charge
        assert (charge.category, charge.amount) == (expense.category, expense.amount), charge
        assert sum(piece.amount for piece in charge.pieces) == expense.amount, charge
        audit_pieces(charge.pieces, expense, turns_for(expense, accounts, books.fallback), accounts, paid_as)
    return paid_as


def turns_for(expense, accounts, fallback):
    turns = [Turn(name, name, "own", "") for name in expense.split]
    for name in expense.split:
        note = accounts[name].reason_to_move(expense)
        turns += [Turn(name, backup, "backup", note) for backup in accounts[name].grant.backups]
        if fallback:
            turns.append(Turn(name, fallback, "fallback", f"{note} (fallback)"))
        turns.append(Turn(name, "UNFUNDED", "unfunded", note))
    return turns


def audit_pieces(pieces, expense, turns, accounts, paid_as):
    """The pieces have to come in turn, and in each turn the grant has to pay all that it can."""
    owed, remaining = divide(expense), iter(pieces)
    piece = next(remaining, None)
    for turn in turns:
        if owed[turn.agreed] == 0:
            continue
        account = None if turn.role == "unfunded" else accounts[turn.payer]
        if piece and (piece.payer, piece.note) == (turn.payer, turn.note):
            owed[turn.agreed] -= piece.amount
            paid_as[turn.role] += piece.amount
            if account:
                account.pay(expense, piece)
            piece = next(remaining, None)
        if account:
            assert owed[turn.agreed] == 0 or not account.can_pay(expense, 1), expense
    assert piece is None and not any(owed.values()), expense


def divide(expense):
    """Rounds each share down, and gives the odd cents to those that lost the most."""
    exact = {name: expense.amount * share for name, share in expense.split.items()}
    parts = {name: millionths // MILLION for name, millionths in exact.items()}
    by_loss = sorted(exact, key=lambda name: -(exact[name] % MILLION))
    for name in by_loss[: expense.amount - sum(parts.values())]:
        parts[name] += 1
    return parts


def audit_totals(lines, books, paid_as):
    total = sum(expense.amount for expense in books.expenses)
    expected = [total, total - paid_as["unfunded"], paid_as["unfunded"]]
    if books.fallback:
        assert lines[-1].startswith(f"{books.fallback} took "), lines
        expected.append(paid_as["fallback"])
    assert [cents(amount) for amount in re.findall(r"\$(\S+)", " ".join(lines))] == expected, lines


def audit_balance(row, account):
    assert (row.award, row.spent, row.overhead) == (account.grant.award, account.spent, account.overhead), row
    assert row.overhead == account.overhead_on(account.base), row
    assert row.balance == row.if_exempt == account.left_after(0) >= 0, row
    assert account.left_after(row.largest) >= 0 > account.left_after(row.largest + 1), row


def audit_plan(plan, account, last_day):
    """Every grant here has an exempt category, so none needs a waiver."""
    grant = account.grant
    ordinary = re.search(r"spend \$(\S+) \(plus \$(\S+) overhead\)", plan.advice)
    exempt = re.search(rf"\$(\S+) on {grant.exempt}, which is exempt", plan.advice)
    spending, overhead = map(cents, ordinary.groups()) if ordinary else (0, 0)
    assert overhead == account.overhead_on(account.base + spending) - account.overhead, plan
    assert account.left_after(spending) == (cents(exempt[1]) if exempt else 0), plan
    assert (plan.advice == "already at zero.") == (account.left_after(0) == 0), plan
    has_deadline = account.ended_before(last_day) and account.left_after(0) > 0
    assert plan.advice.endswith(f". Only costs dated up to {grant.end} count.") == has_deadline, plan
