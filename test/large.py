#!/usr/bin/env python3
"""Runs the built program on far more data than a project has, and audits the printed report.

With --dated, the grants have periods, and the expenses have dates that are in no order.
With --fallback, one grant is the fallback.
"""
import os
import random
import subprocess
import sys
from dataclasses import replace

from helpers.audit import audit
from helpers.books import CATEGORIES, DAYS, draw_books, write_books, write_csv
from helpers.report import parse_report


def main():
    books = draw_books(random.Random(1), has_dates="--dated" in sys.argv, has_fallback="--fallback" in sys.argv)
    printed = run_program(books).stdout
    report = parse_report(printed)
    audit(report, books)
    check_long_list_changes_nothing(books, printed)
    if books.has_dates:
        check_as_of_only_cuts_short(books, report)
        check_sorting_changes_nothing(books, printed)


def run_program(books, *options):
    write_books(books)
    fallback = ["--fallback", books.fallback] if books.fallback else []
    command = [os.environ["PROGRAM"], "grants.csv", "expenses.csv", *fallback, *options]
    outcome = subprocess.run(command, capture_output=True, text=True)
    assert outcome.returncode == 0, outcome.stderr
    return outcome


def check_long_list_changes_nothing(books, printed):
    names = [f"unused {number}" for number in range(100_000)] + CATEGORIES
    write_csv("categories.csv", [{"category": name} for name in names])
    checked = run_program(books, "--categories", "categories.csv")
    assert checked.stdout == printed and checked.stderr == ""


def check_as_of_only_cuts_short(books, in_full):
    day = DAYS[500]
    so_far = parse_report(run_program(books, "--as-of", day).stdout)
    assert so_far.charges == [charge for charge in in_full.charges if charge.day <= day]
    later = sum(expense.amount for expense in books.expenses if expense.day > day)
    assert f"As of {day}, leaving out ${later // 100:,}.{later % 100:02} in later expenses." in so_far.totals


def check_sorting_changes_nothing(books, printed):
    by_day = sorted(books.expenses, key=lambda expense: expense.day)
    assert run_program(replace(books, expenses=by_day)).stdout == printed


if __name__ == "__main__":
    main()
