# Grant Overhead Penny Planner

Charges shared expenses to restricted grants, each with its own dates and overhead rules, and moves
any excess to a backup grant. It reports the balances, the largest further expense that each grant
can bear, and the spending that closes it at exactly zero. It reads CSV files, and changes nothing.

    stet release -o out/penny-planner
    out/penny-planner example/grants.csv example/expenses.csv --categories example/categories.csv

That prints:

    CHARGES
    Date        Expense          Category                Amount  Paid by        Piece  Overhead  Note
    2026-03-31  Maintainer Q1    salary               24,000.01  Sloan      12,000.01  1,800.00
                                                                 CZI         6,000.00    818.18
                                                                 NASA        6,000.00    600.00
    2026-04-14  CI server        equipment             3,200.00  Sloan       3,200.00      0.00
    2026-05-18  Sprint stipends  participant support   4,000.00  NASA        4,000.00      0.00
    2026-05-18  Sprint wine      alcohol                 180.55  Donations     180.55     18.06  forbidden on Sloan
    2026-06-12  EuroSciPy trip   foreign travel        1,850.00  CZI           925.00    126.14
                                                                 UNFUNDED      925.00            forbidden on NASA
    2026-06-30  Maintainer Q2    salary               12,000.00  Sloan       2,608.68    391.30
                                                                 CZI         3,000.00    409.09
                                                                 NASA        3,000.00    300.00
                                                                 CZI         3,391.32    462.45  excess from Sloan
    2026-07-15  Spare disk       equipment               120.00  Donations     120.00     12.00  after Sloan ended

    Of $45,350.56 in expenses, $44,425.56 is funded and $925.00 is unfunded.

    BALANCES
    Grant          Award      Spent  Overhead    Balance  Largest expense  If exempt  Status
    Sloan      20,000.00  17,808.69  2,191.30       0.01             0.00       0.01  ended 2026-06-30
    CZI        30,000.00  13,316.32  1,815.86  14,867.82        13,083.68          -  ends 2027-12-31
    NASA       25,000.00  13,000.00    900.00  11,100.00        10,500.00  11,100.00  ends 2026-09-30
    Donations   2,500.00     300.55     30.06   2,169.39         1,972.18          -  open

    TO CLOSE AT ZERO
    Sloan: spend $0.01 on equipment, which is exempt. Only costs dated up to 2026-06-30 count.
    CZI: spend $13,083.68 (plus $1,784.14 overhead).
    NASA: spend $10,500.00 (plus $600.00 overhead).
    Donations: spend $1,972.18 (plus $197.21 overhead).

Sloan shows why the pennies matter. One more cent of salary would tip its overhead over and cost two
cents, so its last cent has to go to an exempt category. If a grant has none, the plan gives a lower
cap that would close it. If the sponsor agrees, enter that cap, run the command again and follow the
new plan.

"Largest expense" is for a category that bears overhead, and "If exempt" is for one that doesn't.
Both count only the grant's own money, and not its backups' or the fallback's. They and the closing
plan are for spending that's dated inside the grant's period, so a grant keeps them after it has
ended.

To see the books at the end of some day, such as a quarter's last, add `--as-of 2026-03-31`. Later
expenses are checked but not charged, and a line below the totals says how much they come to.
"Status" is for that day, or else for the day of the latest expense. The option needs grants with
`start` and `end`.

To let a general fund pick up the rest, name it with `--fallback GRANT`. Whatever a share's own grant
and its backups leave unpaid then goes to that grant, and none of them has to list it. With
`--fallback Donations`, the trip and the totals above become:

    2026-06-12  EuroSciPy trip   foreign travel        1,850.00  CZI           925.00    126.14
                                                                 Donations     925.00     92.50  forbidden on NASA (fallback)

    Of $45,350.56 in expenses, $45,350.56 is funded and $0.00 is unfunded.
    Donations took $925.00 as the fallback.

The last line adds up the marked pieces, without their overhead. Where the fallback has a share of
its own, or is listed as a backup, it pays as usual, and that piece isn't marked. It keeps its own
overhead, balance, forbidden categories and period, so what it can't pay is still unfunded. The
option works with dates or without, and a name that isn't one of the grants' is refused.

Each option may be given only once, even with the same value, so there's at most one fallback.

The exit code is 0 if the report was printed, even with something unfunded, 2 for a mistake in the
command line or a file, and 3 if the report couldn't be written.

## The files
Save them as UTF-8 CSV. Every column below has to be there once, in any order, except that the three
for dates are optional. Others are ignored, apart from the few that are refused below. Separate the
items of a list with semicolons, and leave an empty list blank.

Names ignore case, extra spaces and the style of a quote or a dash. The marks `´`, `` ` `` and `′`
count as an apostrophe. An accent on a letter matters, so `café` isn't `cafe`.

A row whose cells are all empty or only spaces is skipped, however many it has and wherever it is.
The first other row holds the headings. A message's line number still counts every line of the file.

In an amount, an award or a cap, the point marks cents and a comma marks thousands, as in `1200.5` or
`"$1,200.50"`. More than two digits after the point are refused, even zeros, so `1.200` is a mistake.

| Grants column | What it holds |
|-|-|
| `grant` | Its name |
| `award` | All its money, including what will go to overhead, such as `20000` or `"$20,000.00"` |
| `rate` | The overhead, such as `15%` |
| `basis` | `direct` if the rate is on the spending: 15% adds $150 to $1,000. `total` if it's on the total including overhead: 15% adds $150 to $850 |
| `cap` | The most overhead that the sponsor keeps, in dollars. Blank for no cap |
| `exempt` | The categories that bear no overhead, if any |
| `forbidden` | The categories that it must never pay for, if any |
| `backups` | The grants that may take its excess, if any, in the order to try them |
| `start` | The first day that it may pay for. Blank for no limit |
| `end` | The last day that it may pay for. Blank for no limit |

| Expenses column | What it holds |
|-|-|
| `date` | The day of the cost, which can't be blank |
| `expense` | A description |
| `category` | One category |
| `amount` | Its cost, before overhead |
| `split` | One grant's name, or shares that add up to 100%, such as `Sloan 60%; CZI 40%` |

| Categories column | What it holds |
|-|-|
| `category` | One name in each row. A name may be listed twice, or never used |

The list of categories is optional, and catches slips such as `alchohol` or `wine / gifts`. With
`--categories FILE`, every expense's category and every item of `exempt` and `forbidden` has to be on
it, or the run stops and shows the name. A near spelling is never guessed at.

A list that has both an `amount` and a `split` column is refused, since it looks like expenses. A
list that's copied from the expenses' own column is accepted, but it has the same slips, so it
catches none of them.

Nothing catches a slip without a list: any name will do, so a misspelled one is neither exempt nor
forbidden. If any grant has an exempt or forbidden category, the report is then followed by a warning
on standard error. Even with a list, nothing catches an expense that's filed under the wrong listed
category.

A date is a real day from 1900 on, written like `2026-03-31`. If the grants have `start` or `end`,
they need both, and the expenses need `date`. Expenses are then charged in date order, and those of
one day in the file's order. A grant pays nothing of an expense that's dated outside its period, even
as a backup, and its share goes to its backups, then to any fallback, or else is unfunded.

An expense has one date, so a cost that straddles a grant's start or end has to be entered as two
rows.

If the grants have neither column, expenses are charged from the top down, so put the oldest first.
A `date` column is then ignored, with a warning on standard error. So that a period isn't ignored
too, a heading of the grants is then refused if it has the word `start`, `end`, `startdate` or
`enddate`, in any case. Call the columns `start` and `end`, or rename that one if it isn't for the
period. A word is a whole run of letters, so `end_date` and `Period End` are refused, and `Vendor`
isn't. Other headings, such as `Expires`, go unnoticed, and the grants then have no periods.

Either way, list every expense since the grants began. [NOTES.md](NOTES.md) has the finer rules.

## What's proved, and what's tested
The proofs cover the code that orders the expenses, charges them and plans the closing. The steps
around it are only tested, apart from the three rules under "Proved of the input". Those steps are
reading the files, handing that code the grants, expenses and options, and printing its answers.

Proved of charging, for any grants and expenses, with a fallback or without:
- No grant is overdrawn once its rounded overhead is included.
- The pieces of an expense, with any unfunded ones, add up to it exactly.
- A forbidden category is never charged to a grant. A misspelled one counts as another category.
  Telling that two spellings are one name, as with `´` for an apostrophe, is only tested.
- No grant pays any of an expense that's dated outside its period, even as a backup or the fallback.
- A grant's share is its agreed percentage of the expense, rounded down or up to a cent. So a share
  of 0% is nothing.
- A share is paid only by its own grant, by a backup that the grant lists, or by the fallback.
- Those pay in that order, with the backups as listed. Each pays only when all those ahead of it
  can't pay a cent more, for lack of money or because of the category or the date. A piece is
  unfunded only when none of them can.
- The final balances bear that out: nothing is unfunded that one of them could still pay, and the
  fallback has picked up nothing that the share's grant or its backups could still pay.
- A grant's own share is never crowded out by another grant's excess in the same expense.
- A grant's overhead is its percentage to the nearest cent, with a half going up, or its cap if
  that's less. An exempt or unfunded piece has none.
- A grant's balance is its award, less exactly the pieces and the overhead that were charged to it.

Proved of the order, for expenses with dates:
- They're charged in date order, and those of one day in the file's order. So moving a row past rows
  of other days changes nothing about that order.
- `--as-of` keeps every expense up to the end of its day, and no later one. Each has the same pieces
  and overhead as without the option.

Proved of closing:
- The largest further expense fits, and no larger one does, both with overhead and "If exempt". The
  second is left out only if the grant has no exempt category that it may pay for.
- The closing plan leaves exactly zero, given the charges as they stand.
- A plan asks for a waiver only if no spending could reach zero without one. Its expense is then the
  smallest that uses up the balance. Entering the lower cap can change earlier charges, so run the
  command again before you spend.

Proved of the input:
- With a list of categories, no report is made if a grant or an expense, as it was read, has a
  category that isn't on it. The check never refuses a listed name, or turns one name into another.
- The routine that reads an amount never accepts more than two digits after the point. That every
  amount, award and cap goes through it is only tested.
- There's a fallback if `--fallback` is given, and never otherwise.

Only tested:
- The rest of reading the files, which includes matching a category or a grant whatever its case or
  typography, reading dates and periods, and refusing a split that names a grant twice.
- Refusing a heading such as `End date`, a list of categories that looks like expenses, and an option
  that's given twice.
- That the command charges the expenses that it read, in the proved order, with the day that
  `--as-of` gives and the grant that `--fallback` names.
- That expenses without dates are charged from the top down.
- Which shares get the odd cents, which of two excesses reaches a backup or the fallback first, and
  how a grant's overhead is spread over its pieces. These are compared with a model that spends a
  cent at a time on five grants, and the odd cents with expenses of any size.
- Which exempt category a closing plan picks.
- That the whole report is the same with a list as without, with blank rows as without, and after
  rows are moved past other days.
- The warnings that categories weren't checked, or that dates weren't used.
- Printing the report, with its totals, notes and statuses, the "(fallback)" marks and the line that
  adds them up. One test audits every piece, balance and closing plan that's printed for 100,000
  expenses on 200 grants, with dates and without, and with a fallback. Each report takes the program
  about a second.

Checked as it runs: that each split adds up to 100%, that the fallback and each grant in a split or a
list of backups exist, that each expense has a date if the grants have periods, and that the report's
totals don't overflow. Input that would break one of these is refused when it's read. Past those
checks, the code that charges expenses and plans the closing is proved not to crash. That leaves out
running out of memory, and the library routine that divides an amount into shares, whose own checks
remain.
