# Grant Overhead Penny Planner

This command is for a project that lives on restricted grants. A fiscal sponsor holds the grants and
keeps a percentage, called overhead, under rules that differ from grant to grant. The command charges
your expenses to the grants, moves any excess to a backup grant, and finds the spending that closes
each grant at exactly zero. It reads CSV files and prints a report, and it changes nothing.

## Making a report
You need two files. The first lists the grants and their rules, as example/grants.csv does:

    grant,award,rate,basis,cap,exempt,forbidden,backups,start,end
    Sloan,20000.00,15%,direct,,equipment,alcohol; lobbying,CZI; Donations,2025-07-01,2026-06-30
    CZI,30000.00,12%,total,,,alcohol; equipment,Donations,2026-01-01,2027-12-31
    NASA,25000.00,10%,direct,1500.00,participant support,alcohol; foreign travel,,2025-10-01,2026-09-30
    Donations,2500.00,10%,direct,,,,,,

The second lists every expense since the grants began, and how it's split among them, as
example/expenses.csv does:

    date,expense,category,amount,split
    2026-03-31,Maintainer Q1,salary,24000.01,Sloan 50%; CZI 25%; NASA 25%
    2026-06-30,Maintainer Q2,salary,12000.00,Sloan 50%; CZI 25%; NASA 25%
    2026-04-14,CI server,equipment,3200.00,Sloan
    2026-07-15,Spare disk,equipment,120.00,Sloan
    2026-05-18,Sprint stipends,participant support,4000.00,NASA
    2026-05-18,Sprint wine,alcohol,180.55,Sloan
    2026-06-12,EuroSciPy trip,foreign travel,1850.00,CZI 50%; NASA 50%

Build the program, and give it both files. This example also gives it an optional list of
categories, which catches a misspelled one.

    stet release -o out/penny-planner
    out/penny-planner example/grants.csv example/expenses.csv --categories example/categories.csv

It prints this report:

    CHARGES
    Date        Expense          Category                Amount  Paid by        Piece  Overhead  Note
    2026-03-31  Maintainer Q1    salary               24,000.01  Sloan      12,000.01  1,800.00
                                                                 CZI         6,000.00    818.18
                                                                 NASA        6,000.00    600.00
    2026-04-14  CI server        equipment             3,200.00  Sloan       3,200.00      0.00
    2026-05-18  Sprint stipends  participant support   4,000.00  NASA        4,000.00      0.00
    2026-05-18  Sprint wine      alcohol                 180.55  Donations     180.55     18.06  forbidden on Sloan
    2026-06-12  EuroSciPy trip   foreign travel        1,850.00  CZI           925.00    126.14
                                                                 UNFUNDED      925.00            forbidden on NASA
    2026-06-30  Maintainer Q2    salary               12,000.00  Sloan       2,608.68    391.30
                                                                 CZI         3,000.00    409.09
                                                                 NASA        3,000.00    300.00
                                                                 CZI         3,391.32    462.45  excess from Sloan
    2026-07-15  Spare disk       equipment               120.00  Donations     120.00     12.00  after Sloan ended

    Of $45,350.56 in expenses, $44,425.56 is funded and $925.00 is unfunded.

    BALANCES
    Grant          Award      Spent  Overhead    Balance  Largest expense  If exempt  Status
    Sloan      20,000.00  17,808.69  2,191.30       0.01             0.00       0.01  ended 2026-06-30
    CZI        30,000.00  13,316.32  1,815.86  14,867.82        13,083.68          -  ends 2027-12-31
    NASA       25,000.00  13,000.00    900.00  11,100.00        10,500.00  11,100.00  ends 2026-09-30
    Donations   2,500.00     300.55     30.06   2,169.39         1,972.18          -  open

    TO CLOSE AT ZERO
    Sloan: spend $0.01 on equipment, which is exempt. Only costs dated up to 2026-06-30 count.
    CZI: spend $13,083.68 (plus $1,784.14 overhead).
    NASA: spend $10,500.00 (plus $600.00 overhead).
    Donations: spend $1,972.18 (plus $197.21 overhead).

CHARGES shows who paid each piece of each expense. What a grant can't or mustn't pay goes to its
backups, and what they leave is unfunded.

BALANCES shows the largest further expense that each grant can bear. "Largest expense" is for a
category that bears overhead, and "If exempt" is for one that doesn't. Both count only the grant's
own money.

TO CLOSE AT ZERO shows why the pennies matter. One more cent of salary would tip Sloan's overhead
over and cost two cents, so its last cent has to go to an exempt category. If a grant has none, the
plan gives a lower cap that would close it. That cap can change earlier charges, so if the sponsor
agrees, enter it, run the command again and follow the new plan.

The exit code is 0 if the report was printed, even with something unfunded. It's 2 for a mistake in
the command line or a file, and 3 if the report couldn't be written.

## The files
Save them as UTF-8 CSV. Each column below has to be there once, in any order, except that `start`,
`end` and `date` are optional. Other columns are ignored, apart from a few that suggest a mistake.

Separate the items of a list with semicolons, and leave an empty list blank. Names ignore case, extra
spaces and the style of a quote or a dash. An amount is written like `1200.5` or `"$1,200.50"`, with
at most two digits after the point.

| Grants column | What it holds |
|-|-|
| `grant` | Its name |
| `award` | All its money, including what will go to overhead |
| `rate` | The overhead, such as `15%` |
| `basis` | `direct` if the rate is on the spending: 15% adds $150 to $1,000. `total` if it's on the total including overhead: 15% adds $150 to $850 |
| `cap` | The most overhead that the sponsor keeps over the grant's life, in dollars, or blank for no cap |
| `exempt` | The categories that bear no overhead |
| `forbidden` | The categories that it must never pay for |
| `backups` | The grants that may take its excess, in the order to try them |
| `start`, `end` | The first and last days that it may pay for, or blank for no limit |

| Expenses column | What it holds |
|-|-|
| `expense` | A description |
| `category` | One category |
| `amount` | Its cost, before overhead |
| `split` | One grant's name, or shares that add up to 100%, such as `Sloan 60%; CZI 40%` |
| `date` | The day of the cost |

## Options
Each option may be given only once.

`--categories FILE` names a CSV file with one name in each row of its `category` column. The run
stops if an expense or a grant has a category that isn't on that list. Without a list, you get a
warning on standard error if any grant has an exempt or forbidden category.

`--fallback GRANT` names a general fund, which picks up whatever a share's own grant and its backups
leave, though none of them lists it. It keeps its own overhead, balance, forbidden categories and
period, so what it can't pay is still unfunded. Adding `--fallback Donations` to the example gives
these lines:

    2026-06-12  EuroSciPy trip   foreign travel        1,850.00  CZI           925.00    126.14
                                                                 Donations     925.00     92.50  forbidden on NASA (fallback)

    Of $45,350.56 in expenses, $45,350.56 is funded and $0.00 is unfunded.
    Donations took $925.00 as the fallback.

`--as-of DATE` shows the books at the end of that day, and needs grants with `start` and `end`. Later
expenses are checked but not charged, and a line below the totals says how much they come to.

## Dates
A date is a real day from 1900 on, written like `2026-03-31`. If the grants have `start` or `end`,
they need both, and every expense needs a `date`. Expenses are then charged in date order, and those
of one day in the file's order. A grant pays nothing that's dated outside its period, and its share
then moves like an excess.

"Status" is for the day that `--as-of` gives, or else for the day of the latest expense. The largest
expenses and the closing plan are for spending that's dated inside the grant's period, so a grant
keeps them before it starts and after it has ended.

If the grants have neither column, expenses are charged from the top down, so put the oldest first.
A `date` column is then ignored, with a warning on standard error. A heading of the grants such as
`End date` is refused, so that a period isn't ignored too.

## Limits
- A typing slip that leaves valid CSV can go unnoticed. For example, an unquoted `1,200.50` before an
  empty last column can be read as $1.00, with `200.50` in that column.
- Without a list of categories, nothing catches a slip such as `alchohol` or `wine / gifts`, which is
  then neither exempt nor forbidden. A list that's copied from the expenses has the same slips, so it
  catches none of them. No list catches an expense that's filed under the wrong listed category.
- A period under a heading such as `Expires` goes unnoticed, and the grants then have no periods.
- An expense has one date, so a cost that straddles a grant's start or end has to be two rows.

[NOTES.md](NOTES.md) has the finer rules.

## What's proved, and what's tested
The proofs cover the code that orders the expenses, charges them and plans the closing. Reading the
files, handing that code its input and printing its answers are only tested, apart from the three
rules about the input below.

These rules of charging are proved, for any grants and expenses, with a fallback or without:
- No grant is overdrawn once its rounded overhead is included.
- The pieces of an expense, with any unfunded ones, add up to it exactly.
- No grant pays for a category that it forbids, or for an expense that's dated outside its period. A
  misspelled category counts as another one.
- A grant's share is its agreed percentage of the expense, rounded down or up to a cent.
- A share is paid only by its own grant, that grant's backups and the fallback, in that order. Each
  pays only when those ahead of it can't pay a cent more, and a piece is unfunded only when none of
  them can.
- Even by the final balances, nothing is unfunded that one of those could pay, and the fallback has
  picked up nothing that the share's grant or its backups could pay.
- A grant's own share is never crowded out by another grant's excess in the same expense.
- A grant's overhead is its percentage to the nearest cent, with a half going up, or its cap if
  that's less. An exempt or unfunded piece has none.
- A grant's balance is its award, less exactly the pieces and the overhead that were charged to it.

These rules of the order are proved, for expenses with dates:
- They're charged in date order, and those of one day in the file's order.
- `--as-of` keeps every expense up to the end of its day, and no later one. Each has the same pieces
  and overhead as without the option.

These rules of closing are proved:
- The largest further expense fits, and no larger one does, both with overhead and "If exempt". The
  second is left out only if the grant has no exempt category that it may pay for.
- The closing plan leaves exactly zero, given the charges as they stand.
- A plan asks for a lower cap only if no spending could reach zero without one. Its expense is then
  the smallest that uses up the balance.

These rules about the input are proved:
- With a list of categories, no report is made if a grant or an expense, as it was read, has a
  category that isn't on it. The check never refuses a listed name, or turns one name into another.
- The routine that reads an amount never accepts more than two digits after the point. That every
  amount, award and cap goes through it is only tested.
- There's a fallback if `--fallback` is given, and never otherwise.

The rest is only tested:
- Tests cover reading the files and the options, with the refusals and the warnings. That includes
  telling that two spellings are one name, and refusing a split that names a grant twice.
- They check that the command charges all that it read, in the right order with dates or without,
  and with the day and the fallback that you named. They also check that a list, a blank row or moving
  a row past other days leaves the whole report the same.
- A model that spends a cent at a time on five grants checks which shares get the odd cents, which of
  two excesses reaches a backup or the fallback first, and how overhead is spread over the pieces.
- Examples check which exempt category a closing plan picks, and how the report is printed. One test
  audits every piece, balance and plan that's printed for 100,000 expenses on 200 grants. Such a
  report takes the program about a second.

The program checks as it runs that each split adds up to 100%, that every grant that's named exists,
that each expense has a date if the grants have periods, and that the totals don't overflow. Input
that would break one of these is refused when it's read. Past those checks, the code that charges
expenses and plans the closing is proved not to crash. That leaves out running out of memory, and the
library routine that divides an amount into shares, whose own checks remain.
