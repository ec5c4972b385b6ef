# Reviews
The owner has since decided the points below. 1, 7, 8, 11 and the apostrophes in 12 are fixed, and
the rest stay as the program has them.

## 2027-01-07, at 7939719: no bug found
I tried these on the built program:
- 6,000 random sets of books, against a separate model in exact fractions, with and without dates,
  `--as-of` and `--fallback`. Awards ran from nothing to about $10^16, and rates up to 100%. Every
  line of every report matched, including 2,328 plans with a waiver.
- Odd amounts, dates, splits and names, and a period's first and last days. A fallback that's empty,
  unknown, out of money, barred, or also a backup.
- Files with a byte-order mark, CR LF, bare CR, UTF-16, stray quotes or control characters. Files that
  are empty, doubled, cut short, linked or piped, the report as its own input, and a full disk.
- A million expenses (under 5 s). 50,000 grants, a split among all of them, and 200 grants that all
  back each other up (each under 2 s).

### For the owner to decide
None of these breaks a written rule, but each could hurt a user. The likeliest to matter come first.

1. **Dates can be ignored with no warning.** With the headings `Start date` and `End date` in the
   grants, and `Expense date` in the expenses, a grant that ended on 2026-06-30 paid $100.00 dated
   2026-12-01. The exit code was 0, with nothing on standard error. The warning needs a column that's
   called just `date`. Should such headings be refused, or get the warning too?
2. **The fallback can use up money that it needs for its own shares.** Gifts has $110 at 10% direct,
   with equipment exempt, and A has nothing. The expenses are $100 of travel on A, then $110 of
   equipment on Gifts. Without the option $100.00 is unfunded, and with `--fallback Gifts` it's
   $110.00. If Gifts lists a backup, that grant pays instead, though it paid nothing before. In the
   same way, the fallback can take one share's excess ahead of another's that lists it as a backup.
   That's the ticket's order. Should the fallback's own shares come first?
3. **A hole can depend on how a split is written.** A and B have nothing, and X and Y have $50 each,
   at 0%. A's backups are `X; Y`, and B's is `X`. $100 split `A 50%; B 50%` leaves $50.00 unfunded,
   while Y keeps its $50.00. Written `B 50%; A 50%`, it's all funded. Should the report point that out?
4. **Without a list of categories, a slip still gets past a ban.** `alchohol` was charged to a grant
   that forbids `alcohol`. And `N/A` under `exempt` gave the plan "$0.01 on n/a, which is exempt".
   Both runs gave the general warning, which a saved report doesn't include. Should the report say it?
5. **A closing plan under `--as-of` leaves out later expenses.** A has $100 at 10% direct, and a $90.91
   expense in May closes it. With `--as-of 2026-03-31`, its plan is still "spend $90.91". The "As of"
   line is the only hint. Should the plan say that the money has since been spent?
6. **A slip in a hand-typed file can lose money from the report, if the file is still valid CSV.**
   Under `expense,category,split,amount,notes`, the row `Laptop,equipment,A,1,200.50` is charged as
   $1.00. Two rows whose description is a ditto mark (`"`) are read as one, and the first amount isn't
   charged. Neither gives a warning. A spreadsheet wouldn't save either one that way.

A lowered cap also moves earlier charges, as README.md says. In my two trials the grant closed at
zero, and its backup's plan rose by a cent, so that needs no decision.

## 2027-01-07, at ec26590: no bug found
I looked where the review above didn't, on the built program:
- Following the closing plans of 4,000 random sets of books, with and without dates and `--fallback`.
  I entered every lower cap at once (1,465 in all), ran again, and added the planned expenses on
  random days inside each period. One round of caps was always enough, every grant closed at zero,
  and the spending left nothing more unfunded.
- 47,000 names with unusual letters and stacked accents. Each matched its composed, decomposed and
  lower-case forms, and the spelling that the report prints. So did its capitals, except for 649
  made-up names with a Greek iota subscript, which I didn't count as a fault.
- Options that are repeated, empty, shortened or missing their value, and each file in another's place.
- Line numbers after cells of several lines. Terminal escapes, Hebrew, Japanese, emoji and very long
  cells in the report. The largest award and expense together, at 99.9999% of the total.
- A closed or non-blocking output, a closed or full standard error, and the report added to its input.
- 16,384 columns, a million blank rows, 3,000 categories on each of 200 grants, 100,000 expenses that
  each try up to 499 backups, and 300,000 dates that are tied or reversed (each under 2 s).

### For the owner to decide
These add to the six above, and none breaks a rule in SPEC.md, README.md or NOTES.md. The likeliest
to matter come first.

7. **The expenses file is accepted as its own list of categories.** A forbids `alcohol`, and e.csv has
   $10 of `alcohol` and $10 of `alchohol` on A. With `--categories e.csv`, A paid the second, and even
   the warning that names weren't checked was gone. A list made by copying that column has the same
   names, so it would pass the slip too. Should the same file be refused, or README.md warn of this?
8. **A second `--fallback` replaces the first, with no warning.** A has nothing, Gifts has $50 and
   Reserve has $500, at 0%. With `--fallback Gifts --fallback Reserve`, Reserve paid all of a $100
   expense on A, and Gifts paid nothing. Someone could well expect them to be tried in turn.
   `--as-of` and `--categories` also keep only the last. Should a repeated option be refused?
9. **A row that's pasted twice is charged twice.** Two rows of `17,Laptop,equipment,600,A`, the same
   even in their `invoice` column, used up A's $1,000 and put $200.00 on its backup, with no warning.
   Two real expenses can be alike, so should this get a warning at most?
10. **One mistyped year makes running grants look ended.** A runs to 2027-12-31, and a $5 expense on
    another, open grant is dated `2062-03-02` for 2026. A's status became "ended 2027-12-31". The
    report's day is the latest expense's, as the ticket asks, but isn't named as such. Should it be?
11. **Some blank rows stop the run, though the ticket on categories says that they're ignored.** With
    `,` above `category,notes`, as a sheet with an empty first row is saved, the message is `there's no
    "category" column`. A line with just a space, in a file of several columns, gets "a row has a
    different number of cells". The expenses file does the same. The exit code is 2, so no wrong
    report is printed. Should both be skipped?
12. **Two more ways past a ban, as in 4, where the words are spelled right.** A grant that forbids
    `children's events` paid for `children´s events`, typed with an accent for the apostrophe. One whose
    `forbidden` cell has a line break inside `foreign travel` paid for foreign travel, and refused
    `travel`. Both follow NOTES.md, and a list caught both. Should `´` and `` ` `` count as apostrophes?
