# Notes

## Open questions about the spec
None.

## Rules that must always hold
1. No grant is overdrawn once its rounded overhead is included. Its balance is its award, less
   exactly the pieces and the overhead that were charged to it.
2. The pieces of an expense add up to it exactly, with anything unfunded shown.
3. A forbidden category is never charged to a grant, even with `´`, `` ` `` or `′` as its apostrophe.
4. No grant pays any of an expense that's dated outside its period, and no report is printed while a
   heading such as `End date` is ignored and the grants have no periods.
5. A share is paid only by its own grant, the backups that it lists and the fallback, in that order.
   Each takes only what those ahead of it can't pay, and only what none of them can pay is unfunded.
6. The sponsor keeps the agreed percentage, to the nearest cent: never more than the cap, and nothing
   on an exempt category.
7. The largest further expense, with overhead or exempt, fits and one cent more doesn't, and the
   closing plan leaves exactly zero. With dates, that's for spending dated inside the grant's period.
8. An amount with more than two decimal places is never accepted, even if they're zeros.
9. A list of categories stops the run if either file names a category that isn't on it, and
   otherwise never changes the report.
10. `--as-of` never changes a charge: every expense that it shows has the same pieces and overhead as
    without it.
11. Adding or removing a blank row never changes a report. With dates, nor does moving an expense's
    row past rows of other days.

## Other rules
### Charging
- Overhead is rounded once, on the grant's running total. A piece's overhead is how much it raised
  that, so two equal pieces can differ by a cent.
- With the `total` basis, the total leaves out exempt spending.
- A category that's both exempt and forbidden is forbidden.
- Each expense is divided alone, so odd cents don't even out over time. They go to the shares that
  lost the most by rounding, and on a tie to the first listed.
- Within an expense, every grant pays its own share first. Excesses then move one at a time, through
  the backups and the fallback, in the split's order, even if another order would fund more.
- A backup's or the fallback's own backups aren't used. When a share moves, the others don't grow.
- An earlier piece is never moved to make room for a later one, and nothing is held back for one. So
  the fallback's own later shares, or a later excess that lists it as a backup, can find it empty.

### The report
- The note on a share that moved is "forbidden on Sloan" if that's so, whatever the date. Otherwise
  it's "before Sloan starts", "after Sloan ended" or "excess from Sloan".
- "(fallback)" doesn't mark an unfunded piece, or one that the fallback pays as its own share or as a
  listed backup. The fallback's line adds up the marked pieces, without their overhead.
- A closing plan spends as much as it can with overhead, and puts only what's left in the grant's
  first exempt category that isn't forbidden. If it has none, the plan gives the overhead that the
  sponsor would have to waive.
- Nothing is waived until the user lowers the cap. Every run starts from the awards, so that can also
  change the plans of the grant's backups and the fallback.
- If a grant has ended and isn't at zero, its plan says up to which day costs count.
- A grant's status is running on its first and last days, and also if there's no expense and no
  `--as-of` to give the report a day.
- Categories are shown in their plain spelling, in lower case.
- A row with a cell of over 100 characters is printed whole, but not lined up.

### Names and numbers
- Commas and every kind of line break separate a list's items too, so no name can contain one, or a
  semicolon. That includes the commas and semicolons of Chinese, Japanese and Arabic, in any width.
- Names also ignore invisible and control characters, the form of a letter or digit (full-width,
  half-width, raised), and the dot that tells Turkish i from ı. Accents and other punctuation count,
  so `café` isn't `cafe`, and a near spelling is never guessed at.
- `´`, `` ` `` and `′` are apostrophes in any form, such as an acute accent on a space. So a double
  prime, `″`, is two apostrophes.
- A percentage needs its % sign, has at most four decimal places apart from trailing zeros, and is at
  most 100%. A rate on the total has to be under 100%.
- An amount is refused if it has a decimal comma or an exponent, or is negative. For a refund, lower
  the original expense.
- The awards, and the expenses, can each add up to at most $92,233,720,368,547,758.07.

### Reading the files
- A row is skipped if its cells are all empty or only spaces, tabs or no-break spaces, however many
  it has and wherever it is. The first other row holds the headings.
- Without `start` and `end`, a heading of the grants is refused if it has the word `start`, `end`,
  `startdate` or `enddate`, in any case. A word is a whole run of letters, so `end_date` and
  `Period End` are refused, and `Vendor` isn't. The message shows the first, as it was typed. A file
  with no `grant` column is refused for that instead.
- These are refused too: a file with no grants, two grants with one name, a grant called UNFUNDED, a
  grant that's its own backup, and an end before its start.
- A split with two meanings is refused, as "Match 100%" is if that and "Match" are both grants.
- A list of categories may repeat a name, or have one that's never used. It's refused if it has no
  names, a row with two, or a row that has other cells but no name. One with both an `amount` and a
  `split` column is refused too, since it looks like expenses.
- `--fallback` takes just a grant's name, with no percentage, and anything else is refused.
- The first mistake stops the run, and no report is printed. The list of categories is read first,
  then the grants, then the fallback's name, then the expenses. Rows are checked in the file's order,
  whatever their dates, but the `grant`, `award` and `amount` columns are checked before the others.
- A mistake in a file is reported with its line, which counts blank rows too. A file with no grants or
  no categories is reported at its headings, and one with only blank rows at line 1.
