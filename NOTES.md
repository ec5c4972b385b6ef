# Notes

## Open questions about the spec
None.

## Rules that must always hold
1. No grant is overdrawn once its rounded overhead is included.
2. The pieces of an expense add up to it exactly, with anything unfunded shown.
3. A forbidden category is never charged to a grant, even with `´`, `` ` `` or `′` as its apostrophe.
4. A grant pays only its agreed share, or the excess of a grant that lists it as a backup, unless
   it's the fallback. A share moves to a backup only when its own grant and the earlier backups can't
   pay, and is unfunded only when none of them can, and nor can the fallback.
5. The sponsor keeps the agreed percentage, to the nearest cent: never more than the cap, and nothing
   on an exempt category.
6. A grant's balance is its award, less exactly the pieces and the overhead that were charged to it.
7. The largest further expense, with overhead or exempt, fits and one cent more doesn't, and the
   closing plan leaves exactly zero. With dates, that's for spending dated inside the grant's period.
8. An amount with more than two decimal places is never accepted.
9. With a list of categories, no report is printed if either file names a category that isn't on it.
10. A list never changes a report: it only lets it through or stops it.
11. No grant ever pays any of an expense that's dated outside its period.
12. `--as-of` never changes a charge: every expense that it shows has the same pieces and overhead as
    without it.
13. With dates, moving an expense's row past rows of other days never changes the report.
14. The fallback takes only what the share's own grant and its listed backups can't pay.
15. Without `--fallback`, no grant is a fallback, and the report says nothing of one.
16. No report is printed while a heading such as `End date` is ignored and the grants have no periods.
17. Adding or removing a blank row never changes a report.

## Other rules
- A cap is the most overhead, in dollars, that the sponsor keeps over the grant's whole life.
- Overhead is rounded once, on the grant's running total, to the nearest cent, with a half going up.
- Each expense is divided alone, so odd cents don't even out over time. They go to the shares that
  lost the most by rounding, and on a tie to the first listed.
- Within an expense, every grant pays its own share before any takes another's excess. Excesses then
  move in the split's order, even if another order would fund more.
- An excess goes only to the backups that its grant lists, and then to the fallback, if they don't
  forbid the category and their periods include the date. Their own backups aren't used.
- A share whose grant forbids the category, or whose grant's period leaves out the date, moves like
  an excess: to that grant's backups, the fallback, or else to unfunded. The other shares don't grow.
- The note on such a share is "forbidden on Sloan" if that's so, whatever the date. Otherwise it's
  "before Sloan starts" or "after Sloan ended".
- What the fallback can't pay, for lack of money or because of the category or the date, stays
  unfunded. That row's note is the usual one, with no "(fallback)".
- The fallback's piece is charged where the unfunded one would have been, before the next share's
  excess moves. Nothing is held back for a later excess that lists it as a backup, or for its own
  shares of later expenses, so those can find it empty.
- Charging is first come, first served: by date if the grants have periods, and otherwise, or within
  a day, in the file's order. An earlier piece is never moved to make room for a later one.
- A piece's overhead is how much it raised its grant's rounded overhead, so two equal pieces can
  differ by a cent.
- With the `total` basis, the total is the spending that bears overhead plus that overhead. Exempt
  spending isn't part of it.
- A category that's both exempt and forbidden is forbidden.
- A closing plan spends as much as it can with overhead, and puts only what's left in the grant's
  first exempt category. If it has none, the plan gives the overhead that the sponsor would have to
  waive. Nothing is waived until the user lowers the cap.
- Every run starts from the awards. So a lowered cap can change earlier charges, and the plans of the
  grant, its backups and the fallback.
- A grant's status is for the report's day, which is that of `--as-of`, or else the latest expense's.
  On its first and last days a grant is running, and so is every grant if there's no such day.
- A grant that has ended, or hasn't started, keeps its largest expenses and its closing plan. If it
  has ended and isn't at zero, the plan says up to which day costs count.
- Commas and every kind of line break separate a list's items too, so no name can contain one, or a
  semicolon. That includes the commas and semicolons of Chinese, Japanese and Arabic, in any width.
- Names also ignore invisible and control characters, the style of a quote or a dash, the form of a
  letter or digit (full-width, half-width, raised), and the dot that tells Turkish i from ı. Accents
  and other punctuation count. The report shows categories in that plain spelling, in lower case.
- Other forms of `´`, `` ` `` and `′` are apostrophes too, such as an acute accent on a space. So a
  double prime, `″`, is two apostrophes.
- A percentage needs its % sign, has at most four decimal places apart from trailing zeros, and is at
  most 100%. A rate on the total has to be under 100%.
- An amount with a decimal comma or an exponent is refused.
- A negative amount is refused. For a refund, lower the original expense.
- The awards, and the expenses, can each add up to at most $92,233,720,368,547,758.07.
- These are refused too: a file with no grants, two grants with one name, a grant called UNFUNDED,
  a grant that's its own backup, and a split that names a grant twice.
- So are grants with only one of the columns `start` and `end`, an end before its start, and an
  expense with no date if the grants have those columns. If they don't, `date` isn't read at all.
- Of several headings such as `End date`, the message shows the first, as it was typed. A file with
  no `grant` column is refused for that instead.
- `--as-of` is refused if its date is bad, or if the grants have no `start` and `end`. The expenses
  that it leaves out are still checked, so a mistake in one stops the run.
- `--fallback` takes just a name, with no percentage. One that isn't a grant's is refused once the
  grants have been read, before the expenses are.
- A list of categories is refused if it has no names, or a row with two, or a row that has other
  cells but no name.
- A file with no grants or no categories is reported at the line of its headings. One with only
  blank rows is reported at line 1. Tabs and no-break spaces leave a row blank too.
- A split with two meanings is refused, as "Match 100%" is if that and "Match" are both grants.
- A row of the report with a cell of over 100 characters is printed whole, but not lined up.
- The first mistake stops the run, with its file and line, and no report is printed. The list of
  categories is read first, then the grants, then the expenses. Rows are checked in the file's order,
  whatever their dates, but the `grant`, `award` and `amount` columns are checked before the others.
