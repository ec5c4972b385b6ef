# Notes

## Open questions about the spec
1. **What does a cap limit?** Here it's the most overhead, in dollars, that the sponsor keeps over
   the grant's whole life. It doesn't limit the rate, or the part of one expense that bears overhead.
2. **When is overhead rounded?** Here it's rounded once, on all that the grant has spent so far, to
   the nearest cent, with a half going up. Rounding each charge would let the overhead drift away
   from the rate that the funder agreed to.
3. **What if no spending comes to exactly zero?** One more cent of spending can cost two, when it
   tips the overhead over. The last cent then goes to an exempt category. If the grant has none, the
   plan says so, and gives the overhead that the sponsor would have to waive. Nothing is waived
   unless the user lowers the cap.
4. **Which backups are "permitted"?** Only those that the grant itself lists, and that don't forbid
   the category. A backup's own backups aren't used, since nobody agreed to that.
5. **What if a split names a grant that forbids the category?** The whole share is treated as excess:
   it goes to that grant's backups, or is shown as unfunded. The other shares don't grow.
6. **Are there refunds?** The spec has none, so a negative amount is refused.

## Rules that must always hold
1. No grant is overdrawn once its rounded overhead is included.
2. The pieces of an expense add up to it exactly, with anything unfunded shown.
3. A forbidden category is never charged to a grant.
4. A grant pays only its agreed share, or the excess of a grant that lists it as a backup.
5. The sponsor keeps the agreed percentage, to the nearest cent: never more than the cap, and nothing
   on an exempt category.
6. A grant's balance is its award, less exactly the pieces and the overhead that were charged to it.
7. The largest further expense fits and one cent more doesn't, and the closing plan leaves exactly
   zero.
