# Notes

## Open questions about the spec
- **Which unit is "the smallest"?** An ounce isn't a whole number of milligrams, so totals are in picograms, femtoliters or items. Those are the largest units in which US sizes with two decimals are whole.
- **How close is "the same size"?** Labels round, as in `12 oz (340 g)`. Two metric sizes, or two in one US unit, have to be equal. Any other two may differ by 3% of the larger.

## Rules that must always hold
1. A total is exact. It's never rounded, and never wraps around.
2. The fast scan gives the same totals and spans as a plain scan, a byte at a time.
3. The same size stated in two units is counted once.
4. A title with conflicting sizes goes to review, without a total.
5. A model number never changes a total.
6. Every product gets one row, in the input's order, and no title affects another's row.
