# Notes

## Open questions
- **Which spreadsheet?** SPEC.md names none. Formulas are written in Excel's English syntax, with A1 references and commas, and Excel's limits apply.

## What must always hold
1. Every name in a formula leads to the cell that holds it, on whichever sheet that is.
2. Copying a column's formula down one row gives the formula generated for that row.
3. A total counts each of its rows once, and never counts a subtotal as well.
4. No cell depends on itself. A circular reference is refused.
5. Plain text never becomes a formula, and a sheet name or a string never escapes from its quotes.
6. A workbook that a spreadsheet couldn't hold is refused, and nothing is cut to fit.
