# Notes

## What must always hold
1. Every name in a formula leads to the cell that holds it, on whichever sheet that is. In a total's formula, a column's name leads to that column's total in the same row, at every level of grouping.
2. Copying a column's formula to any other data row, even across subtotals, gives the formula generated for that row.
3. A total counts each of its rows once, and never counts a subtotal as well.
4. No cell depends on itself. A circular reference is refused, through any part of a formula.
5. Plain text never becomes a formula, and a sheet name or a string never escapes from its quotes.
6. A workbook that a spreadsheet couldn't hold is refused, and nothing is cut to fit, apart from the stated limits below.
7. `sum_if`, `lookup` and the like take a row exactly when it's a data row that meets every condition, whatever characters its text has. They never take a heading, a subtotal or a total.
8. A subtotal's label has something other than spacing before the table's `total_label`.
9. A refusal of a column's formula names that column, unless it's for a cycle.

## Other rules
These are the ones that neither SPEC.md nor README.md gives.

### Names
- Names of tables, columns and cells are case-sensitive. Names of functions and sheets aren't. Tables' names are unique in the workbook, and so are named cells'.
- A word is refused where it could mean two things: a column of the formula's table and a named cell, or one of those and `true` or `false`, which may be written in any case. `[True]` is always a name.
- Where only a column can go, as in `sum(price)`, `running_sum(price)`, `previous(price)` or the left of a condition, a bare name means a column of the formula's own table, and never a named cell or another table's column. The table's name may be written too, except in `previous` and in a running form that has no conditions.
- A sheet's name can't have a control character (U+0000 to U+001F, or U+007F to U+009F), U+FFFE or U+FFFF. A reference to another sheet always quotes its name.

### Formulas
- A formula may begin with `=`. Its parentheses nest at most 63 deep, counting every pair, even those of `sum(price)` or `pi()`, and a string in it has at most 255 characters.
- Once it's written out, a formula has at most 8,192 characters, and its calls nest at most 64 deep. A condition's value is written twice, or four times in an average, and each copy counts.
- A design is circular if it would be with enough rows, in a branch that isn't taken, or through a row that isn't counted, so new data never makes it so. `sum(price)`, `previous(price)`, `sum_if` and all their kin read the subtotals among their rows, but a bare `price` in a data row doesn't.

### Sheets and tables
- A sheet may be empty. A table with no rows keeps one empty row, so its sums are 0 and its averages are the spreadsheet's #DIV/0!. That isn't a data row, so it never meets a condition, even if someone types in it.
- A column is refused if it has both a `total` and a `total_formula`. Either one counts as a total.
- A grouped table always has subtotal rows and a total row. Any other has a total row if some column has a total, and gets the extra column on its left if the first one does.
- Grouping compares values exactly, so "a" and "A" are different groups, as are 1 and "1", but 0 and -0 are one. `group_by` can't name a column twice.
- Numbers are floats, as in a spreadsheet, and have to be finite and below 1e308 in size. Dates run from 1900 to 9999.

### Stated limits
- Spacing is U+0020, tab, line feed and carriage return. So a group whose value is just a no-break space, a form feed or U+2028 keeps that in its label, which can still look like "Total".
- Every digit of a number is passed on, though Excel keeps only 15 of those that are typed in, and takes a number below about 2.2e-308 in size for 0. So a 16-digit id that's given as a number loses its last digit, and Excel may reject a formula that has `1e-400` in it.
- A formula's stored size (16,384 bytes), a cell's line breaks (253) and the `'` that `entry()` adds to a text of the greatest length aren't counted against Excel's limits. A formula with some 2,000 references may be too large, though it's accepted.
- An .xlsx file reads `_x0022_` as a `"`, so that text could end a formula's string early unless the caller's writer escapes it.
