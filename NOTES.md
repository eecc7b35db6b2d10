# Notes

## Open questions
- **Should a group of other invisible characters be labeled "(blank)" too?** We take "spaces, tabs and line breaks" to be U+0020, tab, line feed and carriage return. So a group whose value is just a no-break space, a form feed or U+2028 keeps that in its label, which can still look like "Total".

## What must always hold
1. Every name in a formula leads to the cell that holds it, on whichever sheet that is.
2. Copying a column's formula to any other data row, even across subtotals, gives the formula generated for that row.
3. A total counts each of its rows once, and never counts a subtotal as well.
4. No cell depends on itself. A circular reference is refused, through any part of a formula.
5. Plain text never becomes a formula, and a sheet name or a string never escapes from its quotes.
6. A workbook that a spreadsheet couldn't hold is refused, and nothing is cut to fit, apart from the stated limits below.
7. `sum_if`, `lookup` and the like take a row exactly when it's a data row that meets every condition, whatever characters its text has. They never take a heading, a subtotal or a total.
8. A column's name in a total's formula leads to that column's total in the same row, at every level of grouping.
9. A subtotal's label has something other than spaces, tabs and line breaks before the table's `total_label`.
10. A refusal of a column's formula names that column, unless it's for a cycle.

## Other rules
- Formulas are written in Excel's English syntax, with A1 references and commas, and Excel's limits apply. They work in Excel 2019, with no array entry.
- Names of tables, columns and cells are case-sensitive. Names of functions and sheets aren't.
- Tables' names are unique in the workbook, and so are named cells'. If a name is both a column of a formula's table and a named cell, it's refused where it could mean either, as in `price * 2`. Where only a column can go, as in `sum(price)`, `running_sum(price)`, `previous(price)` or the left of a condition, it means the column.
- `true` and `false` may be written in any case, but are refused where the formula could also mean a column or a cell of exactly that name. `[True]` is always the name.
- A number in a formula is always a number, even where a column has it for a name. With columns 2024 and 2025, `2025 - 2024` is 1, without warning.
- In `sum_if`, `lookup` and the like, a column of the formula's own table may be written with or without the table's name, even in a running form. A bare name never means another table's column.
- A lookup passes over an error in a cell that it tests, but is #N/A if a column that it tests with `<>` has an error in a data row.
- A column has a `total` or a `total_formula`, and is refused if it has both. Either one counts as a total.
- In a total's formula, a name is refused if it stands for the total of a column that has none, even in a condition's value. So are `previous` and the running forms. All else means what it does in a data row, and the refusal names the total and not the column.
- For circular references, `sum(price)`, `previous(price)`, `sum_if` and all their kin read the subtotals among their rows too, though they never count them. A bare `price` in a data row doesn't.
- A design is circular if it would be with enough rows, in a branch that isn't taken, or through a row that doesn't match, so new data never makes it so.
- A formula may begin with `=`. Its parentheses nest at most 63 deep, counting every pair, even those of `sum(price)` or `pi()`, and a string in it has at most 255 characters.
- Once it's written out, a formula has at most 8,192 characters, and its calls nest at most 64 deep. A condition's value is written twice, or four times in an average, and each copy counts.
- A workbook needs at least one sheet, though a sheet may be empty.
- A sheet's name can't have a control character (U+0000 to U+001F, or U+007F to U+009F), U+FFFE or U+FFFF.
- A reference to another sheet always quotes that sheet's name.
- Unsorted rows are gathered, so that no group gets two partial subtotals. Running forms and lookups follow the rows as they're shown, and not as they were given.
- Grouping compares values exactly, so "a" and "A" are different groups, as are 1 and "1", but 0 and -0 are one. `group_by` can't name a column twice.
- A grouped table always has subtotal rows and a total row. Any other has a total row if some column has a total, and gets the extra column on its left if the first one does.
- Filtering rows in the spreadsheet changes a grouped table's total rows, where they use SUBTOTAL or name a total that does, and no other formula, unless it makes a subtotal an error (see the stated limits).
- A table with no rows keeps one empty row, so its sums are 0 and its averages are the spreadsheet's #DIV/0!. That isn't a data row, so it never meets a condition, even if someone types in it.
- Numbers are floats, as in a spreadsheet, and have to be finite and below 1e308 in size. Dates run from 1900 to 9999.

These are the stated limits.
- A grouped table's total that leads back to a range of its own column, as `max(price)` does in the total of `price`, is refused as circular, since that range spans the subtotals. README.md's way round it has to give the figure of a table with no groups, for all six aggregates.
- An error in a subtotal spoils a conditional sum, average or count that reads its column, as one in a data row would. An `average` subtotal is #DIV/0! if its group has no numbers, or if a filter hides them all, and a total's formula may give any error. Excel 2019's usual way past an error, IF over a range, needs array entry. Lookups aren't affected.
- Every digit of a number is passed on, though Excel keeps only 15 of those that are typed in, and takes a number below about 2.2e-308 in size for 0. So a 16-digit id that's given as a number loses its last digit, and Excel may reject a formula that has `1e-400` in it.
- A formula's stored size (16,384 bytes), a cell's line breaks (253) and the `'` that `entry()` adds to a text of the greatest length aren't counted against Excel's limits. A formula with some 2,000 references may be too large, though it's accepted.
- The caller's writer does all of an .xlsx file's escaping. That includes `_x0022_`, which the format reads as a `"`, and which could otherwise end a formula's string early.
