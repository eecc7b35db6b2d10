# Notes

## Open questions
- **Which spreadsheet?** SPEC.md names none. Formulas are written in Excel's English syntax, with A1 references and commas, and Excel's limits apply. `min` or `max` of a column that has subtotals uses MINIFS or MAXIFS, which need Excel 2019.
- **What does copying down mean at a subtotal row?** We take it that a column's formula can be copied to any other data row of that column, across subtotals. That costs a grouped table an extra column of row numbers.
- **Should unsorted rows be gathered?** They are, so that no group gets two partial subtotals. A running sum follows the rows as they're shown, and not as they were given.
- **Is a number cut to fit if Excel rounds it?** We take it that it isn't. Every digit is passed on, though Excel keeps only 15 of those that are typed in, and takes a number below about 2.2e-308 in size for 0. Refusing those would refuse ordinary results such as 0.1 + 0.2. But a 16-digit id that's given as a number loses its last digit, and Excel may reject a formula that has `1e-400` in it. Those two could be refused on their own.
- **Should a number be refused where a column has it for a name?** It isn't, so with columns 2024 and 2025, `2025 - 2024` is 1 in every row, without warning. Refusing it would also refuse `1 + rate` in a table whose columns are the months 1 to 12.
- **Should Excel's lesser limits be checked?** A formula's stored size (16,384 bytes), a cell's line breaks (253) and the `'` that `entry()` adds to a text of the greatest length aren't counted. A formula with some 2,000 references may be too large, though it's accepted. These figures are from memory, and need trying in Excel before anything is refused for them.
- **Who escapes `_x0022_` in an .xlsx file?** The format reads that as a `"`, so in a formula's string it could end the string early. We leave it to the caller's writer, with the rest of the file's escaping, since doing it twice would change the text. `:xlsx` could do it instead.

## What must always hold
1. Every name in a formula leads to the cell that holds it, on whichever sheet that is.
2. Copying a column's formula down one row gives the formula generated for that row.
3. A total counts each of its rows once, and never counts a subtotal as well.
4. No cell depends on itself. A circular reference is refused.
5. Plain text never becomes a formula, and a sheet name or a string never escapes from its quotes.
6. A workbook that a spreadsheet couldn't hold is refused, and nothing is cut to fit.

## Other rules
- Names of tables, columns and cells are case-sensitive. Names of functions and sheets aren't.
- Tables' names are unique in the workbook, and so are named cells'. If a name is both a column of a formula's table and a named cell, it's refused where it could mean either, as in `price * 2`. Where only a column can go, as in `sum(price)`, `running_sum(price)` or `previous(price)`, it means the column.
- `true` and `false` may be written in any case, but are refused where the formula could also mean a column or a cell of exactly that name. `[True]` is always the name.
- A design is circular if it would be with enough rows, or in a branch that isn't taken, so new data never makes it so.
- A formula may begin with `=`. Its parentheses nest at most 63 deep, counting every pair, even those of `sum(price)` or `pi()`, and a string in it has at most 255 characters.
- A workbook needs at least one sheet, though a sheet may be empty.
- A reference to another sheet always quotes that sheet's name.
- Grouping compares values exactly, so "a" and "A" are different groups, as are 1 and "1", but 0 and -0 are one. `group_by` can't name a column twice.
- A subtotal is labeled with its group's value, or "(blank)", and then the table's `total_label`, which is "Total" by default and also labels the last row.
- A grouped table always has subtotal rows and a total row. Any other has a total row if some column has a total, and gets the extra column on its left if the first one does.
- Filtering rows in the spreadsheet changes a grouped table's total rows, which use SUBTOTAL, and no other formula.
- A table with no rows keeps one empty row, so its sums are 0 and its averages are the spreadsheet's #DIV/0!.
- Numbers are floats, as in a spreadsheet, and have to be finite and below 1e308 in size. Dates run from 1900 to 9999.
