# Reviews

## 2027-01-07, at e779d42, after totals that are formulas
I found one minor bug, in a refusal's place, and no wrong cell, panic or slow build.

### Bug: a column's formula that's too long is blamed on a data row
- **Input:** The sheet "Inputs" has 600 named cells, `c0` to `c599`. On another sheet, the table `t` has one row, a column of values `a`, and a column `x` whose formula is `c0+c1+…+c599`.
- **Right answer:** It's refused at `:column("t", "x")`. README.md says that the place of a refusal of "the column's own formula is `:column(table, column)`", and nothing in the row is at fault.
- **What it did:** It was refused at `:row("t", 0)`, with "rows[0] of table t: a formula has at most 8,192 characters", which doesn't say which column to mend. With `+sum_if(a,a=1)` on the end, the refusal does name the column, and as a `total_formula` it names the total. tests/limits.tests expects `:row` for a formula that only gets too long in a later row.

### What I tried
All of it went through a caller of my own. There's no real spreadsheet here, so a second evaluator, written for this review, worked out the values.
- 40,000 generated workbooks with both kinds of total, up to two levels of groups, nested conditions, lookups, `previous`, running forms, empty tables, ties, mixed values and errors. In the 15,771 that were accepted, all 862,978 cells that I compared matched a model. The others named a total that doesn't exist, or had a cycle that a search of single cells found too.
- 5,000 workbooks with no `total_formula`. Each came out, or was refused, just as before the ticket.
- 200,000 random formulas, some 60 odd ones by hand, and text that looks like a formula, an error or a total's label.
- A chain and a cycle of 200,000 cells, 200,000 groups, 30,000 sheets, 2,000 levels of groups, the widest table and one wider, and a 2 MB formula. Each took about a second or less.

### Known gaps that could hurt a user, for the owner to decide
- **A grouped table's total can't read a range of its own column.** This is the open question in NOTES.md. Besides `max(price)`, it refuses a closing balance such as `lookup_last(balance, amount <> "")` for the total of `balance`. README.md's way round it works for `max(price)`.
- **README.md's own margin can spoil a `sum_if` when no data row has an error.** Group the (region, revenue, cost) rows ("E", 100, 60), ("E", -100, -60) and ("W", 200, 100) by region. The refund makes E's subtotal margin #DIV/0!, and `sum_if(sales.revenue, sales.margin > 0.45)` is then an error and not 200. With `iferror` around the total, it's 200. The limit is settled, but totals that are formulas make it easier to meet.
- **The other settled limits that I tried are as NOTES.md says.** Two can do harm with no warning. With columns 2024 and 2025, `2025 - 2024` is 1. And `_x0022_` in a formula's string is passed on as it is, so outside text could end that string in an .xlsx file whose writer doesn't escape it.

## 2027-01-07, at 3904ab0, a second look at the same code
I found one bug, in README.md's advice, and no new one in the code. The bug above is still there.

### Bug: README.md's way round a circular total counts blanks as 0
- **Input:** A table grouped by region has the (region, price) rows ("E", 6), ("E", blank) and ("E", 3). The total of `price` can't use "`max(price)` or the like", so, as README.md says, a second column `p` has the formula `price`, and the total is `min(p)`.
- **Right answer:** 3. README.md offers this as a way to get `min(price)`, which is 3 if the table isn't grouped, as is the total `:min`.
- **What it did:** The subtotal and the total were 0, with no warning, since `p` has `=C3`, which is 0 for a blank. Likewise `average` was 3 and not 4.5, and `count` and `counta` were 3 and not 2. With -6, blank and -3, `max` was 0 and not -3. So the review above is only right that this works if the column has no blanks.

### What I tried
There's still no real spreadsheet here, so values came from the one in tests/, in a scratch copy.
- Adding the package to another project with `stet add`, and building a caller there. `stet prove deps` proved all 113 claims.
- 10,000 generated pairs of workbooks that should agree, with an aggregate, `previous`, a condition or a lookup. One of each pair was plain. The other had groups, totals, blocks above it, and odd names such as "", "[a]]", "true" and the sheet "a''b". Their data rows agreed, and did again after a cell was typed over and a row was filtered out. The output for `:xlsx` differed only by `_xlfn.`.
- 500,000 notes, a chain and a cycle of 100,000 tables, 500,000 groups of numbers and of dates, a million rows in one group, 200,000 cells with `sum_if`, a summary 16,000 columns wide, a million conditions, and calls nested to the limit. Each was built, or rightly refused, in under two seconds.
- `entry()` on very large and very small numbers, sheets' names at their limit, and names in other scripts. A Hindi or Thai name with combining marks is refused unless it has brackets.

### Known gaps that could hurt a user, for the owner to decide
- **A filter can leave a total's formula with a figure that's true of no rows.** As NOTES.md says, it changes `revenue` in a grouped table's total, but not `count(revenue)`. With revenues of 10, 20 and 30, the total `revenue / count(revenue)` is 20. With the 10 filtered out it's 16.67, though the rows in view average 25.
- **Grouping a table can change which row is the last.** As NOTES.md says, lookups follow the rows as they're shown. With the (region, amount) rows ("E", 10), ("W", 20) and ("E", 30), `lookup_last(t.amount, t.amount > 0)` is 30, but 20 once `t` is grouped by region. So a "latest price" on another sheet changes with no warning.
- **A lookup that finds a blank gives 0.** If the price list has "nut" with no price, `5 * lookup(prices.price, prices.sku = "nut")` is 0, where a missing row would give #N/A. Spreadsheets' own lookups do the same, but neither README.md nor NOTES.md says so.
