# formulas
This is a Stet package for programs that export spreadsheets whose totals are live formulas. You describe tables and named cells, and write formulas over their names, such as `price * tax_rate`. The package places everything, inserts subtotal rows, and turns each name into the right reference. It returns the contents of every cell, which you then write to a file or send to a spreadsheet's API.

The formulas come out in Excel's English syntax, with A1 references and commas. They're written for Excel 2019, and need no array entry.

## Getting started
In an empty folder, create a program and add this package to it. Replace `PATH/TO/formulas` with the folder that this README is in.

```sh
stet new . tool empty
stet add PATH/TO/formulas me/formulas
```

Replace the contents of src/main.stet with this program.

```stet
import me/formulas { Column, NamedCell, Sheet, Table }

fn main() {
  orders = Table {
    name: "orders",
    columns: [
      Column { name: "region" },
      Column { name: "price", total: :sum },
      Column { name: "tax", formula: "price * tax_rate" },
    ],
    rows: [
      [:text("East"), :number(10.0)],
      [:text("West"), :number(25.0)],
      [:text("East"), :number(4.5)],
    ],
    group_by: ["region"],
  }

  book = formulas.build([
    Sheet { name: "Orders", blocks: [:table(orders)] },
    Sheet { name: "Inputs", blocks: [:cells([NamedCell.input("tax_rate", :number(0.2))])] },
  ])

  for row in book.sheets[0].rows { Console.print(row.cells.map(cell => cell.entry()).join("|")) }
}
```

Then run it.

```sh
stet run
```

It prints each row of the first sheet, with a `|` between its cells.

```text
|region|price|tax
1|East|10|=C2*'Inputs'!$B$1
2|East|4.5|=C3*'Inputs'!$B$1
East Total||=SUBTOTAL(9,C2:C3)|
3|West|25|=C5*'Inputs'!$B$1
West Total||=SUBTOTAL(9,C5:C5)|
Total||=SUBTOTAL(9,C2:C6)|
```

For a longer example, run `stet run demo/main.stet` in this package's folder.

## Describing a workbook
A sheet's blocks go one below another, with an empty row between them.

| Block | What it holds |
|-|-|
| `:note(text)` | A line of text, such as a title. |
| `:cells([…])` | Named cells, each with a label to its left. Make them with `NamedCell.input(name, value)` or `NamedCell.computed(name, formula)`, and an optional `label:`. |
| `:table(Table { … })` | Headings, rows and totals. Each row has a value for each column that has no formula: `:number(x)`, `:text(s)`, `:bool(b)`, `:date(d)` or `:blank`. |

A column can have a `formula`, a `heading`, and a `total`, which is `:sum`, `:average`, `:min`, `:max`, `:count` (of numbers) or `:counta` (of cells that aren't blank). In place of a `total`, it can have a `total_formula`.

`group_by` names columns of values, outermost first. Rows with equal values are gathered, in the order that they first appear, and each group is followed by a subtotal row. A grouped table gets an extra column on its left that labels the totals and numbers the data rows. Formulas use those numbers to skip subtotals, so keep that column, though you may hide it.

A subtotal is labeled with its group's value and then the table's `total_label`, which is "Total" by default and also labels the last row.

## Writing formulas
Numbers, `"strings"`, `true`, `false` and the operators `+ - * / ^ % & = <> < <= > >=` are the spreadsheet's own, with its precedence, so in Excel `-2^2` is 4.

| Write | For |
|-|-|
| `price`, `[Unit price]` | This row's cell in that column, or a named cell on any sheet. |
| `sum(price)`, `sum(orders.price)` | All the data rows of a column, in this table or any other. The same goes for `average`, `min`, `max`, `count` and `counta`. |
| `running_sum(price)` | The data rows down to this one, across groups. There's also `running_average`, and so on. |
| `previous(balance, opening)` | The data row above, or the second value in the first row, which is 0 if it's left out. |
| `sum_if(orders.amount, orders.region = region)` | The data rows that meet every condition, in any table. There's also `average_if`, `count_if` and `counta_if`. |
| `running_sum_if(amount, account = account)` | Those of them down to this row, in this table. The other three have running forms too. |
| `lookup(prices.price, prices.sku = sku)` | That column's cell in the first row that meets every condition. `lookup_last` takes the last. |
| `if(a > b, round(a, 2), max(a, b))` | A function of single values. core/functions.stet lists them. |

A name needs brackets unless it's only letters, digits and `_`, and doesn't begin with a digit. So `[2025] - [2024]` subtracts two columns, but `2025 - 2024` is 1.

Formulas are code. To put outside text in one, pass it through `formulas.quote_string` or `formulas.quote_name`. There are no raw addresses.

## Writing the result out
`build` returns a Workbook. Each of its sheets has `rows`, and each row has `cells` and a `kind` to style it by. `book.areas` says where each named cell and column ended up.
- **For an .xlsx file,** call `formulas.build(sheets, :xlsx)`, and match on each cell. Store `:text` as a string, and only `:formula` as a formula. Nothing is escaped for the file, so your writer has to deal with XML, control characters and text such as `_x0022_`, in formulas too.
- **For an API that reads typed input,** send `cell.entry()`. It puts a `'` before any text that could be taken for a formula, a number or a date.

If the workbook can't be built, `build` fails with a Refusal that names the place and the reason, such as an unknown name, a mistake in a formula, a circular reference, no sheets at all, or something beyond Excel's limits. A bad value in a table is refused at `:row(table, index)`, a column's formula at `:column(table, column)`, and a total's formula at `:total(table, column)`. A cycle is refused at one of its members.

## A total that's a formula
The average of some margins isn't the margin of the whole. A `total_formula` goes in each subtotal row and in the total row, and in it a column's name stands for that column's total in the same row. Here the margins are 10% and 90%, and the total shows the true 10.8%, where `:average` would show 50%.

```stet
margin = "(revenue - cost) / revenue"
sales = Table {
  name: "sales",
  columns: [
    Column { name: "item" },
    Column { name: "revenue", total: :sum },
    Column { name: "cost", total: :sum },
    Column { name: "margin", formula: margin, total_formula: margin },
  ],
  rows: [
    [:text("Bolts"), :number(1000.0), :number(900.0)],
    [:text("Nuts"), :number(10.0), :number(1.0)],
  ],
}
```
```text
item|revenue|cost|margin
Bolts|1000|900|=(B2-C2)/B2
Nuts|10|1|=(B3-C3)/B3
Total|=SUM(B2:B3)|=SUM(C2:C3)|=(B4-C4)/B4
```

Any column can have a `total_formula`, even a column of values, and it may name a total that's a formula too. Naming the total of a column that has none is refused, even in a condition's value, and so are `previous` and the running forms. All else means what it does in a data row, so `sum(revenue)` covers every data row, and not just the group's.

## Totaling and looking up the rows that match
Here the orders read a price list, and a summary shows each region's sales, which are 21 and 4.

```stet
prices = Table {
  name: "prices",
  columns: [Column { name: "sku" }, Column { name: "price" }],
  rows: [[:text("bolt"), :number(2.0)], [:text("nut"), :number(0.5)]],
}

orders = Table {
  name: "orders",
  columns: [
    Column { name: "region" },
    Column { name: "sku" },
    Column { name: "units" },
    Column { name: "amount", formula: "units * lookup(prices.price, prices.sku = sku)" },
  ],
  rows: [
    [:text("East"), :text("bolt"), :number(10.0)],
    [:text("West"), :text("nut"), :number(8.0)],
    [:text("East"), :text("nut"), :number(2.0)],
  ],
}

summary = Table {
  name: "summary",
  columns: [
    Column { name: "region" },
    Column { name: "sales", formula: "sum_if(orders.amount, orders.region = region)" },
  ],
  rows: [[:text("East")], [:text("West")]],
}

book = formulas.build([
  Sheet { name: "Summary", blocks: [:table(summary)] },
  Sheet { name: "Orders", blocks: [:table(orders), :table(prices)] },
])
```

First comes a column, and then one or more conditions. Each is a column of the same table, a comparison and a value. The value is any formula, and means what it would outside the call, so `account = account` picks the rows that have this row's account. A comparison inside the value needs parentheses.
- `=` is exact. "east" isn't "East", 7 isn't "7", and there are no wildcards. A date is its number. A blank equals a blank or the empty text, and never 0 or false.
- `<>` holds where `=` doesn't. `<`, `<=`, `>` and `>=` hold only between two numbers.
- With no match, sums and counts are 0, an average is #DIV/0!, and a lookup is #N/A, which `iferror` can replace.

## Figures that may surprise you
**A filter changes a grouped table's totals, but not `count(revenue)`.** Those totals use SUBTOTAL, which leaves out the rows that a filter hides, and a `total_formula` that names one follows it. `count(revenue)` and the other calls still cover every data row, as do the totals of a table with no groups. So if the revenues are 10, 20 and 30, and the 10 is filtered out, the total `revenue / count(revenue)` is 50 / 3.

**Grouping can change which row `lookup_last` finds.** Lookups and running forms follow the rows as they're shown, and not as they were given. With the (region, amount) rows ("E", 10), ("W", 20) and ("E", 30), `lookup_last(t.amount, t.amount > 0)` is 30, but it's 20 once the table is grouped by region.

**A blank that a lookup finds is taken for 0,** as it is by a spreadsheet's own lookups. So if "nut" is listed with a blank price, its orders above come to 0, with no warning. To get #N/A instead, as for a missing row, write `if(lookup(prices.price, prices.sku = sku) = "", na(), lookup(prices.price, prices.sku = sku))`. That catches the empty text too, and a price of 0 is still 0. The same goes for `lookup_last`.

## Rarer cases

### Groups with no name
A blank, the empty text and a text of only spaces, tabs, line feeds and carriage returns all give the label "(blank) Total". They're still different groups, and their cells stay as they were given.

### A total that's refused as circular
In a grouped table, a range down a column spans its subtotals, and a spreadsheet takes it to read them, though they aren't counted. So there the total of `price` is refused as circular if it uses `max(price)` or the like, or anything that depends on that. `sum_if` and `lookup` likewise read each column that they name in every row that they test, whether or not it matches.

To get round that limit, add a second column `p`, with no total of its own, and have the total of `price` read that.

| In place of | Give `p` the formula | And use |
|-|-|-|
| `min(price)`, and likewise `max`, `sum`, `average` or `count` | `if(isblank(price), "", price)` | `min(p)`, and so on |
| `counta(price)` | `if(isblank(price), 0, 1)` | `sum(p)` |

These give the figure that a table with no groups would, even if `price` has blanks or text. Don't just copy the column, since a formula turns a blank into 0, and don't use `counta(p)`, which counts every row. Each subtotal shows the whole table's figure too, so if all you want is each group's own, use `total: :min` instead. If the column's own formula leads to a range of it, as `previous(price)` does, this is still circular.

### Errors in conditions and lookups
An error in a condition's value always gives an error, which for a lookup is #N/A. Errors in the rows that are tested have these effects.

| The error is in | A sum or an average | A count | A lookup |
|-|-|-|-|
| A condition's column | Gives an error. | Gives an error. | Passes over that row, but is #N/A if that condition is `<>`. |
| The first column | Gives an error, even if that row doesn't match. | `count_if` skips it, and `counta_if` counts it if its row matches. | Gives it only if that's the row that's found. |

A subtotal among those rows is never counted, but an error in it reaches sums, averages and counts in the same way. An `average` subtotal is #DIV/0! if its group has no numbers, or if a filter hides them all, so avoid that total on a column that they read, and put `iferror` around a `total_formula` that could fail there. Filtering changes their answers in no other way, and lookups ignore subtotals altogether.

### Long tables and long formulas
Calls with conditions become SUMPRODUCT, or INDEX and MATCH. Each such cell tests every row, so a spreadsheet will be slow with many of them over a long table. A condition's value is written more than once, so nested calls grow quickly. A formula that comes out too long or too deep for Excel is refused, even if it only gets too long in a later row.

## What's proved
The proofs are about where things go, and which cells a formula reads. They don't cover the figures that it gives.

These rules hold for every workbook that `build` returns. core/promises.stet states them exactly, and core/reading.stet says how they take a spreadsheet to read a formula.
- **Plain text never becomes a formula.** The only formulas are in computed cells, in the data rows of columns that have a formula, and in totals.
- **Nothing is lost or cut.** Each note, named cell's label, heading and value is on its sheet as it was given, and each of a table's rows is there once.
- **Copying a column's formula** from any data row to any other gives the formula that's there.
- **A column with a `total_formula` has a formula in the total row,** and a copy of that one in every subtotal row.
- **A `total`, such as `:sum`, counts each of its rows once, and never a subtotal.** In the total row, it covers every row. Each group has a subtotal, which covers that group's rows and no others. Rows share a group exactly when the values that they're grouped by are equal.
- **No cell depends on itself,** even through other cells, and none calls INDIRECT or OFFSET.
- **There's at least one sheet, and none has too many rows or columns.** Every cell has passed the package's check of its number, date or length.

Each of the next rules is proved of the function that does that job, and not of `build` as a whole.
- A name becomes a reference to its own cell, on its own sheet, in every row that the formula goes in. In a `total_formula`, a column's name leads to that column's total in the same row, and is refused if it has none.
- `sum(price)`, `running_sum(price)` and the other aggregates that take no conditions span exactly the rows that they should. If there are subtotals among those, they also read the extra column, in which only data rows have numbers.
- Each group gets exactly one subtotal row.
- What a subtotal's label calls its group always has something other than spaces, tabs, line feeds and carriage returns.
- When a table's cells are filled in, a row is only blamed if one of its own values fails the check of its number, date or length.
- A quoted string, sheet name or name reads back as the same text, and ends at its last quote or bracket and no sooner. That includes `quote_string` and `quote_name`.
- For a text, `entry()` never begins with `=`, `+`, `-`, `@`, a space, a tab or a line break, and is the same text once a leading `'` is dropped.

Three things are checked on every call: that there's an order in which the formulas can be worked out, that their operators are known ones, and that no two of their values run together. The proofs rest on these checks, so a bug there would panic, and not return a wrong workbook.

## What's only tested
- **A cell gets the very formula that you wrote for it, and so the right figure.** That includes telling which words are names, reading quoted text, and using the proved functions above rightly.
- An aggregate calls the right function, which skips the subtotals. `previous` finds the row above, and `sum_if`, `lookup` and the like take the right rows.
- A valid design is accepted, and only a circular one is refused as circular.
- No two sheets' names differ only in case, and the LOOKUP that `previous` becomes reads no further than its ranges. The proof that no cell depends on itself relies on both.
- A bad value is always blamed on its row, and a formula on its column or its total.
- Blocks, groups and rows come in the right order, a total's label has the right wording, and a note that's given twice is there twice.
- The limits on rows, columns and cells are Excel's, and those on sheets' names, strings, nesting and a function's values are kept.
- `entry()` gives a text such as "007" its `'`, and writes the other kinds of cell rightly.
- The examples and the advice on this page give what they say.

The tests generate workbooks, work out their text in a small spreadsheet of their own, and compare each cell with a model that has no layout. A script builds a full sheet of 1,048,576 rows, which takes a few seconds. That spreadsheet and core/reading.stet follow Excel's documented behavior, but **no output has been opened in a real one.**

To check all of this, run `stet prove --thorough` and then `stet test --thorough --scripts` in this package's folder.
