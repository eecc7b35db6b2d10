# formulas
A Stet package that turns formulas written over named columns and cells into spreadsheet text. You describe tables and named cells. It places them, inserts subtotal rows, resolves each name to a relative, absolute or cross-sheet reference, and returns every cell's contents for you to write out.

Add it with `stet add PATH/TO/THIS/FOLDER me/formulas`.

```stet
import me/formulas { Column, NamedCell, Sheet, Table }

fn main() {
  orders = Table {
    name: "orders",
    columns: [
      Column { name: "region" },
      Column { name: "price", total: :sum },
      Column { name: "tax", formula: "price * tax_rate" },
    ],
    rows: [
      [:text("East"), :number(10.0)],
      [:text("West"), :number(25.0)],
      [:text("East"), :number(4.5)],
    ],
    group_by: ["region"],
  }

  book = formulas.build([
    Sheet { name: "Orders", blocks: [:table(orders)] },
    Sheet { name: "Inputs", blocks: [:cells([NamedCell.input("tax_rate", :number(0.2))])] },
  ])

  for row in book.sheets[0].rows { Console.print(row.cells.map(cell => cell.entry()).join("|")) }
}
```
```text
|region|price|tax
1|East|10|=C2*'Inputs'!$B$1
2|East|4.5|=C3*'Inputs'!$B$1
East Total||=SUBTOTAL(9,C2:C3)|
3|West|25|=C5*'Inputs'!$B$1
West Total||=SUBTOTAL(9,C5:C5)|
Total||=SUBTOTAL(9,C2:C6)|
```
demo/main.stet is a longer example. Build it with `stet build demo/main.stet -o tmp/demo`.

## Describing a workbook
A sheet's blocks go one below another, with an empty row between them.

| Block | What it holds |
|-|-|
| `:note(text)` | A line of text, such as a title. |
| `:cells([…])` | Named cells, each with a label to its left. Make them with `NamedCell.input(name, value)` or `NamedCell.computed(name, formula)`, and an optional `label:`. |
| `:table(Table { … })` | Headings, rows and totals. Each row has a value for each column that has no formula: `:number(x)`, `:text(s)`, `:bool(b)`, `:date(d)` or `:blank`. |

A column can have a `formula`, a `heading`, and a `total`, which is `:sum`, `:average`, `:min`, `:max`, `:count` (of numbers) or `:counta` (of cells that aren't blank).

`group_by` names columns of values, outermost first. Rows with equal values are gathered, in the order that they first appear, and each group is followed by a subtotal row. A grouped table gets an extra column on its left that labels the totals and numbers the data rows. Formulas use those numbers to skip subtotals, so keep that column, though you may hide it.

## Writing formulas
Numbers, `"strings"`, `true`, `false` and the operators `+ - * / ^ % & = <> < <= > >=` are the spreadsheet's own, with its precedence, so in Excel `-2^2` is 4.

| Write | For |
|-|-|
| `price`, `[Unit price]` | This row's cell in that column, or a named cell on any sheet. |
| `sum(price)`, `sum(orders.price)` | All the data rows of a column, in this table or any other. The same goes for `average`, `min`, `max`, `count` and `counta`. |
| `running_sum(price)` | The data rows down to this one, across groups. There's also `running_average`, and so on. |
| `previous(balance, opening)` | The data row above, or the second value in the first row, which is 0 if it's left out. |
| `if(a > b, round(a, 2), max(a, b))` | A function of single values. core/functions.stet lists them. |

Formulas are code. To put outside text in one, pass it through `formulas.quote_string` or `formulas.quote_name`. There are no raw addresses, lookups between tables or conditional sums.

## Writing the result out
`build` returns a Workbook, or fails with a Refusal that names the place and the reason: an unknown name, a mistake in a formula, a circular reference, or something beyond Excel's limits.

Each sheet has `rows`, and each row has `cells` and a `kind` to style it by. `book.areas` says where each named cell and column ended up.
- **For an .xlsx file,** call `formulas.build(sheets, :xlsx)`, and match on each cell. Store `:text` as a string, and only `:formula` as a formula.
- **For an API that reads typed input,** send `cell.entry()`. It puts a `'` before any text that could be taken for a formula, a number or a date.

## What's proved
- Turning a value into a cell never makes a formula. That labels and headings stay text is only tested.
- The entry for a text never begins with `=`, `+`, `-`, `@`, a space, a tab or a line break, and is the same text once a leading `'` is dropped.
- A quoted string or sheet name reads back as the same text, and ends at its last quote and no sooner.
- Grouping keeps every row exactly once, and each subtotal spans all the rows of its group and no others. Finding each row's group, and writing those spans as formulas, are only tested.
- A column's letters name that column.

**Checked on every call:** an accepted workbook's formulas can be put in an order, and it's proved that no cell then leads back to itself, however many rows there are. Finding what each formula reads is only tested.

**Only tested:** that names lead to the right cells, that no total counts a subtotal, that copying a formula down gives the later rows' formulas, that only circular designs are refused as circular, and the limits. The tests generate workbooks, work out their text in a small spreadsheet of their own, and compare each cell with a model that has no layout. That spreadsheet follows Excel's documented behavior, but no output has been opened in a real one. A full sheet of 1,048,576 rows builds in under a second.
