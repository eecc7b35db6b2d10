// The orders that the tests of matching rows share, and ways to read what a spreadsheet shows.

import formulas { Address, Block, Column, NamedCell, Place, Sheet, Table, Value, Workbook }
import time
import ./spreadsheet { Reading, Spreadsheet }

fn day(month: time.Month, day_of_month: Int) -> Value {
  :date(time.Date.of(2027, month, day_of_month) else panic("no such date"))
}

// Any formula goes in a column named x.
pub fn orders(formula: Text? = none) -> Table {
  var columns: List<Column> = [
    Column { name: "region" },
    Column { name: "sku" },
    Column { name: "sold" },
    Column { name: "amount", total: :sum },
  ]

  if formula is not none { columns.push(Column { name: "x", formula }) }
  Table {
    name: "orders",
    columns,
    rows: [
      [:text("East"), :text("A-1"), day(1, 5), :number(10.0)],
      [:text("West"), :text("A*"), day(1, 31), :number(25.0)],
      [:text("east"), :text("007"), day(2, 1), :number(4.0)],
      [:text("East"), :text("7"), day(2, 10), :number(6.0)],
      [:text("E*"), :text("A-1"), :blank, :number(100.0)],
      [:blank, :number(7.0), day(1, 20), :number(3.0)],
      [:text("East"), :text("B"), day(1, 6), :text("n/a")],
    ],
    group_by: ["region"],
  }
}

// A table that has this column of values, and a formula in a column named x.
pub fn beside(name: Str, values: [Value], formula: Str) -> Table {
  Table {
    name: "summary",
    columns: [Column { name }, Column { name: "x", formula, total: :sum }],
    rows: values.map(value => [value]),
  }
}

pub fn prices() -> Table {
  Table {
    name: "prices",
    columns: [Column { name: "sku" }, Column { name: "price" }],
    rows: [
      [:text("A-1"), :number(2.0)],
      [:text("A*"), :number(3.0)],
      [:text("7"), :number(4.0)],
      [:number(7.0), :number(5.0)],
      [:text("A-1"), :number(9.0)],
    ],
  }
}

// The table goes on the first sheet, and the other blocks on the second, after the prices.
pub fn open(table: Table, others: [Block] = []) -> Spreadsheet {
  book = formulas.build([
    Sheet { name: "Ann's orders", blocks: [:table(table)] },
    Sheet { name: "Summary", blocks: [Block.table(prices())] + others },
  ])

  Spreadsheet { book }
}

// Returns what a named cell on another sheet than the table shows.
pub fn answer(formula: Str, table: Table = orders()) -> Reading {
  var sheet = open(table, [:cells([NamedCell.computed("x", formula)])])
  area = sheet.book.areas[:cell("x")]
  sheet.value(area.sheet, area.first)
}

// Returns what a table's column x shows in its data rows, from the top.
pub fn shown(edit sheet: Spreadsheet, table: Str) -> List<Reading> {
  readings(edit sheet, table, false)
}

// Returns its subtotals, and then its total.
pub fn totals(edit sheet: Spreadsheet, table: Str) -> List<Reading> {
  readings(edit sheet, table, true)
}

fn readings(edit sheet: Spreadsheet, table: Str, wants_totals: Bool) -> List<Reading> {
  area = sheet.book.areas[:column(table, "x")]
  var found = List<Reading>()
  for row in area.first.row..=area.last.row + Int(wants_totals) {
    if (sheet.book.sheets[area.sheet].rows[row - 1].kind is :data(_)) != wants_totals {
      found.push(sheet.value(area.sheet, Address { ..area.first, row }))
    }
  }

  found
}

// Types over a named cell, or a cell some rows below the first of a column.
pub fn type_over(edit sheet: Spreadsheet, place: Place, rows_down: Int, cell: formulas.Cell) {
  area = sheet.book.areas[place]
  sheet.book.sheets[area.sheet].rows[area.first.row - 1 + rows_down].cells[area.first.column - 1] =
    cell
  sheet.known.clear()
}

pub fn numbers(values: [Int]) -> List<Reading> { values.map(value => Reading.number(F64(value))) }
