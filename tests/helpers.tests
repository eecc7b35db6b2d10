// Ways to build a workbook, and to read what a spreadsheet shows of it.

import formulas {
  Address, Block, Cell, Column, Grid, NamedCell, Place, Sheet, Table, Value, Workbook,
}
import ./spreadsheet { Reading, Spreadsheet }

// Builds a workbook with one sheet.
pub fn build_blocks(blocks: [Block]) -> Workbook {
  formulas.build([Sheet { name: "Main", blocks }])
}

// Returns "accepted", or the wording of the refusal.
pub fn verdict(blocks: [Block]) -> Text {
  _ = build_blocks(blocks) catch refusal { return "{refusal}" }
  "accepted"
}

// Returns a line for each row, with a | between its cells.
pub fn lines(grid: Grid) -> List<Text> {
  grid.rows.map(row => row.cells.map(cell => cell.entry()).join("|"))
}

// A table that has this column of values, and a formula in a column named x.
pub fn beside(name: Str, values: [Value], formula: Str) -> Table {
  Table {
    name: "summary",
    columns: [Column { name }, Column { name: "x", formula, total: :sum }],
    rows: values.map(value => [value]),
  }
}

// The table goes on the first sheet, and the other blocks on the second. That has a title, so that
// a formula can't mix up two tables' rows and still be right.
pub fn open(table: Table, others: [Block] = []) -> Spreadsheet {
  book = formulas.build([
    Sheet { name: "Ann's table", blocks: [:table(table)] },
    Sheet { name: "Others", blocks: [Block.note("Title")] + others },
  ])

  Spreadsheet { book }
}

// Returns what a named cell on another sheet than the table shows.
pub fn answer(formula: Str, table: Table, others: [Block] = []) -> Reading {
  var sheet = open(table, others + [Block.cells([NamedCell.computed("x", formula)])])
  area = sheet.book.areas[:cell("x")]
  sheet.value(area.sheet, area.first)
}

// The total rows are a table's subtotals and its last total.
pub type Rows = data_rows | total_rows | all_rows

// Returns what a column shows in some of the rows below its heading, from the top.
pub fn figures(
  take sheet: Spreadsheet,
  table: Str,
  column: Str,
  wanted: Rows = :data_rows,
) -> List<Reading> {
  area = sheet.book.areas[:column(table, column)]
  kinds = sheet.book.sheets[area.sheet].rows.map(row => row.kind)
  has_total_row = kinds.get(area.last.row) is some(:total)

  var found = List<Reading>()
  for row in area.first.row..=area.last.row + Int(has_total_row) {
    is_wanted = match wanted {
      :data_rows => kinds[row - 1] is :data(_)
      :total_rows => kinds[row - 1] is :subtotal(_) | :total
      :all_rows => true
    }

    if is_wanted {
      found.push(sheet.value(area.sheet, Address { ..area.first, row }))
    }
  }

  found
}

// Types over a named cell, or a cell some rows below the first of a column.
pub fn type_over(edit sheet: Spreadsheet, place: Place, rows_down: Int, cell: Cell) {
  area = sheet.book.areas[place]
  sheet.book.sheets[area.sheet].rows[area.first.row - 1 + rows_down].cells[area.first.column - 1] =
    cell
  sheet.known.clear()
}

pub fn numbers(values: [Int]) -> List<Reading> { values.map(value => Reading.number(F64(value))) }
