// Takes a promise that's proved of one column to every column of the workbook.

import ../core/promises { ColumnPromise, Totaled, block_has, column_has, every_column_has }
import ./contents { Build, table_is_there }
import ./copying { column_has_one_formula, column_has_one_total_formula }
import ./totals { column_has_right_totals }

pub proof fn promise_is_kept(build: Build, promise: ColumnPromise) {
  require build.is_done()

  claim every_column_has(build.book, build.sheets, promise)

  prove every sheet in build.sheets {
    every block in sheet.blocks { block_has(build.book, block, promise) }
  } by {
    if block is :table(table) { table_keeps(build, table.name, promise) }
  }
}

proof fn table_keeps(build: Build, name: Text, promise: ColumnPromise) {
  require build.is_done() and build.layout.tables.has(name)

  spec placed = build.layout.tables[name]
  claim every index, column in placed.table.columns {
    column_has(build.book, placed.table, column, promise)
  } by {
    table_is_there(build, name)
    area = build.book.areas[:column(name, column.name)]
    if column.formula is not none { column_has_one_formula(build, placed, index, area) }
    if column.total_formula is not none { column_has_one_total_formula(build, placed, index, area) }
    if column.total is some(aggregate) {
      totaled = Totaled { table: placed.table, area, aggregate }
      column_has_right_totals(build, placed, index, totaled)
    }
  }
}
