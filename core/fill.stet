// Fills in the cells of a layout.

import ./cell { Cell }
import ./grid { Grid, Row, Workbook }
import ./layout { Layout, PlacedCell, PlacedTable }

pub fn fill(layout: Layout) -> Workbook {
  empty = Row { kind: :empty, cells: [] }
  var sheets =
    layout.sheets.map(sheet => Grid { name: sheet.name, rows: List.filled(sheet.height, empty) })

  for note in layout.notes {
    sheets[note.sheet].rows[note.row - 1] = Row { kind: :note, cells: [:text(note.text)] }
  }

  for _, placed in layout.cells { fill_cell(edit sheets[placed.sheet], placed) }
  for _, placed in layout.tables { fill_table(edit sheets[placed.sheet], placed) }
  Workbook { sheets }
}

fn fill_cell(edit grid: Grid, placed: PlacedCell) {
  label = placed.cell.label else placed.cell.name
  grid.rows[placed.address.row - 1] = Row {
    kind: :named_cell,
    cells: [:text(label), Cell.of(placed.cell.value)],
  }
}

fn fill_table(edit grid: Grid, placed: PlacedTable) {
  headings = placed.table.columns.map(column => Cell.text(column.heading else column.name))
  grid.rows[placed.heading_row - 1] = Row { kind: :headings, cells: headings }
  for index, values in placed.table.rows {
    grid.rows[placed.first_row() + index - 1] = Row {
      kind: :data(index),
      cells: values.map(value => Cell.of(value)),
    }
  }
}
