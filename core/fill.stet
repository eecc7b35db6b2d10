// Fills in the cells of a layout.

import ./address { RowNumber }
import ./cell { Cell, Value }
import ./design { Table, value_indexes }
import ./formula { Formula, Reference }
import ./grid { Grid, Row, RowKind, Workbook }
import ./layout { Layout, PlacedCell, PlacedTable, has_margin }
import ./refusal { Place }
import ./resolve { Resolved }

pub fn fill(layout: Layout, formulas: Map<Place, Resolved>) -> Workbook {
  empty = Row { kind: :empty, cells: [] }
  var sheets =
    layout.sheets.map(sheet => Grid { name: sheet.name, rows: List.filled(sheet.height, empty) })

  for note in layout.notes {
    sheets[note.sheet].rows[note.row - 1] = Row { kind: :note, cells: [:text(note.text)] }
  }

  for _, placed in layout.cells { fill_cell(edit sheets[placed.sheet], placed, formulas) }
  for _, placed in layout.tables { fill_table(edit sheets[placed.sheet], placed, formulas) }
  Workbook { sheets }
}

fn fill_cell(edit grid: Grid, placed: PlacedCell, formulas: Map<Place, Resolved>) {
  label = placed.cell.label else placed.cell.name
  cell = match placed.cell.content {
    :value(value) => Cell.of(value)
    :formula(_) => Cell.formula(formula_at(formulas, :cell(placed.cell.name)).text())
  }

  grid.rows[placed.address.row - 1] = Row { kind: :named_cell, cells: [:text(label), cell] }
}

// Where a column's cells come from.
type Source = value(Size) | formula(Formula)

fn fill_table(edit grid: Grid, placed: PlacedTable, formulas: Map<Place, Resolved>) {
  headings = placed.table.columns.map(column => Cell.text(column.heading else column.name))
  grid.rows[placed.heading_row - 1] = table_row(placed, :headings, :blank, headings)

  sources = sources_of(placed.table, formulas)
  for index, values in placed.table.rows {
    cells = sources.map(source => source.cell(values, rows_down: index))
    grid.rows[placed.first_row() + index - 1] =
      table_row(placed, :data(index), :number(F64(index + 1)), cells)
  }

  if placed.total_row is some(row) {
    grid.rows[row - 1] =
      total_row(placed, :total, placed.table.total_label, placed.first_row(), placed.last_row)
  }
}

fn table_row(placed: PlacedTable, kind: RowKind, take margin: Cell, take cells: List<Cell>) -> Row {
  Row { kind, cells: if has_margin(placed.table) { [margin] + cells } else { cells } }
}

fn total_row(
  placed: PlacedTable,
  kind: RowKind,
  label: Str,
  first: RowNumber,
  last: RowNumber,
) -> Row {
  var cells = List.filled(placed.column_number(placed.table.columns.size - 1), Cell.blank)
  cells[0] = :text(label)
  for index, column in placed.table.columns {
    aggregate = column.total else continue
    number = placed.column_number(index)

    var formula = Formula {}
    formula.add("{aggregate.name.upper_ascii()}(")
    formula.add_range(
      Reference { column: number, row: first, anchor: :relative },
      Reference { column: number, row: last, anchor: :relative },
    )
    formula.add(")")
    cells[number - 1] = :formula(formula.text())
  }

  Row { kind, cells }
}

fn sources_of(table: Table, formulas: Map<Place, Resolved>) -> List<Source> {
  var sources = List<Source>()
  for index, value_index in value_indexes(table.columns) {
    sources.push(match value_index {
      some(at) => :value(at)
      none => :formula(formula_at(formulas, :column(table.name, table.columns[index].name)))
    })
  }

  sources
}

fn Source.cell(self, values: [Value], rows_down: Size) -> Cell {
  // Nothing in the caller's rows can make a formula.
  claim (result is :formula(_)) == (self is :formula(_))

  match self {
    :value(at) => Cell.of(values[at])
    :formula(formula) => :formula(formula.text(rows_down))
  }
}

fn formula_at(formulas: Map<Place, Resolved>, place: Place) -> Formula {
  formulas.get(place)?.formula else panic("every formula has been resolved")
}
