// Fills in the cells of a layout.

import ./address { RowNumber }
import ./cell { Cell, Value }
import ./design { Table, value_indexes }
import ./formula { Formula, Reference }
import ./functions { Aggregate }
import ./grid { Grid, Row, RowKind, Workbook }
import ./grouping { Subtotal }
import ./layout { Layout, PlacedCell, PlacedTable, has_margin, is_grouped }
import ./refusal { Place }
import ./resolve { Resolved }

pub fn fill(layout: Layout, formulas: Map<Place, Resolved>) -> Workbook {
  empty = Row { kind: :empty, cells: [] }
  var sheets =
    layout.sheets.map(sheet => Grid { name: sheet.name, rows: List.filled(sheet.height, empty) })

  for note in layout.notes {
    sheets[note.sheet].rows[note.row - 1] = Row { kind: :note, cells: [:text(note.text)] }
  }

  for _, placed in layout.cells { fill_cell(edit sheets[placed.sheet], placed, formulas) }
  for _, placed in layout.tables { fill_table(edit sheets[placed.sheet], placed, formulas) }
  Workbook { sheets }
}

fn fill_cell(edit grid: Grid, placed: PlacedCell, formulas: Map<Place, Resolved>) {
  label = placed.cell.label else placed.cell.name
  cell = match placed.cell.content {
    :value(value) => Cell.of(value)
    :formula(_) => Cell.formula(formula_at(formulas, :cell(placed.cell.name)).text())
  }

  grid.rows[placed.address.row - 1] = Row { kind: :named_cell, cells: [:text(label), cell] }
}

// Where a column's cells come from.
type Source = value(Size) | formula(Formula)

fn fill_table(edit grid: Grid, placed: PlacedTable, formulas: Map<Place, Resolved>) {
  headings = placed.table.columns.map(column => Cell.text(column.heading else column.name))
  grid.rows[placed.heading_row - 1] = table_row(placed, :headings, :blank, headings)

  sources = sources_of(placed.table, formulas)
  var row_count = 0
  for rows_down, line in placed.lines {
    row = placed.first_row() + rows_down
    grid.rows[row - 1] = match line {
      :data(index) => {
        row_count += 1
        cells = sources.map(source => source.cell(placed.table.rows[index], rows_down))
        table_row(placed, :data(index), :number(F64(row_count)), cells)
      }
      :subtotal(subtotal) => {
        label = "{group_name(subtotal)} {placed.table.total_label}"
        first = placed.first_row() + subtotal.first_line
        total_row(placed, :subtotal(subtotal.path.size - 1), label, first, row - 1)
      }
    }
  }

  if placed.total_row is some(row) {
    grid.rows[row - 1] =
      total_row(placed, :total, placed.table.total_label, placed.first_row(), placed.last_row)
  }
}

fn table_row(placed: PlacedTable, kind: RowKind, take margin: Cell, take cells: List<Cell>) -> Row {
  Row { kind, cells: if has_margin(placed.table) { [margin] + cells } else { cells } }
}

fn total_row(
  placed: PlacedTable,
  kind: RowKind,
  label: Str,
  first: RowNumber,
  last: RowNumber,
) -> Row {
  var cells = List.filled(placed.column_number(placed.table.columns.size - 1), Cell.blank)
  cells[0] = :text(label)
  for index, column in placed.table.columns {
    aggregate = column.total else continue
    number = placed.column_number(index)

    var formula = Formula {}
    formula.add(total_call(placed.table, aggregate))
    formula.add_range(
      Reference { column: number, row: first, anchor: :relative },
      Reference { column: number, row: last, anchor: :relative },
    )
    formula.add(")")
    cells[number - 1] = :formula(formula.text())
  }

  Row { kind, cells }
}

// SUBTOTAL skips each cell that calls SUBTOTAL itself, so a total can span the groups inside it.
// That's exactly their subtotals, since no other formula is given that function.
fn total_call(table: Table, aggregate: Aggregate) -> Text {
  if is_grouped(table) { "SUBTOTAL({aggregate.subtotal_code}," } else { "{aggregate.function}(" }
}

fn group_name(subtotal: Subtotal) -> Str {
  key = subtotal.path[subtotal.path.size - 1]
  if key.is_empty() { "(blank)" } else { key.trim_prefix("'") }
}

fn sources_of(table: Table, formulas: Map<Place, Resolved>) -> List<Source> {
  var sources = List<Source>()
  for index, value_index in value_indexes(table.columns) {
    sources.push(match value_index {
      some(at) => :value(at)
      none => :formula(formula_at(formulas, :column(table.name, table.columns[index].name)))
    })
  }

  sources
}

fn Source.cell(self, values: [Value], rows_down: Size) -> Cell {
  // Nothing in the caller's rows can make a formula.
  claim (result is :formula(_)) == (self is :formula(_))

  match self {
    :value(at) => Cell.of(values[at])
    :formula(formula) => :formula(formula.text(rows_down))
  }
}

fn formula_at(formulas: Map<Place, Resolved>, place: Place) -> Formula {
  formulas.get(place)?.formula else panic("every formula has been resolved")
}
